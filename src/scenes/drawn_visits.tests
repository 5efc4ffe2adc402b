// Draws a tutor's edits, printings and reports, and checks `done` against the paper that she holds.
import json
import time { Date }
import server/scenarios { CommandResult, read_file, run_command, write_file }
import ../calendar { Dates }
import ../paper
import ../progress { DayReport, Progress }
import ../samples { outdated }
import ./commands { refused, saved_progress, with_student }

type Said = done | missed | first_is_shaky | did_second | nothing
type FewDays = Int where 0 <= it <= 4
type FewWeeks = Int where 0 <= it <= 2

// The tutor may edit and print. Then some days go by, and she reports on them.
data Visit { edited: samples.Edit?, weeks_printed: FewWeeks, days_passed: FewDays, said: Said }

test "done credits only what's on her paper, and is refused just when that's outdated" (
  visits: List<Visit>,
) with scenarios {
  set_time_limit(120s)
  with_student(samples.edited_reading(:as_at_first), () => {
    var held = Map<Text, Set<Text>>(), today = samples.date("2027-01-10")
    var first_unsaid = today
    for visit in visits.first_items(12) {
      if visit.edited is some(made) { write_file("maya/reading.txt", samples.edited_reading(made)) }
      if visit.weeks_printed > 0 {
        printing = run_command("sheets maya --weeks {visit.weeks_printed} --today {today}")
        expect printing.stderr == ""
        for day, sheet in paper.work_by_phrases(printing.stdout) { held[day] = sheet }
      }

      today = today.plus_days(visit.days_passed) else panic("it's in 2027")
      dates = Dates { first: min(first_unsaid, today), last: today }
      first_unsaid = today.plus_days(1) else panic("it's in 2027")
      match visit.said {
        :done => check_done(held, dates)
        :missed => expect run_command("missed maya --on {dates} --today {today}").exit_code == 0
        :first_is_shaky => expect run_command("shaky maya 1 --today {today}").exit_code == 0
        :did_second => expect run_command("done maya 2 --today {today}").exit_code == 0
        :nothing => {}
      }
    }
  })
}

// `held` has the last paper that was printed for each day.
fn check_done(held: Map<Text, Set<Text>>, dates: Dates) {
  before = saved_progress("maya")
  refusal = first_refusal(held, dates)
  result = run_command("done maya --on {dates} --today {dates.last}")
  after = saved_progress("maya")
  for date, report in after.days {
    if held.get(calendar.short_date(date)) is some(sheet) {
      expect_only_work_on(sheet, before.days.get(date) else DayReport {}, report)
    }
  }

  if refusal is some(expected) {
    expect result == expected and after == before
  } else {
    copy_maya("unprinted", before)
    expect result == run_command("done unprinted --on {dates} --today {dates.last}")
    expect after == saved_progress("unprinted")
  }
}

// Goes through the days one at a time, in a folder for which nothing is ever printed.
fn first_refusal(held: Map<Text, Set<Text>>, dates: Dates) -> CommandResult? {
  copy_maya("unprinted", saved_progress("maya"))
  for date in dates.first.through(dates.last) {
    reports = saved_progress("unprinted")
    now = replanned(reports, date)
    if dates.first != dates.last and (reports.days.has(date) or now is none) { continue }
    result = run_command("done unprinted --on {date} --today {dates.last}")
    if result.exit_code != 0 { return result }
    if now is some(work) and held.get(calendar.short_date(date)) is some(sheet) and sheet != work {
      return refused(outdated("{date}"[5..]))
    }
  }

  none
}

// What a new sheet would have had for this day, on its morning. It's none for a day off.
fn replanned(reports: Progress, date: Date) -> Set<Text>? {
  var earlier = copy reports
  earlier.days.retain((reported, _) => reported < date)
  copy_maya("scratch", earlier)
  paper.work_by_phrases(run_command("sheets scratch --weeks 1 --today {date}").stdout)
    .get(calendar.short_date(date))
}

// Gives another folder Maya's reading and these reports.
fn copy_maya(folder: Str, reports: Progress) {
  write_file("{folder}/reading.txt", read_file("maya/reading.txt") else panic("she has a reading"))
  write_file("{folder}/progress.json", json.encode(reports))
}

fn expect_only_work_on(sheet: Set<Text>, before: DayReport, after: DayReport) {
  if after.rehearsal != before.rehearsal { expect sheet.has("rehearsal") }
  for session in after.sessions.filter(each => not before.sessions.has(each)) {
    lesson = "{session.phrases[0]}..{session.phrases[session.phrases.size - 1]}:"
    expect sheet.any(line => line.starts_with(lesson))
  }
}
