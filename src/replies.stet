// Words the reply to a report.
import time { Date }
import ./calendar { Dates, short_date }
import ./course { Course }
import ./pages
import ./progress { Outcome, Progress }

// What became of a report on these dates.
pub data Receipt {
  dates: Dates,
  is_whole_sheet: Bool,  // It was `done` with no lessons.
  recorded: List<Date>,
  left_out: List<Date>,  // The days of a range that already had a report.
}

// Says what's now on record, and gives the new outlook. `progress` already has the report.
pub fn reply(progress: Progress, course: Course, today: Date, receipt: Receipt) -> Text {
  var text = ""
  for date in receipt.recorded { text.add(describe(progress, course, date) + "\n") }
  if receipt.recorded.is_empty() {
    text.add("There was nothing to report for {receipt.dates}.\n")
  } else if not receipt.is_whole_sheet {
    text.add("Unless all went as the sheet said, print new sheets.\n")
  }

  if left_out_note(receipt.left_out) is some(note) { text.add("\n" + note) }
  since = Dates { first: receipt.dates.first, last: today }
  if uncounted_note(progress, course, since) is some(note) { text.add("\n" + note) }
  text.add("\n" + pages.outlook(course, progress.plan(course, today)))
  text
}

// Says all that's on record for a day, as in "Sun 10 Jan: lessons 1-2 done; lesson 3 shaky". If the
// tutor has moved a break since, an outcome may be for only part of a lesson.
pub fn describe(progress: Progress, course: Course, date: Date) -> Text {
  report = progress.days.get(date) else return "{short_date(date)}: no report"
  var parts = List<Text>()
  if report.rehearsal is some(rehearsal) {
    parts.push(if rehearsal.was_held { "rehearsal done" } else { "rehearsal missed" })
  }

  for outcome in Outcome.all {
    sessions = report.sessions.filter(session => session.outcome == outcome)
    names = Set.of(sessions.flat_map(session => session.phrases))
    var whole = List<Size>(), partial = List<Size>()
    for index, lesson in course.lessons {
      count = course.phrases[lesson.first..lesson.end].count(phrase => names.has(phrase.name))
      if count == lesson.end - lesson.first {
        whole.push(index)
      } else if count > 0 {
        partial.push(index)
      }
    }

    if not whole.is_empty() { parts.push("{pages.lesson_list(whole)} {outcome.name}") }
    if not partial.is_empty() {
      parts.push("part of {pages.lesson_list(partial)} {outcome.name}")
    }
  }

  "{short_date(date)}: {if parts.is_empty() { "missed" } else { parts.join("; ") }}"
}

// Says which days a range left alone, if any.
fn left_out_note(left_out: [Date]) -> Text? {
  first = try left_out.min()
  pages.paragraph(
    "Note: The range left out {left_out.size.with_noun("day", "days")} that already had a report, "
      + "starting {short_date(first)}. To correct a day, give its date alone."
  )
}

// Says which reports on these dates don't count, if any.
fn uncounted_note(progress: Progress, course: Course, dates: Dates) -> Text? {
  uncounted = progress.uncounted(course, dates)
  (first, _) = try uncounted.first()
  var lessons = uncounted.map(((_, lesson)) => lesson).sorted()
  lessons.dedup()
  pages.paragraph(
    "Note: Some reports for {pages.lesson_list(lessons)} don't count, starting {short_date(first)}, "
      + "since their sheets had steps that no longer come next."
  )
}
