// Turns what she says about her practice into reports. The terms that the claims use are in
// specs/reporting.stet.
part specs/reporting, proofs/reporting

import time { Date }
import ./aliyot { Aliyah }
import ./calendar { Dates }
import ./course { Course }
import ./naming { Item }
import ./planning
import ./printed { DaySheet, Printed }
import ./progress {
  DayReport, Outcome, Progress, RehearsalReport, Session, goes_by_own_reports, has_outcome,
  is_named_done, is_step_after, own_report, own_session,
}
import ./schedule { Day, Task }
import ./steps { Standing, Step }

pub data Refusal { message: Text }

// Records an outcome for these items, or for the whole of each day if there are none. Returns the
// days that it recorded.
pub fn record(
  edit progress: Progress,
  course: Course,
  sheets: Printed,
  today: Date,
  dates: Dates,
  outcome: Outcome,
  items: [Item],
) -> List<Date> {
  // Her reports for other days stay as they were.
  claim every date: Date {
    dates.first <= date <= dates.last or progress.days.get(date) == (old progress).days.get(date)
  }

  // Naming lessons or aliyot records them and credits nothing else, and the day's other reports
  // stay.
  claim if succeeds and not items.is_empty() {
    dates.first == dates.last
      and progress.days.get(dates.first) is some(report)
      and changes_only(course, items, outcome, (old progress).days.get(dates.first), report)
      and has_named_steps(course, items, outcome, (old progress).days.get(dates.first), report)
  }

  // A report on some lessons never changes the step of a phrase outside them, on any morning.
  claim every phrase: Text {
    if not items.is_empty()
        and not is_named_by_number_or_aliyah(
          course,
          items,
          (old progress).days.get(dates.first),
          phrase,
        ) {
      every date: Date {
        progress.step_of(phrase, date) == (old progress).step_of(phrase, date)
      }
    }
  }

  // Nor does naming a lesson as done ever set back one of its own.
  claim every phrase: Text {
    if outcome is :done and is_named_by_number(course, items, phrase) {
      every date: Date {
        Int(progress.step_of(phrase, date)) >= Int((old progress).step_of(phrase, date))
      }
    }
  }

  // Lessons can be named for any day from the start until today.
  claim if dates.first == dates.last
      and course.start <= dates.first <= today
      and not items.is_empty()
      and items.all(item => item is :lesson(_)) {
    succeeds
  }

  // An aliyah is never shaky, and naming one that's refused records nothing.
  claim if outcome is :shaky and items.any(item => item is :aliyah(_)) { fails }
  claim every date: Date {
    if fails and not items.is_empty() { progress.days.get(date) == (old progress).days.get(date) }
  }

  // A range leaves alone each day that has a report.
  claim every date: Date {
    if dates.first != dates.last and (old progress).days.has(date) {
      progress.days.get(date) == (old progress).days.get(date)
    }
  }

  // With no lessons, `done` changes nothing that she has said, and `missed` credits nothing.
  claim every date: Date {
    if items.is_empty() and progress.days.get(date) != (old progress).days.get(date) {
      progress.days.get(date) is some(report)
        and if outcome is :done {
          keeps_outcomes((old progress).days.get(date), report)
        } else {
          report == DayReport {}
        }
    }
  }

  // `done` with no lessons credits nothing that wasn't on the day's printed sheet.
  claim every date: Date {
    if items.is_empty()
        and outcome is :done
        and sheets.days.get(date) is some(sheet)
        and progress.days.get(date) is some(report) {
      adds_only_from(sheet, (old progress).days.get(date), report)
    }
  }

  // Nor does it credit another step than the printed one, going by her reports for earlier days.
  claim every date: Date {
    if items.is_empty()
        and outcome is :done
        and sheets.days.get(date) is some(sheet)
        and progress.days.get(date) is some(report) {
      adds_only_steps_from(sheet, progress.history(date), (old progress).days.get(date), report)
    }
  }

  is_range = dates.first != dates.last
  if dates.last > today { fail Refusal { message: "{dates.last} hasn't come yet" } }
  if dates.first < course.start {
    fail Refusal { message: "{dates.first} is before the start, which is {course.start}" }
  }

  if is_range and not items.is_empty() {
    fail Refusal { message: "lessons can be named for only one day at a time" }
  }

  if outcome is :shaky and naming.aliyot_in(items).first() is some(aliyah) {
    fail Refusal { message: "name the lessons of {aliyah.name} that were shaky" }
  }

  if outcome is :shaky and (items.is_empty() or items.has(:rehearsal)) {
    fail Refusal { message: "name the lessons that were shaky" }
  }

  var recorded = List<Date>()
  for offset, date in dates.first.through(dates.last) {
    invariant every other: Date {
      other.day_number() < dates.first.day_number() + offset
        or progress.days.get(other) == (old progress).days.get(other)
    }

    invariant if not items.is_empty() {
      if offset == 0 {
        identical(progress, old progress)
      } else {
        progress.days.get(dates.first) is some(report)
          and changes_own_reports(
            course,
            items,
            outcome,
            (old progress).days.get(dates.first),
            report,
          )
      }
    }

    if is_range and (progress.days.has(date) or course.calendar.minutes_on(date) == 0) { continue }
    report = if not items.is_empty() {
      with_items(progress, course, date, outcome, items)
    } else if outcome is :done {
      as_planned(progress, course, sheets, date) else continue
    } else {
      DayReport {}
    }

    progress.set(date, report)
    recorded.push(date)
  }

  proof moves_only_items(old progress, progress, course, dates.first, outcome, items)
  recorded
}

// Lists the days that `record` will leave out of these dates, since they already have a report.
pub fn days_left_out(progress: Progress, dates: Dates) -> List<Date> {
  if dates.first == dates.last { return [] }
  progress.days.keys().filter(date => dates.first <= date <= dates.last)
}

// Returns the day's report with this outcome for the items.
fn with_items(
  progress: Progress,
  course: Course,
  date: Date,
  outcome: Outcome,
  items: [Item],
) -> DayReport {
  // Apart from a rehearsal, it refuses just the aliyot that couldn't be run through that morning.
  spec are_all_reviewed = every item in items {
    if item is :aliyah(aliyah) {
      schedule.is_reviewed(aliyah, progress.on_morning(course, date).standings)
    }
  }

  claim if succeeds { are_all_reviewed } else { items.has(:rehearsal) or not are_all_reviewed }
  claim if succeeds {
    changes_only(course, items, outcome, progress.days.get(date), result)
      and has_named_steps(course, items, outcome, progress.days.get(date), result)
  }

  claim if succeeds {
    changes_own_reports(course, items, outcome, progress.days.get(date), result)
  }

  if outcome is :done and items.has(:rehearsal) and not is_rehearsal_time(course, date) {
    fail Refusal { message: "the final rehearsals haven't begun by {date}" }
  }

  named_aliyot = naming.aliyot_in(items)
  if not named_aliyot.is_empty() {
    morning = progress.on_morning(course, date).standings
    if named_aliyot.first_where(each => not schedule.can_run_through(each, morning))
        is some(early) {
      fail Refusal {
        message: "{early.name} can't be run through on {date}, since not all its lessons have had both reviews",
      }
    }
  }

  var report = progress.days.get(date) else DayReport {}
  if items.has(:rehearsal) {
    report.rehearsal = RehearsalReport { ceremony: course.ceremony, was_held: outcome is :done }
  }

  // The aliyot go first, so that a lesson that's also named itself ends up as a named one. What's
  // missed counts as no step, so it keeps none.
  step = if outcome is :done { Step.refresh } else { none }
  run_through = lessons_run_through(course, named_aliyot, report)
  named = items.filter_map(item => if item is :lesson(index) { index } else { none })
  prove every index: Size { named.has(index) == items.has(:lesson(index)) }
  prove every phrase: Text {
    is_in_lessons_at(course, named, phrase) == is_named_by_number(course, items, phrase)
  }

  prove every index: Size {
    run_through.has(index) == is_covered_by_aliyah(course, items, progress.days.get(date), index)
  }

  prove every phrase: Text {
    is_named_by_number_or_aliyah(course, items, progress.days.get(date), phrase)
      == (is_in_lessons_at(course, named, phrase) or is_in_lessons_at(course, run_through, phrase))
  }

  set_outcomes(edit report, course, run_through, outcome, step)
  set_outcomes(edit report, course, named, outcome, none)
  report
}

// Lists the aliyot's lessons, apart from those that the report has as shaky, even in part.
fn lessons_run_through(course: Course, named: [Aliyah], report: DayReport) -> List<Size> {
  claim every index: Size {
    result.has(index)
      == (course.lessons.get(index) is some(lesson)
        and any aliyah in named { aliyah.has(index) }
        and not is_partly_shaky(report, course.names_in(lesson)))
  }

  shaky = DayReport { sessions: report.sessions.filter(session => session.outcome is :shaky) }
  prove every phrase: Text {
    is_reported(shaky, phrase) == has_outcome(report, phrase, :shaky)
  }

  named
    .flat_map(aliyah => aliyah.positions())
    .filter(index => not mentions_any(shaky, course.phrase_names(course.lessons[index])))
}

// An early rehearsal doesn't count, or it would hide the loss of a final rehearsal.
fn is_rehearsal_time(course: Course, date: Date) -> Bool {
  planning.first_rehearsal(course) is some(first) and first <= date
}

// Marks as done what the day's sheet had, apart from what she has reported already. Returns none if
// the sheet had nothing.
fn as_planned(progress: Progress, course: Course, sheets: Printed, date: Date) -> DayReport? {
  claim if succeeds and result is some(report) { keeps_outcomes(progress.days.get(date), report) }
  claim if succeeds and result is some(report) and sheets.days.get(date) is some(sheet) {
    adds_only_from(sheet, progress.days.get(date), report)
  }

  claim if succeeds and result is some(report) and sheets.days.get(date) is some(sheet) {
    adds_only_steps_from(sheet, progress.history(date), progress.days.get(date), report)
  }

  // After a gap, her sheet and the plan may differ, and she'd get credit for the wrong lessons.
  if progress.unreported_before(course, date).first() is some(gap) {
    fail Refusal {
      message: "{gap} has no report. Report the days in order, with --on, or name the lessons",
    }
  }

  morning = progress.on_morning(course, date)
  slots = planning.slots_from(course, date, morning.rehearsals_held)
  slot = try slots.first_where(each => each.date == date)
  day = schedule.plan_day(course, morning.standings, slot)
  if sheets.days.get(date) is some(sheet) and sheet != printed.sheet_for(course, day) {
    fail Refusal {
      message: "the printed sheet for {date} is outdated. Name the lessons that she did",
    }
  }

  if not day.has_work() { return none }

  prove every task in day.tasks {
    if sheets.days.get(date) is some(sheet) {
      sheet_has_task(sheet, progress.history(date), course, task)
    }
  } by {
    if sheets.days.get(date) is some(sheet) {
      next_task_is_on_sheet(sheet, progress.history(date), course, morning.standings, task)
    }
  }

  report = with_rest_done(progress.days.get(date) else DayReport {}, course, day)
  proof adds_only_tasks(
    sheets.days.get(date),
    progress.history(date),
    course,
    day,
    progress.days.get(date),
    report,
  )
  report
}

// Marks as done the day's work that has no report yet.
fn with_rest_done(before: DayReport, course: Course, day: Day) -> DayReport {
  claim keeps_outcomes(before, result)
  claim day.rehearsal is not none or result.rehearsal == before.rehearsal
  claim every session in result.sessions {
    before.sessions.has(session) or is_new_task(course, day.tasks, before, session)
  }

  var report = copy before
  if day.rehearsal is not none and before.rehearsal is none {
    report.rehearsal = RehearsalReport { ceremony: course.ceremony, was_held: true }
  }

  for task in day.tasks {
    for lesson in task.lessons() {
      phrases = course.phrase_names(course.lessons[lesson])
      if not mentions_any(before, phrases) {
        report.sessions.push(Session { phrases, outcome: :done, step: task.step() })
      }
    }
  }

  report
}

// Gives each lesson a session, in place of whatever the day had for it.
fn set_outcomes(
  edit report: DayReport,
  course: Course,
  lessons: [Size],
  outcome: Outcome,
  step: Step?,
) {
  claim report.rehearsal == old report.rehearsal
  claim sets_only(course, lessons, outcome, step, old report, report)
  claim every phrase: Text {
    is_in_lessons_at(course, lessons, phrase)
      or own_report(report, phrase) == own_report(old report, phrase)
  }

  for done, index in lessons {
    invariant sets_only(course, lessons[..done], outcome, step, old report, report)

    phrases = course.phrase_names(course.lessons[index])
    set_session(edit report, Session { phrases, outcome, step })
  }
}

fn set_session(edit report: DayReport, take new: Session) {
  // A lesson that had no report gets one session, and splits no other.
  claim every session in report.sessions {
    (old report).sessions.has(session)
      or session == new
      or any phrase in new.phrases { is_reported(old report, phrase) }
  }

  // It says nothing new of anything but the lesson.
  claim report.rehearsal == old report.rehearsal
  claim every session in report.sessions {
    every phrase in session.phrases {
      has_outcome(old report, phrase, session.outcome) or new.phrases.has(phrase)
    }
  }

  claim every phrase: Text {
    if new.phrases.has(phrase) {
      has_step(report, phrase, new.step)
    } else {
      not has_step(old report, phrase, Step.refresh) or has_step(report, phrase, Step.refresh)
    }
  }

  claim every phrase: Text {
    new.phrases.has(phrase) or own_report(report, phrase) == own_report(old report, phrase)
  }

  forget(edit report, new.phrases)
  report.sessions.push(new)
}

// Takes these phrases out of the day's sessions.
fn forget(edit report: DayReport, phrases: [Text]) {
  claim report.rehearsal == old report.rehearsal
  claim every phrase: Text {
    every said: Outcome {
      has_outcome(report, phrase, said)
        == (has_outcome(old report, phrase, said) and not phrases.has(phrase))
    }
  }

  // A session with none of them stays whole.
  claim every session in old report.sessions {
    session.phrases.is_empty()
      or session.phrases.any(name => phrases.has(name))
      or report.sessions.has(session)
  }

  // No phrase's step is changed.
  claim every session in report.sessions {
    any was in old report.sessions {
      session.step == was.step
        and every name in session.phrases { was.phrases.has(name) and not phrases.has(name) }
    }
  }

  claim any phrase in phrases { is_reported(old report, phrase) }
    or every session in report.sessions { (old report).sessions.has(session) }

  claim every phrase: Text {
    phrases.has(phrase) or own_report(report, phrase) == own_report(old report, phrase)
  }

  spec whole = report.sessions
  for done, edit session in report.sessions {
    invariant every at, was in old report.sessions {
      report.sessions[at].outcome == was.outcome
        and report.sessions[at].step == was.step
        and report.sessions[at].phrases
          == if at < done { was.phrases.filter(name => not phrases.has(name)) } else { was.phrases }
    }

    session.phrases.retain(name => not phrases.has(name))
  }

  spec trimmed = report.sessions
  report.sessions.retain(session => not session.phrases.is_empty())
  prove every phrase: Text {
    if not phrases.has(phrase) {
      own_session(report.sessions, phrase) == own_session(whole, phrase)
    }
  } by {
    keeps_own_session(whole, trimmed, phrase)
  }
}

// Whether she has reported on any of these phrases.
fn mentions_any(report: DayReport, phrases: [Text]) -> Bool {
  claim result == any phrase in phrases { is_reported(report, phrase) }

  report.sessions.any(session => phrases.any(phrase => session.phrases.has(phrase)))
}
