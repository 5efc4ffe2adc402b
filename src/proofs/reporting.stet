// Lemmas for the claims in reporting.stet.
part of reporting

spec fn sheet_has_task(
  sheet: DaySheet,
  history: [(Date, Session)],
  course: Course,
  task: Task,
) -> Bool {
  every index, lesson in course.lessons {
    if task.has(index) {
      sheet_has_work(sheet, history, course.names_in(lesson), task.step())
    }
  }
}

proof fn next_task_is_on_sheet(
  sheet: DaySheet,
  history: [(Date, Session)],
  course: Course,
  morning: [Standing],
  task: Task,
) {
  require morning.size == course.lessons.size, schedule.is_next_step(task, morning)
  require every at, lesson in course.lessons {
    is_step_after(history, course.names_in(lesson), morning[at].step)
  }

  require any line in sheet.lines { printed.stands_for(line, course, task) }
  claim sheet_has_task(sheet, history, course, task)
}

// If the day's work is all on the sheet, so is all that's added by marking it as done.
proof fn adds_only_tasks(
  paper: DaySheet?,
  history: [(Date, Session)],
  course: Course,
  day: Day,
  before: DayReport?,
  after: DayReport,
) {
  require if paper is some(sheet) {
    (sheet.has_rehearsal or after.rehearsal == before?.rehearsal)
      and every task in day.tasks { sheet_has_task(sheet, history, course, task) }
  }

  require every session in after.sessions {
    (before else DayReport {}).sessions.has(session)
      or is_new_task(course, day.tasks, before else DayReport {}, session)
  }

  claim if paper is some(sheet) { adds_only_steps_from(sheet, history, before, after) }
  claim if paper is some(sheet) { adds_only_from(sheet, before, after) }
}

// Taking other phrases out of the sessions, and dropping those left empty, is nothing to this one.
proof fn keeps_own_session(whole: [Session], trimmed: [Session], phrase: Text) {
  require trimmed.size == whole.size
  require every at, session in whole {
    trimmed[at].outcome == session.outcome
      and trimmed[at].step == session.step
      and trimmed[at].phrases.has(phrase) == session.phrases.has(phrase)
  }

  claim own_session(trimmed.filter(session => not session.phrases.is_empty()), phrase)
    == own_session(whole, phrase)

  if whole.size > 0 {
    keeps_own_session(whole[..whole.size - 1], trimmed[..trimmed.size - 1], phrase)
  }
}

proof fn moves_only_items(
  before: Progress,
  after: Progress,
  course: Course,
  on: Date,
  outcome: Outcome,
  items: [Item],
) {
  require items.is_empty()
    or every day: Date { day == on or after.days.get(day) == before.days.get(day) }
  require items.is_empty()
    or (after.days.get(on) is some(report)
      and changes_own_reports(course, items, outcome, before.days.get(on), report))
  claim every phrase: Text {
    if not items.is_empty()
        and not is_named_by_number_or_aliyah(course, items, before.days.get(on), phrase) {
      every date: Date { after.step_of(phrase, date) == before.step_of(phrase, date) }
    }
  } by {
    goes_by_own_reports(before, after, phrase)
  }

  claim every phrase: Text {
    if outcome is :done and is_named_by_number(course, items, phrase) {
      every date: Date {
        Int(after.step_of(phrase, date)) >= Int(before.step_of(phrase, date))
      }
    }
  } by {
    goes_by_own_reports(before, after, phrase)
  }
}
