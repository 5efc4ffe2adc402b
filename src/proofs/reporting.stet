// Lemmas for the claims in reporting.stet.
part of reporting

spec fn is_task_on(
  sheet: DaySheet,
  history: [(Date, Session)],
  course: Course,
  task: Task,
) -> Bool {
  every index, lesson in course.lessons {
    if task.has(index) {
      is_work_on(sheet, history, course.phrase_names(lesson), task.step())
    }
  }
}

// If the day's work is all on the sheet, so is all that's added by marking it as done.
proof fn adds_only_tasks(
  paper: DaySheet?,
  history: [(Date, Session)],
  course: Course,
  day: Day,
  before: DayReport?,
  after: DayReport,
) {
  require if paper is some(sheet) {
    (sheet.has_rehearsal or after.rehearsal == before?.rehearsal)
      and every task in day.tasks { is_task_on(sheet, history, course, task) }
  }

  require every session in after.sessions {
    (before else DayReport {}).sessions.has(session)
      or is_new_task(course, day.tasks, before else DayReport {}, session)
  }

  claim if paper is some(sheet) { adds_only_steps_from(sheet, history, before, after) }
  claim if paper is some(sheet) { adds_only_from(sheet, before, after) }
}
