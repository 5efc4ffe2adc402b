// Lemmas for the claims in reporting.stet.
part of reporting

spec fn is_task_on(
  sheet: DaySheet,
  history: [(Date, Session)],
  course: Course,
  task: Task,
) -> Bool {
  every index, lesson in course.lessons {
    if task.has(index) {
      is_work_on(sheet, history, course.names_in(lesson), task.step())
    }
  }
}

proof fn task_is_on(
  sheet: DaySheet,
  history: [(Date, Session)],
  course: Course,
  morning: [Standing],
  task: Task,
) {
  require morning.size == course.lessons.size, schedule.is_next_step(task, morning)
  require every at, lesson in course.lessons {
    is_step_after(history, course.names_in(lesson), morning[at].step)
  }

  require any line in sheet.lessons { printed.stands_for(line, course, task) }
  claim is_task_on(sheet, history, course, task)
}

// If the day's work is all on the sheet, so is all that's added by marking it as done.
proof fn adds_only_tasks(
  paper: DaySheet?,
  history: [(Date, Session)],
  course: Course,
  day: Day,
  before: DayReport?,
  after: DayReport,
) {
  require if paper is some(sheet) {
    (sheet.has_rehearsal or after.rehearsal == before?.rehearsal)
      and every task in day.tasks { is_task_on(sheet, history, course, task) }
  }

  require every session in after.sessions {
    (before else DayReport {}).sessions.has(session)
      or is_new_task(course, day.tasks, before else DayReport {}, session)
  }

  claim if paper is some(sheet) { adds_only_steps_from(sheet, history, before, after) }
  claim if paper is some(sheet) { adds_only_from(sheet, before, after) }
}
