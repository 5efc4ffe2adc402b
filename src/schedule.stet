// Fills her practice days. A day depends only on where she stands that morning, so if she follows
// the sheets, replanning gives the same sheets again.
import time { Date }
import ./calendar { Minutes, PracticeDay }
import ./course { Course }
import ./steps { Standing, Step }

// `lesson` is a position in the course's lessons.
pub data Task { lesson: Size, step: Step, minutes: Int }

pub type Day {
  pub readonly date: Date,
  pub readonly allowed: Minutes,
  pub readonly tasks: List<Task> = [],
  pub readonly minutes: Int = 0,
}
  // A day never exceeds her minutes.
  claim @minutes == @tasks.sum(task => task.minutes) and @minutes <= @allowed

spec fn is_next_step(task: Task, standings: [Standing]) -> Bool {
  task.lesson < standings.size and task.step == standings[task.lesson].step
}

// Adds the lesson's next step if it's due and there's time for it.
fn Day.try_add(edit self, course: Course, standings: [Standing], lesson: Size) -> Bool {
  standing = standings[lesson]
  minutes = standing.step.minutes(course.lessons[lesson], course.pace)
  if standing.days_overdue(@date) is none or minutes > @allowed - @minutes { return false }
  @tasks.push(Task { lesson, step: standing.step, minutes })
  @minutes += minutes
  true
}

// Starts up to `most` lessons, in the reading's order. One that brings a new melody waits until
// the earlier ones that did are learned with marks.
fn Day.start_lessons(edit self, course: Course, standings: [Standing], most: Int) {
  var is_learning_melody = false, started = 0
  for index, standing in standings {
    has_new_melody = not course.lessons[index].new_melodies.is_empty()
    if standing.step is :learn and not @tasks.any(task => task.lesson == index) {
      if started == most or (has_new_melody and is_learning_melody) { return }
      if not @try_add(course, standings, index) { return }
      started += 1
    }

    if has_new_melody and standing.step.has_marks() { is_learning_melody = true }
  }
}

// Lists the lessons that are due for one of these steps, with the longest overdue first.
fn due_lessons(standings: [Standing], date: Date, is_wanted: fn(Step) -> Bool) -> List<Size> {
  var due = List<(Int, Size)>()
  for index, standing in standings {
    if is_wanted(standing.step) and standing.days_overdue(date) is some(days) {
      due.push((-days, index))
    }
  }

  due.sort()
  due.map(each => each.1)
}

fn plan_day(course: Course, standings: [Standing], practice: PracticeDay) -> Day {
  claim result.date == practice.date and result.allowed == practice.minutes
  claim every task in result.tasks { is_next_step(task, standings) }

  var day = Day { date: practice.date, allowed: practice.minutes }
  for lesson in due_lessons(
    standings,
    day.date,
    step => step is not :learn and not step.is_ready(),
  ) {
    _ = day.try_add(course, standings, lesson)
  }

  // Refreshing never ends, so one new lesson goes ahead of it, or she might never finish. Further
  // ones go after it, or she'd forget the beginning while she learns the end.
  day.start_lessons(course, standings, 1)
  for lesson in due_lessons(standings, day.date, step => step.is_ready()) {
    _ = day.try_add(course, standings, lesson)
  }

  day.start_lessons(course, standings, standings.size)
  day
}

// Moves her on as if the day has gone well.
pub fn advance(edit standings: List<Standing>, day: Day) {
  for task in day.tasks {
    standings[task.lesson] = Standing { step: task.step.next(), last_practiced: day.date }
  }
}

// She had learned the lesson with marks at the start, or finishes doing so on one of these days.
spec fn is_learned_with_marks(lesson: Int, start: [Standing], days: [Day]) -> Bool {
  0 <= lesson < start.size
    and (start[lesson].step is not :learn | :repeat or any day in days {
      any task in day.tasks { task.lesson == lesson and task.step is :repeat }
    })
}

// `start` has her standing in each lesson.
pub fn fill(course: Course, start: [Standing], practice_days: [PracticeDay]) -> List<Day> {
  // Each day has the date and the minutes that it was given.
  claim result.size == practice_days.size
  claim every at, day in result {
    day.date == practice_days[at].date and day.allowed == practice_days[at].minutes
  }

  // No lesson is practiced unmarked unless it was learned with marks on an earlier day.
  claim every at, day in result {
    every task in day.tasks {
      task.step is :learn | :repeat or is_learned_with_marks(task.lesson, start, result[..at])
    }
  }

  var days = List<Day>(), standings = copy start
  for practice in practice_days {
    invariant standings.size == start.size
    invariant every lesson, standing in standings {
      standing.step is :learn | :repeat or is_learned_with_marks(lesson, start, days)
    }

    day = plan_day(course, standings, practice)
    advance(edit standings, day)
    days.push(day)
  }

  days
}
