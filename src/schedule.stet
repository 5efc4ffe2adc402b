// Fills her practice days. A day depends only on where she stands that morning, so if she follows
// the sheets, replanning gives the same sheets again.
import time { Date }
import ./calendar { Minutes }
import ./course { Course }
import ./rehearsals { Slot }
import ./steps { Standing, Step }

// `lesson` is a position in the course's lessons.
pub data Task { lesson: Size, step: Step, minutes: Int }

// She chants the whole reading, and uses the marks for the lessons in `with_marks`.
pub data Rehearsal { minutes: Int, with_marks: List<Size> }

pub type Day {
  pub readonly date: Date,
  pub readonly allowed: Minutes,
  pub readonly rehearsal: Rehearsal?,
  pub readonly tasks: List<Task> = [],
  pub readonly minutes: Int,
}
  // A day never exceeds her minutes.
  claim @minutes == (@rehearsal?.minutes else 0) + @tasks.sum(task => task.minutes)
  claim @minutes <= @allowed

pub fn Day.has_work(self) -> Bool { @rehearsal is not none or not @tasks.is_empty() }

spec fn is_next_step(task: Task, standings: [Standing]) -> Bool {
  task.lesson < standings.size and task.step == standings[task.lesson].step
}

// The task has the time that its step takes for its lesson.
pub spec fn is_fully_timed(task: Task, course: Course) -> Bool {
  course.lessons.get(task.lesson) is some(lesson)
    and steps.is_time_for_step(task.minutes, task.step, lesson, course.pace)
}

// Adds the lesson's next step if it's due and there's time for it.
fn Day.try_add(edit self, course: Course, standings: [Standing], lesson: Size) -> Bool {
  standing = standings[lesson]
  minutes = standing.step.minutes(course.lessons[lesson], course.pace)
  if standing.days_overdue(@date) is none or minutes > @allowed - @minutes { return false }
  @tasks.push(Task { lesson, step: standing.step, minutes })
  @minutes += minutes
  true
}

// Starts up to `most` lessons, in the reading's order. One that brings a new melody waits until
// the earlier ones that did are learned with marks.
fn Day.start_lessons(edit self, course: Course, standings: [Standing], most: Int) {
  var is_learning_melody = false, started = 0
  for index, standing in standings {
    has_new_melody = not course.lessons[index].new_melodies.is_empty()
    if standing.step is :learn and not @tasks.any(task => task.lesson == index) {
      if started == most or (has_new_melody and is_learning_melody) { return }
      if not @try_add(course, standings, index) { return }
      started += 1
    }

    if has_new_melody and standing.step.has_marks() { is_learning_melody = true }
  }
}

// Lists the lessons that are due for one of these steps, with the longest overdue first.
fn due_lessons(standings: [Standing], date: Date, is_wanted: fn(Step) -> Bool) -> List<Size> {
  var due = List<(Int, Size)>()
  for index, standing in standings {
    if is_wanted(standing.step) and standing.days_overdue(date) is some(days) {
      due.push((-days, index))
    }
  }

  due.sort_by_int(each => each.0)
  due.map(each => each.1)
}

pub fn lessons_needing_marks(standings: [Standing]) -> List<Size> {
  claim every lesson, standing in standings {
    standing.step.is_learned_unmarked() or result.has(lesson)
  }

  claim every lesson in result {
    lesson < standings.size and standings[lesson].step is :learn | :repeat | :drop_marks
  }

  var lessons = List<Size>()
  for lesson, standing in standings {
    if not standing.step.is_learned_unmarked() { lessons.push(lesson) }
  }

  lessons
}

pub spec fn fits_slot(day: Day, slot: Slot) -> Bool {
  day.date == slot.date
    and day.allowed == slot.minutes
    and day.rehearsal?.minutes == slot.rehearsal_minutes
}

pub fn plan_day(course: Course, standings: [Standing], slot: Slot) -> Day {
  claim fits_slot(result, slot)
  claim if result.rehearsal is some(rehearsal) {
    every lesson, standing in standings {
      standing.step.is_learned_unmarked() or rehearsal.with_marks.has(lesson)
    }
  }

  claim if result.rehearsal is some(rehearsal) {
    every lesson in rehearsal.with_marks {
      lesson < standings.size and standings[lesson].step is :learn | :repeat | :drop_marks
    }
  }

  claim every task in result.tasks {
    is_next_step(task, standings) and is_fully_timed(task, course)
  }

  var day = Day {
    date: slot.date,
    allowed: slot.minutes,
    rehearsal: slot.rehearsal_minutes.map(minutes => Rehearsal {
      minutes,
      with_marks: lessons_needing_marks(standings),
    }),
    minutes: slot.rehearsal_minutes else 0,
  }

  for lesson in due_lessons(
    standings,
    day.date,
    step => step is not :learn and not step.is_ready(),
  ) {
    _ = day.try_add(course, standings, lesson)
  }

  // Refreshing never ends, so one new lesson goes ahead of it, or she might never finish. Further
  // ones go after it, or she'd forget the beginning while she learns the end.
  day.start_lessons(course, standings, 1)
  if day.rehearsal is none {
    for lesson in due_lessons(standings, day.date, step => step.is_ready()) {
      _ = day.try_add(course, standings, lesson)
    }
  }

  day.start_lessons(course, standings, standings.size)
  day
}

pub spec fn has_lesson(day: Day, lesson: Int) -> Bool {
  any task in day.tasks { task.lesson == lesson }
}

// The position of the lesson's next step, if she takes one step on each of these days that has it.
pub spec fn step_reached(lesson: Int, start: [Standing], days: [Day]) -> Int {
  first = start.get(lesson)?.step else Step.learn
  min(Int(first) + days.count(day => has_lesson(day, lesson)), Int(Step.later_refresh))
}

// These are the lessons that she won't have learned without marks by the end of the days.
pub spec fn lists_unlearned(lessons: [Size], start: [Standing], days: [Day]) -> Bool {
  every lesson: Size {
    lessons.has(lesson)
      == (lesson < start.size and step_reached(lesson, start, days) <= Int(Step.drop_marks))
  }
}

// Day `at` has only its lessons' next steps, and its rehearsal has marks just where they're needed.
pub spec fn skips_no_step(start: [Standing], days: [Day], at: Int) -> Bool {
  0 <= at < days.size
    and every task in days[at].tasks {
      task.lesson < start.size and Int(task.step) == step_reached(task.lesson, start, days[..at])
    }
    and if days[at].rehearsal is some(rehearsal) {
      lists_unlearned(rehearsal.with_marks, start, days[..at])
    } else {
      true
    }
}

// Moves her on as if the day has gone well.
pub fn advance(edit standings: List<Standing>, day: Day) {
  claim standings.size == old standings.size
  claim if every task in day.tasks { is_next_step(task, old standings) } {
    every lesson, was in old standings {
      standings[lesson].step == if has_lesson(day, lesson) { was.step.next() } else { was.step }
    }
  }

  for task in day.tasks {
    standings[task.lesson] = Standing { step: task.step.next(), last_practiced: day.date }
  }
}

// She had learned the lesson with marks at the start, or finishes doing so on one of these days.
spec fn is_learned_with_marks(lesson: Int, start: [Standing], days: [Day]) -> Bool {
  0 <= lesson < start.size
    and (start[lesson].step is not :learn | :repeat or any day in days {
      any task in day.tasks { task.lesson == lesson and task.step is :repeat }
    })
}

// Whatever she chants unmarked on day `at`, alone or in a rehearsal, she has learned with marks by
// the day before.
pub spec fn has_marks_first(start: [Standing], days: [Day], at: Int) -> Bool {
  0 <= at < days.size
    and every task in days[at].tasks {
      task.step is :learn | :repeat or is_learned_with_marks(task.lesson, start, days[..at])
    }
    and if days[at].rehearsal is some(rehearsal) {
      every lesson in 0..start.size {
        rehearsal.with_marks.has(lesson) or is_learned_with_marks(lesson, start, days[..at])
      }
    } else {
      true
    }
}

// `start` has her standing in each lesson.
pub fn fill(course: Course, start: [Standing], slots: [Slot]) -> List<Day> {
  // Each day keeps its minutes and its rehearsal, wherever she stands.
  claim result.size == slots.size and every at, day in result { fits_slot(day, slots[at]) }
  claim every at in 0..result.size { has_marks_first(start, result, at) }
  claim every at in 0..result.size { skips_no_step(start, result, at) }
  claim every day in result {
    every task in day.tasks { is_fully_timed(task, course) }
  }

  var days = List<Day>(), standings = copy start
  for slot in slots {
    invariant every lesson, standing in standings {
      standing.step is :learn | :repeat or is_learned_with_marks(lesson, start, days)
    }

    invariant every lesson, standing in standings {
      Int(standing.step) == step_reached(lesson, start, days)
    }

    day = plan_day(course, standings, slot)
    advance(edit standings, day)
    days.push(day)
  }

  days
}
