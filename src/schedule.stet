// Fills her practice days. A day depends only on where she stands that morning, so if she follows
// the sheets, replanning gives the same sheets again.
import time { Date }
import ./aliyot { Aliyah }
import ./calendar { Minutes }
import ./course { Course }
import ./rehearsals { Slot }
import ./steps { Standing, Step }

// `lesson` holds a position in the course's lessons.
pub type Work = lesson(Size, Step) | run_through(Aliyah)

// One line of her sheet.
pub data Task { work: Work, minutes: Int }

// The positions of the lessons that she practices in it.
pub fn Task.lessons(self) -> List<Size> {
  claim every lesson: Size { result.has(lesson) == @has(lesson) }

  match @work {
    :lesson(lesson, _) => [lesson]
    :run_through(aliyah) => aliyah.positions()
  }
}

pub spec fn Task.has(self, lesson: Int) -> Bool {
  match @work {
    :lesson(only, _) => only == lesson
    :run_through(aliyah) => aliyah.has(lesson)
  }
}

// The step that it is for each of its lessons.
pub fn Task.step(self) -> Step {
  match @work {
    :lesson(_, step) => step
    :run_through(_) => :refresh
  }
}

// She chants the whole reading, and uses the marks for the lessons in `with_marks`.
pub data Rehearsal { minutes: Int, with_marks: List<Size> }

pub type Day {
  pub readonly date: Date,
  pub readonly allowed: Minutes,
  pub readonly rehearsal: Rehearsal?,
  pub readonly tasks: List<Task> = [],
  pub readonly minutes: Int,
}
  // A day never exceeds her minutes.
  claim @minutes == (@rehearsal?.minutes else 0) + @tasks.sum(task => task.minutes)
  claim @minutes <= @allowed

pub fn Day.has_work(self) -> Bool { @rehearsal is not none or not @tasks.is_empty() }

pub fn Day.run_throughs(self) -> List<Aliyah> {
  @tasks.filter_map(task => if task.work is :run_through(aliyah) { aliyah } else { none })
}

// Each of the aliyah's lessons has had both reviews.
pub spec fn is_reviewed(aliyah: Aliyah, standings: [Standing]) -> Bool {
  aliyah.end <= standings.size and every lesson, standing in standings {
    if aliyah.has(lesson) { standing.step is :refresh | :later_refresh }
  }
}

pub fn can_run_through(aliyah: Aliyah, standings: [Standing]) -> Bool {
  claim result == is_reviewed(aliyah, standings)

  standings[aliyah.first..aliyah.end].all(standing => standing.step.is_ready())
}

pub spec fn is_next_step(task: Task, standings: [Standing]) -> Bool {
  match task.work {
    :lesson(lesson, step) => lesson < standings.size and step == standings[lesson].step
    :run_through(aliyah) => is_reviewed(aliyah, standings)
  }
}

// The task has the time that its step takes for its lesson, or that one of her aliyot takes whole.
pub spec fn is_fully_timed(task: Task, course: Course) -> Bool {
  match task.work {
    :lesson(index, step) => course.lessons.get(index) is some(lesson)
      and steps.is_time_for_step(task.minutes, step, lesson, course.pace)
    :run_through(aliyah) =>
      course.aliyot.has(aliyah) and steps.is_time_for_run_through(task.minutes, aliyah, course)
  }
}

// Adds the lesson's next step if it's due and there's time for it.
fn Day.try_add(edit self, course: Course, standings: [Standing], lesson: Size) -> Bool {
  standing = standings[lesson]
  minutes = standing.step.minutes(course.lessons[lesson], course.pace)
  if standing.days_overdue(@date) is none or minutes > @allowed - @minutes { return false }
  @tasks.push(Task { work: :lesson(lesson, standing.step), minutes })
  @minutes += minutes
  true
}

// Adds a run-through of the aliyah if there's time for all of it.
fn Day.try_run_through(edit self, course: Course, aliyah: Aliyah) -> Bool {
  minutes = steps.run_through_minutes(aliyah, course)
  if minutes > @allowed - @minutes { return false }
  @tasks.push(Task { work: :run_through(aliyah), minutes })
  @minutes += minutes
  true
}

// Starts up to `most` lessons, in the reading's order. One that brings a new melody waits until
// the earlier ones that did are learned with marks.
fn Day.start_lessons(edit self, course: Course, standings: [Standing], most: Int) {
  var is_learning_melody = false, started = 0
  for index, standing in standings {
    has_new_melody = not course.lessons[index].new_melodies.is_empty()
    if standing.step is :learn and not @tasks.any(task => task.work == :lesson(index, :learn)) {
      if started == most or (has_new_melody and is_learning_melody) { return }
      if not @try_add(course, standings, index) { return }
      started += 1
    }

    if has_new_melody and standing.step.has_marks() { is_learning_melody = true }
  }
}

// Lists the lessons that are due for one of these steps, with the longest overdue first.
fn due_lessons(standings: [Standing], date: Date, is_wanted: fn(Step) -> Bool) -> List<Size> {
  var due = List<(Int, Size)>()
  for index, standing in standings {
    if is_wanted(standing.step) and standing.days_overdue(date) is some(days) {
      due.push((-days, index))
    }
  }

  due.sort_by_int(each => each.0)
  due.map(each => each.1)
}

const run_through_wait_days = 7

// `aliyah` is a position in the course's aliyot.
data Wait { aliyah: Size, days: Int }

// Lists the aliyot that can be run through, with the longest wait first. That's the time since the
// least recently practiced of its lessons was practiced.
fn waiting_aliyot(course: Course, standings: [Standing], date: Date) -> List<Wait> {
  claim every wait in result {
    course.aliyot.get(wait.aliyah) is some(aliyah) and is_reviewed(aliyah, standings)
  }

  var waits = List<Wait>()
  for index, aliyah in course.aliyot {
    if not can_run_through(aliyah, standings) { continue }
    since = standings[aliyah.first..aliyah.end].filter_map(each => each.last_practiced).min()
      else panic("a lesson that has been reviewed has been practiced")
    waits.push(Wait { aliyah: index, days: time.days_between(since, date) })
  }

  waits.sort_by_int(wait => -wait.days)
  waits
}

// Adds the run-throughs that are due, and then the refreshes that they don't stand for.
fn Day.refresh(edit self, course: Course, standings: [Standing], waits: [Wait]) {
  var refreshed = Set<Size>()
  for wait in waits {
    aliyah = course.aliyot[wait.aliyah]
    if wait.days >= run_through_wait_days and @try_run_through(course, aliyah) {
      refreshed.extend(aliyah.positions())
    }
  }

  for lesson in due_lessons(standings, @date, step => step.is_ready()) {
    if not refreshed.has(lesson) { _ = @try_add(course, standings, lesson) }
  }
}

pub fn lessons_needing_marks(standings: [Standing]) -> List<Size> {
  claim every lesson, standing in standings {
    standing.step.is_learned_unmarked() or result.has(lesson)
  }

  claim every lesson in result {
    lesson < standings.size and standings[lesson].step is :learn | :repeat | :drop_marks
  }

  var lessons = List<Size>()
  for lesson, standing in standings {
    if not standing.step.is_learned_unmarked() { lessons.push(lesson) }
  }

  lessons
}

pub spec fn fits_slot(day: Day, slot: Slot) -> Bool {
  day.date == slot.date
    and day.allowed == slot.minutes
    and day.rehearsal?.minutes == slot.rehearsal_minutes
}

pub fn plan_day(course: Course, standings: [Standing], slot: Slot) -> Day {
  claim fits_slot(result, slot)
  claim if result.rehearsal is some(rehearsal) {
    every lesson, standing in standings {
      standing.step.is_learned_unmarked() or rehearsal.with_marks.has(lesson)
    }
  }

  claim if result.rehearsal is some(rehearsal) {
    every lesson in rehearsal.with_marks {
      lesson < standings.size and standings[lesson].step is :learn | :repeat | :drop_marks
    }
  }

  claim every task in result.tasks {
    is_next_step(task, standings) and is_fully_timed(task, course)
  }

  claim result.rehearsal is none or every task in result.tasks { task.work is :lesson(_, _) }

  var day = Day {
    date: slot.date,
    allowed: slot.minutes,
    rehearsal: slot.rehearsal_minutes.map(minutes => Rehearsal {
      minutes,
      with_marks: lessons_needing_marks(standings),
    }),
    minutes: slot.rehearsal_minutes else 0,
  }

  for lesson in due_lessons(
    standings,
    day.date,
    step => step is not :learn and not step.is_ready(),
  ) {
    _ = day.try_add(course, standings, lesson)
  }

  // Refreshing never ends, so one new lesson goes ahead of it, or she might never finish. Further
  // ones go after it, or she'd forget the beginning while she learns the end.
  day.start_lessons(course, standings, 1)
  waits = waiting_aliyot(course, standings, day.date)
  if day.rehearsal is none { day.refresh(course, standings, waits) }
  day.start_lessons(course, standings, standings.size)

  // A day that would be empty gets one run-through, due or not.
  for wait in waits {
    if day.has_work() { break }
    _ = day.try_run_through(course, course.aliyot[wait.aliyah])
  }

  day
}

pub spec fn has_lesson(day: Day, lesson: Int) -> Bool {
  any task in day.tasks { task.has(lesson) }
}

// The position of the lesson's next step, if she takes one step on each of these days that has it.
pub spec fn step_reached(lesson: Int, start: [Standing], days: [Day]) -> Int {
  first = start.get(lesson)?.step else Step.learn
  min(Int(first) + days.count(day => has_lesson(day, lesson)), Int(Step.later_refresh))
}

// These are the lessons that she won't have learned without marks by the end of the days.
pub spec fn lists_unlearned(lessons: [Size], start: [Standing], days: [Day]) -> Bool {
  every lesson: Size {
    lessons.has(lesson)
      == (lesson < start.size and step_reached(lesson, start, days) <= Int(Step.drop_marks))
  }
}

// After these days, the task is its lesson's next step, or a run-through of lessons that have all
// had both reviews.
spec fn comes_next(task: Task, start: [Standing], days: [Day]) -> Bool {
  match task.work {
    :lesson(lesson, step) => lesson < start.size and Int(step) == step_reached(lesson, start, days)
    :run_through(aliyah) => aliyah.end <= start.size and every lesson in aliyah.first..aliyah.end {
      step_reached(lesson, start, days) >= Int(Step.refresh)
    }
  }
}

// Day `at` has only its lessons' next steps, and its rehearsal has marks just where they're needed.
pub spec fn skips_no_step(start: [Standing], days: [Day], at: Int) -> Bool {
  0 <= at < days.size
    and every task in days[at].tasks { comes_next(task, start, days[..at]) }
    and if days[at].rehearsal is some(rehearsal) {
      lists_unlearned(rehearsal.with_marks, start, days[..at])
    } else {
      true
    }
}

// Moves her on as if the day has gone well.
pub fn advance(edit standings: List<Standing>, day: Day) {
  claim standings.size == old standings.size
  claim if every task in day.tasks { is_next_step(task, old standings) } {
    every lesson, was in old standings {
      standings[lesson].step == if has_lesson(day, lesson) { was.step.next() } else { was.step }
    }
  }

  for done, task in day.tasks {
    invariant if every each in day.tasks { is_next_step(each, old standings) } {
      every lesson, was in old standings {
        standings[lesson].step
          == if any each in day.tasks[..done] { each.has(lesson) } {
            was.step.next()
          } else {
            was.step
          }
      }
    }

    complete(edit standings, task, day.date)
  }
}

fn complete(edit standings: List<Standing>, task: Task, date: Date) {
  claim standings.size == old standings.size
  claim every lesson, was in old standings {
    standings[lesson].step == if task.has(lesson) { task.step().next() } else { was.step }
  }

  lessons = task.lessons()
  for done, lesson in lessons {
    invariant every at, was in old standings {
      standings[at].step == if lessons[..done].has(at) { task.step().next() } else { was.step }
    }

    standings[lesson] = Standing { step: task.step().next(), last_practiced: date }
  }
}

// She had learned the lesson with marks at the start, or finishes doing so on one of these days.
spec fn is_learned_with_marks(lesson: Int, start: [Standing], days: [Day]) -> Bool {
  0 <= lesson < start.size
    and (start[lesson].step is not :learn | :repeat or any day in days {
      any task in day.tasks { task.has(lesson) and task.step() is :repeat }
    })
}

// Whatever she chants unmarked on day `at`, alone, in a run-through or in a rehearsal, she has
// learned with marks by the day before.
spec fn has_marks_first(start: [Standing], days: [Day], at: Int) -> Bool {
  0 <= at < days.size
    and every task in days[at].tasks {
      task.step() is :learn | :repeat or every lesson: Size {
        if task.has(lesson) { is_learned_with_marks(lesson, start, days[..at]) }
      }
    }
    and if days[at].rehearsal is some(rehearsal) {
      every lesson in 0..start.size {
        rehearsal.with_marks.has(lesson) or is_learned_with_marks(lesson, start, days[..at])
      }
    } else {
      true
    }
}

// `start` has her standing in each lesson.
pub fn fill(course: Course, start: [Standing], slots: [Slot]) -> List<Day> {
  // Each day keeps its minutes and its rehearsal, wherever she stands.
  claim result.size == slots.size and every at, day in result { fits_slot(day, slots[at]) }
  claim every at in 0..result.size { has_marks_first(start, result, at) }
  claim every at in 0..result.size { skips_no_step(start, result, at) }
  claim every day in result {
    every task in day.tasks { is_fully_timed(task, course) }
  }

  var days = List<Day>(), standings = copy start
  for slot in slots {
    invariant every lesson, standing in standings {
      standing.step is :learn | :repeat or is_learned_with_marks(lesson, start, days)
    }

    invariant every lesson, standing in standings {
      Int(standing.step) == step_reached(lesson, start, days)
    }

    day = plan_day(course, standings, slot)
    advance(edit standings, day)
    days.push(day)
  }

  days
}
