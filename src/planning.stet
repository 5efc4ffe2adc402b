// Plans the days that are left, and works out whether they're enough.
part proofs/planning

import time { Date }
import ./calendar { PracticeDay }
import ./course { Course }
import ./rehearsals { Needs, Slot }
import ./schedule { Day }
import ./steps { Standing, Step }

// Where she stands on the morning of `date`. That's after `today` if today has a report, or is
// before the start.
pub data Status {
  date: Date,
  today: Date,
  standings: List<Standing>,  // One for each lesson.
  rehearsals_held: Size = 0,
  unreported: List<Date> = [],       // The days since her last report, which count as missed.
  unknown_phrases: List<Text> = [],  // She reported these, but they aren't in the reading.
}

// When she'll have learned every lesson without marks and reviewed it twice.
pub type Ready =
  | already
  | on(Date)                           // It may be after the ceremony.
  | stuck(lesson: Size, minutes: Int)  // No weekly practice day is long enough for this lesson.
  | after_year_9999

pub type Plan {
  pub readonly status: Status,
  pub readonly days: List<Day>,
  pub readonly ready: Ready,
  pub readonly unlearned: List<Size>,  // The lessons that will still need marks at the ceremony.
  pub readonly is_late: Bool,
  pub readonly missing_rehearsals: Int,
}

pub fn Plan.is_on_track(self) -> Bool { not @is_late and @missing_rehearsals == 0 }

fn rehearsal_needs(course: Course) -> Needs {
  Needs { minutes: steps.rehearsal_minutes(course), from: course.final_weeks_start() }
}

// The number of rehearsals for days that aren't booked. Each booked date before `from` adds one,
// unless a final rehearsal that she held, on any day, makes it up.
fn unbooked_rehearsals(course: Course, from: Date, held: Size) -> Int {
  passed = course.booked.count(date => date < from)
  course.rehearsals - course.booked.size + max(passed - held, 0)
}

// `held` is the number of final rehearsals that she held before `from`.
pub fn slots_from(course: Course, from: Date, held: Size) -> List<Slot> {
  days = course.calendar.practice_days(from, course.ceremony)
  others = unbooked_rehearsals(course, from, held)
  rehearsals.reserve(days, rehearsal_needs(course), course.booked, others)
}

// The day of the first final rehearsal, going by the tutor's file alone.
pub fn first_rehearsal(course: Course) -> Date? {
  // `held` only makes up for booked dates that have passed, and none can be before the start.
  slots = slots_from(course, course.start, held: 0)
  slots.first_where(slot => slot.rehearsal_minutes is not none)?.date
}

// From the first rehearsal that isn't booked on, the days that have one are just those that are
// long enough.
spec fn has_rehearsals_last(days: [Day], booked: Set<Date>) -> Bool {
  every at, day in days {
    if day.rehearsal is some(rehearsal) and not booked.has(day.date) {
      every later in days[at..] {
        (later.rehearsal is not none) == (later.allowed >= rehearsal.minutes)
      }
    }
  }
}

// By the end of these days, every lesson has had its five sessions, up to the second review.
spec fn is_ready_after(start: [Standing], days: [Day]) -> Bool {
  every lesson in 0..start.size {
    schedule.step_reached(lesson, start, days) >= Int(Step.refresh)
  }
}

spec fn is_ready_by(ready: Ready, date: Date) -> Bool {
  ready is :already or (ready is :on(first) and first.day_number() <= date.day_number())
}

// The days before the first rehearsal, or all of them if there's none.
spec fn before_rehearsals(days: [Day]) -> [Day] {
  days[..days.find_where(day => day.rehearsal is not none) else days.size]
}

// It's a practice day in the final weeks, and long enough for a rehearsal.
spec fn could_have_rehearsal(course: Course, date: Date) -> Bool {
  date < course.ceremony
    and not course.is_before_final_weeks(date)
    and course.calendar.minutes_on(date) >= steps.rehearsal_minutes(course) > 0
}

spec fn has_rehearsal_on(days: [Day], date: Date) -> Bool {
  any day in days { day.date == date and day.rehearsal is not none }
}

spec fn rehearsal_count(days: [Day]) -> Int { days.count(day => day.rehearsal is not none) }

spec fn unbooked_count(days: [Day], booked: Set<Date>) -> Int {
  days.count(day => day.rehearsal is not none and not booked.has(day.date))
}

// The rehearsals that are wanted on days that aren't booked. They include one for each booked date
// that has passed, less the rehearsals that she held.
spec fn unbooked_wanted(course: Course, status: Status) -> Int {
  lost = max(course.booked.count(date => date < status.date) - status.rehearsals_held, 0)
  course.rehearsals - course.booked.size + lost
}

// The day is in the final weeks, and long enough for a rehearsal of these minutes.
spec fn has_room(course: Course, day: Day, minutes: Int) -> Bool {
  day.allowed >= minutes and not course.is_before_final_weeks(day.date)
}

spec fn is_free_day(course: Course, day: Day, minutes: Int) -> Bool {
  has_room(course, day, minutes) and not course.booked.has(day.date)
}

// The days have as many of the unbooked rehearsals as there are free days for.
spec fn has_unbooked_rehearsals(course: Course, status: Status, days: [Day], minutes: Int) -> Bool {
  unbooked_count(days, course.booked)
    == min(unbooked_wanted(course, status), days.count(day => is_free_day(course, day, minutes)))
}

pub fn make(course: Course, status: Status) -> Plan {
  claim result.status == status

  // The days are in order, so no date's minutes are spent twice.
  claim every at in 1..result.days.size {
    result.days[at - 1].date.day_number() < result.days[at].date.day_number()
  }

  // They're all the practice days that she has left, and no others.
  claim every date: Date {
    result.days.any(day => day.date == date)
      == (status.date <= date < course.ceremony and course.calendar.minutes_on(date) > 0)
  }

  // No day asks for more minutes than the calendar gives her.
  claim every day in result.days {
    day.date < course.ceremony
      and day.minutes <= day.allowed == course.calendar.minutes_on(day.date)
  }

  // Nor is work squeezed in by giving it less time than it takes.
  claim every day in result.days {
    every task in day.tasks { schedule.is_fully_timed(task, course) }
  }

  // No step is skipped, so nothing is chanted without marks until it has been learned with them.
  claim every at in 0..result.days.size {
    schedule.skips_no_step(status.standings, result.days, at)
  }

  // No final rehearsal comes before the final weeks.
  claim every day in result.days {
    day.rehearsal is none or not course.is_before_final_weeks(day.date)
  }

  // However far behind she is, each booked date that's left has a rehearsal. The tutor's file is
  // refused if one couldn't.
  claim every date in course.booked {
    if status.date <= date and could_have_rehearsal(course, date) {
      has_rehearsal_on(result.days, date)
    }
  }

  // She also has as many of the others as the final weeks have room for.
  claim has_unbooked_rehearsals(course, status, result.days, steps.rehearsal_minutes(course))

  // A booked rehearsal is never an extra one.
  claim rehearsal_count(result.days) <= course.rehearsals

  // Each is full length, and the others take the last days that are long enough.
  claim every day in result.days {
    if day.rehearsal is some(rehearsal) { steps.is_time_for_rehearsal(rehearsal.minutes, course) }
  }

  claim has_rehearsals_last(result.days, course.booked)

  // She's told just how many are missing.
  claim result.missing_rehearsals
    == max(course.rehearsals - status.rehearsals_held - rehearsal_count(result.days), 0)

  // She's short of one only if every day left that could have one does. The tutor's file is refused
  // unless each booked date could.
  claim if result.missing_rehearsals > 0
      and every date in course.booked { could_have_rehearsal(course, date) } {
    every date: Date {
      if status.date <= date and could_have_rehearsal(course, date) {
        has_rehearsal_on(result.days, date)
      }
    }
  }

  // She's called late just when she won't be ready for the next rehearsal, or else the ceremony.
  claim result.is_late == not is_ready_after(status.standings, before_rehearsals(result.days))

  // If she isn't called late, no rehearsal has her use the marks.
  claim result.is_late or every day in result.days {
    if day.rehearsal is some(rehearsal) { rehearsal.with_marks.is_empty() }
  }

  // The ready date is the first of the plan's days that leaves her ready. If none does, any date
  // that it gives is after the ceremony.
  claim is_ready_after(status.standings, result.days)
    or not is_ready_by(result.ready, course.ceremony)
  claim (result.ready is :already) == is_ready_after(status.standings, [])
  claim every at, day in result.days {
    is_ready_after(status.standings, result.days[..at + 1]) == is_ready_by(result.ready, day.date)
  }

  // The lessons that it says will still need marks are just those that will.
  claim schedule.lists_unlearned(result.unlearned, status.standings, result.days)

  slots = slots_from(course, status.date, status.rehearsals_held)
  days = schedule.fill(course, status.standings, slots)
  spec needs = rehearsal_needs(course)
  spec practice_days = course.calendar.practice_days(status.date, course.ceremony)
  proof count_in_step(
    days,
    slots,
    day => day.rehearsal is not none and not course.booked.has(day.date),
    slot => rehearsals.is_unbooked_rehearsal(slot, course.booked),
  )
  proof count_in_step(
    days,
    practice_days,
    day => is_free_day(course, day, needs.minutes),
    day => rehearsals.is_free(day, needs, course.booked),
  )

  proof rehearsals_come_last(
    days,
    practice_days,
    needs,
    course.booked,
    unbooked_wanted(course, status),
  )
  proof one_rehearsal_per_booking(days, course.booked, status.date)
  proof short_only_of_days(course, status, days, needs.minutes)
  prove every date in course.booked {
    if status.date <= date and could_have_rehearsal(course, date) { has_rehearsal_on(days, date) }
  }

  outlook = forecast(course, status.standings, days)
  proof no_marks_once_ready(status.standings, days)
  deadline = days.first_where(day => day.rehearsal is not none)?.date else course.ceremony
  planned = days.count(day => day.rehearsal is not none)
  Plan {
    status,
    days,
    ready: outlook.ready,
    unlearned: outlook.unlearned,
    is_late: not is_before(outlook.ready, deadline),
    missing_rehearsals: max(course.rehearsals - planned - status.rehearsals_held, 0),
  }
}

data Forecast { ready: Ready, unlearned: List<Size> }

// Follows the days as if each goes well.
fn forecast(course: Course, start: [Standing], days: [Day]) -> Forecast {
  proved require every at in 0..days.size { schedule.skips_no_step(start, days, at) }
  proved require every at in 1..days.size {
    days[at - 1].date.day_number() < days[at].date.day_number()
  }

  proved require every day in days { day.date < course.ceremony }
  claim (result.ready is :already) == is_ready_after(start, [])
  claim every at, day in days {
    is_ready_after(start, days[..at + 1]) == is_ready_by(result.ready, day.date)
  }

  claim every at, day in days {
    is_ready_after(start, days[..at]) == is_before(result.ready, day.date)
  }

  claim is_ready_after(start, days) == is_ready_by(result.ready, course.ceremony)
  claim schedule.lists_unlearned(result.unlearned, start, days)

  var standings = copy start
  var ready: Ready? = if is_all_ready(standings) { :already } else { none }
  spec var days_needed = 0  // The days so far that began before she was ready.
  for done, day in days {
    invariant every lesson, standing in standings {
      Int(standing.step) == schedule.step_reached(lesson, start, days[..done])
    }

    invariant 0 <= days_needed <= done
    invariant if ready is some(known) {
      is_ready_after(start, days[..days_needed])
        and if days_needed == 0 {
          known is :already
        } else {
          known is :on(date)
            and date == days[days_needed - 1].date
            and not is_ready_after(start, days[..days_needed - 1])
        }
    } else {
      days_needed == done and not is_ready_after(start, days[..done])
    }

    schedule.advance(edit standings, day)
    prove every lesson, standing in standings {
      Int(standing.step) == schedule.step_reached(lesson, start, days[..done + 1])
    }

    spec days_needed += Int(ready is none)
    if ready is none and is_all_ready(standings) { ready = :on(day.date) }
  }

  prove every count in 0..=days.size {
    is_ready_after(start, days[..count]) == (ready is not none and count >= days_needed)
  } by {
    stays_ready(start, days, count, days_needed - 1)
  }

  proof dates_follow_positions(days)
  unlearned = schedule.lessons_needing_marks(standings)
  Forecast { ready: ready else ready_after_ceremony(course, standings), unlearned }
}

fn is_all_ready(standings: [Standing]) -> Bool { standings.all(each => each.step.is_ready()) }

fn is_before(ready: Ready, deadline: Date) -> Bool {
  match ready {
    :already => true
    :on(date) => date < deadline
    :stuck(_, _) | :after_year_9999 => false
  }
}

// Goes on planning as if the ceremony weren't there, to show how far behind she is.
fn ready_after_ceremony(course: Course, take standings: List<Standing>) -> Ready {
  proved require not is_all_ready(standings)
  claim result is not :already
  claim if result is :on(date) { date.day_number() > course.ceremony.day_number() }

  for lesson, standing in standings {
    ahead = Step.all.filter(step => Int(step) >= Int(standing.step) and not step.is_ready())
    longest =
      ahead.map(step => step.minutes(course.lessons[lesson], course.pace)).max() else continue
    if course.calendar.weekly.all(minutes => minutes < longest) { return :stuck(lesson, longest) }
  }

  var date = course.ceremony
  while not is_all_ready(standings) {
    date = date.plus_days(1) else return :after_year_9999
    minutes = course.calendar.minutes_on(date)
    if minutes > 0 {
      day = schedule.plan_day(course, standings, Slot { date, minutes })
      schedule.advance(edit standings, day)
    }
  }

  :on(date)
}
