// Plans the days that are left, and works out whether they're enough.
import time { Date }
import ./course { Course }
import ./rehearsals { Slot }
import ./schedule { Day }
import ./steps { Standing, Step }

// Where she stands on the morning of `date`.
pub data Status {
  date: Date,
  standings: List<Standing>,  // One for each lesson.
  rehearsals_held: Size = 0,
  unreported: List<Date> = [],       // The days since her last report, which count as missed.
  unknown_phrases: List<Text> = [],  // She reported these, but they aren't in the reading.
}

// When she'll have learned every lesson without marks and reviewed it twice.
pub type Ready =
  | already
  | on(Date)                           // It may be after the ceremony.
  | stuck(lesson: Size, minutes: Int)  // No weekly practice day is long enough for this lesson.
  | after_year_9999

pub type Plan {
  pub readonly status: Status,
  pub readonly days: List<Day>,
  pub readonly ready: Ready,
  pub readonly unlearned: List<Size>,  // The lessons that will still need marks at the ceremony.
  pub readonly is_late: Bool,
  pub readonly missing_rehearsals: Int,
}

pub fn Plan.is_on_track(self) -> Bool { not @is_late and @missing_rehearsals == 0 }

pub fn slots_from(course: Course, from: Date) -> List<Slot> {
  days = course.calendar.practice_days(from, course.ceremony)
  rehearsals.reserve(days, steps.rehearsal_minutes(course), course.rehearsals)
}

pub fn make(course: Course, status: Status) -> Plan {
  // The days are in order, so no date's minutes are spent twice.
  claim every at in 1..result.days.size {
    result.days[at - 1].date.day_number() < result.days[at].date.day_number()
  }

  // They're all the practice days that she has left, and no others.
  claim every date: Date {
    result.days.any(day => day.date == date)
      == (status.date <= date < course.ceremony and course.calendar.minutes_on(date) > 0)
  }

  // No day asks for more minutes than the calendar gives her.
  claim every day in result.days {
    day.date < course.ceremony
      and day.minutes <= day.allowed == course.calendar.minutes_on(day.date)
  }

  // Nor is work squeezed in by giving it less time than it takes.
  claim every day in result.days {
    every task in day.tasks { schedule.is_fully_timed(task, course) }
  }

  claim every at in 0..result.days.size {
    schedule.has_marks_first(status.standings, result.days, at)
  }

  claim every at in 0..result.days.size {
    schedule.skips_no_step(status.standings, result.days, at)
  }

  // However far behind she is, she has as many rehearsals as the calendar has room for.
  claim result.days.count(day => day.rehearsal is not none) == min(
    course.rehearsals,
    result.days.count(day => day.allowed >= steps.rehearsal_minutes(course)),
  )

  // Each is full length, and they take the last days that are long enough.
  claim every at, day in result.days {
    if day.rehearsal is some(rehearsal) {
      steps.is_time_for_rehearsal(rehearsal.minutes, course) and every later in result.days[at..] {
        (later.rehearsal is not none) == (later.allowed >= rehearsal.minutes)
      }
    }
  }

  // She's told just how many are missing, and a plan that's short of one is never called on track.
  claim result.missing_rehearsals == max(
    course.rehearsals
      - status.rehearsals_held
      - result.days.count(day => day.rehearsal is not none),
    0,
  )

  claim if result.is_on_track() {
    status.rehearsals_held + result.days.count(day => day.rehearsal is not none)
      >= course.rehearsals
  }

  slots = slots_from(course, status.date)
  days = schedule.fill(course, status.standings, slots)
  spec length = steps.rehearsal_minutes(course)
  spec practice_days = course.calendar.practice_days(status.date, course.ceremony)
  proof count_in_step(
    days,
    slots,
    day => day.rehearsal is not none,
    slot => slot.rehearsal_minutes is not none,
  )
  proof count_in_step(
    days,
    practice_days,
    day => day.allowed >= length,
    day => day.minutes >= length,
  )

  var standings = copy status.standings
  var ready: Ready? = if is_all_ready(standings) { :already } else { none }
  for day in days {
    schedule.advance(edit standings, day)
    if ready is none and is_all_ready(standings) { ready = :on(day.date) }
  }

  unlearned = schedule.lessons_needing_marks(standings)
  forecast = ready else ready_after_ceremony(course, standings)
  deadline = days.first_where(day => day.rehearsal is not none)?.date else course.ceremony
  planned = days.count(day => day.rehearsal is not none)
  Plan {
    status,
    days,
    ready: forecast,
    unlearned,
    is_late: not is_before(forecast, deadline),
    missing_rehearsals: max(course.rehearsals - planned - status.rehearsals_held, 0),
  }
}

// Two lists have the same count if their items agree at each position.
proof fn count_in_step<A: Exact, B: Exact>(
  a: [A],
  b: [B],
  in_a: fn(A) -> Bool,
  in_b: fn(B) -> Bool,
) {
  require a.size == b.size, every at in 0..a.size { in_a(a[at]) == in_b(b[at]) }
  claim a.count(in_a) == b.count(in_b)

  if a.size > 0 { count_in_step(a[..a.size - 1], b[..b.size - 1], in_a, in_b) }
}

fn is_all_ready(standings: [Standing]) -> Bool { standings.all(each => each.step.is_ready()) }

fn is_before(ready: Ready, deadline: Date) -> Bool {
  match ready {
    :already => true
    :on(date) => date < deadline
    :stuck(_, _) | :after_year_9999 => false
  }
}

// Goes on planning as if the ceremony weren't there, to show how far behind she is.
fn ready_after_ceremony(course: Course, take standings: List<Standing>) -> Ready {
  for lesson, standing in standings {
    ahead = Step.all.filter(step => Int(step) >= Int(standing.step) and not step.is_ready())
    longest =
      ahead.map(step => step.minutes(course.lessons[lesson], course.pace)).max() else continue
    if course.calendar.weekly.all(minutes => minutes < longest) { return :stuck(lesson, longest) }
  }

  var date = course.ceremony
  while not is_all_ready(standings) {
    date = date.plus_days(1) else return :after_year_9999
    minutes = course.calendar.minutes_on(date)
    if minutes > 0 {
      day = schedule.plan_day(course, standings, Slot { date, minutes })
      schedule.advance(edit standings, day)
    }
  }

  :on(date)
}
