// Lemmas for the claims in planning.stet.
part of planning

proof fn rehearsals_come_last(
  days: [Day],
  practice_days: [PracticeDay],
  needs: Needs,
  booked: Set<Date>,
  others: Int,
) {
  require days.size == practice_days.size
  require every at in 1..days.size { days[at - 1].date.day_number() < days[at].date.day_number() }
  require every at, day in days {
    day.date == practice_days[at].date
      and day.allowed == practice_days[at].minutes
      and day.rehearsal?.minutes
        == if rehearsals.is_rehearsal_day(practice_days, at, needs, booked, others) {
          needs.minutes
        } else {
          none
        }
  }

  claim has_rehearsals_last(days, booked)

  dates_follow_positions(days)
}

// No two days share a date, so each booked date from `from` on accounts for one rehearsal at most.
proof fn one_rehearsal_per_booking(days: [Day], booked: Set<Date>, from: Date) {
  require every at in 1..days.size { days[at - 1].date.day_number() < days[at].date.day_number() }
  require every day in days { from <= day.date }
  claim rehearsal_count(days) + booked.count(date => date < from)
    <= unbooked_count(days, booked) + booked.size

  dates_follow_positions(days)
  prove days.all_distinct(day => day.date)
  left = booked.keys().filter(date => not (date < from))
  pigeonhole(days.filter(day => booked.has(day.date)), day => day.date, left)
}

proof fn bookings_are_counted(days: [Day], booked: Set<Date>, from: Date) {
  require every date in booked { date < from or has_rehearsal_on(days, date) }
  claim rehearsal_count(days) + booked.count(date => date < from)
    >= unbooked_count(days, booked) + booked.size

  kept = days.filter(day => day.rehearsal is not none and booked.has(day.date))
  left = booked.keys().filter(date => not (date < from))
  dates = kept.map(day => day.date)
  prove every day in kept { dates.has(day.date) }

  prove booked.keys().all_distinct(date => date)
  prove left.all_distinct(date => date)
  prove left.size + booked.count(date => date < from) == booked.size
  pigeonhole(left, date => date, dates)
}

// If the booked dates that are left have theirs and she's still short, the free days have run out.
proof fn short_only_of_days(course: Course, status: Status, days: [Day], minutes: Int) {
  require every day in days { day.rehearsal is none or has_room(course, day, minutes) }
  require has_unbooked_rehearsals(course, status, days, minutes)

  claim if status.rehearsals_held + rehearsal_count(days) < course.rehearsals
      and every date in course.booked { date < status.date or has_rehearsal_on(days, date) } {
    every day in days {
      if is_free_day(course, day, minutes) { day.rehearsal is not none }
    }
  } by {
    bookings_are_counted(days, course.booked, status.date)
  }
}

proof fn dates_follow_positions(days: [Day]) {
  require every at in 1..days.size { days[at - 1].date.day_number() < days[at].date.day_number() }
  claim every later, day in days {
    every at in 0..later { days[at].date.day_number() < day.date.day_number() }
  }
}

proof fn stays_ready(start: [Standing], days: [Day], fewer: Int, more: Int) {
  claim if 0 <= fewer <= more <= days.size and is_ready_after(start, days[..fewer]) {
    is_ready_after(start, days[..more])
  }
}

proof fn no_marks_once_ready(start: [Standing], days: [Day]) {
  require every at in 0..days.size { schedule.skips_no_step(start, days, at) }
  claim if is_ready_after(start, before_rehearsals(days)) {
    every day in days {
      if day.rehearsal is some(rehearsal) { rehearsal.with_marks.is_empty() }
    }
  }

  prove every at in before_rehearsals(days).size..days.size {
    if is_ready_after(start, before_rehearsals(days)) { is_ready_after(start, days[..at]) }
  }
}

// Two lists have the same count if their items agree at each position.
proof fn count_in_step<A: Exact, B: Exact>(
  a: [A],
  b: [B],
  in_a: fn(A) -> Bool,
  in_b: fn(B) -> Bool,
) {
  require a.size == b.size, every at in 0..a.size { in_a(a[at]) == in_b(b[at]) }
  claim a.count(in_a) == b.count(in_b)

  if a.size > 0 { count_in_step(a[..a.size - 1], b[..b.size - 1], in_a, in_b) }
}
