// Lemmas for the claims in progress.stet.
part of progress

proof fn count_before(all: [Date], earlier: [Date], date: Date, counts: fn(Date) -> Bool) {
  require is_permutation(earlier, all.filter(day => day < date))
  claim earlier.count(counts) == all.count(day => day < date and counts(day))
}

// A lesson's first two steps are the ones with marks.
proof fn marks_are_counted(start: [Standing], days: [Day], count: Int, lesson: Int) {
  require every at in 0..days.size { schedule.skips_no_step(start, days, at) }
  require 0 <= count <= days.size, 0 <= lesson < start.size
  claim Int(start[lesson].step) + days_with_marks(days[..count], lesson)
    >= min(schedule.step_reached(lesson, start, days[..count]), 2)

  if count > 0 { marks_are_counted(start, days, count - 1, lesson) }
}

proof fn unmarked_is_third_or_later(start: [Standing], days: [Day], at: Int, lesson: Size) {
  require schedule.skips_no_step(start, days, at), lesson < start.size
  claim if is_unmarked_on(days[at], lesson) {
    schedule.step_reached(lesson, start, days[..at]) >= 2
  }
}

proof fn marks_come_first(start: [Standing], days: [Day], at: Int) {
  require start.size <= 1 << 56
  require every each in 0..days.size { schedule.skips_no_step(start, days, each) }
  require 0 <= at < days.size
  claim every lesson in 0..start.size {
    if is_unmarked_on(days[at], lesson) {
      Int(start[lesson].step) + days_with_marks(days[..at], lesson) >= 2
    }
  } by {
    // Without this, the proof needs a long search.
    unmarked_is_third_or_later(start, days, at, lesson)
    marks_are_counted(start, days, at, lesson)
  }
}

proof fn reviews_come_first(start: [Standing], days: [Day], at: Int) {
  require schedule.skips_no_step(start, days, at)
  claim every lesson in 0..start.size {
    if is_run_through_on(days[at], lesson) {
      Int(start[lesson].step) + days_with(days[..at], lesson) >= 5
    }
  }
}

proof fn same_history(a: Progress, b: Progress, date: Date) {
  claim if a.days.keys().filter(day => day < date) == b.days.keys().filter(day => day < date)
      and every day: Date { day >= date or a.days.get(day) == b.days.get(day) } {
    a.history(date) == b.history(date)
  }

  dates = a.days.keys().filter(day => day < date).sorted()
  same_sessions(a, b, dates)
}

proof fn same_sessions(a: Progress, b: Progress, dates: [Date]) {
  claim if every day in dates { a.days.get(day) == b.days.get(day) } {
    dates.flat_map(day => sessions_of(a.days.get(day), day))
      == dates.flat_map(day => sessions_of(b.days.get(day), day))
  }
}
