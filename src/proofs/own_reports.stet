// Lemmas that show that each phrase goes by its own reports alone.
part of progress

// The phrase's next step after these days, going by what each says of it alone.
spec fn own_step(progress: Progress, dates: [Date], phrase: Text) -> Step {
  date = dates.last() else return :learn
  was = own_step(progress, dates[..dates.size - 1], phrase)
  moved(was, own_report(progress.days.get(date), phrase))
}

spec fn moved(step: Step, own: Session?) -> Step {
  session = own else return step
  if is_other_work(session, step) { step } else { step_after(step, session.outcome) }
}

pub spec fn is_named_done(own: Session?) -> Bool {
  own is some(session) and session.outcome is :done and session.step is none
}

spec fn is_ascending(dates: [Date]) -> Bool {
  every later, date in dates {
    every at in 0..later { dates[at].day_number() < date.day_number() }
  }
}

spec fn Progress.dates_before(self, date: Date) -> [Date] {
  @days.keys().filter(day => day < date).sorted()
}

// `after` has a report for each day that `before` has. If they say the same of a phrase, it's at
// the same step, and if they differ only where `after` names it as done, it's no further back.
pub proof fn goes_by_own_reports(before: Progress, after: Progress, phrase: Text) {
  require every day: Date { not before.days.has(day) or after.days.has(day) }
  claim every date: Date {
    if says_the_same(before, after, phrase) {
      after.step_of(phrase, date) == before.step_of(phrase, date)
    }
  } by {
    compare_on_morning(before, after, phrase, date)
  }

  claim every date: Date {
    if says_no_less(before, after, phrase) {
      Int(after.step_of(phrase, date)) >= Int(before.step_of(phrase, date))
    }
  }
}

pub spec fn says_the_same(before: Progress, after: Progress, phrase: Text) -> Bool {
  every day: Date {
    own_report(after.days.get(day), phrase) == own_report(before.days.get(day), phrase)
  }
}

pub spec fn says_no_less(before: Progress, after: Progress, phrase: Text) -> Bool {
  every day: Date {
    own = own_report(after.days.get(day), phrase)
    own == own_report(before.days.get(day), phrase) or is_named_done(own)
  }
}

proof fn compare_on_morning(before: Progress, after: Progress, phrase: Text, date: Date) {
  require every day: Date { not before.days.has(day) or after.days.has(day) }
  claim if says_the_same(before, after, phrase) {
    after.step_of(phrase, date) == before.step_of(phrase, date)
  }

  claim if says_no_less(before, after, phrase) {
    Int(after.step_of(phrase, date)) >= Int(before.step_of(phrase, date))
  }

  dates_ascend(before, date)
  dates_ascend(after, date)

  // Both go by the phrase's own reports, so they can be compared a day at a time.
  step_is_own(after, phrase, date)
  step_is_own(before, phrase, date)
  skips_unreported(before, before.dates_before(date), after.dates_before(date), phrase)
  compare_days(before, after, after.dates_before(date), phrase)
}

proof fn step_is_own(progress: Progress, phrase: Text, date: Date) {
  claim progress.step_of(phrase, date) == own_step(progress, progress.dates_before(date), phrase)

  dates_ascend(progress, date)
  day_by_day(progress, progress.dates_before(date), phrase)
}

proof fn dates_ascend(progress: Progress, date: Date) {
  claim is_ascending(progress.dates_before(date))
  claim every day: Date {
    progress.dates_before(date).has(day) == (day < date and progress.days.has(day))
  }

  earlier = progress.days.keys().filter(day => day < date)
  prove progress.days.keys().all_distinct(day => day)
  prove earlier.all_distinct(day => day)
  permutation_distinct(earlier.sorted(), earlier, day => day)
}

proof fn one_day(earlier: [(Date, Session)], date: Date, sessions: [Session], phrase: Text) {
  spec was = standing_after(earlier, phrase)
  spec now = standing_after(earlier + sessions.map(session => (date, session)), phrase)

  require was.last_practiced != date

  claim now.step == moved(was.step, own_session(sessions, phrase))
  claim now.last_practiced
    == if own_session(sessions, phrase) is none { was.last_practiced } else { date }

  if sessions.last() is some(last) {
    rest = sessions[..sessions.size - 1]
    one_day(earlier, date, rest, phrase)
    all = earlier + sessions.map(session => (date, session))
    prove all[..all.size - 1] == earlier + rest.map(session => (date, session))
    prove all.last() == (date, last)
  }
}

proof fn day_by_day(progress: Progress, dates: [Date], phrase: Text) {
  spec now = standing_after(dates.flat_map(day => sessions_of(progress.days.get(day), day)), phrase)

  require is_ascending(dates)

  claim now.step == own_step(progress, dates, phrase)
  claim if now.last_practiced is some(last) { dates.has(last) }

  if dates.last() is some(date) {
    rest = dates[..dates.size - 1]
    day_by_day(progress, rest, phrase)
    earlier = rest.flat_map(day => sessions_of(progress.days.get(day), day))
    if progress.days.get(date) is some(report) { one_day(earlier, date, report.sessions, phrase) }
  }
}

proof fn skips_unreported(progress: Progress, reported: [Date], all: [Date], phrase: Text) {
  require is_ascending(reported), is_ascending(all)
  require every day: Date {
    reported.has(day) == (all.has(day) and progress.days.has(day))
  }

  claim own_step(progress, reported, phrase) == own_step(progress, all, phrase)
  decreases all.size

  if all.last() is some(date) {
    if progress.days.has(date) {
      prove all.has(reported[reported.size - 1])
      skips_unreported(progress, reported[..reported.size - 1], all[..all.size - 1], phrase)
    } else {
      skips_unreported(progress, reported, all[..all.size - 1], phrase)
    }
  }
}

// A phrase that's ahead is never behind after the same report, and no report takes it further than
// naming it as done.
proof fn compare_days(before: Progress, after: Progress, dates: [Date], phrase: Text) {
  claim if says_the_same(before, after, phrase) {
    own_step(after, dates, phrase) == own_step(before, dates, phrase)
  }

  claim if says_no_less(before, after, phrase) {
    Int(own_step(after, dates, phrase)) >= Int(own_step(before, dates, phrase))
  }

  if dates.last() is some(date) {
    rest = dates[..dates.size - 1]
    compare_days(before, after, rest, phrase)
  }
}
