// The days on which she can practice, and for how long.
import time { Date }
import zone

pub const max_minutes = 24 * 60

pub type Minutes = Int where 0 <= it <= max_minutes

// The dates from `first` to `last`, including both.
pub data Dates { first: Date, last: Date } where first <= last

Dates is Shown {
  fn text(self) -> Text {
    if @first == @last { "{@first}" } else { "{@first}..{@last}" }
  }
}

pub Dates is FromText {
  misfit = "must be a date such as 2027-01-10, or a range such as 2027-01-10..2027-01-14"

  fn read(text: Str) -> Dates? { Dates.parse(text) }
}

pub fn Dates.parse(text: Str) -> Dates? {
  (from, to) = text.cut_text("..")
  first = try Date.parse(from.trim())
  last = try Date.parse((to else from).trim())
  if first <= last { Dates { first, last } } else { none }
}

// Dates that don't follow the weekly pattern, such as a trip or an extra session.
pub data Exception { dates: Dates, minutes: Minutes }

pub data Calendar {
  weekly: [Minutes; 7] = [0; 7],     // From Sunday to Saturday.
  exceptions: List<Exception> = [],  // Where two overlap, the later one applies.
}

spec fn covers(exception: Exception, date: Date) -> Bool {
  exception.dates.first.day_number() <= date.day_number() <= exception.dates.last.day_number()
}

pub fn Calendar.minutes_on(self, date: Date) -> Minutes {
  // The last exception that covers the date applies.
  claim every at, exception in @exceptions {
    if covers(exception, date) and not @exceptions[at + 1..].any(later => covers(later, date)) {
      result == exception.minutes
    }
  }

  // If none does, its weekday does. Day 0, January 1, 1970, was a Thursday.
  claim @exceptions.any(exception => covers(exception, date))
    or result == @weekly[(date.day_number() + 4).floor_mod(7)]

  exception = @exceptions.last_where(each => each.dates.first <= date <= each.dates.last)
  exception?.minutes else @weekly[days_since_sunday(date)]
}

pub data PracticeDay { date: Date, minutes: Minutes }

// Lists the days with time to practice, starting at `from` and stopping before `until`.
pub fn Calendar.practice_days(self, from: Date, until: Date) -> List<PracticeDay> {
  claim every day in result {
    from <= day.date < until and 0 < day.minutes == @minutes_on(day.date)
  }

  // None is left out.
  claim every date: Date {
    if from <= date < until and @minutes_on(date) > 0 {
      any day in result { day.date == date }
    }
  }

  claim every at in 1..result.size {
    result[at - 1].date.day_number() < result[at].date.day_number()
  }

  var days = List<PracticeDay>()
  for offset, date in from.through(until) {
    invariant every day in days { day.date.day_number() < from.day_number() + offset }
    invariant every other: Date {
      if from.day_number() <= other.day_number() < from.day_number() + offset
          and other < until
          and @minutes_on(other) > 0 {
        any day in days { day.date == other }
      }
    }

    minutes = @minutes_on(date)
    if date < until and minutes > 0 { days.push(PracticeDay { date, minutes }) }
  }

  days
}

// Weeks start on Sunday, so that each one ends with Shabbat.
pub fn days_since_sunday(date: Date) -> Int {
  claim 0 <= result < 7

  date.weekday() % 7
}

// As in "Sun 10 Jan".
pub fn short_date(date: Date) -> Text { zone.format("%a %-d %b", date.start_of_day()) }

// As in "Sun 10 Jan 2027".
pub fn long_date(date: Date) -> Text { "{short_date(date)} {date.year}" }
