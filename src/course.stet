// Everything that the tutor decides: the reading, its lessons and the time there is to learn it.
import time { Date }
import ./aliyot { Aliyah }
import ./calendar { Calendar }
import ./lessons { Lesson, Limits, Phrase }

pub const min_pace = 10
pub const max_pace = 1000

// How long she needs, as a percentage of the usual times.
pub type Pace = Int where min_pace <= it <= max_pace

pub type RehearsalCount = Int where it >= 1

const min_final_weeks = 4
const earliest_date = Date { year: 0, month: 1, day: 1 }

pub data Course {
  student: Text,
  reading: Text,
  start: Date,
  ceremony: Date,
  calendar: Calendar,
  phrases: List<Phrase>,
  limits: Limits,
  lessons: List<Lesson>,
  aliyot: List<Aliyah>,
  rehearsals: RehearsalCount,
  booked: Set<Date>,  // Each has one of those rehearsals.
  pace: Pace,
}

pub fn Course.words(self) -> Int { @phrases.sum(phrase => phrase.words) }

// The final weeks are the 28 days before the ceremony, or 7 for each rehearsal if that's more.
pub spec fn Course.is_before_final_weeks(self, date: Date) -> Bool {
  @ceremony.day_number() - date.day_number() > max(28, 7 * @rehearsals)
}

// The first day of the final weeks, which may be before the start. If they reach back further than
// dates do, they take in every date.
pub fn Course.final_weeks_start(self) -> Date {
  claim every date: Date { (date < result) == @is_before_final_weeks(date) }

  days = max(@rehearsals, min_final_weeks).checked_mul(7) else return earliest_date
  @ceremony.plus_days(-days) else earliest_date
}

pub spec fn Course.has_phrase(self, lesson: Lesson, name: Text) -> Bool {
  any at, phrase in @phrases { lesson.first <= at < lesson.end and phrase.name == name }
}

// What `phrase_names` returns, for the claims that can't suppose that it does return.
pub spec fn Course.names_in(self, lesson: Lesson) -> [Text] {
  if lesson.first <= lesson.end <= @phrases.size {
    @phrases[lesson.first..lesson.end].map(phrase => phrase.name)
  } else {
    []
  }
}

pub fn Course.phrase_names(self, lesson: Lesson) -> List<Text> {
  claim result == @names_in(lesson)
  claim every name: Text { result.has(name) == @has_phrase(lesson, name) }
  claim result.size == lesson.end - lesson.first
  claim every at, phrase in @phrases {
    if lesson.first <= at < lesson.end { result[at - lesson.first] == phrase.name }
  }

  @phrases[lesson.first..lesson.end].map(phrase => phrase.name)
}
