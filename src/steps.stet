// The steps that each lesson goes through, and how long they take.
import time { Date }
import ./aliyot { Aliyah }
import ./course { Course, Pace }
import ./lessons { Lesson }

// `wait_days` is the least time since the lesson was last practiced.
pub table Step  | seconds_per_word: Int | wait_days: Int | title: Str {
  learn         | 40                    | 1              | "Learn with marks"
  repeat        | 25                    | 1              | "Repeat with marks"
  drop_marks    | 40                    | 1              | "Learn without marks"
  first_review  | 10                    | 2              | "Review without marks"
  second_review | 10                    | 4              | "Review without marks"
  refresh       | 5                     | 7              | "Refresh without marks"
  later_refresh | 5                     | 14             | "Refresh without marks"
}

const seconds_per_new_melody = 180
const rehearsal_seconds_per_word = 3
const run_through_seconds_per_word = 3

pub const run_through_title: Str = "Run through without marks"

pub fn Step.has_marks(self) -> Bool { self is :learn | :repeat }

// The sheets go by the titles, so those mustn't say otherwise.
claim every step: Step {
  step.title.ends_with(" with marks") == (step is :learn | :repeat)
}

// Whether a lesson with this step ahead of it can be chanted from the scroll.
pub fn Step.is_learned_unmarked(self) -> Bool { self is not :learn | :repeat | :drop_marks }

// Whether a lesson with this step ahead of it is ready for the day.
pub fn Step.is_ready(self) -> Bool { self is :refresh | :later_refresh }

// Returns the step that follows when this one goes well.
pub fn Step.next(self) -> Step {
  match self {
    :learn => :repeat
    :repeat => :drop_marks
    :drop_marks => :first_review
    :first_review => :second_review
    :second_review => :refresh
    :refresh | :later_refresh => :later_refresh
  }
}

// `minutes` is long enough for these seconds at her pace, and a minute less wouldn't be.
spec fn is_time_for(minutes: Int, usual_seconds: Int, pace: Int) -> Bool {
  (minutes - 1) * 60 * 100 < usual_seconds * pace <= minutes * 60 * 100
}

pub spec fn is_time_for_step(minutes: Int, step: Step, lesson: Lesson, pace: Int) -> Bool {
  for_words = lesson.words * step.seconds_per_word
  for_melodies = lesson.new_melodies.size * seconds_per_new_melody
  is_time_for(minutes, if step is :learn { for_words + for_melodies } else { for_words }, pace)
}

pub spec fn is_time_for_rehearsal(minutes: Int, course: Course) -> Bool {
  words = course.phrases.sum(phrase => phrase.words)
  is_time_for(minutes, words * rehearsal_seconds_per_word, course.pace)
}

pub spec fn is_time_for_run_through(minutes: Int, aliyah: Aliyah, course: Course) -> Bool {
  aliyah.first <= aliyah.end <= course.lessons.size
    and is_time_for(
      minutes,
      course.lessons[aliyah.first..aliyah.end].sum(lesson => lesson.words)
        * run_through_seconds_per_word,
      course.pace,
    )
}

pub fn Step.minutes(self, lesson: Lesson, pace: Pace) -> Int {
  claim is_time_for_step(result, self, lesson, pace)

  // No work is free, whatever the table says.
  claim if lesson.words >= 1 { result >= 1 }

  melodies = if self is :learn { lesson.new_melodies.size } else { 0 }
  minutes_at(pace, lesson.words * @seconds_per_word + melodies * seconds_per_new_melody)
}

pub fn rehearsal_minutes(course: Course) -> Int {
  claim is_time_for_rehearsal(result, course)
  claim course.phrases.is_empty() or result >= 1

  minutes_at(course.pace, course.words() * rehearsal_seconds_per_word)
}

pub fn run_through_minutes(aliyah: Aliyah, course: Course) -> Int {
  claim is_time_for_run_through(result, aliyah, course)

  minutes_at(course.pace, aliyah.words(course.lessons) * run_through_seconds_per_word)
}

fn minutes_at(pace: Pace, usual_seconds: Int) -> Int {
  // Rounding never makes a day look shorter than it is, and adds less than a minute.
  claim is_time_for(result, usual_seconds, pace)

  (usual_seconds * pace).ceil_div(60 * 100)
}

// How far she has come with a lesson or a phrase. `step` is the one that she does next.
pub data Standing { step: Step = :learn, last_practiced: Date? = none }

// Returns none if the step isn't due yet, and otherwise how many days it has been waiting.
pub fn Standing.days_overdue(self, date: Date) -> Int? {
  last = @last_practiced else return 0
  days = time.days_between(last, date) - @step.wait_days
  if days >= 0 { days } else { none }
}
