// What she has reported, and where that leaves her. Reports name phrases and not lessons, so they
// stay true if the tutor moves a break.
import json { Json }
import time { Date }
import ./course { Course }
import ./planning { Status }
import ./schedule
import ./steps { Standing, Step }

pub type Outcome = done | shaky | missed

// A session doesn't name its step. That follows from the days before it, so it's still right if
// one of those is reported late or corrected.
pub data Session { phrases: List<Text>, outcome: Outcome }

// A rehearsal stops counting as a final one if the ceremony is moved.
pub data RehearsalReport { ceremony: Date, was_held: Bool }

pub data DayReport { sessions: List<Session> = [], rehearsal: RehearsalReport? = none }

pub data Progress { days: Map<Date, DayReport> = Map() }

pub Progress is Json { is_saved = true }

fn step_after(step: Step, outcome: Outcome) -> Step {
  // Only a repeat that went well lets her put the marks away.
  claim if step is :learn | :repeat {
    (result is not :learn | :repeat) == (step is :repeat and outcome is :done)
  }

  // Trouble never moves her ahead, and a shaky lesson is never ready.
  claim if outcome is not :done { Int(result) <= Int(step) }
  claim if outcome is :shaky { not result.is_ready() }

  match outcome {
    :done => step.next()
    :missed => step
    :shaky => match step {
      :learn => :learn
      :repeat | :drop_marks => :repeat
      :first_review | :second_review | :refresh | :later_refresh => :drop_marks
    }
  }
}

// Phrases that are practiced together are only as far along as the weakest of them.
fn weakest(by_phrase: Map<Text, Standing>, names: [Text]) -> Standing {
  claim every name in names {
    Int(result.step) <= Int(by_phrase.get(name)?.step else Step.learn)
  }

  var together = Standing { step: :later_refresh }
  for name in names {
    standing = by_phrase.get(name) else Standing {}
    if Int(standing.step) < Int(together.step) { together.step = standing.step }
    if standing.last_practiced is some(date) {
      together.last_practiced = max(date, together.last_practiced else date)
    }
  }

  together
}

fn apply(edit by_phrase: Map<Text, Standing>, date: Date, session: Session) {
  if session.outcome is :missed { return }
  practiced = weakest(by_phrase, session.phrases).step
  for name in session.phrases {
    edit standing = by_phrase.get_or_insert(name, Standing {})
    if standing.step == practiced and standing.last_practiced != date {
      standing.step = step_after(practiced, session.outcome)
    }

    standing.last_practiced = date
  }
}

// Where she stands on the morning of `date`, going by the reports for earlier days.
pub fn Progress.on_morning(self, course: Course, date: Date) -> Status {
  var by_phrase = Map<Text, Standing>(), rehearsals_held: Size = 0
  for reported in @days.keys().filter(each => each < date).sorted() {
    report = @days.get(reported) else panic("it's one of the map's keys")
    for session in report.sessions { apply(edit by_phrase, reported, session) }
    if report.rehearsal == RehearsalReport { ceremony: course.ceremony, was_held: true } {
      rehearsals_held += 1
    }
  }

  names = Set.of(course.phrases.map(phrase => phrase.name))
  Status {
    date,
    standings: course.lessons.map(lesson => weakest(by_phrase, course.phrase_names(lesson))),
    rehearsals_held,
    unknown_phrases: by_phrase.keys().filter(name => not names.has(name)),
  }
}

// Lists the days that had work on their sheet, between her last report and `date`.
pub fn Progress.unreported_before(self, course: Course, date: Date) -> List<Date> {
  last = @days.keys().filter(each => each < date).max()
  from = if last is some(reported) { max(day_after(reported), course.start) } else { course.start }
  slots = planning.slots_from(course, from).filter(slot => slot.date < date)
  days = schedule.fill(course, @on_morning(course, from).standings, slots)
  days.filter(day => day.has_work()).map(day => day.date)
}

// Once today has a report it's over, so that replanning can't ask for its minutes twice.
pub fn Progress.status(self, course: Course, today: Date) -> Status {
  require today < course.ceremony

  from = if @days.has(today) { day_after(today) } else { today }
  Status {
    ..@on_morning(course, max(from, course.start)),
    unreported: @unreported_before(course, today),
  }
}

fn day_after(date: Date) -> Date { date.plus_days(1) else panic("a later date exists") }
