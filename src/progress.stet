// What she has reported, and where that leaves her. Reports name phrases and not lessons, so they
// stay true if the tutor moves a break.
part proofs/progress, proofs/own_reports

import json { Json }
import time { Date }
import ./calendar { Dates }
import ./course { Course }
import ./planning { Plan, Status }
import ./schedule { Day }
import ./steps { Standing, Step }

pub type Outcome = done | shaky | missed

// `step` is the one on her sheet, if she reported the whole sheet, and a refresh for each lesson of
// a run-through. A lesson that she names has none, and counts as whichever step the days before it
// make next for each of its phrases.
pub data Session { phrases: List<Text>, outcome: Outcome, step: Step? = none }

// Only credit depends on the step. Steps go by their titles, since her sheet doesn't tell the two
// reviews apart.
fn Session.can_count_as(self, next: Step) -> Bool {
  @outcome is not :done or (@step else next).title == next.title
}

// A rehearsal counts as a final one only for this ceremony, and only if it's in the final weeks.
pub data RehearsalReport { ceremony: Date, was_held: Bool }

pub data DayReport { sessions: List<Session> = [], rehearsal: RehearsalReport? = none }

pub data Progress { days: Map<Date, DayReport> = Map() }

pub Progress is Json { is_saved = true }

pub spec fn has_outcome(report: DayReport?, phrase: Text, outcome: Outcome) -> Bool {
  report is some(known)
    and any session in known.sessions { session.outcome == outcome and session.phrases.has(phrase) }
}

// The number of days before `date` on which she reported the phrase as done.
spec fn Progress.good_days(self, phrase: Text, date: Date) -> Int {
  @days.keys().count(day => day < date and has_outcome(@days.get(day), phrase, :done))
}

// She reported the phrase as done, and not from a sheet that had it without marks.
spec fn is_done_with_marks(report: DayReport?, phrase: Text) -> Bool {
  report is some(known) and any session in known.sessions {
    session.outcome is :done
      and session.phrases.has(phrase)
      and (session.step else Step.learn) is :learn | :repeat
  }
}

spec fn Progress.good_days_with_marks(self, phrase: Text, date: Date) -> Int {
  @days.keys().count(day => day < date and is_done_with_marks(@days.get(day), phrase))
}

// She reported a rehearsal for this ceremony as done, on a day in its final weeks.
spec fn Progress.has_final_rehearsal(self, course: Course, day: Date) -> Bool {
  @days.get(day)?.rehearsal is some(rehearsal)
    and rehearsal.was_held
    and rehearsal.ceremony == course.ceremony
    and not course.is_before_final_weeks(day)
}

// The number of final rehearsals that she held before `date`.
spec fn Progress.rehearsal_days(self, course: Course, date: Date) -> Int {
  @days.keys().count(day => day < date and @has_final_rehearsal(course, day))
}

// No lesson has taken more steps than any of its phrases had good days before `date`. Its first two
// steps took days with marks.
spec fn Progress.accounts_for(self, course: Course, standings: [Standing], date: Date) -> Bool {
  standings.size == course.lessons.size and every at, lesson in course.lessons {
    every index, phrase in course.phrases {
      if lesson.first <= index < lesson.end {
        Int(standings[at].step) <= @good_days(phrase.name, date)
          and min(Int(standings[at].step), 2) <= @good_days_with_marks(phrase.name, date)
      }
    }
  }
}

fn step_after(step: Step, outcome: Outcome) -> Step {
  // Only a repeat that went well lets her put the marks away.
  claim if step is :learn | :repeat {
    (result is not :learn | :repeat) == (step is :repeat and outcome is :done)
  }

  // Trouble never moves her ahead, and a shaky lesson is never ready.
  claim if outcome is not :done { Int(result) <= Int(step) }
  claim if outcome is :shaky { not result.is_ready() }

  // A shaky first try without the marks brings them back, and a good session is one step ahead.
  claim if outcome is :shaky and step is :drop_marks { result is :repeat }
  claim if outcome is :done { Int(result) == min(Int(step) + 1, Int(Step.later_refresh)) }

  match outcome {
    :done => step.next()
    :missed => step
    :shaky => match step {
      :learn => :learn
      :repeat | :drop_marks => :repeat
      :first_review | :second_review | :refresh | :later_refresh => :drop_marks
    }
  }
}

spec fn standing_of(by_phrase: Map<Text, Standing>, name: Text) -> Standing {
  by_phrase.get(name) else Standing {}
}

// Phrases that are practiced together are only as far along as the weakest of them.
fn weakest(by_phrase: Map<Text, Standing>, names: [Text]) -> Standing {
  claim every name in names { Int(result.step) <= Int(standing_of(by_phrase, name).step) }

  // Nor are they further back than that.
  claim result.step is :later_refresh
    or any name in names { result.step == standing_of(by_phrase, name).step }

  var together = Standing { step: :later_refresh }
  for name in names {
    standing = by_phrase.get(name) else Standing {}
    if Int(standing.step) < Int(together.step) { together.step = standing.step }
    if standing.last_practiced is some(date) {
      together.last_practiced = max(date, together.last_practiced else date)
    }
  }

  together
}

// What she did was some other work on her sheet than this step.
spec fn is_other_work(session: Session, step: Step) -> Bool {
  session.outcome is :done and session.step is some(printed) and printed.title != step.title
}

// A session moves a phrase from its own step, unless it was other work or the phrase has already
// been practiced that day.
spec fn after_session(was: Standing, date: Date, session: Session) -> Standing {
  moves = was.last_practiced != date and not is_other_work(session, was.step)
  Standing {
    step: if moves { step_after(was.step, session.outcome) } else { was.step },
    last_practiced: date,
  }
}

fn apply(edit by_phrase: Map<Text, Standing>, date: Date, session: Session) {
  claim every name: Text {
    was = standing_of(old by_phrase, name)
    standing_of(by_phrase, name)
      == if session.outcome is not :missed and session.phrases.has(name) {
        after_session(was, date, session)
      } else {
        was
      }
  }

  // What's kept as a refresh, as a run-through is, never makes a phrase ready or moves one that
  // isn't. A run-through is never shaky.
  claim every name: Text {
    if session.step == Step.refresh
        and session.outcome is not :shaky
        and not standing_of(old by_phrase, name).step.is_ready() {
      standing_of(by_phrase, name).step == standing_of(old by_phrase, name).step
    }
  }

  if session.outcome is :missed { return }
  for done, name in session.phrases {
    invariant every other: Text {
      was = standing_of(old by_phrase, other)
      standing_of(by_phrase, other)
        == if session.phrases[..done].has(other) { after_session(was, date, session) } else { was }
    }

    edit standing = by_phrase.get_or_insert(name, Standing {})
    if standing.last_practiced != date and session.can_count_as(standing.step) {
      standing.step = step_after(standing.step, session.outcome)
    }

    standing.last_practiced = date
  }
}

spec fn sessions_of(report: DayReport?, date: Date) -> [(Date, Session)] {
  if report is some(known) { known.sessions.map(session => (date, session)) } else { [] }
}

// Every session that she reported for a day before `date`, in order.
pub spec fn Progress.history(self, date: Date) -> [(Date, Session)] {
  @days.keys().filter(day => day < date).sorted().flat_map(day => sessions_of(@days.get(day), day))
}

pub fn Progress.set(edit self, date: Date, report: DayReport) {
  claim every day: Date {
    @days.get(day) == if day == date { report } else { (old self).days.get(day) }
  }

  // A report has no bearing on where she stood that morning, or before.
  claim every day: Date { day > date or @history(day) == (old self).history(day) }

  spec was = self
  @days[date] = report
  prove @days.keys() == was.days.keys() or @days.keys() == was.days.keys() + [date]
  prove every day: Date { day > date or @history(day) == was.history(day) } by {
    same_history(self, was, day)
  }
}

spec fn standing_after(history: [(Date, Session)], name: Text) -> Standing {
  (date, session) = history.last() else return Standing {}
  earlier = history[..history.size - 1]
  was = standing_after(earlier, name)
  if session.outcome is :missed or not session.phrases.has(name) { return was }
  after_session(was, date, session)
}

// What a day's sessions say of this phrase alone. It's none if she didn't practice it, and it lists
// no phrases, so that it's the same however the lessons were cut.
pub spec fn own_session(sessions: [Session], phrase: Text) -> Session? {
  claim (result is none) == every session in sessions {
    session.outcome is :missed or not session.phrases.has(phrase)
  }

  claim if result is some(own) {
    own.outcome is not :missed and any session in sessions {
      session.phrases.has(phrase) and session.outcome == own.outcome and session.step == own.step
    }
  }

  last = try sessions.last()
  if own_session(sessions[..sessions.size - 1], phrase) is some(earlier) { return earlier }
  if last.outcome is :missed or not last.phrases.has(phrase) { return none }
  Session { phrases: [], outcome: last.outcome, step: last.step }
}

pub spec fn own_report(report: DayReport?, phrase: Text) -> Session? {
  own_session((try report).sessions, phrase)
}

// The phrase's next step on the morning of `date`.
pub spec fn Progress.step_of(self, phrase: Text, date: Date) -> Step {
  standing_after(@history(date), phrase).step
}

// After these sessions, `step` is next for the weakest of the phrases.
pub spec fn is_step_after(history: [(Date, Session)], names: [Text], step: Step) -> Bool {
  every name in names { Int(step) <= Int(standing_after(history, name).step) }
    and (step is :later_refresh or any name in names { step == standing_after(history, name).step })
}

spec fn reflects(by_phrase: Map<Text, Standing>, history: [(Date, Session)]) -> Bool {
  every name: Text {
    standing_of(by_phrase, name) == standing_after(history, name)
  }
}

// `earlier` has the sessions that were applied before these.
fn apply_day(
  edit by_phrase: Map<Text, Standing>,
  date: Date,
  report: DayReport,
  earlier: ProofOnly<List<(Date, Session)>>,
) {
  proved require reflects(by_phrase, earlier)
  claim reflects(by_phrase, earlier + sessions_of(report, date))

  // A phrase moves ahead by one step at most, and only if it went well.
  claim every name: Text {
    Int(standing_of(by_phrase, name).step)
      <= Int(standing_of(old by_phrase, name).step) + Int(has_outcome(report, name, :done))
  }

  // Work without marks never takes it through the two steps that need them.
  claim every name: Text {
    min(Int(standing_of(by_phrase, name).step), 2)
      <= Int(standing_of(old by_phrase, name).step) + Int(is_done_with_marks(report, name))
  }

  for done, session in report.sessions {
    invariant reflects(by_phrase, earlier + sessions_of(report, date)[..done])
    invariant every name: Text {
      Int(standing_of(by_phrase, name).step)
        <= Int(standing_of(old by_phrase, name).step) + Int(
          standing_of(by_phrase, name).last_practiced == date and has_outcome(report, name, :done)
        )
    }

    apply(edit by_phrase, date, session)
  }
}

// Where her reports for earlier days leave her.
pub data Morning {
  standings: List<Standing>,  // One for each lesson.
  rehearsals_held: Size,
  unknown_phrases: List<Text>,  // She reported these, but they aren't in the reading.
}

pub fn Progress.on_morning(self, course: Course, date: Date) -> Morning {
  claim @accounts_for(course, result.standings, date)
  claim result.rehearsals_held == @rehearsal_days(course, date)

  // Nor is any session left out, so a shaky one sends her back.
  claim every at, lesson in course.lessons {
    is_step_after(@history(date), course.names_in(lesson), result.standings[at].step)
  }

  var by_phrase = Map<Text, Standing>(), rehearsals_held: Size = 0
  dates = @days.keys().filter(each => each < date).sorted()
  for done, reported in dates {
    invariant reflects(by_phrase, dates[..done].flat_map(day => sessions_of(@days.get(day), day)))
    invariant every name: Text {
      Int(standing_of(by_phrase, name).step)
        <= dates[..done].count(day => has_outcome(@days.get(day), name, :done))
    }

    invariant every name: Text {
      min(Int(standing_of(by_phrase, name).step), 2)
        <= dates[..done].count(day => is_done_with_marks(@days.get(day), name))
    }

    invariant rehearsals_held == dates[..done].count(day => @has_final_rehearsal(course, day))

    report = @days.get(reported) else panic("it's one of the map's keys")
    apply_day(
      edit by_phrase,
      reported,
      report,
      proof_only(dates[..done].flat_map(day => sessions_of(@days.get(day), day))),
    )
    if report.rehearsal == RehearsalReport { ceremony: course.ceremony, was_held: true }
        and reported >= course.final_weeks_start() {
      rehearsals_held += 1
    }
  }

  prove every name: Text {
    Int(standing_of(by_phrase, name).step) <= @good_days(name, date)
  } by {
    count_before(@days.keys(), dates, date, day => has_outcome(@days.get(day), name, :done))
  }

  prove every name: Text {
    min(Int(standing_of(by_phrase, name).step), 2) <= @good_days_with_marks(name, date)
  } by {
    count_before(@days.keys(), dates, date, day => is_done_with_marks(@days.get(day), name))
  }

  proof count_before(@days.keys(), dates, date, day => @has_final_rehearsal(course, day))
  prove reflects(by_phrase, @history(date))
  names = Set.of(course.phrases.map(phrase => phrase.name))
  Morning {
    standings: course.lessons.map(lesson => weakest(by_phrase, course.phrase_names(lesson))),
    rehearsals_held,
    unknown_phrases: by_phrase.keys().filter(name => not names.has(name)),
  }
}

// Lists the date and the lesson's position wherever a session on these dates counts as no step for
// the weakest of the phrases that it shares with a lesson.
pub fn Progress.uncounted(self, course: Course, dates: Dates) -> List<(Date, Size)> {
  var lesson_of = Map<Text, Size>()
  for index, lesson in course.lessons {
    for name in course.phrase_names(lesson) { lesson_of[name] = index }
  }

  var by_phrase = Map<Text, Standing>(), found = List<(Date, Size)>()
  for date in @days.keys().filter(each => each <= dates.last).sorted() {
    report = @days.get(date) else panic("it's one of the map's keys")
    for session in report.sessions {
      if date >= dates.first {
        for lesson, names in session.phrases.group_by(name => lesson_of.get(name)) {
          if lesson is some(index) and not session.can_count_as(weakest(by_phrase, names).step) {
            found.push((date, index))
          }
        }
      }

      apply(edit by_phrase, date, session)
    }
  }

  found
}

// Lists the days that had work on their sheet, between her last report and `date`.
pub fn Progress.unreported_before(self, course: Course, date: Date) -> List<Date> {
  last = @days.keys().filter(each => each < date).max()
  from = if last is some(reported) { max(day_after(reported), course.start) } else { course.start }
  morning = @on_morning(course, from)
  slots = planning.slots_from(course, from, morning.rehearsals_held)
  days = schedule.fill(course, morning.standings, slots.filter(slot => slot.date < date))
  days.filter(day => day.has_work()).map(day => day.date)
}

// Once today has a report it's over, so that replanning can't ask for its minutes twice.
fn Progress.first_open_day(self, today: Date) -> Date {
  claim result.day_number() == today.day_number() + Int(@days.has(today))

  if @days.has(today) { day_after(today) } else { today }
}

// Where she stands on the plan's first morning, going by her reports up to today.
pub fn Progress.status(self, course: Course, today: Date) -> Status {
  require today < course.ceremony
  spec open = @first_open_day(today)
  claim result.date == max(open, course.start) and result.today == today
  claim @accounts_for(course, result.standings, open)
  claim result.rehearsals_held == @rehearsal_days(course, open)
  claim every at, lesson in course.lessons {
    is_step_after(@history(open), course.phrase_names(lesson), result.standings[at].step)
  }

  from = @first_open_day(today)
  morning = @on_morning(course, from)
  Status {
    date: max(from, course.start),
    today,
    standings: morning.standings,
    rehearsals_held: morning.rehearsals_held,
    unreported: @unreported_before(course, today),
    unknown_phrases: morning.unknown_phrases,
  }
}

// The number of these days on which the lesson is to be chanted with marks.
spec fn days_with_marks(days: [Day], lesson: Int) -> Int {
  days.count(day => day.tasks.any(task => task.has(lesson) and task.step() is :learn | :repeat))
}

spec fn is_unmarked_on(day: Day, lesson: Int) -> Bool {
  day.tasks.any(task => task.has(lesson) and task.step() is not :learn | :repeat)
    or (day.rehearsal is some(rehearsal) and rehearsal.with_marks.all(each => each != lesson))
}

spec fn days_with(days: [Day], lesson: Int) -> Int {
  days.count(day => schedule.has_lesson(day, lesson))
}

spec fn is_run_through_on(day: Day, lesson: Int) -> Bool {
  any task in day.tasks { task.work is :run_through(aliyah) and aliyah.has(lesson) }
}

// Plans the days that are left, from her reports.
pub fn Progress.plan(self, course: Course, today: Date) -> Plan {
  require today < course.ceremony
  claim result == planning.make(course, @status(course, today))

  // She's never asked to chant a phrase without marks until it has had two days with them: ones
  // that she reported as done, or earlier days of the plan.
  spec open = @first_open_day(today)
  claim every at, day in result.days {
    every index, lesson in course.lessons {
      if is_unmarked_on(day, index) {
        every position, phrase in course.phrases {
          if lesson.first <= position < lesson.end {
            @good_days_with_marks(phrase.name, open) + days_with_marks(result.days[..at], index)
              >= 2
          }
        }
      }
    }
  }

  // Nor is she asked to run through a phrase until it has had the five days that take it through
  // its second review.
  claim every at, day in result.days {
    every index, lesson in course.lessons {
      if is_run_through_on(day, index) {
        every position, phrase in course.phrases {
          if lesson.first <= position < lesson.end {
            @good_days(phrase.name, open) + days_with(result.days[..at], index) >= 5
          }
        }
      }
    }
  }

  // A day that has passed, or today once it has a report, is asked for no more minutes.
  claim every day in result.days {
    day.date > today or (day.date == today and not @days.has(today))
  }

  // She's only on track if each rehearsal is one that she reported as done or one that's planned.
  claim if result.is_on_track() {
    @rehearsal_days(course, open) + result.days.count(day => day.rehearsal is not none)
      >= course.rehearsals
  }

  status = @status(course, today)
  plan = planning.make(course, status)
  prove every at, day in plan.days {
    every lesson in 0..course.lessons.size {
      if is_unmarked_on(day, lesson) {
        Int(status.standings[lesson].step) + days_with_marks(plan.days[..at], lesson) >= 2
      }
    }
  } by {
    marks_come_first(status.standings, plan.days, at)
  }

  prove every at, day in plan.days {
    every lesson in 0..course.lessons.size {
      if is_run_through_on(day, lesson) {
        Int(status.standings[lesson].step) + days_with(plan.days[..at], lesson) >= 5
      }
    }
  } by {
    reviews_come_first(status.standings, plan.days, at)
  }

  plan
}

fn day_after(date: Date) -> Date { date.plus_days(1) else panic("a later date exists") }
