import ./samples { course_with, date, lessons_with }

// Two lessons, of the phrases p1 and p2.
fn two_lessons() -> Course {
  course_with("practice: Sun Tue 20\nknows: a\n" + lessons_with(["a", "a"]))
}

fn Progress.add(edit self, day: Int, phrases: List<Text>, outcome: Outcome, step: Step? = none) {
  reported = Date.of(2027, 1, day) else panic("it's a day in January")
  @days.get_or_insert(reported, DayReport {}).sessions.push(Session { phrases, outcome, step })
}

fn Progress.next_steps(self, sample: Course = two_lessons()) -> List<Step> {
  @on_morning(sample, date("2027-02-01")).standings.map(standing => standing.step)
}

fn step_following(outcomes: [Outcome]) -> Step {
  var progress = Progress {}
  for index, outcome in reverse outcomes { progress.add(index + 1, ["p1"], outcome) }
  progress.next_steps()[0]
}

test "reports apply in the order of their dates" {
  expect step_following([:shaky, :missed]) == :learn
  expect step_following([:done, :shaky]) == :repeat
  expect step_following([:done, :missed, :done]) == :drop_marks
  expect step_following([:done, :done, :shaky]) == :repeat
  expect step_following([:done, :done, :done, :done, :done]) == :refresh
  expect step_following([:done, :done, :done, :done, :done, :shaky]) == :drop_marks
}

type January = Int where 1 <= it <= 6

test "it takes good sessions on two days to put the marks away" (
  sessions: List<(January, Bool, Bool, Outcome)>,
) {
  var progress = Progress {}, good_days = Set<Int>()
  for (day, has_first, has_second, outcome) in sessions {
    var phrases = List<Text>()
    if has_first { phrases.push("p1") }
    if has_second { phrases.push("p2") }
    progress.add(day, phrases, outcome)
    if has_first and outcome is :done { good_days.add(day) }
  }

  if good_days.size < 2 { expect progress.next_steps()[0] is :learn | :repeat }
}

test "joining a learned phrase to a new one goes back to the marks, and loses nothing" {
  joined = course_with("p1 | 5 | a\np2 | 5 | a")
  var progress = Progress {}
  for day in 1..=3 { progress.add(day, ["p1"], :done) }
  expect progress.next_steps(joined) == [:learn]

  // Her sheets move only the new phrase, but naming the lesson moves the one that's ahead too.
  is_named = each(false, true)
  progress.add(4, ["p1", "p2"], :done, if is_named { none } else { Step.learn })
  progress.add(5, ["p1", "p2"], :done, if is_named { none } else { Step.repeat })
  expect progress.next_steps(joined) == [:drop_marks]
  expect progress.next_steps(two_lessons())
    == [if is_named { Step.refresh } else { Step.first_review }, :drop_marks]
}

test "a phrase that has left the reading holds no other back, and isn't listed as uncounted" {
  var progress = Progress {}
  progress.add(10, ["p1"], :done, Step.learn)
  progress.add(11, ["old", "p1"], :done, Step.repeat)
  progress.add(12, ["p1", "p2"], :done, Step.drop_marks)
  expect progress.next_steps() == [:first_review, :learn]
  dates = Dates { first: date("2027-01-10"), last: date("2027-01-12") }
  expect progress.uncounted(two_lessons(), dates) == [(dates.last, 1)]
}

test "a phrase that's no longer in the reading is named" {
  var progress = Progress {}
  progress.add(10, ["p1", "old"], :done)
  expect progress.status(two_lessons(), date("2027-01-11")).unknown_phrases == ["old"]
}

test "the plan starts today unless today is reported, and later reports don't count" {
  var progress = Progress {}
  progress.add(12, ["p1"], :done)
  expect progress.status(two_lessons(), date("2027-01-07")).date == date("2027-01-10")
  expect progress.status(two_lessons(), date("2027-01-11")).standings[0] == Standing {}
  expect progress.status(two_lessons(), date("2027-01-12")).date == date("2027-01-13")
  expect progress.status(two_lessons(), date("2027-01-20")).unreported
    == [date("2027-01-17"), date("2027-01-19")]
}

test "later reports don't count even if the start has since been moved past them" {
  var progress = Progress {}
  progress.add(3, ["p1"], :done)
  progress.add(5, ["p1"], :done)
  status = progress.status(two_lessons(), date("2027-01-04"))
  expect status.date == date("2027-01-10") and status.standings[0].step == :repeat
}

test "a rehearsal counts only for the ceremony that it was held for" {
  var progress = Progress {}
  for (day, ceremony, was_held) in [
    ("2027-03-01", "2027-03-06", true),
    ("2027-03-02", "2027-03-13", true),
    ("2027-03-07", "2027-03-13", false),
  ] {
    progress.days[date(day)] = DayReport {
      rehearsal: RehearsalReport { ceremony: date(ceremony), was_held },
    }
  }

  expect progress.status(two_lessons(), date("2027-03-08")).rehearsals_held == 1
}

test "a rehearsal counts only in the final weeks, as the tutor's file now has them" {
  var progress = Progress {}, sample = two_lessons()
  for day in ["2027-02-05", "2027-02-06", "2027-02-12", "2027-02-13"] {
    progress.days[date(day)] = DayReport {
      rehearsal: RehearsalReport { ceremony: sample.ceremony, was_held: true },
    }
  }

  (wanted, held) = each((1, 1), (4, 1), (5, 3), (6, 4), (Int.max_value(), 4))
  sample.rehearsals = wanted
  expect progress.status(sample, date("2027-03-08")).rehearsals_held == held
}
