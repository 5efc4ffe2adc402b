import ./replies { describe }
import ./samples { course_with, date, lessons_with, outdated }

// A course that she practices for on three days a week, with these phrases and settings.
fn thrice_weekly(lines: Str) -> Course {
  course_with("practice: Sun Tue Thu 20\nknows: a\n" + lines)
}

// The first day's sheet has lessons 1 and 2, and the rehearsals are on March 7, 9 and 11.
fn three_lessons() -> Course { thrice_weekly(lessons_with(["a", "a", "a"])) }

// Reports on the eve of the ceremony, and returns the record of those days or the refusal.
fn Progress.say(
  edit self,
  on: Str,
  outcome: Outcome,
  items: [Item] = [],
  sample: Course = three_lessons(),
  sheets: Printed = Printed {},
) -> Text {
  dates = Dates.parse(on) else panic("the test's dates are valid")
  eve = date("2027-03-12")
  recorded = record(edit self, sample, sheets, eve, dates, outcome, items) catch refusal {
    return refusal.message
  }

  recorded.map(each => describe(self, sample, each)).join("\n")
}

test "done fills in the rest of the day's sheet, and a later word replaces an earlier one" {
  var saved = Progress {}
  expect saved.say("2027-01-10", :shaky, [:lesson(1)]) == "Sun 10 Jan: lesson 2 shaky"
  expect saved.say("2027-01-10", :done) == "Sun 10 Jan: lesson 1 done; lesson 2 shaky"
  expect saved.say("2027-01-10", :missed, [:lesson(0)])
    == "Sun 10 Jan: lesson 2 shaky; lesson 1 missed"
  expect saved.say("2027-01-10", :done) == "Sun 10 Jan: lesson 2 shaky; lesson 1 missed"
  expect saved.say("2027-01-10", :missed) == "Sun 10 Jan: missed"
  expect saved.say("2027-01-10", :done) == "Sun 10 Jan: lessons 1-2 done"
  expect saved.say("2027-01-11", :done) == ""
}

test "a range leaves alone the days that have a report" {
  var saved = Progress {}
  _ = saved.say("2027-01-12", :missed)
  expect saved.say("2027-01-10..2027-01-16", :done)
    == "Sun 10 Jan: lessons 1-2 done\nThu 14 Jan: lessons 1-3 done"
  expect saved.say("2027-01-14..2027-01-18", :missed) == "Sun 17 Jan: missed"
}

test "what's unclear or impossible is refused, and nothing is recorded" {
  var saved = Progress {}
  expect saved.say("2027-01-12", :done).starts_with("2027-01-10 has no report.")
  expect saved.say("2027-03-13", :missed) == "2027-03-13 hasn't come yet"
  expect saved.say("2026-01-10", :missed) == "2026-01-10 is before the start, which is 2027-01-10"
  expect saved.say("2027-01-10", :shaky) == "name the lessons that were shaky"
  expect saved.say("2027-03-07", :shaky, [:rehearsal]) == "name the lessons that were shaky"
  expect saved.say("2027-01-10..2027-01-12", :done, [:lesson(0)])
    == "lessons can be named for only one day at a time"
  expect saved.say("2027-03-06", :done, [:rehearsal])
    == "the final rehearsals haven't begun by 2027-03-06"
  expect saved.days.is_empty()
}

test "a missed rehearsal is a warning until it's made up" {
  sample = three_lessons()
  var saved = Progress {}
  _ = saved.say("2027-01-10..2027-03-07", :done)
  _ = saved.say("2027-03-09", :missed)
  expect saved.plan(sample, date("2027-03-10")).missing_rehearsals == 1
  expect saved.say("2027-03-10", :done, [:rehearsal]) == "Wed 10 Mar: rehearsal done"
  expect saved.plan(sample, date("2027-03-10")).is_on_track()
}

type Habit = follows_sheet | skips | first_is_shaky | does_only_first

// She lives through the whole course, and is replanned every morning.
test "replanning keeps the rules, and changes nothing while she follows the sheets" (
  habits: List<Habit>,
  lesson_count: u8,
) {
  melodies = List.filled_by(Int(lesson_count) % 9 + 1, index => ["a", "b", "a", "c"][index % 4])
  sample = course_with("practice: Sun 30\npractice: Tue Wed 12\n" + lessons_with(melodies))
  var saved = Progress {}, good_days_with_marks = List.filled(melodies.size, 0)
  var expected: Text? = none, held = 0
  for index, practice in sample.calendar.practice_days(sample.start, sample.ceremony) {
    plan = saved.plan(sample, practice.date)
    if expected is some(rest) { expect plan.days.map(outline).join("\n") == rest }
    day = plan.days[0]
    expect (day.rehearsal is not none) == (day.date >= date("2027-03-07"))
    expect plan.missing_rehearsals == 3 - held - plan.days.count(each => each.rehearsal is not none)
    for lesson, count in good_days_with_marks {
      is_unmarked = day.tasks.any(
        task => task.lessons().has(lesson) and task.step().title.contains("without")
      ) or (day.rehearsal is some(rehearsal) and not rehearsal.with_marks.has(lesson))
      if is_unmarked { expect count >= 2 }
    }

    habit = if day.tasks.is_empty() {
      Habit.follows_sheet
    } else {
      habits.get(index) else Habit.follows_sheet
    }

    first = day.tasks.first_items(1).map(task => Item.lesson(task.lessons()[0]))
    dates = Dates { first: day.date, last: day.date }
    if habit is :first_is_shaky {
      _ = record(edit saved, sample, Printed {}, day.date, dates, :shaky, first)
    }

    _ = match habit {
      :follows_sheet | :first_is_shaky =>
        record(edit saved, sample, Printed {}, day.date, dates, :done, [])
      :does_only_first => record(edit saved, sample, Printed {}, day.date, dates, :done, first)
      :skips => record(edit saved, sample, Printed {}, day.date, dates, :missed, [])
    }

    did_rest = habit is :follows_sheet | :first_is_shaky
    for at, task in day.tasks {
      went_well = if at == 0 { habit is :follows_sheet | :does_only_first } else { did_rest }
      if went_well and task.work is :lesson(lesson, step) and not step.title.contains("without") {
        good_days_with_marks[lesson] += 1
      }
    }

    if did_rest and day.rehearsal is not none { held += 1 }
    expected = if habit is :follows_sheet { plan.days[1..].map(outline).join("\n") } else { none }
  }
}

fn outline(day: schedule.Day) -> Text { "{day.date} {day.minutes} {day.tasks}" }

// Prints every sheet for one reading and follows them on the days in `followed`, if any. Then it
// reports `on` as done by another reading.
fn done_after_edit(before: Str, after: Str, on: Str, followed: Str? = none) -> Text {
  (first, edited) = (thrice_weekly(before), thrice_weekly(after))
  var saved = Progress {}, sheets = Printed {}
  sheets.remember(first, saved.plan(first, first.start).days)
  if followed is some(days) {
    earlier = Dates.parse(days) else panic("the test's dates are valid")
    _ = record(edit saved, first, sheets, earlier.last, earlier, :done, [])

    // A day that was empty needs a report if the edit gives it a run-through.
    _ = record(edit saved, edited, sheets, earlier.last, earlier, :missed, [])
  }

  saved.say(on, :done, [], edited, sheets)
}

const phrases_pqr: Str = "p | 4 | a\nq | 4 | a\nr | 4 | a\nbreak\n"
const phrase_s: Str = "s | 12 | a\nbreak\n"

test "a sheet stays good if only the order, the numbers or the minutes change" {
  after = each(
    phrase_s + phrases_pqr,
    "r | 4 | a\nq | 4 | a\np | 4 | a\nbreak\n" + phrase_s,
    "pace: 50\n" + phrases_pqr + phrase_s,
  )
  expect done_after_edit(phrases_pqr + phrase_s, after, "2027-01-10")
    == "Sun 10 Jan: lessons 1-2 done"
}

test "a sheet is outdated by a lesson more or less, other phrases or a rehearsal" {
  (one, other) = each(
    (phrases_pqr, phrases_pqr + phrase_s),
    (phrases_pqr, phrases_pqr.replace("q |", "x |")),
    (phrases_pqr, phrases_pqr + "rehearsals: 27"),
    (phrases_pqr, phrases_pqr + "on: 2027-01-10 1"),  // This one has nothing to practice.
  )
  expect done_after_edit(one, other, "2027-01-10") == outdated("01-10")
  expect done_after_edit(other, one, "2027-01-10") == outdated("01-10")
}

test "a sheet is outdated by another step of the same lesson" {
  expect done_after_edit(phrase_s, phrase_s + "off: 2027-01-10", "2027-01-12") == outdated("01-12")
}

test "a day off and a day that was never printed aren't outdated" {
  expect done_after_edit(phrase_s, phrase_s + "off: 2027-01-10", "2027-01-10") == ""
  expect done_after_edit(phrase_s + "off: 2027-01-10", phrase_s, "2027-01-10")
    == "Sun 10 Jan: lesson 1 done"
}

test "a day with no report is named before an outdated sheet is" {
  expect done_after_edit(phrase_s, phrases_pqr, "2027-01-12")
    .starts_with("2027-01-10 has no report.")
}

type DayLength = Int where 0 <= it <= 30
type EarlyDay = Int where 0 <= it <= 6
type Stretch = Int where 1 <= it <= 60

// The earlier reports are for single phrases, as if the tutor had moved the breaks since.
test "whatever came before, no sheet is outdated while she follows them" (
  weekly: [DayLength; 7],
  earlier: List<(EarlyDay, u8, Outcome)>,
  visits: List<(Stretch, Bool)>,
  bookings: List<u8>?,
) {
  var sample = course_with(phrases_pqr + phrase_s + lessons_with(["b", "a", "c", "a"]))
  for index, minutes in weekly { sample.calendar.weekly[index] = minutes }
  bookable = sample.calendar.practice_days(sample.final_weeks_start(), sample.ceremony)
    .filter(day => day.minutes >= steps.rehearsal_minutes(sample))
  for pick in (bookings else []).first_items(min(sample.rehearsals, bookable.size)) {
    sample.booked.add(bookable[Int(pick) % bookable.size].date)
  }

  var saved = Progress {}, sheets = Printed {}, today = date("2027-01-16")
  saved.days[today] = DayReport {}
  for (offset, phrase, outcome) in earlier {
    name = sample.phrases[Int(phrase) % sample.phrases.size].name
    on = sample.start.plus_days(offset) else panic("it's in 2027")
    saved.days.get_or_insert(on, DayReport {}).sessions.push(Session { phrases: [name], outcome })
  }

  for (days, reprints) in [(1, true)] + visits + [(60, false)] {
    if reprints { sheets.remember(sample, saved.plan(sample, today).days) }

    last = min(today.plus_days(days) else panic("it's in 2027"), date("2027-03-12"))
    _ = record(edit saved, sample, sheets, last, Dates { first: today, last }, :done, [])
    today = last
  }

  for on, sheet in sheets.days {
    expect (saved.days.get(on)?.sessions.size else 0) == sheet.lines.size
  }
}

type FinalDay = Int where 0 <= it < 28

// Any of the final days may be booked, and she has rehearsed on any of those that have passed.
test "whichever booked rehearsals she has lost, following the sheets outdates none" (
  booked: [FinalDay?; 4],
  held: [FinalDay?; 2],
  days_passed: FinalDay,
) {
  var sample = course_with("practice: Sun Mon Tue Wed Thu Fri Sat 20\nrehearsals: 4\n" + phrase_s)
  days = sample.final_weeks_start().through(date("2027-03-12"))
  sample.booked = Set.of(booked[..].filter_map(each => each).map(at => days[at]))
  var saved = Progress {}, sheets = Printed {}
  for day in sample.start.through(days[days_passed]) { saved.days[day] = DayReport {} }
  for at in held[..].filter_map(each => each) {
    saved.days[days[min(at, days_passed)]] = DayReport {
      rehearsal: RehearsalReport { ceremony: sample.ceremony, was_held: true },
    }
  }

  whole = Dates { first: sample.start, last: date("2027-03-12") }
  plan = saved.plan(sample, days[days_passed])
  sheets.remember(sample, plan.days)
  _ = record(edit saved, sample, sheets, whole.last, whole, :done, [])
  expect saved.plan(sample, whole.last).missing_rehearsals == plan.missing_rehearsals
}

// Once its two lessons have had their reviews, it's run through on each practice day.
const one_aliyah = "aliyah: A\np | 6 | a\nbreak\nq | 6 | a\nbreak\nr | 6 | a\n"

const until_february_2: Str = "2027-01-10..2027-02-01"

test "a printed run-through stays good if its aliyah is renamed or cut into other lessons" {
  (after, lessons) = each<(Text, Str)>(
    (one_aliyah, "1-2"),
    (one_aliyah.replace("aliyah: A", "aliyah: Other"), "1-2"),
    (one_aliyah + "lesson words: 6", "1-3"),
  )
  expect done_after_edit(one_aliyah, after, "2027-02-02", followed: until_february_2)
    == "Tue 2 Feb: lessons {lessons} done"
}

test "a sheet is outdated by a run-through more or less, or one with other phrases" {
  other = each(one_aliyah.replace("aliyah: A", ""), one_aliyah.replace("r |", "aliyah: B\nr |"))
  expect done_after_edit(one_aliyah, other, "2027-02-02", followed: until_february_2)
    == outdated("02-02")
  expect done_after_edit(other, one_aliyah, "2027-02-02", followed: until_february_2)
    == outdated("02-02")
}
