import ./samples { course_with, date, lessons_with }

// The first day's sheet has lessons 1 and 2, and the rehearsals are on March 7, 9 and 11.
fn three_lessons() -> Course {
  course_with("practice: Sun Tue Thu 20\nknows: a\n" + lessons_with(["a", "a", "a"]))
}

// Reports on the eve of the ceremony, and returns the record of those days or the refusal.
fn Progress.say(edit self, on: Str, outcome: Outcome, items: [Item] = []) -> Text {
  sample = three_lessons()
  dates = Dates.parse(on) else panic("the test's dates are valid")
  recorded = record(edit self, sample, date("2027-03-12"), dates, outcome, items) catch refusal {
    return refusal.message
  }

  recorded.map(each => describe(self, sample, each)).join("\n")
}

test "done fills in the rest of the day's sheet, and a later word replaces an earlier one" {
  var saved = Progress {}
  expect saved.say("2027-01-10", :shaky, [:lesson(1)]) == "Sun 10 Jan: lesson 2 shaky"
  expect saved.say("2027-01-10", :done) == "Sun 10 Jan: lesson 1 done; lesson 2 shaky"
  expect saved.say("2027-01-10", :missed, [:lesson(0)])
    == "Sun 10 Jan: lesson 2 shaky; lesson 1 missed"
  expect saved.say("2027-01-10", :done) == "Sun 10 Jan: lesson 2 shaky; lesson 1 missed"
  expect saved.say("2027-01-10", :missed) == "Sun 10 Jan: missed"
  expect saved.say("2027-01-10", :done) == "Sun 10 Jan: lessons 1-2 done"
  expect saved.say("2027-01-11", :done) == ""
}

test "a range leaves alone the days that have a report" {
  var saved = Progress {}
  _ = saved.say("2027-01-12", :missed)
  expect saved.say("2027-01-10..2027-01-16", :done)
    == "Sun 10 Jan: lessons 1-2 done\nThu 14 Jan: lessons 1-3 done"
  expect saved.say("2027-01-14..2027-01-18", :missed) == "Sun 17 Jan: missed"
}

test "what's unclear or impossible is refused, and nothing is recorded" {
  var saved = Progress {}
  expect saved.say("2027-01-12", :done).starts_with("2027-01-10 has no report.")
  expect saved.say("2027-03-13", :missed) == "2027-03-13 hasn't come yet"
  expect saved.say("2026-01-10", :missed) == "2026-01-10 is before the start, which is 2027-01-10"
  expect saved.say("2027-01-10", :shaky) == "name the lessons that were shaky"
  expect saved.say("2027-03-07", :shaky, [:rehearsal]) == "name the lessons that were shaky"
  expect saved.say("2027-01-10..2027-01-12", :done, [:lesson(0)])
    == "lessons can be named for only one day at a time"
  expect saved.say("2027-03-06", :done, [:rehearsal])
    == "the final rehearsals haven't begun by 2027-03-06"
  expect saved.days.is_empty()
}

test "a missed rehearsal is a warning until it's made up" {
  sample = three_lessons()
  var saved = Progress {}
  _ = saved.say("2027-01-10..2027-03-07", :done)
  _ = saved.say("2027-03-09", :missed)
  expect planning.make(sample, saved.status(sample, date("2027-03-10"))).missing_rehearsals == 1
  expect saved.say("2027-03-10", :done, [:rehearsal]) == "Wed 10 Mar: rehearsal done"
  expect planning.make(sample, saved.status(sample, date("2027-03-10"))).is_on_track()
}

type Habit = follows_sheet | skips | first_is_shaky | does_only_first

// She lives through the whole course, and is replanned every morning.
test "replanning keeps the rules, and changes nothing while she follows the sheets" (
  habits: List<Habit>,
  lesson_count: u8,
) {
  melodies = List.filled_by(Int(lesson_count) % 9 + 1, index => ["a", "b", "a", "c"][index % 4])
  sample = course_with("practice: Sun 30\npractice: Tue Wed 12\n" + lessons_with(melodies))
  var saved = Progress {}, good_days_with_marks = List.filled(melodies.size, 0)
  var expected: Text? = none, held = 0
  for index, practice in sample.calendar.practice_days(sample.start, sample.ceremony) {
    plan = planning.make(sample, saved.status(sample, practice.date))
    if expected is some(rest) { expect plan.days.map(outline).join("\n") == rest }
    day = plan.days[0]
    expect (day.rehearsal is not none) == (day.date >= date("2027-03-07"))
    expect plan.missing_rehearsals == 3 - held - plan.days.count(each => each.rehearsal is not none)
    for lesson, count in good_days_with_marks {
      is_unmarked = day.tasks.any(
        task => task.lesson == lesson and task.step.title.contains("without")
      ) or (day.rehearsal is some(rehearsal) and not rehearsal.with_marks.has(lesson))
      if is_unmarked { expect count >= 2 }
    }

    habit = if day.tasks.is_empty() {
      Habit.follows_sheet
    } else {
      habits.get(index) else Habit.follows_sheet
    }

    first = day.tasks.first_items(1).map(task => Item.lesson(task.lesson))
    dates = Dates { first: day.date, last: day.date }
    if habit is :first_is_shaky {
      _ = record(edit saved, sample, day.date, dates, :shaky, first)
    }

    _ = match habit {
      :follows_sheet | :first_is_shaky => record(edit saved, sample, day.date, dates, :done, [])
      :does_only_first => record(edit saved, sample, day.date, dates, :done, first)
      :skips => record(edit saved, sample, day.date, dates, :missed, [])
    }

    did_rest = habit is :follows_sheet | :first_is_shaky
    for at, task in day.tasks {
      went_well = if at == 0 { habit is :follows_sheet | :does_only_first } else { did_rest }
      if went_well and not task.step.title.contains("without") {
        good_days_with_marks[task.lesson] += 1
      }
    }

    if did_rest and day.rehearsal is not none { held += 1 }
    expected = if habit is :follows_sheet { plan.days[1..].map(outline).join("\n") } else { none }
  }
}

fn outline(day: schedule.Day) -> Text { "{day.date} {day.minutes} {day.tasks}" }
