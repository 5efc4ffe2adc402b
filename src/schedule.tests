import ./samples { course_with, date, lessons_with }

const every_day = "Sun Mon Tue Wed Thu Fri Sat"

fn describe(day: Day) -> Text {
  var parts = day.tasks.map(task => match task.work {
    :lesson(lesson, step) => "{step.name} {lesson + 1}"
    :run_through(aliyah) => "{aliyah.name} in {task.minutes}"
  })

  if day.rehearsal is some(rehearsal) {
    parts.insert(0, "rehearse with marks for {rehearsal.with_marks.map(lesson => lesson + 1)}")
  }

  "{day.date.day}: " + parts.join(", ")
}

// Describes each day in January that has work, as in "10: learn 1, repeat 2".
fn january(lines: Str, rehearsal_count: Int = 0) -> List<Text> {
  sample = course_with(lines)
  days = sample.calendar.practice_days(sample.start, date("2027-02-01"))
  needs = rehearsals.Needs { minutes: steps.rehearsal_minutes(sample), from: sample.start }
  slots = rehearsals.reserve(days, needs, Set(), rehearsal_count)
  start = List.filled(sample.lessons.size, Standing {})
  fill(sample, start, slots).filter(day => day.has_work()).map(describe)
}

test "reviews come further and further apart" {
  expect january("practice: {every_day} 20\n" + lessons_with(["a"])) == [
    "10: learn 1",
    "11: repeat 1",
    "12: drop_marks 1",
    "14: first_review 1",
    "18: second_review 1",
    "25: refresh 1",
  ]
}

test "a new melody waits for the last one, however much time there is" {
  expect january("practice: {every_day} 600\n" + lessons_with(["a", "a", "b", "c"]))[..5] == [
    "10: learn 1, learn 2",
    "11: repeat 1, repeat 2",
    "12: drop_marks 1, drop_marks 2, learn 3",
    "13: repeat 3",
    "14: first_review 1, first_review 2, drop_marks 3, learn 4",
  ]
}

test "a lesson that's under way goes ahead of a new one" {
  expect january("practice: {every_day} 8\nknows: a\n" + lessons_with(["a", "a"]))[..5] == [
    "10: learn 1",
    "11: repeat 1",
    "12: drop_marks 1",
    "13: learn 2",
    "14: first_review 1, repeat 2",
  ]
}

test "a lesson waits for a day that's long enough, and later ones wait for it" {
  lines = "practice: Sun Mon 10\npractice: Tue 11\n" + lessons_with(["a", "a"])
  expect january(lines)[..2] == ["12: learn 1", "17: repeat 1"]
}

test "times follow her pace, and are rounded up" {
  lesson = course_with(lessons_with(["a"])).lessons[0]
  expect Step.all.map(step => step.minutes(lesson, 100)) == [11, 5, 8, 2, 2, 1, 1]
  expect Step.all.map(step => step.minutes(lesson, 150)) == [17, 8, 12, 3, 3, 2, 2]
}

test "rehearsals take the last days that are long enough, and replace refreshing" {
  lines = "practice: {every_day} 20\non: 2027-01-30 1\npace: 200\nknows: a\n" + lessons_with(["a"])
  expect january(lines, 3).last_items(3) == [
    "28: rehearse with marks for []",
    "29: rehearse with marks for []",
    "31: rehearse with marks for []",
  ]
  expect january(lines, 7).has("25: rehearse with marks for []")
}

test "a student who is behind keeps her rehearsals, with marks where she needs them" {
  expect january("practice: Sun 12\nknows: a\n" + lessons_with(["a", "a"]), 2) == [
    "10: learn 1",
    "17: repeat 1",
    "24: rehearse with marks for [1, 2], drop_marks 1",
    "31: rehearse with marks for [2], first_review 1, learn 2",
  ]
}

// Aliyah A has lessons 1 to 4, B has lesson 5, and C has lessons 6 to 9.
const three_aliyot = "knows: a\naliyah: A\n"
  + lessons_with(List.filled(9, "a")).replace("p5", "aliyah: B\np5").replace("p6", "aliyah: C\np6")

// Plans January 31. Each lesson has its next step and the days since it was practiced.
fn last_day(minutes: Minutes, lessons: [(Step, Int)], rehearsal_minutes: Int? = none) -> Text {
  today = date("2027-01-31")
  standings = lessons.map(((step, ago)) => Standing { step, last_practiced: today.plus_days(-ago) })
  describe(plan_day(course_with(three_aliyot), standings, Slot {
    date: today,
    minutes,
    rehearsal_minutes,
  }))
}

// Every lesson has been refreshed before, and those of each aliyah on the same day.
fn waits_of(a: Int, b: Int, c: Int) -> List<(Step, Int)> {
  [a, a, a, a, b, c, c, c, c].map(ago => (Step.later_refresh, ago))
}

test "run-throughs are due at seven days, and go by the longest wait and then the reading's order" {
  expect last_day(20, waits_of(7, 6, 8)) == "31: C in 3, A in 3"
  expect last_day(20, waits_of(7, 9, 7)) == "31: B in 1, A in 3, C in 3"

  var one_lags = waits_of(1, 7, 1)
  one_lags[7].1 = 8
  expect last_day(20, one_lags) == "31: C in 3, B in 1"
}

test "a run-through that doesn't fit is skipped, and its lessons are refreshed as usual" {
  expect last_day(5, waits_of(16, 14, 15)) == "31: A in 3, B in 1, later_refresh 6"
  expect last_day(2, waits_of(14, 1, 1)) == "31: later_refresh 1, later_refresh 2"
}

test "a day that would be empty gets the first run-through that fits, and no other day does" {
  expect last_day(20, waits_of(3, 2, 3)) == "31: A in 3"
  expect last_day(2, waits_of(8, 1, 3)) == "31: B in 1"

  var reviewing = waits_of(6, 6, 6)
  reviewing[4] = (:second_review, 4)
  expect last_day(20, reviewing) == "31: second_review 5"
}

test "an aliyah waits for the morning after its last review" {
  var lessons = waits_of(9, 1, 1)
  lessons[3] = (:second_review, 4)
  expect last_day(20, lessons) == "31: second_review 4"
  lessons[3] = (:second_review, 3)
  expect last_day(20, lessons) == "31: B in 1"
}

test "run-throughs come after one new lesson, and before refreshing and further new lessons" {
  var lessons = waits_of(14, 14, 14)
  for at in 6..9 {
    lessons[at] = (if at == 6 { :repeat } else { :learn }, 1)
  }

  expect last_day(60, lessons) == "31: repeat 7, learn 8, A in 3, B in 1, later_refresh 6, learn 9"
  expect last_day(14, lessons) == "31: repeat 7, learn 8, B in 1"
}

test "a rehearsal day has no run-through" {
  expect last_day(60, waits_of(20, 20, 1), 6) == "31: rehearse with marks for []"
}
