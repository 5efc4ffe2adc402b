import ./samples { course_with, date, lessons_with }

const every_day = "Sun Mon Tue Wed Thu Fri Sat"

fn describe(day: Day) -> Text {
  var parts = day.tasks.map(task => "{task.step.name} {task.lesson + 1}")
  if day.rehearsal is some(rehearsal) {
    parts.insert(0, "rehearse with marks for {rehearsal.with_marks.map(lesson => lesson + 1)}")
  }

  "{day.date.day}: " + parts.join(", ")
}

// Describes each day in January that has work, as in "10: learn 1, repeat 2".
fn january(lines: Str, rehearsal_count: Int = 0) -> List<Text> {
  sample = course_with(lines)
  days = sample.calendar.practice_days(sample.start, date("2027-02-01"))
  needs = rehearsals.Needs { minutes: steps.rehearsal_minutes(sample), from: sample.start }
  slots = rehearsals.reserve(days, needs, rehearsal_count)
  start = List.filled(sample.lessons.size, Standing {})
  fill(sample, start, slots).filter(day => day.has_work()).map(describe)
}

test "reviews come further and further apart" {
  expect january("practice: {every_day} 20\n" + lessons_with(["a"])) == [
    "10: learn 1",
    "11: repeat 1",
    "12: drop_marks 1",
    "14: first_review 1",
    "18: second_review 1",
    "25: refresh 1",
  ]
}

test "a new melody waits for the last one, however much time there is" {
  expect january("practice: {every_day} 600\n" + lessons_with(["a", "a", "b", "c"]))[..5] == [
    "10: learn 1, learn 2",
    "11: repeat 1, repeat 2",
    "12: drop_marks 1, drop_marks 2, learn 3",
    "13: repeat 3",
    "14: first_review 1, first_review 2, drop_marks 3, learn 4",
  ]
}

test "a lesson that's under way goes ahead of a new one" {
  expect january("practice: {every_day} 8\nknows: a\n" + lessons_with(["a", "a"]))[..5] == [
    "10: learn 1",
    "11: repeat 1",
    "12: drop_marks 1",
    "13: learn 2",
    "14: first_review 1, repeat 2",
  ]
}

test "a lesson waits for a day that's long enough, and later ones wait for it" {
  lines = "practice: Sun Mon 10\npractice: Tue 11\n" + lessons_with(["a", "a"])
  expect january(lines)[..2] == ["12: learn 1", "17: repeat 1"]
}

test "times follow her pace, and are rounded up" {
  lesson = course_with(lessons_with(["a"])).lessons[0]
  expect Step.all.map(step => step.minutes(lesson, 100)) == [11, 5, 8, 2, 2, 1, 1]
  expect Step.all.map(step => step.minutes(lesson, 150)) == [17, 8, 12, 3, 3, 2, 2]
}

test "rehearsals take the last days that are long enough, and replace refreshing" {
  lines = "practice: {every_day} 20\non: 2027-01-30 1\npace: 200\nknows: a\n" + lessons_with(["a"])
  expect january(lines, 3).last_items(3) == [
    "28: rehearse with marks for []",
    "29: rehearse with marks for []",
    "31: rehearse with marks for []",
  ]
  expect january(lines, 7).has("25: rehearse with marks for []")
}

test "a student who is behind keeps her rehearsals, with marks where she needs them" {
  expect january("practice: Sun 12\nknows: a\n" + lessons_with(["a", "a"]), 2) == [
    "10: learn 1",
    "17: repeat 1",
    "24: rehearse with marks for [1, 2], drop_marks 1",
    "31: rehearse with marks for [2], first_review 1, learn 2",
  ]
}
