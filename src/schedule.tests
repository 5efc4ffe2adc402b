import ./samples { course_with, date, lessons_with }

const every_day = "Sun Mon Tue Wed Thu Fri Sat"

// Describes each day in January that has work, as in "10: learn 1, repeat 2".
fn january(lines: Str) -> List<Text> {
  sample = course_with(lines)
  start = List.filled(sample.lessons.size, Standing {})
  days = fill(sample, start, sample.calendar.practice_days(sample.start, date("2027-02-01")))
  days.filter(day => day.minutes > 0).map(day => {
    "{day.date.day}: " + day.tasks.map(task => "{task.step.name} {task.lesson + 1}").join(", ")
  })
}

test "reviews come further and further apart" {
  expect january("practice: {every_day} 20\n" + lessons_with(["a"])) == [
    "10: learn 1",
    "11: repeat 1",
    "12: drop_marks 1",
    "14: first_review 1",
    "18: second_review 1",
    "25: refresh 1",
  ]
}

test "a new melody waits for the last one, however much time there is" {
  expect january("practice: {every_day} 600\n" + lessons_with(["a", "a", "b", "c"]))[..5] == [
    "10: learn 1, learn 2",
    "11: repeat 1, repeat 2",
    "12: drop_marks 1, drop_marks 2, learn 3",
    "13: repeat 3",
    "14: first_review 1, first_review 2, drop_marks 3, learn 4",
  ]
}

test "a lesson that's under way goes ahead of a new one" {
  expect january("practice: {every_day} 8\nknows: a\n" + lessons_with(["a", "a"]))[..5] == [
    "10: learn 1",
    "11: repeat 1",
    "12: drop_marks 1",
    "13: learn 2",
    "14: first_review 1, repeat 2",
  ]
}

test "a lesson waits for a day that's long enough, and later ones wait for it" {
  lines = "practice: Sun Mon 10\npractice: Tue 11\n" + lessons_with(["a", "a"])
  expect january(lines)[..2] == ["12: learn 1", "17: repeat 1"]
}

test "times follow her pace, and are rounded up" {
  lesson = course_with(lessons_with(["a"])).lessons[0]
  expect Step.all.map(step => step.minutes(lesson, 100)) == [11, 5, 8, 2, 2, 1, 1]
  expect Step.all.map(step => step.minutes(lesson, 150)) == [17, 8, 12, 3, 3, 2, 2]
}
