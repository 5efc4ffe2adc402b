import ./samples { course_with, date, lessons_with, unstarted }

fn fresh_plan(lines: Str, from: Str = "2027-01-10") -> Plan {
  sample = course_with(lines)
  make(sample, unstarted(sample, date(from)))
}

fn rehearsal_dates(plan: Plan) -> Text {
  plan.days.filter(day => day.rehearsal is not none).map(day => "{day.date}").join(" ")
}

// A lesson takes five Sundays. The last three of the nine are for rehearsals.
const sundays = "practice: Sun 20\n" + lessons_with(["a"])

test "she's on track only if she's ready before the first rehearsal" {
  in_time = fresh_plan(sundays, from: "2027-01-17")
  expect in_time.ready == :on(date("2027-02-14")) and in_time.is_on_track()

  late = fresh_plan(sundays, from: "2027-01-18")
  expect late.ready == :on(date("2027-02-21")) and late.is_late and late.unlearned.is_empty()
  expect rehearsal_dates(late) == "2027-02-21 2027-02-28 2027-03-07"
}

test "the ready date can be after the ceremony" {
  plan = fresh_plan(sundays, from: "2027-02-28")
  expect plan.ready == :on(date("2027-03-28")) and plan.unlearned == [0]
  expect plan.missing_rehearsals == 1
}

test "a lesson that fits no day is named" {
  expect fresh_plan("practice: Sun 10\n" + lessons_with(["a"])).ready == :stuck(0, 11)
  expect fresh_plan(lessons_with(["a"])).ready == :stuck(0, 11)
  expect fresh_plan("practice: Sun 10\non: 2027-01-10 11\n" + lessons_with(["a"])).is_on_track()
}

test "a rehearsal that fits no day is missing, and not shortened" {
  plan = fresh_plan(
    "practice: Sun Mon Tue Wed Thu Fri 20\nknows: a\n" + lessons_with(List.filled(34, "a"))
  )
  expect rehearsal_dates(plan) == "" and plan.missing_rehearsals == 3 and not plan.is_on_track()
}

test "the final weeks are 28 days, or 7 for each rehearsal, and include their first day" {
  (wanted, before, first) =
    each((1, "02-12", "02-13"), (4, "02-12", "02-13"), (5, "02-05", "02-06"), (8, "01-15", "01-16"))
  lines = "rehearsals: {wanted}\non: 2027-{before} 20\n" + lessons_with(["a"])
  expect rehearsal_dates(fresh_plan(lines)) == ""

  plan = fresh_plan(lines + "on: 2027-{first} 20")
  expect rehearsal_dates(plan) == "2027-{first}" and plan.missing_rehearsals == wanted - 1
}

test "any number of rehearsals can be asked for" {
  wanted = each(9, 200_000, Int.max_value() / 7, Int.max_value() / 7 + 1, Int.max_value())
  plan = fresh_plan("rehearsals: {wanted}\n" + sundays)
  expect plan.days.all(day => day.rehearsal is not none) and plan.missing_rehearsals == wanted - 9
}

test "the last days that aren't booked take the others, and one for each booking that's lost" {
  (days, from, expected) = each<(Str, Str, Str)>(
    ("02-14", "01-10", "02-14 02-28 03-07"),
    ("02-14", "02-15", "02-21 02-28 03-07"),
    ("02-14", "02-22", "02-28 03-07"),
    ("02-28", "01-10", "02-21 02-28 03-07"),
    ("03-07 02-14", "01-10", "02-14 02-28 03-07"),
    ("02-28 02-14 02-21", "01-10", "02-14 02-21 02-28"),
    ("02-28 02-14 02-21", "03-01", "03-07"),
    ("02-28 02-14 02-21", "03-08", ""),
  )
  lines = days.words().map(day => "booked: 2027-{day}\n").join("")
  plan = fresh_plan(lines + sundays, from: "2027-{from}")
  expect rehearsal_dates(plan).replace("2027-", "") == expected
  expect plan.missing_rehearsals == 3 - expected.words().count()
}

test "the forecast stops at the end of the calendar" {
  set_time_limit(120s)
  expect fresh_plan("off: 2027-01-10..9999-12-31\n" + sundays).ready == :after_year_9999
}

type Words = Int where 1 <= it <= 14
type Melody = Int where 0 <= it <= 3
type DayLength = Int where 0 <= it <= 40
type Offset = Int where 0 <= it <= 62

data Drawn { phrases: List<(Words, Melody, Bool)>, weekly: [DayLength; 7], days_lost: Offset }

fn Drawn.course(self) -> Course {
  var lines = "first | 5 | m0\nbreak\n"
  for index, (words, melody, may_break) in @phrases {
    lines.add("p{index} | {words} | m{melody}\n")
    if may_break { lines.add("break\n") }
  }

  for index, name in ["Sun", "Mon", "Tue", "Wed", "Thu", "Fri", "Sat"] {
    if @weekly[index] > 0 { lines.add("practice: {name} {@weekly[index]}\n") }
  }

  course_with(lines)
}

// This counts each lesson's sessions, and knows nothing of the steps but their titles.
test "a plan keeps the rules, as a tutor would check them" (drawn: Drawn) {
  sample = drawn.course()
  today = sample.start.plus_days(drawn.days_lost) else panic("it's in 2027")
  plan = make(sample, unstarted(sample, today))
  var sessions = List.filled(sample.lessons.size, List<Date>()), ready_on: Date? = none
  for day in plan.days {
    if day.rehearsal is some(rehearsal) {
      expect rehearsal.minutes * 60 >= sample.words() * 3
      for lesson, dates in sessions { expect rehearsal.with_marks.has(lesson) == (dates.size < 3) }
      if plan.is_on_track() { expect ready_on is not none }
    }

    for task in day.tasks {
      :lesson(lesson, step) = task.work else panic("the reading has no aliyot")
      earlier = copy sessions[lesson]
      expect step.title.contains("without") == (earlier.size >= 2)
      if earlier.last() is some(last) {
        expect time.days_between(last, day.date) >= ([0, 1, 1, 2, 4, 7].get(earlier.size) else 14)
      } else {
        for before in 0..lesson {
          expect not sessions[before].is_empty()
          if [before, lesson].all(at => not sample.lessons[at].new_melodies.is_empty()) {
            expect sessions[before].count(each => each < day.date) >= 2
          }
        }
      }

      sessions[lesson].push(day.date)
    }

    if ready_on is none and sessions.all(dates => dates.size >= 5) { ready_on = day.date }
  }

  match plan.ready {
    :on(ready) => expect if ready > sample.ceremony { ready_on is none } else { ready_on == ready }
    :stuck(_, minutes) => expect ready_on is none and drawn.weekly.all(each => each < minutes)
    :already | :after_year_9999 => panic("she starts from nothing, in 2027")
  }
}
