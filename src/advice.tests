import ./samples { course_with, date, lessons_with }
import ./steps { Standing }

fn twelve_lessons(minutes: Int) -> Course {
  course_with(
    "practice: Sun Wed {minutes}\noff: 2027-01-17\nknows: a\n" + lessons_with(List.filled(12, "a"))
  )
}

fn unstarted(on: Str) -> Status {
  Status { date: date(on), today: date(on), standings: List.filled(12, Standing {}) }
}

test "a tutor who takes the advice gets a plan that's on track, and less wouldn't do" {
  status = unstarted("2027-01-10")
  extra = extra_minutes(twelve_lessons(10), status) else panic("there's time")
  expect planning.make(twelve_lessons(10 + extra), status).is_on_track()
  for less in extras.filter(each => each < extra) {
    expect not planning.make(twelve_lessons(10 + less), status).is_on_track()
  }
}

test "longer days don't help when there are too few of them" {
  expect extra_minutes(twelve_lessons(each(10, 1440)), unstarted("2027-02-21")) is none
}
