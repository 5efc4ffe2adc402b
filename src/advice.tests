import ./samples { course_with, date, lessons_with, unstarted }

fn twelve_lessons(minutes: Int) -> Course {
  course_with(
    "practice: Sun Wed {minutes}\noff: 2027-01-17\nknows: a\n" + lessons_with(List.filled(12, "a"))
  )
}

test "a tutor who takes the advice gets a plan that's on track, and less wouldn't do" {
  status = unstarted(twelve_lessons(10), date("2027-01-10"))
  extra = extra_minutes(twelve_lessons(10), status) else panic("there's time")
  expect planning.make(twelve_lessons(10 + extra), status).is_on_track()
  for less in extras.filter(each => each < extra) {
    expect not planning.make(twelve_lessons(10 + less), status).is_on_track()
  }
}

test "longer days don't help when there are too few of them" {
  sample = twelve_lessons(each(10, 1440))
  expect extra_minutes(sample, unstarted(sample, date("2027-02-21"))) is none
}
