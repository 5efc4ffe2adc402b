import ./samples { date }

fn exception(dates: Str, minutes: Minutes) -> Exception {
  Exception { dates: Dates.parse(dates) else panic("the test's dates are valid"), minutes }
}

fn listed(calendar: Calendar, from: Str, until: Str) -> Text {
  days = calendar.practice_days(date(from), date(until))
  days.map(day => "{short_date(day.date)} {day.minutes}").join(", ")
}

const sundays_and_wednesdays = Calendar { weekly: [30, 0, 0, 20, 0, 0, 0] }

test "practice days include the first date and not the last" {
  expect listed(sundays_and_wednesdays, "2027-01-10", "2027-01-20")
    == "Sun 10 Jan 30, Wed 13 Jan 20, Sun 17 Jan 30"
  expect listed(sundays_and_wednesdays, "2027-01-10", "2027-01-10") == ""
  expect listed(sundays_and_wednesdays, "2027-01-20", "2027-01-10") == ""
}

test "the later of two exceptions applies" {
  exceptions = [exception("2027-01-10..2027-01-13", 0), exception("2027-01-12", 45)]
  calendar = Calendar { ..sundays_and_wednesdays, exceptions: copy exceptions[..] }
  expect listed(calendar, "2027-01-10", "2027-01-18") == "Tue 12 Jan 45, Sun 17 Jan 30"
}

test "a range has to run forward, between real dates" {
  expect Dates.parse(each("2027-01-11..2027-01-10", "2027-02-29", "2027-01-10..", "")) is none
}

test "a range reads back as it's printed" (dates: Dates) { expect Dates.parse("{dates}") == dates }

expect long_date(date("2028-02-29")) == "Tue 29 Feb 2028"
