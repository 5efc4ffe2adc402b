// Looks for the extra practice that would rescue a plan.
import ./calendar { Minutes }
import ./course { Course }
import ./planning { Status }

pub const most_extra_minutes = 60

const extras: List<Minutes> = [5, 10, 15, 20, 30, 45, most_extra_minutes]

// Returns the least of a few amounts that puts her on track if it's added to each practice day.
pub fn extra_minutes(course: Course, status: Status) -> Int? {
  for extra in extras {
    if planning.make(with_longer_days(copy course, extra), status).is_on_track() { return extra }
  }

  none
}

fn with_longer_days(take course: Course, extra: Minutes) -> Course {
  for edit minutes in course.calendar.weekly { minutes = lengthened(minutes, extra) }
  for edit exception in course.calendar.exceptions {
    exception.minutes = lengthened(exception.minutes, extra)
  }

  course
}

// A day off stays a day off, and no day has more than 24 hours.
fn lengthened(minutes: Minutes, extra: Minutes) -> Minutes {
  if minutes == 0 { 0 } else { min(minutes + extra, calendar.max_minutes) }
}
