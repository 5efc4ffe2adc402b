// Sets time aside for the final rehearsals before anything else is planned. Nothing here knows her
// progress, so falling behind can't move or remove one.
import time { Date }
import ./calendar { Minutes, PracticeDay }

// A practice day, with the part of it that's kept for a rehearsal.
pub data Slot { date: Date, minutes: Minutes, rehearsal_minutes: Int? = none }
  where (rehearsal_minutes else 0) <= minutes

// Puts a rehearsal on each of the last `wanted` days that are long enough for one.
pub fn reserve(days: [PracticeDay], length: Int, wanted: Int) -> List<Slot> {
  require wanted >= 0
  claim result.size == days.size
  claim every at, slot in result {
    slot.date == days[at].date
      and slot.minutes == days[at].minutes
      and slot.rehearsal_minutes
        == if is_rehearsal_day(days, at, length, wanted) { length } else { none }
  }

  // None is left out unless there's no day for it.
  claim result.count(slot => slot.rehearsal_minutes is not none)
    == min(wanted, days.count(day => day.minutes >= length))

  var slots = List<Slot>(), long_days_left = days.count(day => day.minutes >= length)
  for at, day in days {
    invariant long_days_left == days[at..].count(each => each.minutes >= length)
    invariant slots.count(slot => slot.rehearsal_minutes is not none)
      == min(wanted, days.count(each => each.minutes >= length)) - min(wanted, long_days_left)

    is_long = day.minutes >= length
    rehearsal_minutes = if is_long and long_days_left <= wanted { length } else { none }
    slots.push(Slot { date: day.date, minutes: day.minutes, rehearsal_minutes })
    if is_long { long_days_left -= 1 }
  }

  slots
}

pub spec fn is_rehearsal_day(days: [PracticeDay], at: Int, length: Int, wanted: Int) -> Bool {
  0 <= at < days.size
    and days[at].minutes >= length
    and days[at..].count(day => day.minutes >= length) <= wanted
}
