// Sets time aside for the final rehearsals before anything else is planned. Nothing here knows how
// her lessons are going, so falling behind can't move or remove one.
import time { Date }
import ./calendar { Minutes, PracticeDay }

// A practice day, with the part of it that's kept for a rehearsal.
pub data Slot { date: Date, minutes: Minutes, rehearsal_minutes: Int? = none }
  where (rehearsal_minutes else 0) <= minutes

// A rehearsal takes `minutes`, on a day no earlier than `from`.
pub data Needs { minutes: Int, from: Date }

pub fn Needs.are_met_by(self, day: PracticeDay) -> Bool {
  day.minutes >= @minutes and day.date >= @from
}

// Puts a rehearsal on each booked day, and on each of the last `others` days that can have one and
// aren't booked.
pub fn reserve(days: [PracticeDay], needs: Needs, booked: Set<Date>, others: Int) -> List<Slot> {
  require others >= 0
  claim result.size == days.size
  claim every at, slot in result {
    slot.date == days[at].date
      and slot.minutes == days[at].minutes
      and slot.rehearsal_minutes
        == if is_rehearsal_day(days, at, needs, booked, others) { needs.minutes } else { none }
  }

  // None of the others is left out unless there's no day for it.
  claim result.count(slot => is_unbooked_rehearsal(slot, booked))
    == min(others, days.count(day => is_free(day, needs, booked)))

  var slots = List<Slot>(), free_days_left = days.count(day => is_free(day, needs, booked))
  for at, day in days {
    invariant free_days_left == days[at..].count(each => is_free(each, needs, booked))
    invariant slots.count(slot => is_unbooked_rehearsal(slot, booked))
      == min(others, days.count(each => is_free(each, needs, booked))) - min(others, free_days_left)

    is_chosen = booked.has(day.date) or free_days_left <= others
    rehearsal_minutes = if is_chosen and needs.are_met_by(day) { needs.minutes } else { none }
    slots.push(Slot { date: day.date, minutes: day.minutes, rehearsal_minutes })
    if is_free(day, needs, booked) { free_days_left -= 1 }
  }

  slots
}

// The day could have a rehearsal, and isn't booked for one.
pub fn is_free(day: PracticeDay, needs: Needs, booked: Set<Date>) -> Bool {
  needs.are_met_by(day) and not booked.has(day.date)
}

pub spec fn is_unbooked_rehearsal(slot: Slot, booked: Set<Date>) -> Bool {
  slot.rehearsal_minutes is not none and not booked.has(slot.date)
}

pub spec fn is_rehearsal_day(
  days: [PracticeDay],
  at: Int,
  needs: Needs,
  booked: Set<Date>,
  others: Int,
) -> Bool {
  0 <= at < days.size
    and needs.are_met_by(days[at])
    and (booked.has(days[at].date)
      or days[at..].count(day => is_free(day, needs, booked)) <= others)
}
