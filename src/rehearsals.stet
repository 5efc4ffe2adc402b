// Sets time aside for the final rehearsals before anything else is planned. Nothing here knows her
// progress, so falling behind can't move or remove one.
import time { Date }
import ./calendar { Minutes, PracticeDay }

// A practice day, with the part of it that's kept for a rehearsal.
pub data Slot { date: Date, minutes: Minutes, rehearsal_minutes: Int? = none }
  where (rehearsal_minutes else 0) <= minutes

// A rehearsal takes `minutes`, on a day no earlier than `from`.
pub data Needs { minutes: Int, from: Date }

pub fn Needs.are_met_by(self, day: PracticeDay) -> Bool {
  day.minutes >= @minutes and day.date >= @from
}

// Puts a rehearsal on each of the last `wanted` days that can have one.
pub fn reserve(days: [PracticeDay], needs: Needs, wanted: Int) -> List<Slot> {
  require wanted >= 0
  claim result.size == days.size
  claim every at, slot in result {
    slot.date == days[at].date
      and slot.minutes == days[at].minutes
      and slot.rehearsal_minutes
        == if is_rehearsal_day(days, at, needs, wanted) { needs.minutes } else { none }
  }

  // None is left out unless there's no day for it.
  claim result.count(slot => slot.rehearsal_minutes is not none)
    == min(wanted, days.count(day => needs.are_met_by(day)))

  var slots = List<Slot>(), suitable_days_left = days.count(day => needs.are_met_by(day))
  for at, day in days {
    invariant suitable_days_left == days[at..].count(each => needs.are_met_by(each))
    invariant slots.count(slot => slot.rehearsal_minutes is not none)
      == min(wanted, days.count(each => needs.are_met_by(each))) - min(wanted, suitable_days_left)

    is_suitable = needs.are_met_by(day)
    rehearsal_minutes = if is_suitable and suitable_days_left <= wanted {
      needs.minutes
    } else {
      none
    }

    slots.push(Slot { date: day.date, minutes: day.minutes, rehearsal_minutes })
    if is_suitable { suitable_days_left -= 1 }
  }

  slots
}

pub spec fn is_rehearsal_day(days: [PracticeDay], at: Int, needs: Needs, wanted: Int) -> Bool {
  0 <= at < days.size
    and needs.are_met_by(days[at])
    and days[at..].count(day => needs.are_met_by(day)) <= wanted
}
