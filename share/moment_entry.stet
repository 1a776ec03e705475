// A fixed moment as its form holds it. A form merges two people's changes part by part, so the time
// and its day are one part here, though they're saved as two fields.
import time
import ./day_time { DayTime }
import ./item { FixedMoment, ItemId, MomentLength, Notes, Title, max_items }
import ./wedding { Place }

pub data MomentEntry {
  title: Title,
  start: DayTime,
  minutes: MomentLength = 0,
  waits_for: List<ItemId> = [],
  ends_day: Bool = false,
  place: Place = "",
  notes: Notes = "",
} where waits_for.size <= max_items, "That's too many things to wait for."

pub fn MomentEntry.of(moment: FixedMoment) -> MomentEntry {
  // A form that's saved as it was opened changes nothing, apart from seconds that nothing reads.
  claim result.moment()
    == FixedMoment { ..moment, at: time.TimeOfDay { ..moment.at, second: 0, ms: 0 } }

  FixedMoment { title, at, is_next_day, minutes, waits_for, ends_day, place, notes } = moment
  MomentEntry { title, start: DayTime(at, is_next_day), minutes, waits_for, ends_day, place, notes }
}

pub fn MomentEntry.moment(self) -> FixedMoment {
  // The moment is saved at the time, and on the day, that were entered.
  claim result.start() == @start.minutes

  MomentEntry { title, start, minutes, waits_for, ends_day, place, notes } = self
  (at, is_next_day) = (start.at(), start.is_next_day())
  FixedMoment { title, at, is_next_day, minutes, waits_for, ends_day, place, notes }
}
