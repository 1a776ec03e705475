// A fixed moment as its form holds it. A form merges two people's changes part by part, so the time
// and its day are one part here, though they're saved as two fields.
import time
import ./item { FixedMoment, ItemId, MomentLength, Notes, Title, max_items, minutes_per_day }
import ./wedding { Place }

// A time on the wedding day or the next, in minutes since the midnight that begins the wedding day.
pub data DayTime { minutes: Int } where 0 <= minutes < 2 * minutes_per_day

pub const next_day_mark = " +1"

pub fn DayTime.new(at: time.TimeOfDay, is_next_day: Bool) -> DayTime {
  DayTime { minutes: (if is_next_day { minutes_per_day } else { 0 }) + at.hour * 60 + at.minute }
}

fn DayTime.at(self) -> time.TimeOfDay {
  time.TimeOfDay { hour: @minutes / 60 % 24, minute: @minutes % 60, second: 0, ms: 0 }
}

fn DayTime.is_next_day(self) -> Bool { @minutes >= minutes_per_day }

// It's this that makes a draft hold it as one part, as in "00:15 +1".
pub DayTime is Shown, FromText {
  misfit = "must be a time"

  fn text(self) -> Text {
    mark = if @is_next_day() { next_day_mark } else { "" }
    "{@at().hour.zero_pad(2)}:{@at().minute.zero_pad(2)}{mark}"
  }

  fn read(text: Str) -> DayTime? {
    at = try time.TimeOfDay.parse(text.strip_suffix(next_day_mark) else text)
    DayTime(at, text.ends_with(next_day_mark))
  }
}

pub data MomentEntry {
  title: Title,
  start: DayTime,
  minutes: MomentLength = 0,
  waits_for: List<ItemId> = [],
  ends_day: Bool = false,
  place: Place = "",
  notes: Notes = "",
} where waits_for.size <= max_items, "That's too many things to wait for."

pub fn MomentEntry.of(moment: FixedMoment) -> MomentEntry {
  // A form that's saved as it was opened changes nothing, apart from seconds that nothing reads.
  claim result.moment()
    == FixedMoment { ..moment, at: time.TimeOfDay { ..moment.at, second: 0, ms: 0 } }

  FixedMoment { title, at, is_next_day, minutes, waits_for, ends_day, place, notes } = moment
  MomentEntry { title, start: DayTime(at, is_next_day), minutes, waits_for, ends_day, place, notes }
}

pub fn MomentEntry.moment(self) -> FixedMoment {
  // The moment is saved at the time, and on the day, that were entered.
  claim result.start() == @start.minutes

  MomentEntry { title, start, minutes, waits_for, ends_day, place, notes } = self
  (at, is_next_day) = (start.at(), start.is_next_day())
  FixedMoment { title, at, is_next_day, minutes, waits_for, ends_day, place, notes }
}

test "each time of either day is read back from its text" {
  for minutes in 0..2 * minutes_per_day {
    expect DayTime.read("{DayTime { minutes }}") == DayTime { minutes }
  }
}

expect "{DayTime { minutes: 1455 }}" == "00:15 +1"
expect DayTime.read(each("", " +1", "24:00", "00:15 +2")) is none
