// Every time is a number of minutes since the midnight that begins the wedding day.
import time

pub const minutes_per_day = 24 * 60

// A time that someone may enter. One that's worked out can be later still, and is a plain Int.
pub type DayMinute = Int where 0 <= it < 2 * minutes_per_day, "Enter a time on the day or the next."

pub fn day_minute(at: time.TimeOfDay, is_next_day: Bool) -> DayMinute {
  (if is_next_day { minutes_per_day } else { 0 }) + at.hour * 60 + at.minute
}

// A time on a later day says so, as in "00:30 +1".
pub fn clock(minute: Int) -> Text {
  (days, rest) = (minute.floor_div(minutes_per_day), minute.floor_mod(minutes_per_day))
  text: Text = "{(rest / 60).zero_pad(2)}:{(rest % 60).zero_pad(2)}"
  if days > 0 { "{text} +{days}" } else { text }
}

// What `clock` writes after a time on the next day.
pub const next_day_mark = " +1"

// A DayMinute as a form holds and sends it, which is as its text and not as a number.
pub data DayTime { minutes: DayMinute }

pub fn DayTime.new(at: time.TimeOfDay, is_next_day: Bool) -> DayTime {
  DayTime { minutes: day_minute(at, is_next_day) }
}

pub fn DayTime.at(self) -> time.TimeOfDay {
  time.TimeOfDay { hour: @minutes / 60 % 24, minute: @minutes % 60, second: 0, ms: 0 }
}

pub fn DayTime.is_next_day(self) -> Bool { @minutes >= minutes_per_day }

// It's this that makes a draft hold the time and its day as one part.
pub DayTime is Shown, FromText {
  misfit = "must be a time"

  fn text(self) -> Text { clock(@minutes) }

  fn read(text: Str) -> DayTime? {
    at = try time.TimeOfDay.parse(text.strip_suffix(next_day_mark) else text)
    DayTime(at, text.ends_with(next_day_mark))
  }
}

expect [0, 545, 1439, 1440, 2910].map(clock) == ["00:00", "09:05", "23:59", "00:00 +1", "00:30 +2"]

test "each time of either day is read back from its text" {
  for minutes in 0..2 * minutes_per_day {
    expect DayTime.read("{DayTime { minutes }}") == DayTime { minutes }
  }
}

expect "{DayTime { minutes: 1455 }}" == "00:15 +1"
expect DayTime.read(each("", " +1", "24:00", "00:15 +2")) is none
