// Where a time goes along the timeline, which runs from one whole hour to another.
import ../../share/timetable { Slot }

pub data Scale { from: Int, to: Int }

// More labels than this would run into each other.
const max_labels = 8

pub fn Scale.around(slots: [Slot]) -> Scale {
  from = (slots.map(slot => slot.start).min() else 0) / 60 * 60
  last = slots.map(slot => slot.end).max() else 0
  Scale { from, to: (last / 60 + 1) * 60 }
}

// As a percentage of the timeline's width.
pub fn Scale.width(self, minutes: Int) -> F64 { F64(minutes) * 100.0 / F64(@to - @from) }

pub fn Scale.position(self, time: Int) -> F64 { @width(time - @from) }

// The times that get a label and a grid line.
pub fn Scale.ticks(self) -> List<Int> {
  hours = (@to - @from) / 60
  step = hours.ceil_div(max_labels)
  List.filled_by(hours.ceil_div(step), i => @from + i * step * 60)
}

expect Scale.around([]) == Scale { from: 0, to: 60 }
expect Scale { from: 600, to: 840 }.position(660) == 25.0
expect Scale { from: 600, to: 1140 }.ticks() == [600, 720, 840, 960, 1080]
