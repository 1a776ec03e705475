// The day as the screens show it: each item with its times and its spare minutes.
import ./deadlines { deadlines_of }
import ./item { Item, ItemId }
import ./sheet { Sheet }
import ./timing { Delay, no_delay }

// How far an item can run over before `moment` is missed. It's negative if that's missed already.
pub data Spare { minutes: Int, moment: ItemId }

// `ready` is when the last thing that the item waits for ends.
pub data Slot { item: Item, start: Int, end: Int, ready: Int?, spare: Spare? }

// How long after a fixed moment has begun the work that it waits for is done.
pub fn Slot.missed_by(self) -> Int { max(0, (@ready else @start) - @start) }

// Gives a slot for each of the sheet's items, in their order.
pub fn slots(sheet: Sheet, delay: Delay) -> List<Slot> {
  items = sheet.items[..]
  ends = timing.end_times(sheet, delay)
  due = deadlines_of(sheet, delay)
  List.filled_by(items.size, i => Slot {
    item: items[i],
    start: ends[i] - timing.length(items[i], delay),
    end: ends[i],
    ready: timing.last_end(items[i], items, ends),
    spare: due[i].map(deadline => Spare {
      minutes: deadline.time - ends[i],
      moment: items[deadline.moment].id,
    }),
  })
}

// The slots are in order of time.
pub data Timetable { slots: List<Slot> }

// A fixed moment goes above the tasks that start with it.
pub fn Timetable.new(sheet: Sheet, delay: Delay = no_delay) -> Timetable {
  Timetable {
    slots: slots(sheet, delay)
      .sorted_by(slot => (slot.start, not slot.item.is_fixed(), slot.item.id)),
  }
}

pub fn Timetable.get(self, id: ItemId) -> Slot? { @slots.first_where(slot => slot.item.id == id) }

pub fn Timetable.missed(self) -> List<Slot> { @slots.filter(slot => slot.missed_by() > 0) }
