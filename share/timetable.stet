// The day as the screens show it: each item with its times and its spare minutes.
import ./deadlines { Deadline, are_deadlines, deadlines_of }
import ./item { Item, ItemId, precedes }
import ./sheet { Sheet }
import ./timing { Delay, are_ends, length, no_delay }

// `ready` is when the last thing that the item waits for ends. A done task's `start` is its `end`.
pub data Slot { item: Item, start: Int, end: Int, ready: Int?, deadline: Deadline? }

// How far the item can run over before a fixed moment is missed. It's negative if one already is.
pub fn Slot.spare(self) -> Int? {
  if @item.is_done() { none } else { (try @deadline).time - @end }
}

// How long after a fixed moment has begun the work that it waits for is done.
pub fn Slot.missed_by(self) -> Int {
  if @item.is_fixed() { max(0, (@ready else @start) - @start) } else { 0 }
}

pub spec fn ends_in(day: [Slot]) -> [Int] { day.map(slot => slot.end) }
pub spec fn deadlines_in(day: [Slot]) -> [Deadline?] { day.map(slot => slot.deadline) }

pub spec fn are_slots(day: [Slot], items: [Item], delay: Delay) -> Bool {
  are_ends(ends_in(day), items, delay)
    and are_deadlines(deadlines_in(day), items, delay)
    and every i in 0..day.size {
      identical(day[i].item, items[i])
        and day[i].start == day[i].end - length(items[i], delay)
        and timing.is_ready_at(day[i].ready, items[i], items, ends_in(day))
    }
}

// Gives a slot for each of the sheet's items, in their order.
pub fn slots_of(sheet: Sheet, delay: Delay) -> List<Slot> {
  claim are_slots(result, sheet.items, delay)

  items = sheet.items[..]
  ends = timing.end_times(sheet, delay)
  due = deadlines_of(sheet, delay)
  day = List.filled_by(items.size, i => Slot {
    item: items[i],
    start: ends[i] - length(items[i], delay),
    end: ends[i],
    ready: timing.last_end(items[i], items, ends),
    deadline: due[i],
  })

  day
}

// The slots are in order of time.
pub data Timetable { sheet: Sheet, slots: List<Slot> }

// A fixed moment goes above the tasks that start with it.
pub fn Timetable.new(sheet: Sheet, delay: Delay = no_delay) -> Timetable {
  claim is_permutation(result.slots, slots_of(sheet, delay))
  claim every i in 1..result.slots.size { result.slots[i - 1].start <= result.slots[i].start }

  Timetable {
    sheet,
    slots: slots_of(sheet, delay)
      .sorted_by(slot => (slot.start, not slot.item.is_fixed(), slot.item.id)),
  }
}

pub fn Timetable.get(self, id: ItemId) -> Slot? { @slots.first_where(slot => slot.item.id == id) }

pub fn Timetable.title_of(self, id: ItemId) -> Text {
  (@get(id) else panic("a sheet has no broken links")).item.title()
}

pub fn Timetable.missed(self) -> List<Slot> {
  claim every slot: Slot {
    result.has(slot) == (@slots.has(slot) and slot.missed_by() != 0)
  }

  @slots.filter(slot => slot.missed_by() > 0)
}

// Everything that `moment` waits for, by any kind of link, and that ends after it has begun.
pub fn Timetable.overdue_for(self, moment: Slot) -> List<Slot> {
  if not moment.item.is_fixed() { return [] }
  @slots.filter(slot => slot.end > moment.start and precedes(slot.item, moment.item))
}
