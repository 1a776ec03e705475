// Proves that the spare minutes mean what a supplier takes them to mean. The item that runs over
// isn't done, since a done one has no spare minutes. Nothing here is run.
import ./deadlines { Deadline, are_deadlines }
import ./delay_lemmas { delays_only, nothing_earlier_moves }
import ./item { Item, ItemId, precedes }
import ./order { is_in_order }
import ./sheet { Sheet }
import ./slot_lemmas { slot_is_found, slot_is_on_the_sheet, task_starts_when_ready }
import ./timetable { Slot, Timetable, are_slots, deadlines_in, ends_in, slots_of }
import ./timing { Delay, are_ends, no_delay }

// ## Theorems

// The first two compare the day as `planned` with the day as `tried`, in which the item at `late`
// runs over.

// Running over by no more than the spare minutes makes nothing be missed, or missed by more.
pub proof fn spare_minutes_are_safe(
  sheet: Sheet,
  late: Size,
  delay: Delay,
  planned: [Slot],
  tried: [Slot],
) {
  require late < sheet.items.size and delay.item == sheet.items[late].id
  require not sheet.items[late].is_done()
  require are_slots(planned, sheet.items, no_delay) and are_slots(tried, sheet.items, delay)
  require is_in_time(planned[late].end + delay.minutes, planned[late].deadline)
  claim every i in 0..tried.size {
    if sheet.items[i].is_fixed() and tried[i].ready is some(ready) and ready > tried[i].start {
      planned[i].ready is some(planned_ready) and ready <= planned_ready
    }
  }

  (items, before, after) = (sheet.items, ends_in(planned), ends_in(tried))
  nothing_earlier_moves(items, late, delay, before, after, late)
  deadlines_are_kept(items, late, delay, before, after, deadlines_in(planned), items.size)
}

// Running over by more misses the fixed moment that's named, by at least the difference.
pub proof fn one_more_minute_misses(
  sheet: Sheet,
  late: Size,
  delay: Delay,
  planned: [Slot],
  tried: [Slot],
) {
  require late < sheet.items.size and delay.item == sheet.items[late].id
  require not sheet.items[late].is_done()
  require are_slots(planned, sheet.items, no_delay) and are_slots(tried, sheet.items, delay)
  claim if planned[late].deadline is some(deadline) {
    any i in 0..tried.size {
      sheet.items[i].id == deadline.moment
        and sheet.items[i].is_fixed()
        and tried[i].ready is some(ready)
        and ready - tried[i].start >= delay.minutes - (deadline.time - planned[late].end)
    }
  }

  nothing_earlier_moves(sheet.items, late, delay, ends_in(planned), ends_in(tried), late)
  lateness_reaches_the_moment(sheet.items, delay, ends_in(tried), deadlines_in(planned), late)
}

// The same two, in the figures that the screens show. `planned` and `tried` are
// one item's slots, without the delay and with it.
pub proof fn spare_and_missed_figures_agree(
  sheet: Sheet,
  delay: Delay,
  panel: Slot,
  planned: Slot,
  tried: Slot,
) {
  require Timetable(sheet).get(delay.item) == panel and not panel.item.is_done()
  require Timetable(sheet).get(planned.item.id) == planned
  require Timetable(sheet, delay).get(planned.item.id) == tried
  claim if panel.spare() is some(spare) and delay.minutes > spare {
    if panel.deadline?.moment == planned.item.id { tried.missed_by() >= delay.minutes - spare }
  } else {
    tried.missed_by() <= planned.missed_by()
  }

  (before, after) = (slots_of(sheet, no_delay), slots_of(sheet, delay))
  slot_is_on_the_sheet(sheet, no_delay, panel)
  slot_is_on_the_sheet(sheet, no_delay, planned)
  late = sheet.items.find(panel.item) else never
  position = sheet.items.find(planned.item) else never
  slot_is_found(sheet, no_delay, late)
  slot_is_found(sheet, no_delay, position)
  slot_is_found(sheet, delay, position)
  task_starts_when_ready(after, sheet.items, delay, position)
  if panel.spare() is some(minutes) and delay.minutes > minutes {
    one_more_minute_misses(sheet, late, delay, before, after)
  } else {
    spare_minutes_are_safe(sheet, late, delay, before, after)
  }
}

// ## Steps towards them

spec fn is_in_time(end: Int, due: Deadline?) -> Bool {
  if due is some(deadline) { end <= deadline.time } else { true }
}

// If the late item keeps its deadline, so does each item that it pushes.
proof fn deadlines_are_kept(
  items: [Item],
  late: Size,
  delay: Delay,
  planned: [Int],
  tried: [Int],
  due: [Deadline?],
  count: Size,
) {
  require is_in_order(items) and delays_only(items, late, delay) and count <= items.size
  require are_ends(planned, items, no_delay) and are_ends(tried, items, delay)
  require are_deadlines(due, items, no_delay) and is_in_time(tried[late], due[late])
  claim every i in 0..count { tried[i] <= planned[i] or is_in_time(tried[i], due[i]) }

  if count > 0 {
    deadlines_are_kept(items, late, delay, planned, tried, due, count - 1)
  }
}

// Whether `moment` is fixed, and waits for something that ends this long after it starts.
spec fn is_missed_by(minutes: Int, moment: ItemId, items: [Item], ends: [Int]) -> Bool {
  any m in 0..items.size {
    items[m].id == moment and items[m].plan is :moment(fixed) and any i in 0..items.size {
      precedes(items[i], items[m]) and ends[i] - fixed.start() >= minutes
    }
  }
}

// However far an item ends past its deadline, that much is passed along to the fixed moment.
proof fn lateness_reaches_the_moment(
  items: [Item],
  delay: Delay,
  tried: [Int],
  due: [Deadline?],
  first: Size,
) {
  require is_in_order(items) and first <= items.size
  require are_ends(tried, items, delay) and are_deadlines(due, items, no_delay)
  claim every i in first..items.size {
    if due[i] is some(deadline) {
      is_missed_by(tried[i] - deadline.time, deadline.moment, items, tried)
    }
  }

  decreases items.size - first

  if first < items.size {
    lateness_reaches_the_moment(items, delay, tried, due, first + 1)
  }
}
