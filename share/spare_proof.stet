// Proves that the spare minutes mean what a supplier takes them to mean. Each of the two theorems
// compares the day as `planned` with the day as `tried`, in which the item at `late` runs over.
// That item isn't done, since a done one has no spare minutes. Nothing here is run.
import ./deadlines { Deadline, are_deadlines }
import ./item { Item, ItemId, precedes }
import ./order { is_in_order }
import ./sheet { Sheet }
import ./timetable { Slot, are_slots, deadlines_in, ends_in }
import ./timing { Delay, are_ends, no_delay }

// Running over by no more than the spare minutes makes nothing be missed, or missed by more.
pub proof fn spare_minutes_are_safe(
  sheet: Sheet,
  late: Size,
  delay: Delay,
  planned: [Slot],
  tried: [Slot],
) {
  require late < sheet.items.size and delay.item == sheet.items[late].id
  require not sheet.items[late].is_done()
  require are_slots(planned, sheet.items, no_delay) and are_slots(tried, sheet.items, delay)
  require is_in_time(planned[late].end + delay.minutes, planned[late].deadline)
  claim every i in 0..tried.size {
    if sheet.items[i].is_fixed() and tried[i].ready is some(ready) and ready > tried[i].start {
      planned[i].ready is some(planned_ready) and ready <= planned_ready
    }
  }

  (items, before, after) = (sheet.items, ends_in(planned), ends_in(tried))
  nothing_earlier_moves(items, late, delay, before, after, late)
  deadlines_are_kept(items, late, delay, before, after, deadlines_in(planned), items.size)
}

// Running over by more misses the fixed moment that's named, by at least the difference.
pub proof fn one_more_minute_misses(
  sheet: Sheet,
  late: Size,
  delay: Delay,
  planned: [Slot],
  tried: [Slot],
) {
  require late < sheet.items.size and delay.item == sheet.items[late].id
  require not sheet.items[late].is_done()
  require are_slots(planned, sheet.items, no_delay) and are_slots(tried, sheet.items, delay)
  claim if planned[late].deadline is some(deadline) {
    any i in 0..tried.size {
      sheet.items[i].id == deadline.moment
        and sheet.items[i].is_fixed()
        and tried[i].ready is some(ready)
        and ready - tried[i].start >= delay.minutes - (deadline.time - planned[late].end)
    }
  }

  nothing_earlier_moves(sheet.items, late, delay, ends_in(planned), ends_in(tried), late)
  lateness_reaches_the_moment(sheet.items, delay, ends_in(tried), deadlines_in(planned), late)
}

pub spec fn delays_only(items: [Item], late: Size, delay: Delay) -> Bool {
  late < items.size
    and (delay.minutes == 0 or not items[late].is_done())
    and every i in 0..items.size { (items[i].id == delay.item) == (i == late) }
}

pub proof fn nothing_earlier_moves(
  items: [Item],
  late: Size,
  delay: Delay,
  planned: [Int],
  tried: [Int],
  through: Size,
) {
  require is_in_order(items) and delays_only(items, late, delay) and through <= late
  require are_ends(planned, items, no_delay) and are_ends(tried, items, delay)
  claim every i in 0..=through {
    tried[i] == planned[i] + (if i == late { delay.minutes } else { 0 })
  }

  if through > 0 {
    nothing_earlier_moves(items, late, delay, planned, tried, through - 1)
  }
}

spec fn is_in_time(end: Int, due: Deadline?) -> Bool {
  if due is some(deadline) { end <= deadline.time } else { true }
}

// If the late item keeps its deadline, so does each item that it pushes.
proof fn deadlines_are_kept(
  items: [Item],
  late: Size,
  delay: Delay,
  planned: [Int],
  tried: [Int],
  due: [Deadline?],
  count: Size,
) {
  require is_in_order(items) and delays_only(items, late, delay) and count <= items.size
  require are_ends(planned, items, no_delay) and are_ends(tried, items, delay)
  require are_deadlines(due, items, no_delay) and is_in_time(tried[late], due[late])
  claim every i in 0..count { tried[i] <= planned[i] or is_in_time(tried[i], due[i]) }

  if count > 0 {
    deadlines_are_kept(items, late, delay, planned, tried, due, count - 1)
  }
}

// Whether `moment` is fixed, and waits for something that ends this long after it starts.
spec fn is_missed_by(minutes: Int, moment: ItemId, items: [Item], ends: [Int]) -> Bool {
  any m in 0..items.size {
    items[m].id == moment and items[m].plan is :moment(fixed) and any i in 0..items.size {
      precedes(items[i], items[m]) and ends[i] - fixed.start() >= minutes
    }
  }
}

// However far an item ends past its deadline, that much is passed along to the fixed moment.
proof fn lateness_reaches_the_moment(
  items: [Item],
  delay: Delay,
  tried: [Int],
  due: [Deadline?],
  first: Size,
) {
  require is_in_order(items) and first <= items.size
  require are_ends(tried, items, delay) and are_deadlines(due, items, no_delay)
  claim every i in first..items.size {
    if due[i] is some(deadline) {
      is_missed_by(tried[i] - deadline.time, deadline.moment, items, tried)
    }
  }

  decreases items.size - first

  if first < items.size {
    lateness_reaches_the_moment(items, delay, tried, due, first + 1)
  }
}
