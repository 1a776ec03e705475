// Steps that several proofs share, about how a delay travels through the day. None is a theorem
// that README.md relies on, and nothing here is run.
import ./chains { Chains, are_chains, chains_from, passed_on_by }
import ./deadlines { set_by }
import ./item { Item }
import ./order { is_in_order }
import ./sheet { Sheet }
import ./slot_lemmas {
  is_only_slot, slot_is_alone, slot_is_found, slot_is_on_the_sheet, task_starts_when_ready,
}
import ./timetable { Slot, Timetable, are_slots, deadlines_in, ends_in, slots_of }
import ./timing { Delay, are_ends, length, no_delay }

// ## Up to the late item

internal spec fn delays_only(items: [Item], late: Size, delay: Delay) -> Bool {
  late < items.size
    and (delay.minutes == 0 or not items[late].is_done())
    and every i in 0..items.size { (items[i].id == delay.item) == (i == late) }
}

internal proof fn nothing_earlier_moves(
  items: [Item],
  late: Size,
  delay: Delay,
  planned: [Int],
  tried: [Int],
  through: Size,
) {
  require is_in_order(items) and delays_only(items, late, delay) and through <= late
  require are_ends(planned, items, no_delay) and are_ends(tried, items, delay)
  claim every i in 0..=through {
    tried[i] == planned[i] + (if i == late { delay.minutes } else { 0 })
  }

  if through > 0 {
    nothing_earlier_moves(items, late, delay, planned, tried, through - 1)
  }
}

// ## After the late item

// Whether an item that was ready at `planned` is ready at `tried`, when `chain` leads to it from an
// item that was to end at `end`.
internal spec fn is_held_up(
  planned: Int?,
  tried: Int?,
  end: Int,
  minutes: Int,
  chain: Int?,
) -> Bool {
  if chain is some(between) {
    planned is some(ready)
      and end + between <= ready
      and tried == max(ready, end + minutes + between)
  } else {
    tried == planned
  }
}

internal proof fn slot_in_a_trial(sheet: Sheet, delay: Delay, panel: Slot, other: Slot) {
  require Timetable(sheet).get(delay.item) == panel and Timetable(sheet).get(other.item.id) == other
  require not panel.item.is_done()

  spec chain = chains_from(sheet, delay.item).get(other.item.id)
  claim Timetable(sheet, delay).get(other.item.id) is some(tried)
    and is_only_slot(tried, Timetable(sheet, delay))
    and tried.item == other.item
    and is_held_up(other.ready, tried.ready, panel.end, delay.minutes, chain)
    and if not other.item.can_be_pushed() {
      tried.start == other.start
    } else {
      other.ready == other.start and tried.ready == tried.start
    }

  (before, after) = (slots_of(sheet, no_delay), slots_of(sheet, delay))
  chains = chains_from(sheet, delay.item)
  slot_is_on_the_sheet(sheet, no_delay, panel)
  slot_is_on_the_sheet(sheet, no_delay, other)
  late = sheet.items.find_where(item => item.id == delay.item) else never
  position = sheet.items.find_where(item => item.id == other.item.id) else never
  slot_is_found(sheet, no_delay, late)
  slot_is_found(sheet, no_delay, position)
  slot_is_found(sheet, delay, position)
  slot_is_alone(sheet, delay, position)
  delay_travels_along_chains(sheet.items, late, delay, before, after, chains, position)
  delay_reaches(sheet.items, late, delay, before, after, chains, position)
  task_starts_when_ready(before, sheet.items, no_delay, position)
  task_starts_when_ready(after, sheet.items, delay, position)
}

// The plan is a trial of no minutes.
internal proof fn chain_fits_in_the_plan(sheet: Sheet, first: Slot, last: Slot) {
  require Timetable(sheet).slots.has(first) and Timetable(sheet).slots.has(last)
  claim if chains_from(sheet, first.item.id).get(last.item.id) is some(chain) {
    last.ready is some(ready) and first.end + chain <= ready
  }

  (day, chains) = (slots_of(sheet, no_delay), chains_from(sheet, first.item.id))
  delay = Delay { item: first.item.id, minutes: 0 }
  late = day.find(first) else never
  position = day.find(last) else never
  prove every item in sheet.items { length(item, delay) == length(item, no_delay) }
  prove every i in 0..day.size {
    set_by(sheet.items[i], deadlines_in(day)[i], delay)
      == set_by(sheet.items[i], deadlines_in(day)[i], no_delay)
  }

  prove are_slots(day, sheet.items, delay)
  delay_travels_along_chains(sheet.items, late, delay, day, day, chains, position)
  delay_reaches(sheet.items, late, delay, day, day, chains, position)
}

// An item ends as planned, or when the chain from the late one gets through it, if that's later.
spec fn have_pushed_ends(
  items: [Item],
  late: Size,
  delay: Delay,
  planned: [Slot],
  tried: [Slot],
  chains: Chains,
  count: Size,
) -> Bool {
  every i in 0..count {
    is_held_up(
      planned[i].end,
      tried[i].end,
      planned[late].end,
      delay.minutes,
      passed_on_by(items[i], delay.item, chains),
    )
  }
}

proof fn delay_travels_along_chains(
  items: [Item],
  late: Size,
  delay: Delay,
  planned: [Slot],
  tried: [Slot],
  chains: Chains,
  count: Size,
) {
  require is_in_order(items) and delays_only(items, late, delay) and count <= items.size
  require are_slots(planned, items, no_delay) and are_slots(tried, items, delay)
  require are_chains(chains, items, delay.item)
  claim have_pushed_ends(items, late, delay, planned, tried, chains, count)

  if count > 0 {
    last: Size = count - 1
    delay_travels_along_chains(items, late, delay, planned, tried, chains, last)
    delay_reaches(items, late, delay, planned, tried, chains, last)
    task_starts_when_ready(planned, items, no_delay, last)
    task_starts_when_ready(tried, items, delay, last)
    nothing_earlier_moves(items, late, delay, ends_in(planned), ends_in(tried), late)
  }
}

proof fn delay_reaches(
  items: [Item],
  late: Size,
  delay: Delay,
  planned: [Slot],
  tried: [Slot],
  chains: Chains,
  next: Size,
) {
  require is_in_order(items) and late < items.size and next < items.size
  require are_slots(planned, items, no_delay) and are_slots(tried, items, delay)
  require are_chains(chains, items, delay.item)
  require have_pushed_ends(items, late, delay, planned, tried, chains, next)
  claim is_held_up(
    planned[next].ready,
    tried[next].ready,
    planned[late].end,
    delay.minutes,
    chains.get(items[next].id),
  )
}
