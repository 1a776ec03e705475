// Proves whose work a delay pushes, and by how much. Nothing here is run.
import ./chains { Chains, are_chains, chains_from, passed_on_by }
import ./deadlines { set_by }
import ./impact { Impact, Move, are_moves, moved_by }
import ./item { Item }
import ./order { is_in_order }
import ./sheet { Sheet }
import ./spare_proof { delays_only, nothing_earlier_moves }
import ./timetable { Slot, Timetable, are_slots, deadlines_in, ends_in, slots_of }
import ./timing { Delay, length, no_delay }
import ./trial_proof { slot_is_found }

// How much later than `slot` starts a chain of tasks reaches it, if the chain begins at `end`.
pub spec fn overrun(slot: Slot, end: Int, chains: Chains) -> Int {
  if chains.get(slot.item.id) is some(chain) { max(0, end + chain - slot.start) } else { 0 }
}

// `panel` is the late item's slot in the plan, and `other` is any slot in the plan.
pub proof fn trial_lists_the_pushed_work(
  sheet: Sheet,
  delay: Delay,
  panel: Slot,
  other: Slot,
  trial: Impact,
) {
  require Timetable(sheet).get(delay.item) == panel and Timetable(sheet).get(other.item.id) == other
  require not panel.item.is_done()
  require trial == Impact.of_trial(Timetable(sheet), Timetable(sheet, delay), delay.item)

  spec push = overrun(other, panel.end + delay.minutes, chains_from(sheet, delay.item))

  // A task is listed just if it isn't done, and the late end, plus the longest chain of tasks
  // between the two, is after its planned start. It's pushed by the difference.
  claim (any move in trial.moved { move.slot.item.id == other.item.id })
    == (other.item.plan is :task(_) and not other.item.is_done() and push > 0)
  claim every move in trial.moved {
    if move.slot.item.id == other.item.id {
      move.slot.item == other.item
        and move.minutes == push
        and move.slot.start == other.start + push
    }
  }

  slot_in_a_trial(sheet, delay, panel, other)
  tried = Timetable(sheet, delay).get(other.item.id) else never
  move_is_listed(trial.moved, Timetable(sheet), Timetable(sheet, delay), tried)
}

// A trial never moves a fixed moment, or tells anyone to start earlier or to wait for longer than
// the delay.
pub proof fn nobody_is_pushed_further_than_the_delay(
  sheet: Sheet,
  delay: Delay,
  panel: Slot,
  trial: Impact,
  move: Move,
) {
  require Timetable(sheet).get(delay.item) == panel and trial.moved.has(move)
  require not panel.item.is_done()
  require trial == Impact.of_trial(Timetable(sheet), Timetable(sheet, delay), delay.item)
  require chains_from(sheet, delay.item) returns _  // The trial has made this call.
  claim sheet.items.has(move.slot.item) and move.slot.item.plan is :task(_)
  claim not move.slot.item.is_done()
  claim 0 < move.minutes <= delay.minutes

  prove trial.moved.map(listed => listed.slot).has(move.slot)
  prove Timetable(sheet, delay).slots.has(move.slot) and move.minutes != 0
  prove move.minutes == moved_by(move.slot, Timetable(sheet))

  slot_is_on_the_sheet(sheet, delay, move.slot)
  position = sheet.items.find(move.slot.item) else never
  slot_is_found(sheet, no_delay, position)
  planned = Timetable(sheet).get(move.slot.item.id) else never
  slot_in_a_trial(sheet, delay, panel, planned)
  prove Timetable(sheet, delay).get(move.slot.item.id) == move.slot
}

pub proof fn slot_is_on_the_sheet(sheet: Sheet, delay: Delay, slot: Slot) {
  require Timetable(sheet, delay).slots.has(slot)
  claim sheet.items.has(slot.item)
}

pub spec fn is_only_slot(slot: Slot, day: Timetable) -> Bool {
  day.slots.has(slot) and every other in day.slots {
    if other.item.id == slot.item.id { other == slot }
  }
}

proof fn move_is_listed(moved: [Move], before: Timetable, after: Timetable, slot: Slot) {
  require are_moves(moved, before, after) and is_only_slot(slot, after)
  claim (any move in moved { move.slot.item.id == slot.item.id })
    == (slot.item.plan is :task(_) and moved_by(slot, before) != 0)
  claim every move in moved {
    if move.slot.item.id == slot.item.id { move.slot == slot }
  }

  listed = moved.map(move => move.slot)
  prove every i in 0..moved.size { listed.has(listed[i]) and after.slots.has(moved[i].slot) }
  prove listed.has(slot) == (slot.item.plan is :task(_) and moved_by(slot, before) != 0)
}

// Whether an item that was ready at `planned` is ready at `tried`, when `chain` leads to it from an
// item that was to end at `end`.
pub spec fn is_held_up(planned: Int?, tried: Int?, end: Int, minutes: Int, chain: Int?) -> Bool {
  if chain is some(between) {
    planned is some(ready)
      and end + between <= ready
      and tried == max(ready, end + minutes + between)
  } else {
    tried == planned
  }
}

pub proof fn slot_in_a_trial(sheet: Sheet, delay: Delay, panel: Slot, other: Slot) {
  require Timetable(sheet).get(delay.item) == panel and Timetable(sheet).get(other.item.id) == other
  require not panel.item.is_done()

  spec chain = chains_from(sheet, delay.item).get(other.item.id)
  claim Timetable(sheet, delay).get(other.item.id) is some(tried)
    and is_only_slot(tried, Timetable(sheet, delay))
    and tried.item == other.item
    and is_held_up(other.ready, tried.ready, panel.end, delay.minutes, chain)
    and if not other.item.can_be_pushed() {
      tried.start == other.start
    } else {
      other.ready == other.start and tried.ready == tried.start
    }

  (before, after) = (slots_of(sheet, no_delay), slots_of(sheet, delay))
  chains = chains_from(sheet, delay.item)
  slot_is_on_the_sheet(sheet, no_delay, panel)
  slot_is_on_the_sheet(sheet, no_delay, other)
  late = sheet.items.find_where(item => item.id == delay.item) else never
  position = sheet.items.find_where(item => item.id == other.item.id) else never
  slot_is_found(sheet, no_delay, late)
  slot_is_found(sheet, no_delay, position)
  slot_is_found(sheet, delay, position)
  slot_is_alone(sheet, delay, position)
  delay_travels_along_chains(sheet.items, late, delay, before, after, chains, position)
  delay_reaches(sheet.items, late, delay, before, after, chains, position)
  task_starts_when_ready(before, sheet.items, no_delay, position)
  task_starts_when_ready(after, sheet.items, delay, position)
}

// The plan is a trial of no minutes.
pub proof fn chain_fits_in_the_plan(sheet: Sheet, first: Slot, last: Slot) {
  require Timetable(sheet).slots.has(first) and Timetable(sheet).slots.has(last)
  claim if chains_from(sheet, first.item.id).get(last.item.id) is some(chain) {
    last.ready is some(ready) and first.end + chain <= ready
  }

  (day, chains) = (slots_of(sheet, no_delay), chains_from(sheet, first.item.id))
  delay = Delay { item: first.item.id, minutes: 0 }
  late = day.find(first) else never
  position = day.find(last) else never
  prove every item in sheet.items { length(item, delay) == length(item, no_delay) }
  prove every i in 0..day.size {
    set_by(sheet.items[i], deadlines_in(day)[i], delay)
      == set_by(sheet.items[i], deadlines_in(day)[i], no_delay)
  }

  prove are_slots(day, sheet.items, delay)
  delay_travels_along_chains(sheet.items, late, delay, day, day, chains, position)
  delay_reaches(sheet.items, late, delay, day, day, chains, position)
}

proof fn slot_is_alone(sheet: Sheet, delay: Delay, position: Size) {
  require position < sheet.items.size
  claim is_only_slot(slots_of(sheet, delay)[position], Timetable(sheet, delay))
}

pub proof fn task_starts_when_ready(day: [Slot], items: [Item], delay: Delay, position: Size) {
  require are_slots(day, items, delay) and position < items.size
  claim match (items[position].plan, items[position].report) {
    (:task(_), some(:done(end))) => day[position].start == end
    (:task(_), _) => day[position].ready == day[position].start
    (:moment(moment), _) => day[position].start == moment.start()
  }
}

// An item ends as planned, or when the chain from the late one gets through it, if that's later.
spec fn have_pushed_ends(
  items: [Item],
  late: Size,
  delay: Delay,
  planned: [Slot],
  tried: [Slot],
  chains: Chains,
  count: Size,
) -> Bool {
  every i in 0..count {
    is_held_up(
      planned[i].end,
      tried[i].end,
      planned[late].end,
      delay.minutes,
      passed_on_by(items[i], delay.item, chains),
    )
  }
}

proof fn delay_travels_along_chains(
  items: [Item],
  late: Size,
  delay: Delay,
  planned: [Slot],
  tried: [Slot],
  chains: Chains,
  count: Size,
) {
  require is_in_order(items) and delays_only(items, late, delay) and count <= items.size
  require are_slots(planned, items, no_delay) and are_slots(tried, items, delay)
  require are_chains(chains, items, delay.item)
  claim have_pushed_ends(items, late, delay, planned, tried, chains, count)

  if count > 0 {
    last: Size = count - 1
    delay_travels_along_chains(items, late, delay, planned, tried, chains, last)
    delay_reaches(items, late, delay, planned, tried, chains, last)
    task_starts_when_ready(planned, items, no_delay, last)
    task_starts_when_ready(tried, items, delay, last)
    nothing_earlier_moves(items, late, delay, ends_in(planned), ends_in(tried), late)
  }
}

proof fn delay_reaches(
  items: [Item],
  late: Size,
  delay: Delay,
  planned: [Slot],
  tried: [Slot],
  chains: Chains,
  next: Size,
) {
  require is_in_order(items) and late < items.size and next < items.size
  require are_slots(planned, items, no_delay) and are_slots(tried, items, delay)
  require are_chains(chains, items, delay.item)
  require have_pushed_ends(items, late, delay, planned, tried, chains, next)
  claim is_held_up(
    planned[next].ready,
    tried[next].ready,
    planned[late].end,
    delay.minutes,
    chains.get(items[next].id),
  )
}
