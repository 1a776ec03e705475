// Proves whose work a delay pushes, and by how much. Nothing here is run.
import ./chains { Chains, chains_from }
import ./delay_lemmas { slot_in_a_trial }
import ./impact { Impact, Move, are_moves, moved_by }
import ./sheet { Sheet }
import ./slot_lemmas { is_only_slot, slot_is_found, slot_is_on_the_sheet }
import ./timetable { Slot, Timetable }
import ./timing { Delay, no_delay }

// ## Theorems

// How much later than `slot` starts a chain of tasks reaches it, if the chain begins at `end`.
spec fn overrun(slot: Slot, end: Int, chains: Chains) -> Int {
  if chains.get(slot.item.id) is some(chain) { max(0, end + chain - slot.start) } else { 0 }
}

// A trial lists just the tasks that the delay pushes, each by just enough for the work before it.
// `panel` is the late item's slot in the plan, and `other` is any slot in the plan.
pub proof fn trial_lists_the_pushed_work(
  sheet: Sheet,
  delay: Delay,
  panel: Slot,
  other: Slot,
  trial: Impact,
) {
  require Timetable(sheet).get(delay.item) == panel and Timetable(sheet).get(other.item.id) == other
  require not panel.item.is_done()
  require trial == Impact.of_trial(Timetable(sheet), Timetable(sheet, delay), delay.item)

  spec push = overrun(other, panel.end + delay.minutes, chains_from(sheet, delay.item))

  // A task is listed just if it isn't done, and the late end, plus the longest chain of tasks
  // between the two, is after its planned start. It's pushed by the difference.
  claim (any move in trial.moved { move.slot.item.id == other.item.id })
    == (other.item.plan is :task(_) and not other.item.is_done() and push > 0)
  claim every move in trial.moved {
    if move.slot.item.id == other.item.id {
      move.slot.item == other.item
        and move.minutes == push
        and move.slot.start == other.start + push
    }
  }

  slot_in_a_trial(sheet, delay, panel, other)
  tried = Timetable(sheet, delay).get(other.item.id) else never
  move_is_listed(trial.moved, Timetable(sheet), Timetable(sheet, delay), tried)
}

// A trial never moves a fixed moment, or tells anyone to start earlier or to wait for longer than
// the delay.
pub proof fn nobody_is_pushed_further_than_the_delay(
  sheet: Sheet,
  delay: Delay,
  panel: Slot,
  trial: Impact,
  move: Move,
) {
  require Timetable(sheet).get(delay.item) == panel and trial.moved.has(move)
  require not panel.item.is_done()
  require trial == Impact.of_trial(Timetable(sheet), Timetable(sheet, delay), delay.item)
  require chains_from(sheet, delay.item) returns _  // The trial has made this call.
  claim sheet.items.has(move.slot.item) and move.slot.item.plan is :task(_)
  claim not move.slot.item.is_done()
  claim 0 < move.minutes <= delay.minutes

  prove trial.moved.map(listed => listed.slot).has(move.slot)
  prove Timetable(sheet, delay).slots.has(move.slot) and move.minutes != 0
  prove move.minutes == moved_by(move.slot, Timetable(sheet))

  slot_is_on_the_sheet(sheet, delay, move.slot)
  position = sheet.items.find(move.slot.item) else never
  slot_is_found(sheet, no_delay, position)
  planned = Timetable(sheet).get(move.slot.item.id) else never
  slot_in_a_trial(sheet, delay, panel, planned)
  prove Timetable(sheet, delay).get(move.slot.item.id) == move.slot
}

// ## A step towards them

proof fn move_is_listed(moved: [Move], before: Timetable, after: Timetable, slot: Slot) {
  require are_moves(moved, before, after) and is_only_slot(slot, after)
  claim (any move in moved { move.slot.item.id == slot.item.id })
    == (slot.item.plan is :task(_) and moved_by(slot, before) != 0)
  claim every move in moved {
    if move.slot.item.id == slot.item.id { move.slot == slot }
  }

  listed = moved.map(move => move.slot)
  prove every i in 0..moved.size { listed.has(listed[i]) and after.slots.has(moved[i].slot) }
  prove listed.has(slot) == (slot.item.plan is :task(_) and moved_by(slot, before) != 0)
}
