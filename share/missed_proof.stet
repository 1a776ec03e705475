// Proves the figures that say how much a fixed moment is missed by. Nothing here is run.
import ./delay_lemmas { chain_fits_in_the_plan, nothing_earlier_moves, slot_in_a_trial }
import ./impact { Hit, Impact }
import ./item { ItemId, precedes }
import ./sheet { Sheet }
import ./slot_lemmas { slot_is_found, slot_is_on_the_sheet, task_starts_when_ready }
import ./timetable { Slot, Timetable, ends_in, slots_of }
import ./timing { Delay, no_delay }

// ## Theorems

// "Missed by" is how late the last thing that a moment waits for ends.
pub proof fn missed_by_is_exact(sheet: Sheet, delay: Delay, slot: Slot) {
  require Timetable(sheet, delay).slots.has(slot)

  spec slots = Timetable(sheet, delay).slots

  // Nothing that a moment waits for ends later than the figure admits, so "On time" can be trusted.
  // Only a done task waits for nothing.
  claim every work in slots {
    if precedes(work.item, slot.item) and (slot.item.is_fixed() or not slot.item.is_done()) {
      work.end <= slot.start + slot.missed_by()
    }
  }

  // There's no false alarm. Only a fixed moment is missed, and by work that ends just that late.
  claim if slot.missed_by() != 0 {
    slot.missed_by() > 0 and slot.item.plan is :moment(fixed) and any work in slots {
      precedes(work.item, slot.item) and work.end == fixed.start() + slot.missed_by()
    }
  }

  day = slots_of(sheet, delay)
  position = day.find(slot) else never
  task_starts_when_ready(day, sheet.items, delay, position)
  prove every i in 0..day.size { slots.has(day[i]) }
  prove every work in slots { day.has(work) }
}

// The planner always has someone to chase for a missed moment, and is never sent after anyone else.
pub proof fn missed_moment_lists_its_late_work(sheet: Sheet, slot: Slot, work: Slot) {
  require Timetable(sheet).slots.has(slot)

  spec listed = Timetable(sheet).overdue_for(slot)
  claim listed.is_empty() == (slot.missed_by() == 0)
  claim listed.has(work)
    == (Timetable(sheet).slots.has(work)
      and slot.item.plan is :moment(fixed)
      and precedes(work.item, slot.item)
      and work.end > fixed.start())

  missed_by_is_exact(sheet, no_delay, slot)
  day = slots_of(sheet, no_delay)
  task_starts_when_ready(day, sheet.items, no_delay, day.find(slot) else never)
}

// Whatever is still going on when the day ends, and however it's linked, the day's end is listed as
// missed, and by at least that much. That covers every task, done or not.
pub proof fn nothing_outlasts_the_day_unremarked(
  sheet: Sheet,
  delay: Delay,
  closing: Slot,
  other: Slot,
) {
  require Timetable(sheet, delay).slots.has(closing) and Timetable(sheet, delay).slots.has(other)
  require closing.item.plan is :moment(fixed) and fixed.ends_day
  require closing.start < other.end and (other.start < closing.start or not other.item.is_fixed())
  claim Timetable(sheet, delay).missed().has(closing)
  claim closing.missed_by() >= other.end - closing.start

  day = slots_of(sheet, delay)
  task_starts_when_ready(day, sheet.items, delay, day.find(closing) else never)
  task_starts_when_ready(day, sheet.items, delay, day.find(other) else never)
  missed_by_is_exact(sheet, delay, closing)
}

// A trial's warning says truly how much of a miss is the delay's, and how much is other work's.
// `planned` is the moment's slot in the plan, and `panel` is the late item's.
pub proof fn trial_shares_out_the_blame(
  sheet: Sheet,
  delay: Delay,
  panel: Slot,
  planned: Slot,
  trial: Impact,
  hit: Hit,
) {
  require Timetable(sheet).get(delay.item) == panel and not panel.item.is_done()
  require trial == Impact.of_trial(Timetable(sheet), Timetable(sheet, delay), delay.item)
  require trial.hit.has(hit) and Timetable(sheet).get(hit.moment.item.id) == planned

  // The figure for other work is what the moment is missed by without the delay, so nobody else is
  // blamed for a minute of it. With no such figure, the item's own is the whole miss.
  claim if planned.missed_by() > hit.minutes {
    hit.by_other_work() == planned.missed_by()
  } else {
    hit.by_other_work() is none and hit.minutes == hit.moment.missed_by()
  }

  slot_in_a_trial(sheet, delay, panel, planned)
  late_item_ends_later(sheet, delay, panel)
  prove Timetable(sheet, delay).slots.has(hit.moment)
  prove Timetable(sheet, delay).get(planned.item.id) == hit.moment
}

// The last figure in a preview's warning is the one on the moment's badge, once it's saved.
pub proof fn preview_gives_the_whole_miss(
  before: Timetable,
  sheet: Sheet,
  id: ItemId,
  own: Slot,
  hit: Hit,
) {
  require Timetable(sheet).get(id) == own
  require Impact.of_preview(before, Timetable(sheet), id).hit.has(hit)
  claim Timetable(sheet).slots.has(hit.moment)
  claim (hit.by_other_work() else hit.minutes) == hit.moment.missed_by()

  if hit.moment != own or hit.minutes != own.missed_by() {
    prove Timetable(sheet).slots.has(hit.moment)
    chain_fits_in_the_plan(sheet, own, hit.moment)
  }
}

// ## A step towards them

proof fn late_item_ends_later(sheet: Sheet, delay: Delay, panel: Slot) {
  require Timetable(sheet).get(delay.item) == panel and not panel.item.is_done()
  claim Timetable(sheet, delay).get(delay.item) is some(tried)
    and tried.end == panel.end + delay.minutes

  slot_is_on_the_sheet(sheet, no_delay, panel)
  late = sheet.items.find(panel.item) else never
  slot_is_found(sheet, no_delay, late)
  slot_is_found(sheet, delay, late)
  nothing_earlier_moves(
    sheet.items,
    late,
    delay,
    ends_in(slots_of(sheet, no_delay)),
    ends_in(slots_of(sheet, delay)),
    late,
  )
}
