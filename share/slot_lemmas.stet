// Steps that several proofs share, about where an item's slot is and when it starts. None is a
// theorem that README.md relies on, and nothing here is run.
import ./item { Item }
import ./sheet { Sheet }
import ./timetable { Slot, Timetable, are_slots, slots_of }
import ./timing { Delay }

internal proof fn slot_is_found(sheet: Sheet, delay: Delay, position: Size) {
  require position < sheet.items.size
  claim Timetable(sheet, delay).get(sheet.items[position].id) == slots_of(sheet, delay)[position]
}

internal proof fn slot_is_on_the_sheet(sheet: Sheet, delay: Delay, slot: Slot) {
  require Timetable(sheet, delay).slots.has(slot)
  claim sheet.items.has(slot.item)
}

internal spec fn is_only_slot(slot: Slot, day: Timetable) -> Bool {
  day.slots.has(slot) and every other in day.slots {
    if other.item.id == slot.item.id { other == slot }
  }
}

internal proof fn slot_is_alone(sheet: Sheet, delay: Delay, position: Size) {
  require position < sheet.items.size
  claim is_only_slot(slots_of(sheet, delay)[position], Timetable(sheet, delay))
}

internal proof fn task_starts_when_ready(day: [Slot], items: [Item], delay: Delay, position: Size) {
  require are_slots(day, items, delay) and position < items.size
  claim match (items[position].plan, items[position].report) {
    (:task(_), some(:done(end))) => day[position].start == end
    (:task(_), _) => day[position].ready == day[position].start
    (:moment(moment), _) => day[position].start == moment.start()
  }
}
