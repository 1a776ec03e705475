// Proves what reports do to the day, and what they leave alone. Nothing here is run.
import ./item { ItemId, Report }
import ./sheet { Sheet }
import ./slot_lemmas { task_starts_when_ready }
import ./timetable { Slot, Timetable, slots_of }
import ./timing { Delay }

// ## Theorems

// This holds on any sheet and in any trial, so only the item's own report can change that end.
pub proof fn done_item_ends_as_reported(sheet: Sheet, delay: Delay, slot: Slot) {
  require Timetable(sheet, delay).slots.has(slot)
  claim if slot.item.report is some(:done(end)) { slot.end == end and slot.spare() is none }

  day = slots_of(sheet, delay)
  task_starts_when_ready(day, sheet.items, delay, day.find(slot) else never)
}

// The planned times are worked out from `without_reports`, which no report changes.
pub proof fn report_leaves_the_plan(sheet: Sheet, id: ItemId, report: Report?, reported: Sheet) {
  require sheet.with_report(id, report) returns changed and changed == reported
  claim reported.without_reports() == sheet.without_reports()
}

pub proof fn sheet_with_no_reports_is_its_plan(sheet: Sheet) {
  require every item in sheet.items { item.report is none }
  claim sheet.without_reports() == sheet
}
