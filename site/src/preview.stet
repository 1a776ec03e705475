// Shows what a form would do to the day, before it's saved.
import ../../share/item { Item, ItemId, Report }
import ../../src/weddings { Day }
import ./labels { VerdictBadge }
import ./outcome { Outcome, OutcomeSection }
import ./wording { span }

// `item` is none until the form has all that it needs.
pub view Preview(day: Day, id: ItemId, item: Item?) {
  live outcome = item.map(typed => Outcome.of(day.sheet, id, () => day.sheet.with_item(typed)))

  <IfSaved day={day} id={id} outcome={@outcome}/>
}

pub view ReportPreview(day: Day, id: ItemId, report: Report?) {
  live outcome =
    report.map(typed => Outcome.of(day.sheet, id, () => day.sheet.with_report(id, typed)))

  <IfSaved day={day} id={id} outcome={@outcome}/>
}

view IfSaved(day: Day, id: ItemId, outcome: Outcome?) {
  <OutcomeSection title="If you save this" day={day} outcome={outcome}>
    if outcome is some(:allowed(after, _)) {
      slot = after.get(id) else panic("it has just been put there")
      <p class="row"><strong>{span(slot)}</strong><VerdictBadge slot={slot}/></p>
    }
  </OutcomeSection>
}
