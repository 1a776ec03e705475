// Shows what a form would do to the day, before it's saved. The server still decides.
import icons { Icon }
import ../../share/impact { Impact }
import ../../share/item { Item, ItemId, Report }
import ../../share/sheet { Sheet }
import ../../share/timetable { Slot, Timetable }
import ../../src/weddings { Day }
import ./impact_report { ImpactReport }
import ./labels { VerdictBadge }
import ./wording { span }

type Outcome = fits(slot: Slot, impact: Impact) | refused(reason: Text)

fn outcome_of(sheet: Sheet, item: Item) -> Outcome {
  changed = sheet.with_item(item) catch refusal { return :refused(refusal.message()) }
  fitted(sheet, changed, item.id)
}

fn outcome_of_report(sheet: Sheet, id: ItemId, report: Report) -> Outcome {
  changed = sheet.with_report(id, report) catch refusal { return :refused(refusal.message()) }
  fitted(sheet, changed, id)
}

fn fitted(sheet: Sheet, changed: Sheet, id: ItemId) -> Outcome {
  after = Timetable(changed)
  slot = after.get(id) else panic("it has just been put there")
  :fits(slot, Impact.of_preview(Timetable(sheet), after, id))
}

// `item` is none until the form has all that it needs.
pub view Preview(day: Day, item: Item?) {
  live outcome = item.map(typed => outcome_of(day.sheet, typed))

  <OutcomeSection day={day} outcome={@outcome}/>
}

pub view ReportPreview(day: Day, id: ItemId, report: Report?) {
  live outcome = report.map(typed => outcome_of_report(day.sheet, id, typed))

  <OutcomeSection day={day} outcome={@outcome}/>
}

view OutcomeSection(day: Day, outcome: Outcome?) {
  <section class="preview" aria-label="If you save this">
    <h3>"If you save this"</h3>
    match outcome {
      none => <p class="muted">
        "As you fill in the form, its times and the work that it moves show here."
      </p>
      some(:refused(reason)) => <p class="alert danger"><Icon name={icons.ban}/>{reason}</p>
      some(:fits(slot, impact)) => {
        <p class="row"><strong>{span(slot)}</strong><VerdictBadge slot={slot}/></p>
        <ImpactReport day={day} impact={impact}/>
      }
    }
  </section>
}
