// What a change would do to the day, as a dialog shows it before it's made. The server still
// decides.
import icons { Icon }
import ../../share/impact { Impact }
import ../../share/item { ItemId }
import ../../share/refusal { Refusal }
import ../../share/sheet { Sheet }
import ../../share/timetable { Timetable }
import ../../src/weddings { Day }
import ./impact_report { ImpactReport }

pub type Outcome = allowed(after: Timetable, impact: Impact) | refused(reason: Text)

// `change` returns `sheet` with its item `id` added, edited, reported on or removed.
pub fn Outcome.of(sheet: Sheet, id: ItemId, change: fn() -> Sheet fails Refusal) -> Outcome {
  changed = change() catch refusal { return :refused(refusal.message()) }
  after = Timetable(changed)
  impact = Impact.of_preview(Timetable(sheet), after, id)
  :allowed(after, impact)
}

// `outcome` is none until a form has all that it needs. If the change is allowed, `children` goes
// above the work that it moves.
pub view OutcomeSection(title: Str, day: Day, outcome: Outcome?, children: view()) {
  <section class="preview" aria-label={title}>
    <h3>{title}</h3>
    match outcome {
      none => <p class="muted">
        "As you fill in the form, its times and the work that it moves show here."
      </p>
      some(:refused(reason)) => <p class="alert danger"><Icon name={icons.ban}/>{reason}</p>
      some(:allowed(_, impact)) => {
        children()
        <ImpactReport day={day} impact={impact}/>
      }
    }
  </section>
}
