// Asks before an item is removed, and shows what that would do to the day. The server still
// decides.
import calls { Seen }
import icons { Icon }
import widgets/dialog
import ../../share/direction { quoted }
import ../../share/impact { Impact }
import ../../share/item { Item, ItemId }
import ../../share/sheet { Relink }
import ../../share/timetable { Timetable }
import ../../src/weddings { Day }
import ./delay_trial { ImpactReport }

type Outcome = goes(relinks: List<Relink>, impact: Impact) | refused(reason: Text)

fn Outcome.relinks(self) -> List<Relink> {
  if self is :goes(relinks, _) { relinks } else { [] }
}

fn outcome_of(day: Day, id: ItemId) -> Outcome {
  changed = day.sheet.without(id, other => day.editable_seats.has(other.owner)) catch refusal {
    return :refused(refusal.message())
  }

  impact = Impact.of_preview(Timetable(day.sheet), Timetable(changed), id)
  :goes(changed.relinks_since(day.sheet), impact)
}

pub view RemoveDialog(day: Day, item: Item, on.remove: Seen<List<Relink>>, on.close) {
  live planned = Timetable(day.sheet)
  live outcome = outcome_of(day, item.id)
  live decision = calls.deciding_on(@outcome.relinks())
  live question: Text = "Remove {quoted(item.title())}?"

  <dialog.AlertDialog class="remove-dialog" aria-label={@question} on.close={on.close()}>
    <h2>{@question}</h2>
    <section class="preview" aria-label="If you remove it">
      <h3>"If you remove it"</h3>
      match @outcome {
        :refused(reason) => <p class="alert danger"><Icon name={icons.ban}/>{reason}</p>
        :goes(relinks, impact) => {
          for relink in relinks { <p>{described(@planned, relink)}</p> }
          <ImpactReport day={day} impact={impact}/>
        }
      }
    </section>
    <footer>
      <button autofocus on.click={on.close()}>"Cancel"</button>
      <button class="danger" on.click={on.remove(@decision.seen)}>"Remove it"</button>
    </footer>
  </dialog.AlertDialog>
}

fn described(planned: Timetable, relink: Relink) -> Text {
  followed = relink.follows.map(id => quoted(planned.title_of(id))).join(" and ")
  "{quoted(planned.title_of(relink.id))} will start after {followed}."
}
