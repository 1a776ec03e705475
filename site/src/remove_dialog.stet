// Asks before an item is removed, and shows what that would do to the day. The server still
// decides.
import calls
import icons { Icon }
import widgets/dialog
import ../../share/direction { quoted }
import ../../share/impact { Impact }
import ../../share/item { Item, ItemId }
import ../../share/relinking { Relink, is_same_relinking, relinks_between }
import ../../share/timetable { Timetable }
import ../../src/weddings { Day }
import ./impact_report { ImpactReport }

type Outcome = goes(relinks: List<Relink>, impact: Impact) | refused(reason: Text)

fn Outcome.relinks(self) -> List<Relink> {
  if self is :goes(relinks, _) { relinks } else { [] }
}

fn outcome_of(day: Day, id: ItemId) -> Outcome {
  changed = day.sheet.without(id, other => day.editable_seats.has(other.owner)) catch refusal {
    return :refused(refusal.message())
  }

  impact = Impact.of_preview(Timetable(day.sheet), Timetable(changed), id)
  :goes(relinks_between(day.sheet, changed), impact)
}

// All that the person agrees to. The times may change meanwhile.
pub data Removal { item: Item, relinks: List<Relink> }

fn Removal.is_same_as(self, other: Removal) -> Bool {
  @item == other.item and is_same_relinking(@relinks, other.relinks)
}

pub view RemoveDialog(day: Day, item: Item, on.remove: Removal, on.close) {
  live planned = Timetable(day.sheet)
  live outcome = outcome_of(day, item.id)
  live removal = Removal { item, relinks: @outcome.relinks() }
  live question: Text = "Remove {quoted(item.title())}?"

  // `calls.deciding_on` would also stop the press after a reordering, or a change that was undone.
  var opened_with = @removal

  fn confirm() {
    if @removal.is_same_as(@opened_with) { return on.remove(@removal) }
    on.close()
    fail calls.invalid(
      "That wasn't saved, because this has changed since you opened it. Please check it and try again."
    )
  }

  <dialog.AlertDialog class="remove-dialog" aria-label={@question} on.close={on.close()}>
    <h2>{@question}</h2>
    <section class="preview" aria-label="If you remove it">
      <h3>"If you remove it"</h3>
      match @outcome {
        :refused(reason) => <p class="alert danger"><Icon name={icons.ban}/>{reason}</p>
        :goes(relinks, impact) => {
          for relink in relinks { <p>{described(@planned, relink)}</p> }
          <ImpactReport day={day} impact={impact}/>
        }
      }
    </section>
    <footer>
      <button autofocus on.click={on.close()}>"Cancel"</button>
      <button class="danger" on.click={confirm()}>"Remove it"</button>
    </footer>
  </dialog.AlertDialog>
}

fn described(planned: Timetable, relink: Relink) -> Text {
  followed = relink.follows.map(id => quoted(planned.title_of(id))).join(" and ")
  "{quoted(planned.title_of(relink.id))} will start after {followed}."
}
