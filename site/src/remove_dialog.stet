// Asks before an item is removed, and shows what that would do to the day.
import calls
import widgets/dialog
import ../../share/direction { quoted }
import ../../share/item { Item, ItemId }
import ../../share/relinking { Relink, is_same_relinking, relinks_between }
import ../../share/sheet { Sheet }
import ../../share/timetable { Timetable }
import ../../src/weddings { Day }
import ./outcome { Outcome, OutcomeSection }

// All that the person agrees to. The times may change meanwhile.
pub data Removal { item: Item, relinks: List<Relink> }

fn Removal.is_same_as(self, other: Removal) -> Bool {
  @item == other.item and is_same_relinking(@relinks, other.relinks)
}

pub view RemoveDialog(day: Day, item: Item, on.remove: Removal, on.close) {
  live planned = Timetable(day.sheet)
  live outcome = Outcome.of(day.sheet, item.id, () => sheet_without(day, item.id))
  live relinks: List<Relink> = if @outcome is :allowed(after, _) {
    relinks_between(day.sheet, after.sheet)
  } else {
    []
  }

  live removal = Removal { item, relinks: @relinks }
  live question: Text = "Remove {quoted(item.title())}?"

  // `calls.deciding_on` would also stop the press after a reordering, or a change that was undone.
  var opened_with = @removal

  fn confirm() {
    if @removal.is_same_as(@opened_with) { return on.remove(@removal) }
    on.close()
    fail calls.invalid(
      "That wasn't saved, because this has changed since you opened it. Please check it and try again."
    )
  }

  <dialog.AlertDialog class="remove-dialog" aria-label={@question} on.close={on.close()}>
    <h2>{@question}</h2>
    <OutcomeSection title="If you remove it" day={day} outcome={@outcome}>
      for relink in @relinks { <p>{described(@planned, relink)}</p> }
    </OutcomeSection>
    <footer>
      <button autofocus on.click={on.close()}>"Cancel"</button>
      <button class="danger" on.click={confirm()}>"Remove it"</button>
    </footer>
  </dialog.AlertDialog>
}

// This is outside the view, since `Sheet.without` can't be proved for a closure that a view makes.
fn sheet_without(day: Day, id: ItemId) -> Sheet {
  day.sheet.without(id, other => day.editable_seats.has(other.owner))
}

fn described(planned: Timetable, relink: Relink) -> Text {
  followed = relink.follows.map(id => quoted(planned.title_of(id))).join(" and ")
  "{quoted(planned.title_of(relink.id))} will start after {followed}."
}
