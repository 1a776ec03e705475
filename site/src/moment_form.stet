// The dialog in which the planner adds a fixed moment or edits one.
import drafts
import editing { Draft }
import widgets/dialog
import ../../share/item { Item, ItemId }
import ../../share/moment_entry { MomentEntry }
import ../../share/timetable { Timetable }
import ../../src/items
import ../../src/weddings { Day }
import ./cancel_button { CancelButton }
import ./layout { Field }
import ./link_picker { LinkPicker }
import ./preview { Preview }
import ./time_fields { TimeFields }

// `saved` is none for a new moment.
pub view MomentDialog(day: Day, saved: Item?, on.close) {
  var draft = Draft.of(saved?.moment().map(moment => MomentEntry.of(moment)))
  live id = saved?.id else day.sheet.next_id
  live draft_name: Text = "moment {saved?.id else 0}"
  live typed = @draft.value().map(entry => Item {
    id: @id,
    owner: day.my_seat,
    plan: :moment(entry.moment()),
    report: saved?.report,
  })

  live title = if saved is none { "New fixed moment" } else { "Edit fixed moment" }

  fn add(entry: MomentEntry) { _ = await Server.items.add_moment(day.id, entry.moment()) }

  <dialog.AlertDialog class="item-dialog" aria-label={@title} on.close={on.close()}>
    <h2>{@title}</h2>
    <form
      edits={edit @draft}
      key={saved?.id else 0}
      on.submit={
        if saved is none {
          await add(form)
        } else {
          await Server.items.edit_moment(day.id, @id, form)
        }
        form.reset()
        on.close()
      }
    >
      <div class="stack">
        <MomentFields day={day} id={@id} draft_name={@draft_name} moment={edit @draft}/>
      </div>
      <Preview day={day} id={@id} item={@typed}/>
      <drafts.Autosave name={@draft_name}/>
      <footer>
        <CancelButton on.close={on.close()}/>
        <button class="primary">"Save"</button>
      </footer>
    </form>
  </dialog.AlertDialog>
}

view MomentFields(day: Day, id: ItemId, draft_name: Str, edit moment: Draft<MomentEntry?>) {
  live others = Timetable(day.sheet).slots.filter(slot => slot.item.id != id)

  <Field label="Moment" value={edit @moment.title} placeholder="Ceremony" required autofocus/>
  <TimeFields when={edit @moment.start}>
    <Field label="Minutes" type="number" value={edit @moment.minutes} required/>
  </TimeFields>
  <label>
    <input type="checkbox" checked={edit @moment.ends_day}/>
    "Every task, and every fixed moment that starts earlier, must be over by then"
  </label>
  <LinkPicker
    label="Needs these done first"
    day={day}
    draft_name={draft_name}
    offered={@others}
    ids={edit @moment.waits_for}
  />
  <Field label="Place" value={edit @moment.place}/>
  <label>"Notes" <textarea value={edit @moment.notes}></textarea></label>
}
