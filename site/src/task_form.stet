// The dialog that adds a task or edits one.
import drafts
import editing { Draft }
import widgets/dialog
import ../../share/day_time { clock }
import ../../share/direction { isolated }
import ../../share/item { Item, ItemId, Task }
import ../../share/timetable { Timetable }
import ../../src/items
import ../../src/weddings { Day }
import ./cancel_button { CancelButton }
import ./labels { seat_name }
import ./layout { Field }
import ./link_picker { LinkPicker }
import ./preview { Preview }

// `saved` is none for a new task.
pub view TaskDialog(day: Day, saved: Item?, on.close) {
  var draft = Draft.of(saved?.task())
  var owner = saved?.owner else day.my_seat
  live id = saved?.id else day.sheet.next_id
  live draft_name: Text = "task {saved?.id else 0}"
  live typed = @draft.value()
    .map(task => Item { id: @id, owner: @owner, plan: :task(task), report: saved?.report })
  live title = if saved is none { "New task" } else { "Edit task" }

  <dialog.AlertDialog class="item-dialog" aria-label={@title} on.close={on.close()}>
    <h2>{@title}</h2>
    <form
      edits={edit @draft}
      key={saved?.id else 0}
      on.submit={
        if saved is none {
          _ = await Server.items.add_task(day.id, @owner, form)
        } else {
          await Server.items.edit_task(day.id, @id, form)
        }
        form.reset()
        on.close()
      }
    >
      <div class="stack">
        <TaskFields day={day} id={@id} draft_name={@draft_name} task={edit @draft}/>
        if saved is none and (day.editable_seats.size > 1 or @owner != day.my_seat) {
          <label>
            "Whose task"
            <select value={edit @owner}>
              for seat in day.editable_seats {
                <option value={seat}>{isolated(seat_name(day, seat))}</option>
              }
            </select>
          </label>
        }
      </div>
      <Preview day={day} id={@id} item={@typed}/>
      <drafts.Autosave name={@draft_name}/>
      <footer>
        <CancelButton on.close={on.close()}/>
        <button class="primary">"Save"</button>
      </footer>
    </form>
  </dialog.AlertDialog>
}

view TaskFields(day: Day, id: ItemId, draft_name: Str, edit task: Draft<Task?>) {
  live others = Timetable(day.sheet).slots.filter(slot => slot.item.id != id)

  <div class="field-pair">
    <Field label="Task" value={edit @task.title} required autofocus/>
    <Field label="Minutes" type="number" value={edit @task.minutes} required/>
  </div>
  <LinkPicker
    label="Starts after"
    day={day}
    draft_name={draft_name}
    offered={@others}
    ids={edit @task.follows}
  />
  <label>
    "Must be over by"
    <select value={edit @task.due_by}>
      <option value="">"No particular moment"</option>
      for slot in @others if slot.item.is_fixed() key slot.item.id {
        <option value={slot.item.id}>"{isolated(slot.item.title())} ({clock(slot.start)})"</option>
      }
    </select>
  </label>
  <Field label="Place" value={edit @task.place}/>
  <label>"Notes" <textarea value={edit @task.notes}></textarea></label>
}
