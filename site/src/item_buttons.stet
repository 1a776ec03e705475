// The buttons that add, edit and remove items, for those who may.
import calls { Seen }
import icons { Icon }
import ../../share/item { Item }
import ../../src/items
import ../../src/weddings { Day }
import ./moment_form { MomentDialog }
import ./remove_dialog { Removal, RemoveDialog }
import ./task_form { TaskDialog }

type Adding = nothing | task | moment

pub view AddButtons(day: Day) {
  var adding = Adding.nothing
  live is_empty = day.sheet.items.is_empty()

  if day.is_planner {
    <button class.primary={@is_empty} on.click={@adding = :moment}>
      <Icon name={icons.pin}/>"Add a fixed moment"
    </button>
  }
  if not @is_empty {
    <button class="primary" on.click={@adding = :task}>
      <Icon name={icons.plus}/>"Add a task"
    </button>
  }
  if @adding is :task {
    <TaskDialog key={day.id} day={day} saved={none} on.close={@adding = :nothing}/>
  }
  if @adding is :moment {
    <MomentDialog day={day} saved={none} on.close={@adding = :nothing}/>
  }
}

pub view ChangeButtons(day: Day, item: Item) {
  var is_editing = false
  var is_removing = false

  action remove(removal: Removal) {
    skip if running

    @is_removing = false

    // allow(unchecked-edit): the dialog has checked that it's what it opened with.
    await Server.items.remove(day.id, Seen.of(removal.item), Seen.of(removal.relinks))
  }

  if day.editable_seats.has(item.owner) {
    <div class="row">
      <button class="small" on.click={@is_editing = true}><Icon name={icons.pencil}/>"Edit"</button>
      <button class="ghost small" on.click={@is_removing = true}>"Remove"</button>
    </div>
  }
  if @is_removing {
    <RemoveDialog
      key={item.id}
      day={day}
      item={item}
      on.remove={remove(value)}
      on.close={@is_removing = false}
    />
  }
  if @is_editing and item.is_fixed() {
    <MomentDialog day={day} saved={copy item} on.close={@is_editing = false}/>
  } else if @is_editing {
    <TaskDialog key={item.id} day={day} saved={copy item} on.close={@is_editing = false}/>
  }
}
