// Reads a wedding's sheet, and makes the calls that change it, without going through the page.
import calls { Edit, Seen }
import server/scenarios { TestClient }
import ../../share/day_time { DayMinute }
import ../../share/item { FixedMoment, Item, ItemId, Report, Task, TaskLength, Title }
import ../../share/moment_entry { MomentEntry }
import ../../share/relinking { relinks_between }
import ../../share/sheet { Sheet }
import ../items { Standing }
import ../weddings

pub fn new_task(
  title: Title,
  minutes: TaskLength,
  follows: List<ItemId>,
  due_by: ItemId? = none,
) -> Task {
  Task { title, minutes, follows, due_by }
}

// The hours go on past 24 for the next day.
pub fn at(hour: Int, minute: Int) -> DayMinute { hour * 60 + minute }

pub fn sheet_of(client: TestClient, id: Str) -> Sheet { client.send(Server.weddings.day(id)).sheet }

pub fn seen_item(client: TestClient, id: Str, item_id: ItemId) -> Seen<Item> {
  Seen.of(sheet_of(client, id).get(item_id) else panic("no such item"))
}

pub fn links_of(client: TestClient, id: Str, item_id: ItemId) -> List<ItemId> {
  seen_item(client, id, item_id).value.follows()
}

// The call that edits a task, starting from how `client` sees it now.
pub fn editing(
  client: TestClient,
  id: Str,
  item_id: ItemId,
  change: fn(edit Task),
) -> calls.ExportCall<Task> {
  :task(was) = seen_item(client, id, item_id).value.plan else panic("not a task")
  var now = copy was
  change(edit now)
  Server.items.edit_task(id, item_id, Edit.of(was, now))
}

pub fn moment_edit(was: FixedMoment, now: FixedMoment) -> Edit<MomentEntry> {
  Edit.of(MomentEntry.of(was), MomentEntry.of(now))
}

fn seen_report(client: TestClient, id: Str, item_id: ItemId) -> Seen<Standing> {
  Seen.of(Standing { id: item_id, report: seen_item(client, id, item_id).value.report })
}

// The calls that make a report and take one back, from a screen that's up to date.
pub fn reporting(
  client: TestClient,
  id: Str,
  item_id: ItemId,
  made: Report,
) -> calls.ExportCall<()> {
  Server.items.report(id, seen_report(client, id, item_id), made)
}

pub fn taking_back(client: TestClient, id: Str, item_id: ItemId) -> calls.ExportCall<()> {
  Server.items.take_back(id, seen_report(client, id, item_id))
}

// The call that removes an item, from a screen that's up to date.
pub fn removing(client: TestClient, id: Str, item_id: ItemId) -> calls.ExportCall<()> {
  sheet = sheet_of(client, id)
  changed = sheet.without(item_id, _ => true) catch _ { copy sheet }
  Server.items.remove(id, seen_item(client, id, item_id), Seen.of(relinks_between(sheet, changed)))
}
