// These scenes call the server directly, as anyone could.
import server/scenarios { TestClient, anonymous, kill, start }
import ../share/item { TaskLength, Title, clock }
import ./account { joined, signed_in }
import ./history
import ./invitations { link_for }
import ./main { play, race }
import ./team { Crew, caterer, crew, photographer, seen_seat }
import ./weddings

with scenarios

// The ids in `planned_day`.
pub const opening: ItemId = 1
pub const ceremony: ItemId = 2
pub const closing: ItemId = 3
pub const tables: ItemId = 4
pub const lights: ItemId = 5
pub const room_photos: ItemId = 6
pub const dinner: ItemId = 7

pub fn new_task(
  title: Title,
  minutes: TaskLength,
  follows: List<ItemId>,
  due_by: ItemId? = none,
) -> Task {
  Task { title, minutes, follows, due_by }
}

// Worked out by hand, the day is:
//   11:00        Venue opens
//   11:00–13:00  Lay tables (Cal)     20 minutes to spare before the ceremony
//   11:00–11:30  Set up lights (Flo)  110 minutes
//   13:00–13:40  Room photos (Flo)    20 minutes
//   14:00–14:45  Ceremony
//   14:45–17:45  Dinner (Cal)         405 minutes before the hall closes
//   00:30        Hall closes
pub fn planned_day() -> Crew {
  everyone = crew()
  Crew { id, pia, cal, flo } = everyone
  for moment in [
    FixedMoment { title: "Venue opens", at: clock("11:00") },
    FixedMoment { title: "Ceremony", at: clock("14:00"), minutes: 45 },
    FixedMoment { title: "Hall closes", at: clock("00:30"), is_next_day: true, ends_day: true },
  ] {
    _ = pia.send(Server.items.add_moment(id, moment))
  }

  _ = cal.send(Server.items.add_task(id, caterer, new_task("Lay tables", 120, [opening])))
  _ = flo.send(Server.items.add_task(id, photographer, new_task("Set up lights", 30, [opening])))
  photos = new_task("Room photos", 40, [tables, lights], due_by: ceremony)
  _ = flo.send(Server.items.add_task(id, photographer, photos))
  _ = cal.send(Server.items.add_task(id, caterer, new_task("Dinner", 180, [ceremony])))
  everyone
}

pub fn sheet_of(client: TestClient, id: Str) -> Sheet { client.send(Server.weddings.day(id)).sheet }

pub fn seen_item(client: TestClient, id: Str, item_id: ItemId) -> Seen<Item> {
  Seen.of(sheet_of(client, id).get(item_id) else panic("no such item"))
}

// The call that edits a task, starting from how `client` sees it now.
pub fn editing(
  client: TestClient,
  id: Str,
  item_id: ItemId,
  change: fn(edit Task),
) -> calls.ExportCall<Task> {
  :task(was) = seen_item(client, id, item_id).value.plan else panic("not a task")
  var now = copy was
  change(edit now)
  Server.items.edit_task(id, item_id, Edit.of(was, now))
}

pub fn moment_edit(was: FixedMoment, now: FixedMoment) -> Edit<MomentEntry> {
  Edit.of(MomentEntry.of(was), MomentEntry.of(now))
}

fn seen_report(client: TestClient, id: Str, item_id: ItemId) -> Seen<Standing> {
  Seen.of(Standing { id: item_id, report: seen_item(client, id, item_id).value.report })
}

// The calls that make a report and take one back, from a screen that's up to date.
pub fn reporting(
  client: TestClient,
  id: Str,
  item_id: ItemId,
  made: Report,
) -> calls.ExportCall<()> {
  Server.items.report(id, seen_report(client, id, item_id), made)
}

pub fn taking_back(client: TestClient, id: Str, item_id: ItemId) -> calls.ExportCall<()> {
  Server.items.take_back(id, seen_report(client, id, item_id))
}

test "neither another supplier nor the planner can add, edit or remove a supplier's task" {
  play(() => {
    Crew { id, pia, cal, flo } = planned_day()
    lengthen = editing(cal, id, tables, task => { task.minutes = 130 })
    for other in [flo, pia] {
      expect other.send(lengthen) fails e
        and e.message == "Only the supplier whose task it is can do that."
      expect other.send(Server.items.remove(id, seen_item(cal, id, 7))) fails e
        and e.kind is :forbidden
      expect other.send(Server.items.add_task(id, caterer, new_task("Wash up", 5, [7]))) fails e
        and e.kind is :forbidden
    }

    expect cal.send(lengthen).minutes == 130
    expect cal.send(lengthen) fails e and e.code == "changed_elsewhere"
  })
}

test "a supplier can't add, move or remove a fixed moment" {
  play(() => {
    Crew { id, cal, .. } = planned_day()
    was = FixedMoment { title: "Venue opens", at: clock("11:00") }
    move = moment_edit(was, FixedMoment { ..was, at: clock("09:00") })
    expect cal.send(Server.items.edit_moment(id, opening, move)) fails e
      and e.message == "Only the planner can change the fixed moments."
    expect cal.send(Server.items.add_moment(id, was)) fails e and e.kind is :forbidden
    expect cal.send(Server.items.remove(id, seen_item(cal, id, 3))) fails e and e.kind is :forbidden
  })
}

test "a stranger, an admin and a visitor can't see or change a wedding" {
  play(() => {
    Crew { id, cal, .. } = planned_day()
    lengthen = editing(cal, id, tables, task => { task.minutes = 130 })
    for outsider in [joined("mal"), signed_in("admin")] {
      expect outsider.send(Server.weddings.day(id)) fails e and e.kind is :not_found
      expect outsider.send(lengthen) fails e and e.kind is :not_found
    }

    expect anonymous().send(Server.weddings.day(id)) fails e and e.kind is :signed_out
  })
}

test "when two suppliers add the halves of a loop at once, just one half is saved" {
  play(() => {
    Crew { id, cal, flo, .. } = planned_day()
    halves = [
      (copy cal, editing(cal, id, tables, task => { task.follows = [lights] })),
      (copy flo, editing(flo, id, lights, task => { task.follows = [tables] })),
    ]
    replies = race(2, i => halves[i].0.post_call(halves[i].1))

    expect replies.count(reply => reply.status() == 200) == 1
    expect replies.count(reply => reply.contains("That would make a loop")) == 1
    expect sheet_of(cal, id).items.count(item => item.follows() == [opening]) == 1

    changes = cal.send(Server.history.latest(id))
    expect changes.size == 8
    expect changes[0].author == if replies[0].status() == 200 { "cal" } else { "flo" }
  })
}

test "when three people add the thirds of a loop at once, just two are saved" {
  play(() => {
    Crew { id, pia, cal, flo } = planned_day()
    cards = pia.send(Server.items.add_task(id, planner_seat, new_task("Place cards", 5, [opening])))
    thirds = [
      (copy cal, editing(cal, id, tables, task => { task.follows = [lights] })),
      (copy flo, editing(flo, id, lights, task => { task.follows = [cards] })),
      (copy pia, editing(pia, id, cards, task => { task.follows = [tables] })),
    ]
    replies = race(3, i => thirds[i].0.post_call(thirds[i].1))

    expect replies.count(reply => reply.status() == 200) == 2
    expect replies.count(reply => reply.contains("That would make a loop")) == 1
    expect sheet_of(cal, id).items.count(item => item.follows() == [opening]) == 1
    expect cal.send(Server.history.latest(id)).size == 10
  })
}

test "when one supplier links to a task as another removes it, just one succeeds" {
  play(() => {
    Crew { id, cal, flo, .. } = planned_day()
    removing = Server.items.remove(id, seen_item(cal, id, 7))
    linking = Server.items.add_task(id, photographer, new_task("Cake photos", 10, [7]))
    replies = race(2, i => if i == 0 { cal.post_call(removing) } else { flo.post_call(linking) })

    expect replies.map(reply => reply.status()).sorted() == [200, 400]
  })
}

test "a task isn't removed from a screen that's out of date" {
  play(() => {
    Crew { id, cal, .. } = planned_day()
    removing = Server.items.remove(id, seen_item(cal, id, 7))
    _ = cal.send(editing(cal, id, 7, task => { task.notes = "Two vegans" }))
    expect cal.send(removing) fails e and e.code == "changed_elsewhere"
  })
}

test "the planner looks after an empty seat's tasks, until someone takes it" {
  play(() => {
    Crew { id, pia, cal, .. } = planned_day()
    pia.send(Server.team.vacate(id, seen_seat(pia, id, caterer)))
    _ = pia.send(editing(pia, id, tables, task => { task.minutes = 100 }))

    gus = joined("gus")
    _ = gus.send(Server.invitations.accept(link_for(pia, id, caterer)))
    shorten = editing(pia, id, tables, task => { task.minutes = 90 })
    expect pia.send(shorten) fails e and e.kind is :forbidden
    expect cal.send(shorten) fails e and e.kind is :not_found
    expect gus.send(shorten).minutes == 90
  })
}

test "a task is saved once, even if the server crashes and it's sent again" {
  play(() => {
    Crew { id, cal, .. } = planned_day()
    same_call = cal.with_header("idempotency-key", "k1")
    adding = Server.items.add_task(id, caterer, new_task("Wash up", 60, [7]))
    _ = simulate(() => same_call.post_call(adding))
    expect same_call.send(adding) == 8

    kill()
    start([])
    expect sheet_of(cal, id).items.size == 8
  })
}
