// Removals from the middle of a chain, sent straight to the server.
import server/scenarios { TestClient, kill, start }
import ../../share/item { FixedMoment, ItemId }
import ../helpers/item_calls {
  at, editing, links_of, moment_edit, new_task, removing, reporting, seen_item, sheet_of,
  taking_back,
}
import ../helpers/photo_day {
  ceremony, drinks, family_photos, group_shot, photo_day, portraits, sunset,
}
import ../history
import ../items
import ../main { play, race }
import ../team { Crew, caterer, photographer, seen_seat }

with scenarios

// Why the removal is refused. It has to leave the sheet and Changes as they were.
fn refusal_of(client: TestClient, id: Str, item_id: ItemId) -> Text {
  (sheet, changes) = (sheet_of(client, id), client.send(Server.history.latest(id)))
  client.send(removing(client, id, item_id)) catch e {
    expect sheet_of(client, id) == sheet and client.send(Server.history.latest(id)) == changes
    return "{e.message}"
  }

  panic("it was removed")
}

fn unlink_first(title: Str) -> Text {
  "This can't be removed yet. Its link has to be taken off “{title}” first."
}

test "a removal relinks nothing while another supplier's task follows, even for the planner" {
  play(() => {
    Crew { id, pia, cal, flo } = photo_day()
    _ = cal.send(editing(cal, id, drinks, task => { task.follows = [group_shot] }))
    reason = unlink_first("Drinks") + " You can't relink someone else's task."
    expect refusal_of(flo, id, group_shot) == reason

    pia.send(Server.team.vacate(id, seen_seat(pia, id, photographer)))
    expect refusal_of(pia, id, group_shot) == reason

    pia.send(Server.team.vacate(id, seen_seat(pia, id, caterer)))
    pia.send(removing(pia, id, group_shot))
    expect links_of(pia, id, each(drinks, portraits)) == [family_photos]
    expect pia.send(Server.history.latest(id))[0].relinked.sorted() == ["Drinks", "Portraits"]
  })
}

test "another supplier's task further down the chain just moves" {
  play(() => {
    Crew { id, cal, flo, .. } = photo_day()
    _ = cal.send(editing(cal, id, drinks, task => { task.follows = [portraits] }))
    flo.send(removing(flo, id, group_shot))
    entry = cal.send(Server.history.latest(id))[0]
    expect entry.relinked == ["Portraits"]
    expect entry.shifts.map(it => (it.title, it.minutes)) == [("Portraits", -20), ("Drinks", -20)]
  })
}

test "a done task isn't relinked until its report is taken back" {
  play(() => {
    Crew { id, flo, .. } = photo_day()
    flo.send(reporting(flo, id, portraits, :done(at(16, 0))))
    expect refusal_of(flo, id, group_shot)
      == unlink_first("Portraits")
        + " A done task can't be relinked until its report is taken back."

    flo.send(taking_back(flo, id, portraits))
    flo.send(removing(flo, id, group_shot))
    expect links_of(flo, id, portraits) == [family_photos]
  })
}

test "a done task, a task that a moment names and a named moment still can't be removed" {
  play(() => {
    Crew { id, pia, flo, .. } = photo_day()
    flo.send(reporting(flo, id, group_shot, :done(at(15, 45))))
    expect refusal_of(flo, id, group_shot) == "Take back its report first."

    flo.send(taking_back(flo, id, group_shot))
    was = seen_item(pia, id, sunset).value.moment() else never
    waiting = moment_edit(was, FixedMoment { ..was, waits_for: [group_shot] })
    _ = pia.send(Server.items.edit_moment(id, sunset, waiting))
    expect refusal_of(flo, id, group_shot) == unlink_first("Sunset")
    expect refusal_of(pia, id, ceremony) == unlink_first("Drinks”, “Family photos")
    expect links_of(flo, id, portraits) == [group_shot]
  })
}

test "a removal is saved whole or not at all, even if the server crashes" {
  play(() => {
    Crew { id, flo, .. } = photo_day()
    (same_call, removal) = (flo.with_header("idempotency-key", "k1"), removing(flo, id, group_shot))
    _ = simulate(() => same_call.post_call(removal))
    kill()
    start([])
    is_removed = sheet_of(flo, id).get(group_shot) is none
    expect links_of(flo, id, portraits) == [if is_removed { family_photos } else { group_shot }]
    expect flo.send(Server.history.latest(id)).size == if is_removed { 8 } else { 7 }

    same_call.send(removal)
    expect links_of(flo, id, portraits) == [family_photos]
    expect flo.send(Server.history.latest(id)).size == 8
  })
}

test "when a supplier links to a task as it's removed from a chain, just one succeeds" {
  play(() => {
    Crew { id, cal, flo, .. } = photo_day()
    removal = removing(flo, id, group_shot)
    linking = editing(cal, id, drinks, task => { task.follows = [group_shot] })
    replies = race(2, i => if i == 0 { flo.post_call(removal) } else { cal.post_call(linking) })

    expect replies.map(reply => reply.status()).sorted() == [200, 400]
    expect (links_of(cal, id, drinks), links_of(cal, id, portraits))
      == if replies[0].status() == 200 {
        ([ceremony], [family_photos])
      } else {
        ([group_shot], [group_shot])
      }
  })
}

test "a removal is refused if it would relink other than its screen showed" {
  play(() => {
    Crew { id, flo, .. } = photo_day()
    removal = removing(flo, id, group_shot)
    _ = flo.send(match each(0, 1, 2) {
      0 => editing(flo, id, portraits, task => task.follows.push(drinks))
      1 => editing(flo, id, portraits, task => { task.follows = [drinks] })
      else => editing(flo, id, group_shot, task => task.follows.push(drinks))
    })

    expect flo.send(removal) fails e and e.code == "changed_elsewhere"
    expect flo.send(Server.history.latest(id)).size == 8
  })
}

test "a change that leaves the relinking as it was doesn't stop a removal, and isn't lost" {
  play(() => {
    Crew { id, flo, .. } = photo_day()
    removal = removing(flo, id, group_shot)
    _ = flo.send(editing(flo, id, portraits, task => { task.notes = "By the lake" }))
    flo.send(removal)
    expect seen_item(flo, id, portraits).value.notes() == "By the lake"
  })
}

test "a removal that's on its way isn't refused for the order of its tasks or their links" {
  play(() => {
    Crew { id, flo, .. } = photo_day()
    _ = flo.send(editing(flo, id, portraits, task => task.follows.push(drinks)))
    confetti = new_task("Confetti", 5, [group_shot])
    _ = flo.send(Server.items.add_task(id, photographer, confetti))
    removal = removing(flo, id, group_shot)
    _ = flo.send(editing(flo, id, portraits, task => {
      task.follows = [family_photos, drinks, group_shot]
    }))

    flo.send(removal)
    expect links_of(flo, id, portraits) == [family_photos, drinks]
  })
}

test "of two neighbors that are removed at once, one goes and the chain stays whole" {
  play(() => {
    Crew { id, flo, .. } = photo_day()
    removals = [removing(flo, id, family_photos), removing(flo, id, group_shot)]
    replies = race(2, i => flo.post_call(removals[i]))

    expect replies.map(reply => reply.status()).sorted() == [200, 400]
    expect replies.count(reply => reply.contains("changed_elsewhere")) == 1
    left = if replies[0].status() == 200 { group_shot } else { family_photos }
    expect links_of(flo, id, portraits) == [left] and links_of(flo, id, left) == [ceremony]
    expect flo.send(Server.history.latest(id)).size == 8
  })
}
