// These scenes call the server directly, as anyone could.
import server/scenarios { anonymous, kill, start }
import ../share/item { parse_time }
import ./account { joined, signed_in }
import ./helpers/item_calls { editing, moment_edit, new_task, seen_item, sheet_of }
import ./helpers/planned_day { closing, dinner, first_added, lights, opening, planned_day, tables }
import ./history
import ./invitations { link_for }
import ./main { play, race }
import ./team { Crew, caterer, photographer, seen_seat }
import ./weddings

with scenarios

test "neither another supplier nor the planner can add, edit or remove a supplier's task" {
  play(() => {
    Crew { id, pia, cal, flo } = planned_day()
    lengthen = editing(cal, id, tables, task => { task.minutes = 130 })
    adding = Server.items.add_task(id, caterer, new_task("Wash up", 5, [dinner]))
    for other in [flo, pia] {
      expect other.send(lengthen) fails e
        and e.message == "Only the supplier whose task it is can do that."
      expect other.send(Server.items.remove(id, seen_item(cal, id, dinner))) fails e
        and e.kind is :forbidden
      expect other.send(adding) fails e and e.kind is :forbidden
    }

    expect cal.send(lengthen).minutes == 130
    expect cal.send(lengthen) fails e and e.code == "changed_elsewhere"
  })
}

test "a supplier can't add, move or remove a fixed moment" {
  play(() => {
    Crew { id, cal, .. } = planned_day()
    was = FixedMoment { title: "Venue opens", at: parse_time("11:00") }
    move = moment_edit(was, FixedMoment { ..was, at: parse_time("09:00") })
    expect cal.send(Server.items.edit_moment(id, opening, move)) fails e
      and e.message == "Only the planner can change the fixed moments."
    expect cal.send(Server.items.add_moment(id, was)) fails e and e.kind is :forbidden
    expect cal.send(Server.items.remove(id, seen_item(cal, id, closing))) fails e
      and e.kind is :forbidden
  })
}

test "a stranger, an admin and a visitor can't see or change a wedding" {
  play(() => {
    Crew { id, cal, .. } = planned_day()
    lengthen = editing(cal, id, tables, task => { task.minutes = 130 })
    for outsider in [joined("mal"), signed_in("admin")] {
      expect outsider.send(Server.weddings.day(id)) fails e and e.kind is :not_found
      expect outsider.send(lengthen) fails e and e.kind is :not_found
    }

    expect anonymous().send(Server.weddings.day(id)) fails e and e.kind is :signed_out
  })
}

test "when two suppliers add the halves of a loop at once, just one half is saved" {
  play(() => {
    Crew { id, cal, flo, .. } = planned_day()
    halves = [
      (copy cal, editing(cal, id, tables, task => { task.follows = [lights] })),
      (copy flo, editing(flo, id, lights, task => { task.follows = [tables] })),
    ]
    replies = race(2, i => halves[i].0.post_call(halves[i].1))

    expect replies.count(reply => reply.status() == 200) == 1
    expect replies.count(reply => reply.contains("That would make a loop")) == 1
    expect sheet_of(cal, id).items.count(item => item.follows() == [opening]) == 1

    changes = cal.send(Server.history.latest(id))
    expect changes.size == 8
    expect changes[0].author == if replies[0].status() == 200 { "cal" } else { "flo" }
  })
}

test "when three people add the thirds of a loop at once, just two are saved" {
  play(() => {
    Crew { id, pia, cal, flo } = planned_day()
    cards = pia.send(Server.items.add_task(id, planner_seat, new_task("Place cards", 5, [opening])))
    thirds = [
      (copy cal, editing(cal, id, tables, task => { task.follows = [lights] })),
      (copy flo, editing(flo, id, lights, task => { task.follows = [cards] })),
      (copy pia, editing(pia, id, cards, task => { task.follows = [tables] })),
    ]
    replies = race(3, i => thirds[i].0.post_call(thirds[i].1))

    expect replies.count(reply => reply.status() == 200) == 2
    expect replies.count(reply => reply.contains("That would make a loop")) == 1
    expect sheet_of(cal, id).items.count(item => item.follows() == [opening]) == 1
    expect cal.send(Server.history.latest(id)).size == 10
  })
}

test "when one supplier links to a task as another removes it, just one succeeds" {
  play(() => {
    Crew { id, cal, flo, .. } = planned_day()
    removing = Server.items.remove(id, seen_item(cal, id, dinner))
    linking = Server.items.add_task(id, photographer, new_task("Cake photos", 10, [dinner]))
    replies = race(2, i => if i == 0 { cal.post_call(removing) } else { flo.post_call(linking) })

    expect replies.map(reply => reply.status()).sorted() == [200, 400]
  })
}

test "a task isn't removed from a screen that's out of date" {
  play(() => {
    Crew { id, cal, .. } = planned_day()
    removing = Server.items.remove(id, seen_item(cal, id, dinner))
    _ = cal.send(editing(cal, id, dinner, task => { task.notes = "Two vegans" }))
    expect cal.send(removing) fails e and e.code == "changed_elsewhere"
  })
}

test "the planner looks after an empty seat's tasks, until someone takes it" {
  play(() => {
    Crew { id, pia, cal, .. } = planned_day()
    pia.send(Server.team.vacate(id, seen_seat(pia, id, caterer)))
    _ = pia.send(editing(pia, id, tables, task => { task.minutes = 100 }))

    gus = joined("gus")
    _ = gus.send(Server.invitations.accept(link_for(pia, id, caterer)))
    shorten = editing(pia, id, tables, task => { task.minutes = 90 })
    expect pia.send(shorten) fails e and e.kind is :forbidden
    expect cal.send(shorten) fails e and e.kind is :not_found
    expect gus.send(shorten).minutes == 90
  })
}

test "a task is saved once, even if the server crashes and it's sent again" {
  play(() => {
    Crew { id, cal, .. } = planned_day()
    same_call = cal.with_header("idempotency-key", "k1")
    adding = Server.items.add_task(id, caterer, new_task("Wash up", 60, [dinner]))
    _ = simulate(() => same_call.post_call(adding))
    expect same_call.send(adding) == first_added

    kill()
    start([])
    expect sheet_of(cal, id).items.size == 8
  })
}
