// Reports sent straight to the server, on `planned_day`.
import test_tabs { css }
import server/scenarios { TestClient, kill, move_clock, start }
import ../../share/item { ItemId }
import ../../share/timetable { Timetable }
import ../helpers/item_calls { at, editing, reporting, seen_item, sheet_of, taking_back }
import ../helpers/planned_day { ceremony, dinner, planned_day, room_photos, tables }
import ../history
import ../items
import ../main { play, race }
import ../team { Crew, caterer, seen_seat }

with scenarios

fn end_of(client: TestClient, id: Str, item_id: ItemId) -> Int? {
  Timetable(sheet_of(client, id)).get(item_id)?.end
}

test "only whoever may edit an item can report on it, or take its report back" {
  play(() => {
    Crew { id, pia, cal, flo } = planned_day()
    for (other, item_id, owner) in [
      (pia, dinner, cal),
      (cal, ceremony, pia),
      (cal, room_photos, flo),
    ] {
      expect other.send(reporting(other, id, item_id, :late(5))) fails e and e.kind is :forbidden
      owner.send(reporting(owner, id, item_id, :late(5)))
      expect other.send(taking_back(other, id, item_id)) fails e and e.kind is :forbidden
    }
  })
}

test "a hand-made report is refused unless it's whole minutes in range" {
  play(() => {
    Crew { id, cal, .. } = planned_day()
    (kind, number, status) = each(
      ("late", "0", 400),
      ("late", "1441", 400),
      ("late", "2.5", 400),
      ("late", "1440", 200),
      ("done", "-1", 400),
      ("done", "2880", 400),
      ("done", "2879", 200),
    )
    body = `{"wedding_id":"ID","seen":{"id":ITEM},"new_report":{"KIND":NUMBER}}`
      .replace("ID", id)
      .replace("ITEM", "{dinner}")
      .replace("KIND", kind)
      .replace("NUMBER", number)
    expect cal.with_header("idempotency-key", "k1").post("/_calls/items/report", body).status()
      == status
  })
}

test "a report outlasts its author and a restart, and the planner can then take it back" {
  play(() => {
    Crew { id, pia, cal, .. } = planned_day()
    cal.send(reporting(cal, id, dinner, :late(20)))
    pia.send(Server.team.vacate(id, seen_seat(pia, id, caterer)))
    expect end_of(pia, id, dinner) == at(18, 5)

    kill()
    move_clock(48h)
    start([])
    expect end_of(pia, id, dinner) == at(18, 5)
    pia.send(taking_back(pia, id, dinner))
    expect end_of(pia, id, dinner) == at(17, 45)
  })
}

test "of two reports that are sent at once, one is saved and the other is told why not" {
  play(() => {
    Crew { id, cal, .. } = planned_day()
    sent = [reporting(cal, id, dinner, :late(10)), reporting(cal, id, dinner, :late(25))]
    replies = race(2, i => cal.post_call(sent[i]))

    expect replies.count(reply => reply.status() == 200) == 1
    expect replies.count(reply => reply.contains("Its report has changed since")) == 1
    saved: item.Report = :late(if replies[0].status() == 200 { 10 } else { 25 })
    changes = cal.send(Server.history.latest(id))
    expect changes.size == 8 and changes[0].verb == :reported(saved)
    expect sheet_of(cal, id).get(dinner)?.report == saved
  })
}

test "when an item is edited as it's reported done, neither undoes the other" {
  play(() => {
    Crew { id, cal, .. } = planned_day()
    finishing = reporting(cal, id, dinner, :done(at(17, 0)))
    shortening = editing(cal, id, dinner, task => { task.minutes = 150 })
    replies =
      race(2, i => if i == 0 { cal.post_call(finishing) } else { cal.post_call(shortening) })

    is_edited = replies[1].status() == 200
    expect is_edited or replies[1].contains("Take back its report first.")
    expect sheet_of(cal, id).get(dinner)?.minutes() == if is_edited { 150 } else { 180 }
    expect replies[0].status() == 200 and end_of(cal, id, dinner) == at(17, 0)
  })
}

test "a screen that's out of date can't take back a newer report" {
  play(() => {
    Crew { id, cal, .. } = planned_day()
    cal.send(reporting(cal, id, dinner, :late(10)))
    stale = taking_back(cal, id, dinner)
    cal.send(reporting(cal, id, dinner, :late(20)))
    expect cal.send(stale) fails e and e.code == "changed_elsewhere"
  })
}

test "an edit keeps a late report, and a done item can't be edited or removed" {
  play(() => {
    Crew { id, cal, .. } = planned_day()
    cal.send(reporting(cal, id, dinner, :late(20)))
    _ = cal.send(editing(cal, id, dinner, task => { task.minutes = 150 }))
    expect end_of(cal, id, dinner) == at(17, 35)

    cal.send(reporting(cal, id, tables, :done(at(12, 30))))
    minutes = each(100, 120)
    expect cal.send(editing(cal, id, tables, task => { task.minutes = minutes })) fails e
      and e.message == "Take back its report first."
    expect cal.send(Server.items.remove(id, seen_item(cal, id, tables))) fails e
      and e.message == "Take back its report first."
  })
}

test "Changes says what was reported or taken back, and nothing of a repeat" with test_tabs {
  play(() => {
    Crew { id, cal, flo, .. } = planned_day()
    for _ in 0..2 { cal.send(reporting(cal, id, tables, :late(30))) }
    cal.send(reporting(cal, id, tables, :done(at(12, 30))))
    for _ in 0..2 { cal.send(taking_back(cal, id, tables)) }
    expect flo.open_tab("/weddings/{id}/changes").texts(css(".history p"))[..8] == [
      "cal took back the report that Lay tables was done at 12:30",
      "Your “Room photos” moved 30 min later, to 13:00.",
      "cal reported Lay tables done at 12:30",
      "Your “Room photos” moved 1 h earlier, to 12:30.",
      "cal reported Lay tables 30 min late",
      "That left “Ceremony” missed by 10 min.",
      "Your “Room photos” moved 30 min later, to 13:30.",
      "cal added Dinner",
    ]
  })
}
