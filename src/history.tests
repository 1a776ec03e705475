import calls { Edit }
import test_tabs { css }
import server/scenarios { kill, move_clock, start, wait }
import ./account { joined }
import ./helpers/item_calls { editing }
import ./helpers/planned_day { dinner, planned_day, tables }
import ./invitations { link_for }
import ./main { play }
import ./people { invited }
import ./team { Crew, caterer, seen_seat }

with scenarios

test "a supplier sees who moved their work, and by how much" with test_tabs {
  play(() => {
    Crew { id, cal, flo, .. } = planned_day()
    _ = cal.send(editing(cal, id, tables, task => { task.minutes = 150 }))
    _ = cal.send(editing(cal, id, tables, task => { task.minutes = 100 }))
    expect flo.open_tab("/weddings/{id}/changes").texts(css(".history p"))[..6] == [
      "cal edited Lay tables",
      "Your “Room photos” moved 50 min earlier, to 12:40.",
      "cal edited Lay tables",
      "That left “Ceremony” missed by 10 min.",
      "Your “Room photos” moved 30 min later, to 13:30.",
      "cal added Dinner",
    ]
    expect cal.open_tab("/weddings/{id}/changes")
        .count(css("summary", text: "Moved 1 task for others"))
      == 2
    expect joined("mal").send(Server.history.latest(id)) fails e and e.kind is :not_found
  })
}

test "a save that changes nothing isn't recorded, and only the newest 50 are kept" {
  play(() => {
    Crew { id, cal, .. } = planned_day()
    _ = cal.send(editing(cal, id, tables, _ => {}))
    expect cal.send(Server.history.latest(id)).size == 7

    for number in 1..=51 {
      _ = cal.send(editing(cal, id, tables, task => { task.title = "{number}" }))
    }

    kept = cal.send(Server.history.latest(id))
    expect kept.size == 50 and kept[0].title == "51" and kept[49].title == "2"
  })
}

test "the entry that someone is reading stays open when a newer one comes" with test_tabs {
  play(() => {
    Crew { id, pia, cal, .. } = planned_day()
    _ = cal.send(editing(cal, id, tables, task => { task.minutes = 100 }))
    tab = pia.open_tab("/weddings/{id}/changes")
    tab.click(css("summary"))

    _ = cal.send(editing(cal, id, tables, task => { task.minutes = 110 }))
    wait(2s)
    expect tab.count(css("details")) == 2
    expect tab.texts(css("details[open] p")) == ["“Room photos” moved 20 min earlier, to 12:40."]
  })
}

test "a change is saved, and listed first, after a restart with the clock set back" {
  play(() => {
    Crew { id, cal, .. } = planned_day()
    kill()
    move_clock(-2h)
    start([])
    _ = cal.send(editing(cal, id, tables, task => { task.minutes = 100 }))
    expect cal.send(Server.history.latest(id))[..2].map(it => it.title) == ["Lay tables", "Dinner"]
  })
}

test "an entry shows the seat that its author held, under the name that it had then"
    with test_tabs {
  play(() => {
    Crew { id, pia, flo, .. } = planned_day()
    pia.send(Server.team.vacate(id, seen_seat(pia, id, caterer)))
    (namesake, _) = invited("other-pia", shown_as: "pia")
    _ = namesake.send(Server.invitations.accept(link_for(pia, id, caterer)))
    _ = namesake.send(editing(namesake, id, dinner, task => { task.minutes = 170 }))

    pia.send(Server.team.vacate(id, seen_seat(pia, id, caterer)))
    _ = pia.send(Server.team.rename_seat(id, caterer, Edit.of("Caterer", "Food")))
    _ = pia.send(editing(pia, id, dinner, task => { task.minutes = 160 }))
    expect flo.open_tab("/weddings/{id}/changes").texts(css(".history :is(.seat, .summary)"))[..4]
      == ["Planner", "pia edited Dinner", "Caterer", "pia edited Dinner"]
  })
}
