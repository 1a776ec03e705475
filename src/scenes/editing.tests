// Adding, editing and removing items through the page.
import test_tabs { BrowserTab, css }
import server/scenarios { wait }
import ../helpers/item_calls { editing, sheet_of }
import ../helpers/page { open_dialog, pick, waits_for_field }
import ../helpers/planned_day { ceremony, lights, opening, planned_day, tables }
import ../main { play }
import ../team { Crew, crew }

with scenarios

fn fill_in_task(tab: BrowserTab, title: Str, minutes: Str, follows: Str) {
  tab.click("Add a task")
  tab.type("Task", title)
  tab.type("Minutes", minutes)
  pick(tab, "Starts after", follows)
}

test "a planner enters the fixed moments, and a supplier ties a task to them" with test_tabs {
  play(() => {
    Crew { id, pia, cal, .. } = crew()
    office = pia.open_tab("/weddings/{id}")
    for (title, at) in [("Hall closes", "00:30"), ("First dance", "20:00")] {
      office.click("Add a fixed moment")
      office.type("Moment", title)
      office.type("Time", at)
      if title == "Hall closes" {
        office.click("Every task, and every fixed moment that starts earlier, must be over by then")
      }

      office.click("Save")
    }

    tab = cal.open_tab("/weddings/{id}")
    fill_in_task(tab, "Late supper", "90", "First dance")
    expect tab.texts(css(".preview .row > *")) == ["20:00–21:30", "3 h spare"]
    tab.click("Save")
    expect tab.texts(css(".start")) == ["20:00", "20:00", "00:30 +1"]
    expect tab.texts(css(".result")) == ["On time", "3 h spare", "On time"]
  })
}

test "mistakes in a task are explained, and what was typed stays" with test_tabs {
  play(() => {
    Crew { id, cal, .. } = planned_day()
    tab = cal.open_tab("/weddings/{id}")
    tab.click("Add a task")
    tab.type("Task", "Canapés")
    tab.type("Minutes", "0")
    tab.click("Save")
    expect tab.is_visible("Enter from 1 to 1,440 minutes.")

    tab.type("Minutes", "30")
    tab.click("Save")
    expect tab.is_visible("Choose at least one thing for it to start after.")

    pick(tab, "Starts after", "Ceremony")
    tab.type("Must be over by", "Ceremony (14:00)")
    tab.click("Save")
    loop_message =
      "That would make a loop: “Ceremony” waits for “Canapés”, which waits for “Ceremony”."
    expect tab.texts(css(".preview .alert, .form-error")) == [loop_message, loop_message]
    expect tab.value("Task") == "Canapés"
  })
}

test "an edit shows whose work it moves before it's saved" with test_tabs {
  play(() => {
    Crew { id, cal, .. } = planned_day()
    tab = open_dialog(cal, id, tables, "Edit")
    tab.type("Minutes", "145")
    expect tab.texts(css(".preview :is(.alert, b, small)"))
      == ["“Ceremony” at 14:00 is missed by 5 min.", "Room photos", "Photographer", "25 min later"]
    tab.click("Save")
    expect tab.is_visible("The plan misses “Ceremony” by 5 min.")
    expect tab.is_visible("This ends 5 min too late for “Ceremony”.")
  })
}

test "the planner gives the ceremony a new time, and what follows it moves" with test_tabs {
  play(() => {
    Crew { id, pia, .. } = planned_day()
    tab = open_dialog(pia, id, ceremony, "Edit")
    tab.type("Time", "15:00")
    pick(tab, waits_for_field, "Set up lights")
    tab.click("Save")
    expect tab.texts(css(".start"))[4..6] == ["15:00", "15:45"]
    expect tab.texts(css("[aria-label='Waits for'] b")) == ["Set up lights", "Room photos"]
  })
}

test "the planner enters a task for a supplier who hasn't joined" with test_tabs {
  play(() => {
    Crew { id, pia, .. } = planned_day()
    _ = pia.send(Server.team.add_seat(id, "Band"))
    tab = pia.open_tab("/weddings/{id}")
    fill_in_task(tab, "Live set", "60", "Dinner")
    tab.type("Whose task", "Band")
    tab.click("Save")
    expect tab.texts(css(".name small"))[6] == "Band"
  })
}

test "a supplier whose half of a loop arrives second is told why it's refused" with test_tabs {
  play(() => {
    Crew { id, cal, flo, .. } = planned_day()
    tab = open_dialog(flo, id, lights, "Edit")
    pick(tab, "Starts after", "Lay tables")
    tab.set_network(:late_request(2s))
    tab.click("Save")
    _ = cal.send(editing(cal, id, tables, task => { task.follows = [lights] }))
    wait(10s)
    expect tab.has_text(css(".form-error"), "That would make a loop")
    expect sheet_of(cal, id).get(lights)?.follows() == [opening]
  })
}

test "a task is added once, whatever the network does" with test_tabs {
  play(() => {
    Crew { id, cal, .. } = planned_day()
    tab = cal.open_tab("/weddings/{id}")
    fill_in_task(tab, "Wash up", "60", "Dinner")
    tab.set_network(each(:lost_request(1), :lost_reply(1), :repeat(5s)))
    tab.click("Save")
    wait(45s)
    expect tab.texts(css(".name strong"))[5..] == ["Dinner", "Wash up", "Hall closes"]
    expect not tab.is_visible("Save")
  })
}

test "an item is added once, even if its reply is lost and the page is reloaded" with test_tabs {
  play(() => {
    Crew { id, pia, .. } = planned_day()
    tab = pia.open_tab("/weddings/{id}")
    button = each("Add a task", "Add a fixed moment")
    if button == "Add a task" {
      fill_in_task(tab, "Toast", "5", "Dinner")
    } else {
      tab.click(button)
      tab.type("Moment", "Toast")
      tab.type("Time", "19:00")
    }

    tab.set_network(:lost_reply(10))
    tab.click("Save")
    expect tab.is_visible("Save")
    tab.set_network(:ok)
    tab.reload()
    tab.click(button)
    wait(5s)
    tab.click("Save")
    expect sheet_of(pia, id).items.count(item => item.title() == "Toast") == 1
  })
}

test "a task can't be removed while another supplier's follows it" with test_tabs {
  play(() => {
    Crew { id, cal, .. } = planned_day()
    tab = cal.open_tab("/weddings/{id}")
    for title in ["Dinner", "Lay tables"] {
      tab.click(css(".name strong", text: title))
      tab.click("Remove")
      tab.click("Remove it")
    }

    expect tab.has_text(css("body"), "Its link has to be taken off “Room photos” first.")
    expect tab.texts(css(".name strong"))
      == ["Venue opens", "Lay tables", "Set up lights", "Room photos", "Ceremony", "Hall closes"]
  })
}

test "a supplier is offered no buttons for what isn't theirs" with test_tabs {
  play(() => {
    Crew { id, cal, .. } = planned_day()
    tab = cal.open_tab("/weddings/{id}?item={each(lights, ceremony)}")
    expect tab.is_visible("Minutes late")
    for label in ["Edit", "Remove", "Add a fixed moment"] { expect not tab.is_visible(label) }
  })
}
