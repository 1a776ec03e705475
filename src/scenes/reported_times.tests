// What the screens show once there are reports, on `planned_day`.
import test_tabs { css }
import server/scenarios { TestClient }
import ../helpers/item_calls { at, reporting, taking_back }
import ../helpers/page { edit_form, latest_entry, messages, open_dialog, panel, pick, trial }
import ../helpers/planned_day {
  ceremony, dinner, lights, opening, planned_day, room_photos, tables,
}
import ../history
import ../main { play }
import ../team { Crew }

with scenarios

fn rows(client: TestClient, id: Str) -> List<Text> {
  client.open_tab("/weddings/{id}").texts(css("button.line :is(.start, strong, .result > *)"))
}

test "a late report moves what follows it, until it's taken back" with test_tabs {
  play(() => check_late_tables(planned_day()))
}

// old_data.tests plays this too, on a wedding that was saved before there were reports.
pub fn check_late_tables(everyone: Crew) {
  Crew { id, cal, flo, .. } = everyone
  at_first = rows(flo, id)
  cal.send(reporting(cal, id, tables, :late(15)))
  expect panel(flo, id, room_photos) == [
    "Photographer · 13:15–13:55",
    "Planned 13:00–13:40",
    "This can run 5 min late, until 14:00, before “Ceremony” is missed.",
  ]
  expect rows(flo, id)[3..7] == ["11:00", "Lay tables", "5 min spare", "15 min late"]
  expect messages(trial(cal, id, tables, 5)) == ["This hits no fixed moment."]
  expect messages(trial(cal, id, tables, 6)) == ["“Ceremony” at 14:00 is missed by 1 min."]

  cal.send(reporting(cal, id, tables, :late(30)))
  expect latest_entry(flo, id) == [
    "cal reported Lay tables 30 min late",
    "That left “Ceremony” missed by 10 min.",
    "Your “Room photos” moved 15 min later, to 13:30.",
  ]
  tab = open_dialog(cal, id, tables, "Edit")
  expect tab.value("Minutes") == "120"

  cal.send(taking_back(cal, id, tables))
  expect rows(flo, id) == at_first
  expect cal.send(Server.history.latest(id)).size == 7 + 3
}

test "a task that's done early lets the next start early, and the run sheet has both times"
    with test_tabs {
  play(() => {
    Crew { id, cal, flo, .. } = planned_day()
    cal.send(reporting(cal, id, tables, :done(at(12, 30))))
    expect rows(flo, id)[6..12]
      == ["Done 12:30", "Lay tables", "Done", "12:30", "Room photos", "50 min spare"]
    expect panel(flo, id, room_photos)[0] == "Photographer · 12:30–13:10"

    flo.send(reporting(flo, id, lights, :late(100)))
    tab = flo.open_tab("/weddings/{id}/sheet")
    expect tab.texts(css(".when"))[..5] == [
      "11:00",
      "11:00–13:10 planned 11:00–11:30 1 h 40 min late",
      "Done 12:30 planned 11:00–13:00",
      "13:10–13:50 planned 13:00–13:40",
      "14:00–14:45",
    ]
    expect tab.texts(css(".spare > *"))[1..6]
      == ["10 min spare", "for Ceremony", "Done", "10 min spare", "for Ceremony"]
  })
}

test "a task that's done just as planned gives no planned times" with test_tabs {
  play(() => {
    Crew { id, cal, .. } = planned_day()
    cal.send(reporting(cal, id, tables, :done(at(13, 0))))
    expect panel(cal, id, tables) == ["Caterer · Done 13:00", "This is done."]
  })
}

test "a done task stops a chain of delays, has no trial, and keeps its links" with test_tabs {
  play(() => {
    Crew { id, cal, flo, .. } = planned_day()
    flo.send(reporting(flo, id, room_photos, :done(at(12, 50))))
    expect panel(cal, id, tables) == [
      "Caterer · 11:00–13:00",
      "This can run 11 h 30 min late, until 00:30 +1, before “Hall closes” is missed.",
    ]
    expect messages(trial(cal, id, tables, 60)) == ["No other work moves."]
    untried = trial(flo, id, room_photos, 600)
    expect not untried.is_visible("Minutes late")
    expect untried.is_visible("The plan keeps every fixed moment.")

    tab = open_dialog(cal, id, tables, "Edit")
    pick(tab, "Starts after", "Room photos")
    tab.click("Save")
    expect tab.has_text(css(".form-error"), "That would make a loop")
    tab.click("Cancel")
    tab.click("Remove")
    tab.click("Remove it")
    expect tab.has_text(css("body"), "Its link has to be taken off “Room photos” first.")

    form = edit_form(flo, id, room_photos, "Minutes", "20")
    form.click("Save")
    refusal = "Take back its report first."
    expect form.texts(css(".preview .alert, .form-error")) == [refusal, refusal]

    flo.send(taking_back(flo, id, room_photos))
    expect panel(cal, id, room_photos)[0] == "Photographer · 13:00–13:40"
  })
}

test "a done moment keeps its start, and a done task can miss the day's end" with test_tabs {
  play(() => {
    Crew { id, pia, cal, .. } = planned_day()
    pia.send(reporting(pia, id, ceremony, :done(at(15, 5))))
    expect panel(cal, id, ceremony)[..3]
      == ["Fixed moment · 14:00–15:05", "Planned 14:00–14:45", "Done 15:05"]
    expect rows(cal, id)[12..19]
      == ["14:00", "Ceremony", "On time", "Done 15:05", "15:05", "Dinner", "6 h 25 min spare"]
    expect panel(cal, id, dinner)[0] == "Caterer · 15:05–18:05"
    expect not trial(pia, id, ceremony, 10).is_visible("Minutes late")

    cal.send(reporting(cal, id, dinner, :done(at(24, 45))))
    expect cal.open_tab("/weddings/{id}").is_visible("The plan misses “Hall closes” by 15 min.")
    expect panel(cal, id, dinner) == [
      "Caterer · Done 00:45 +1",
      "Planned 14:45–17:45",
      "This ended 15 min too late for “Hall closes”.",
    ]
    expect cal.open_tab("/").is_visible("1 moment missed")
  })
}

test "an edit's preview keeps the report" with test_tabs {
  play(() => {
    Crew { id, pia, cal, .. } = planned_day()
    cal.send(reporting(cal, id, dinner, :late(20)))
    tab = edit_form(cal, id, dinner, "Minutes", "150")
    expect tab.texts(css(".preview strong")) == ["14:45–17:35"]
    tab.click("Save")
    expect panel(cal, id, dinner)[..3]
      == ["Caterer · 14:45–17:35", "Planned 14:45–17:15", "20 min late"]

    pia.send(reporting(pia, id, ceremony, :late(5)))
    expect edit_form(pia, id, ceremony, "Minutes", "30").texts(css(".preview strong"))
      == ["14:00–14:35"]
  })
}

test "a moment with no length can be reported late, and a trial then adds to that" with test_tabs {
  play(() => {
    Crew { id, pia, .. } = planned_day()
    pia.send(reporting(pia, id, opening, :late(15)))
    expect panel(pia, id, opening)[..2] == ["Fixed moment · 11:00–11:15", "Planned 11:00"]
    expect messages(trial(pia, id, opening, 6)) == ["“Ceremony” at 14:00 is missed by 1 min."]
  })
}
