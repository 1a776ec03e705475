// One fixed moment being too late for another, on `planned_day`.
import test_tabs { BrowserTab, css }
import server/scenarios { TestClient }
import ../helpers/item_calls { at, reporting }
import ../helpers/page {
  edit_form, headline, latest_summary, messages, pick, trial, waits_for_field,
}
import ../helpers/planned_day { ceremony, closing, dinner, first_added, lights, planned_day }
import ../main { play }
import ../team { Crew }

with scenarios

fn moment_form(planner: TestClient, id: Str, title: Str, time: Str, minutes: Int) -> BrowserTab {
  tab = planner.open_tab("/weddings/{id}")
  tab.click("Add a fixed moment")
  tab.type("Moment", title)
  tab.type("Time", time)
  tab.type("Minutes", "{minutes}")
  tab
}

test "fireworks that outlast the hall miss its closing, on every screen" with test_tabs {
  play(() => {
    Crew { id, pia, cal, .. } = planned_day()
    tab = moment_form(pia, id, "Fireworks", "23:50", 60)
    expect messages(tab) == ["“Hall closes” at 00:30 +1 is missed by 20 min."]
    tab.click("Save")
    expect latest_summary(pia, id)
      == ["pia added Fireworks", "That left “Hall closes” missed by 20 min."]
    expect headline(cal, id) == "The plan misses “Hall closes” by 20 min."
    expect cal.open_tab("/").is_visible("1 moment missed")
    expect messages(trial(cal, id, dinner, 415)) == [
      "This is 10 min too late for “Hall closes” at 00:30 +1, which other work misses by 20 min.",
    ]

    tab.visit("/weddings/{id}?item={first_added}")
    expect tab.texts(css(".result"))[5..] == ["6 h 45 min spare", "On time", "Missed by 20 min"]
    tab.click("Remove")
    tab.click("Remove it")
    expect tab.is_visible("The plan keeps every fixed moment.")
  })
}

test "the day's end waits only for the moments that start before it" with test_tabs {
  play(() => {
    Crew { id, pia, .. } = planned_day()
    moment_form(pia, id, "Fireworks", "23:50", 20).click("Save")
    expect messages(trial(pia, id, first_added, 20)) == ["No other work moves."]
    expect messages(trial(pia, id, first_added, 21))
      == ["“Hall closes” at 00:30 +1 is missed by 1 min."]

    moment_form(pia, id, "Coaches", "00:30", 15).click("Save")
    expect headline(pia, id) == "The plan keeps every fixed moment."
    edit_form(pia, id, first_added + 1, "Time", "00:29").click("Save")
    expect headline(pia, id) == "The plan misses “Hall closes” by 14 min."
  })
}

test "a missed moment's panel lists just what it waits for that ends too late" with test_tabs {
  play(() => {
    Crew { id, pia, cal, flo } = planned_day()
    overdue = css("[aria-label='Ends too late'] :is(b, small, .figure)")
    cal.send(reporting(cal, id, dinner, :done(at(24, 45))))
    expect pia.open_tab("/weddings/{id}?item={closing}").texts(overdue)
      == ["Dinner", "Caterer", "Done 00:45 +1"]
    expect pia.open_tab("/weddings/{id}?item={each(ceremony, dinner)}").texts(overdue) == []

    // The lights end on the very minute, which is in time, but they push the photos past it.
    flo.send(reporting(flo, id, lights, :done(at(24, 30))))
    moment_form(pia, id, "Fireworks", "23:50", 60).click("Save")
    expect pia.open_tab("/weddings/{id}?item={closing}")
        .texts(css("[aria-label='Ends too late'] b"))
      == ["Fireworks", "Room photos", "Dinner"]
    expect pia.open_tab("/weddings/{id}?item={ceremony}").texts(overdue)
      == ["Room photos", "Photographer", "00:30 +1–01:10 +1"]
  })
}

// This is `planned_day`, with a signing that waits for the ceremony.
fn signing_day() -> Crew {
  everyone = planned_day()
  tab = moment_form(everyone.pia, everyone.id, "Signing", "14:50", 10)
  pick(tab, waits_for_field, "Ceremony")
  tab.click("Save")
  everyone
}

test "the form has one moment wait for another, which can then be too late for it" with test_tabs {
  play(() => {
    Crew { id, pia, .. } = signing_day()
    expect messages(trial(pia, id, ceremony, 5)) == ["This hits no fixed moment."]
    tab = trial(pia, id, ceremony, 30)
    expect messages(tab) == ["“Signing” at 14:50 is missed by 25 min."]
    expect tab.texts(css(".missed :is(.start, strong)")) == ["14:50", "Signing"]

    tab.click("Remove")
    tab.click("Remove it")
    expect tab.has_text(css("body"), "taken off “Room photos”, “Dinner”, “Signing” first.")
  })
}

test "a moment's form offers all but itself, and a loop of moments is refused" with test_tabs {
  play(() => {
    Crew { id, pia, .. } = signing_day()
    (item, title, other, first, second) = each(
      (ceremony, "Ceremony", "Signing", "Ceremony", "Signing"),
      (first_added, "Signing", "Hall closes", "Hall closes", "Signing"),
    )
    tab = edit_form(pia, id, item, waits_for_field, title)
    expect tab.count(css("[role=option]")) == 0

    pick(tab, waits_for_field, other)
    tab.click("Save")
    refusal: Text =
      "That would make a loop: “{first}” waits for “{second}”, which waits for “{first}”."
    expect tab.texts(css(".preview .alert, .form-error")) == [refusal, refusal]
  })
}
