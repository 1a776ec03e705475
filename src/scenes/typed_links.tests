// Text in a link field that wasn't picked from its list, in the sample wedding.
import test_tabs { BrowserTab, css }
import server/scenarios { TestClient }
import ../../share/item { ItemId }
import ../account { joined }
import ../history
import ../items { sheet_of }
import ../main { play }
import ../sample { couple_portraits, family_photos, first_added }
import ./editing { pick }
import ./reported_times { panel }

with scenarios

const waits_for = "Needs these done first"
const choose_it = "Choose it from the list, or clear this field."

fn field_errors(tab: BrowserTab) -> List<Text> { tab.texts(css(".link-picker .field-error")) }

fn kitchen_closes(planner: TestClient, id: Str, link: Str) -> BrowserTab {
  tab = planner.open_tab("/weddings/{id}")
  tab.click("Add a fixed moment")
  tab.type("Moment", "Kitchen closes")
  tab.type("Time", "21:00")
  tab.type(waits_for, link)
  tab.press("tab")
  tab
}

test "a moment isn't saved until the link that was typed is picked" with test_tabs {
  play(() => {
    pia = joined("pia")
    id = pia.send(Server.sample.load())
    tab = kitchen_closes(pia, id, "Evening food")
    tab.click("Save")
    expect field_errors(tab) == [choose_it]
    expect tab.value("Moment") == "Kitchen closes" and tab.value(waits_for) == "Evening food"
    expect pia.send(Server.history.latest(id)).is_empty()

    pick(tab, waits_for, "Evening food")
    tab.click("Save")
    expect tab.texts(css(".headline")) == ["The plan misses “Kitchen closes” by 40 min."]
  })
}

test "a moment isn't saved until text that names nothing is cleared" with test_tabs {
  play(() => {
    pia = joined("pia")
    id = pia.send(Server.sample.load())
    tab = kitchen_closes(pia, id, "zzz")
    tab.click("Save")
    expect field_errors(tab) == [choose_it]

    tab.type(waits_for, "")
    tab.click("Place")
    tab.click("Save")
    expect panel(pia, id, first_added)
      == ["Fixed moment · 21:00", "This time is fixed, and nothing has to be done before it."]
  })
}

test "a task that has a link isn't saved until its second one is picked" with test_tabs {
  play(() => {
    pia = joined("pia")
    id = pia.send(Server.sample.load())
    tab = pia.open_tab("/weddings/{id}?item={couple_portraits}")
    tab.click("Edit")
    tab.type("Starts after", "Drinks and canapés")
    tab.click("Place")
    tab.click("Save")
    expect field_errors(tab) == [choose_it]
    expect sheet_of(pia, id).get(couple_portraits)?.follows() == [family_photos]

    pick(tab, "Starts after", "Drinks and canapés")
    tab.click("Save")
    expect panel(pia, id, couple_portraits)[0] == "Photographer · 15:55–16:35"
    expect tab.texts(css(".headline")) == ["The plan misses “First dance” by 10 min."]
  })
}

test "spaces alone in a link field don't stop a save" with test_tabs {
  play(() => {
    pia = joined("pia")
    id = pia.send(Server.sample.load())
    tab = pia.open_tab("/weddings/{id}?item={couple_portraits}")
    tab.click("Edit")
    tab.type("Starts after", each("  ", "\u{a0}\u{3000}"))
    tab.press("tab")
    tab.type("Place", "Lake")
    tab.click("Save")
    expect panel(pia, id, couple_portraits)[0] == "Photographer · 15:25–16:05 · Lake"
  })
}
