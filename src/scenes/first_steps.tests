// A trial, reports, removals and the dialogs, as a planner first meets them in the sample wedding.
import test_tabs { css }
import server/scenarios { wait }
import ../account { joined, sign_in_by_form }
import ../helpers/item_calls { reporting, seen_item }
import ../helpers/page { button, headline, late_field, messages, open_dialog, panel, pick, trial }
import ../helpers/sample_wedding {
  arch, band, dinner, evening_food, hall_closes, live_set, pack_down, room_photos, sample_wedding,
  sound_check,
}
import ../invitations { link_for }
import ../main { play }

with scenarios

test "the example in README.md gives the answers that it shows" with test_tabs {
  play(() => {
    tab = joined("pia").open_tab("/")
    tab.click("Explore a sample wedding")
    tab.click(css(".name strong", text: "Build the arch"))
    expect tab.is_visible("This can run 10 min late, until 13:10, before “Ceremony” is missed.")

    tab.click("+30")
    expect messages(tab) == ["“Ceremony” at 14:00 is missed by 20 min."]
    expect tab.texts(css(".impact :is(b, small)"))
      == ["Table flowers", "Florist", "30 min later", "Room photos", "Photographer", "30 min later"]
    expect tab.texts(css(".impact .figure")).map(it => Text(it.first_bytes(5)))
      == ["13:30", "14:00"]

    tab.click("+10")
    expect messages(tab) == ["This hits no fixed moment."]
  })
}

test "a report that uses up the spare minutes misses nothing" with test_tabs {
  play(() => {
    (pia, id) = sample_wedding()
    pia.send(reporting(pia, id, arch, :late(10)))
    expect panel(pia, id, room_photos) == [
      "Photographer · 13:40–14:00",
      "Planned 13:30–13:50",
      "This has no time to spare. Any delay misses “Ceremony”.",
    ]
    expect headline(pia, id) == "The plan keeps every fixed moment."
  })
}

test "two missed moments are both named, and the wedding's card counts them" with test_tabs {
  play(() => {
    (pia, id) = sample_wedding()
    pia.send(reporting(pia, id, arch, :late(25)))
    pia.send(reporting(pia, id, dinner, :late(30)))
    for section in ["", "/day"] {
      expect pia.open_tab("/weddings/{id}{section}").texts(css(".headline"))
        == ["The plan misses “Ceremony” by 15 min, and “First dance” by 10 min."]
    }

    expect pia.open_tab("/").is_visible("2 moments missed")
  })
}

test "a task that's pushed past the next day says which days it's on" with test_tabs {
  play(() => {
    (pia, id) = sample_wedding()
    pia.send(reporting(pia, id, live_set, :late(1440)))
    pia.send(reporting(pia, id, pack_down, :late(120)))
    expect panel(pia, id, pack_down) == [
      "Band · 22:40 +1–01:25 +2",
      "Planned 22:40–23:25",
      "2 h late",
      "This ends 25 h 25 min too late for “Hall closes”.",
    ]
  })
}

test "once the day's end is removed, the last tasks have no deadline" with test_tabs {
  play(() => {
    (pia, id) = sample_wedding()
    tab = open_dialog(pia, id, hall_closes, "Remove")
    expect tab.texts(css(".remove-dialog p")) == ["No other work moves."]

    tab.click("Remove it")
    expect tab.texts(css("button.line :is(strong, .verdict)"))[30..]
      == ["Live set", "No deadline", "Evening food", "No deadline", "Pack down", "No deadline"]
    expect panel(pia, id, pack_down)[1] == "No fixed moment depends on this, so it has no deadline."
    expect messages(trial(pia, id, pack_down, 1440)) == ["No other work moves."]
  })
}

test "a form isn't saved with a link to what another tab has removed, and keeps its typing"
    with test_tabs {
  play(() => {
    (pia, id) = sample_wedding()
    tab = open_dialog(pia, id, pack_down, "Edit")
    pick(tab, "Starts after", "Evening food")
    tab.type("Notes", "Van at the side gate")

    other = open_dialog(pia, id, evening_food, "Remove")
    other.click("Remove it")
    wait(2s)
    refusal = "Something that this links to is no longer on the run sheet. Choose again."
    expect tab.texts(css(".link-picker bdi")) == ["Live set", "(removed)"]
    expect tab.texts(css(".preview .alert")) == [refusal]
    tab.click("Save")
    expect tab.texts(css(".form-error")) == [refusal]

    tab.click("Remove: (removed)")
    tab.click("Save")
    saved = seen_item(pia, id, pack_down).value
    expect saved.follows() == [live_set] and saved.notes() == "Van at the side gate"
  })
}

test "a report's typing outlasts Cancel in other dialogs, but not signing out" with test_tabs {
  play(() => {
    (pia, id) = sample_wedding()
    tab = open_dialog(pia, id, dinner, "Running late")
    tab.type(late_field, "25")
    tab.press("escape")

    tab.click(css(".name strong", text: "Speeches"))
    tab.click(button("Running late"))
    expect tab.value(late_field) == ""
    tab.click("Cancel")

    tab.click(css(".name strong", text: "Dinner"))
    tab.click(button("Done"))
    tab.click("Cancel")
    tab.click(button("Running late"))
    expect tab.value(late_field) == "25"
    tab.press("escape")

    tab.click("Sign out")
    sign_in_by_form(tab, "pia", "a-password")
    tab.visit("/weddings/{id}?item={dinner}")
    tab.click(button("Running late"))
    expect tab.value(late_field) == ""
  })
}

test "each dialog opens with the focus where it's wanted first" with test_tabs {
  play(() => {
    (pia, id) = sample_wedding()
    (label, focused) = each(("Done", "Save"), ("Running late", late_field), ("Remove", "Cancel"))
    tab = open_dialog(pia, id, dinner, label)
    expect tab.is_focused(focused)
  })
}

test "a supplier who has reported all of their tasks done is told so" with test_tabs {
  play(() => {
    (pia, id) = sample_wedding()
    ben = joined("ben")
    _ = ben.send(Server.invitations.accept(link_for(pia, id, band)))
    for (task, end) in [(sound_check, "19:40"), (live_set, "22:40"), (pack_down, "23:25")] {
      form = open_dialog(ben, id, task, "Done")
      form.type("Time", end)
      form.click("Save")
    }

    expect ben.open_tab("/weddings/{id}/day").texts(css(".on-the-day :is(.empty, h2, h3, .when)"))
      == [
        "That's everything done.", "Finished", "Sound check", "Done 19:40", "Live set",
        "Done 22:40", "Pack down", "Done 23:25",
      ]
  })
}
