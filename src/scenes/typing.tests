// What becomes of a dialog's unsaved typing.
import test_tabs { css }
import server/scenarios
import ../helpers/item_calls { sheet_of }
import ../helpers/page { open_dialog }
import ../helpers/planned_day { ceremony, lights, opening, planned_day, tables }
import ../main { play }
import ../team { Crew }

with scenarios

test "one Escape too many, to close the suggestions, doesn't lose a new task" with test_tabs {
  play(() => {
    Crew { id, cal, .. } = planned_day()
    tab = cal.open_tab("/weddings/{id}")
    tab.click("Add a task")
    tab.type("Notes", "Table 4 has a nut allergy.")
    tab.type("Starts after", "Cer")
    for _ in 0..2 { tab.press("escape") }

    tab.click("Add a task")
    expect tab.value("Notes") == "Table 4 has a nut allergy."
  })
}

test "each dialog keeps its typing until that's saved or canceled" with test_tabs {
  set_time_limit(3m)
  play(() => {
    Crew { id, pia, cal, .. } = planned_day()
    (person, address, button, field) = each(
      (pia, Text("/"), "Plan a wedding", "Venue"),
      (pia, "/weddings/{id}", "Edit details", "Venue"),
      (pia, "/weddings/{id}", "Add a fixed moment", "Notes"),
      (pia, "/weddings/{id}?item={ceremony}", "Edit", "Notes"),
      (cal, "/weddings/{id}", "Add a task", "Notes"),
      (cal, "/weddings/{id}?item={tables}", "Edit", "Notes"),
    )
    tab = person.open_tab(address)
    tab.click(button)
    untouched = tab.value(field)
    tab.type(field, "By the side gate")

    if each(true, false) { tab.press("escape") } else { tab.reload() }
    tab.click(button)
    expect tab.value(field) == "By the side gate"

    tab.click("Cancel")
    tab.click(button)
    expect tab.value(field) == untouched
  })
}

test "an edit that has come back is saved with its links, and then isn't kept" with test_tabs {
  play(() => {
    Crew { id, cal, .. } = planned_day()
    tab = open_dialog(cal, id, tables, "Edit")
    tab.type("Starts after", "lights")
    tab.click(css("[role=option] b"))
    tab.reload()
    expect tab.has_text(css("main"), "hasn't been saved")

    tab.click("Edit")
    tab.click("Save")
    expect sheet_of(cal, id).get(tables)?.follows() == [opening, lights]
    expect not tab.has_text(css("main"), "hasn't been saved")
  })
}
