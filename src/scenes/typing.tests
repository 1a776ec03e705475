// What becomes of a dialog's unsaved typing.
import test_tabs
import server/scenarios
import ../items { planned_day }
import ../main { play }
import ../team { Crew }

with scenarios

test "one Escape too many, to close the suggestions, doesn't lose a new task" with test_tabs {
  play(() => {
    Crew { id, cal, .. } = planned_day()
    tab = cal.open_tab("/weddings/{id}")
    tab.click("Add a task")
    tab.type("Notes", "Table 4 has a nut allergy.")
    tab.type("Starts after", "Cer")
    for _ in 0..2 { tab.press("escape") }

    tab.click("Add a task")
    expect tab.value("Notes") == "Table 4 has a nut allergy."
  })
}
