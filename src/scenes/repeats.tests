// Links that a hand-made call lists more than once.
import test_tabs { css }
import server/scenarios
import ../items { dinner, new_task, planned_day }
import ../main { play }
import ../team { Crew, caterer }

with scenarios

test "a task that follows dinner twice shows it once" with test_tabs {
  play(() => {
    Crew { id, cal, .. } = planned_day()
    coffee = cal.send(Server.items.add_task(id, caterer, new_task("Coffee", 20, [dinner, dinner])))
    tab = cal.open_tab("/weddings/{id}/sheet")
    tab.type("Search", "Coffee")
    expect tab.texts(css("tbody :is(th, td)"))[..5]
      == ["Coffee", "17:45–18:05", "Caterer", "", "Dinner"]

    tab.visit("/weddings/{id}?item={coffee}")
    expect tab.texts(css("[aria-label='Follows'] b")) == ["Dinner"]
    tab.click("Edit")
    expect tab.texts(css(".link-picker")) == ["Starts after Dinner ×"]
  })
}
