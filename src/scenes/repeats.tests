// Links that a hand-made call lists more than once.
import calls { Edit }
import test_tabs { css }
import server/scenarios { TestClient }
import ../../share/item { FixedMoment, ItemId, Task, parse_time }
import ../../share/wedding { planner_seat }
import ../helpers/item_calls { moment_edit, new_task }
import ../helpers/planned_day { ceremony, dinner, planned_day }
import ../items
import ../main { play }
import ../team { Crew, caterer }

with scenarios

test "a task that follows dinner twice shows it once" with test_tabs {
  play(() => {
    Crew { id, cal, .. } = planned_day()
    coffee = cal.send(Server.items.add_task(id, caterer, new_task("Coffee", 20, [dinner, dinner])))
    tab = cal.open_tab("/weddings/{id}/sheet")
    tab.type("Search", "Coffee")
    expect tab.texts(css("tbody :is(th, td)"))[..5]
      == ["Coffee", "17:45–18:05", "Caterer", "", "Dinner"]

    tab.visit("/weddings/{id}?item={coffee}")
    expect tab.texts(css("[aria-label='Follows'] b")) == ["Dinner"]
    tab.click("Edit")
    expect tab.texts(css(".link-picker")) == ["Starts after Dinner ×"]
    tab.click("Remove: Dinner")
    tab.click("Save")
    expect tab.is_visible("Choose at least one thing for it to start after.")
  })
}

// All that the item's panel, its form and the run sheet show.
fn screens(planner: TestClient, id: Str, item: ItemId) -> List<Text> {
  tab = planner.open_tab("/weddings/{id}?item={item}")
  var shown: List<Text> = [tab.screen(), "{tab.count(css("path.link"))} links are drawn"]
  tab.click("Edit")
  shown.push(tab.screen())
  tab.visit("/weddings/{id}/sheet")
  shown + [tab.screen()]
}

test "no screen can tell how often a link is listed, whichever kind of item lists it"
    with test_tabs {
  set_time_limit(2m)
  play(() => {
    Crew { id, pia, .. } = planned_day()
    once: List<ItemId> = [dinner, ceremony]
    repeated = once + [each(dinner, ceremony)] + each([], once)
    if each(false, true) {
      task = new_task("Toast", 20, once)
      item = pia.send(Server.items.add_task(id, planner_seat, task))
      shown = screens(pia, id, item)
      _ = pia.send(Server.items.edit_task(id, item, Edit.of(task, Task {
        ..task,
        follows: repeated,
      })))

      expect screens(pia, id, item) == shown
    } else {
      moment = FixedMoment { title: "Toast", at: parse_time("18:00"), waits_for: once }
      item = pia.send(Server.items.add_moment(id, moment))
      shown = screens(pia, id, item)
      change = moment_edit(moment, FixedMoment { ..moment, waits_for: repeated })
      _ = pia.send(Server.items.edit_moment(id, item, change))
      expect screens(pia, id, item) == shown
    }
  })
}
