// The section "On the day", read back against `planned_day`.
import test_tabs { BrowserTab, css }
import server/scenarios { becomes_true, wait }
import ../helpers/item_calls { at, reporting }
import ../helpers/page { late_field }
import ../helpers/planned_day { ceremony, dinner, planned_day, tables }
import ../main { play }
import ../team { Crew, caterer, crew, seen_seat }

with scenarios

fn cards(tab: BrowserTab) -> List<Text> {
  tab.texts(css(".on-the-day :is(h2, h3, .verdict, .when, .report-mark, .waiting)"))
}

fn titles(tab: BrowserTab) -> List<Text> { tab.texts(css(".on-the-day :is(h2, h3)")) }

fn buttons_of(title: Str, label: Str? = none) -> Text {
  css("article[aria-label='{title}'] button", text: label)
}

test "on a phone, two taps finish a task, and others' reports arrive by themselves" with test_tabs {
  play(() => {
    Crew { id, cal, flo, .. } = planned_day()
    wait(2h + 42m)  // A scene starts just after 09:00.
    tab = flo.open_tab("/weddings/{id}")
    tab.resize(390, 844)
    tab.click("On the day")
    expect tab.texts(css(".on-the-day > :first-child")) == ["The plan keeps every fixed moment."]
    expect cards(tab) == [
      "Set up lights",
      "1 h 50 min spare",
      "11:00–11:30",
      "Room photos",
      "20 min spare",
      "13:00–13:40",
      "Waiting for Lay tables (Caterer) and Set up lights (you)",
    ]
    expect tab.texts(buttons_of("Set up lights")) == ["Running late", "Done"]

    nav = tab.bounding_box(css("nav"))
    expect nav.y + nav.height <= 844.0 and not tab.overflows_horizontally(css("html, nav"))
    expect tab.bounding_boxes(buttons_of("Set up lights"))
      .all(box => box.y > 0.0 and box.y + box.height < nav.y and box.height >= 44.0)

    tab.tap(buttons_of("Set up lights", "Done"))
    tab.tap("Save")
    expect cards(tab) == [
      "Room photos", "20 min spare", "13:00–13:40", "Waiting for Lay tables (Caterer)", "Finished",
      "Set up lights", "Done", "Done 11:42",
    ]

    cal.send(reporting(cal, id, tables, :done(at(12, 30))))
    expect becomes_true(2s, () => {
      cards(tab)[..4] == ["Room photos", "50 min spare", "12:30–13:10", "Finished"]
    })

    tab.tap("Take back")
    expect titles(tab) == ["Set up lights", "Room photos"]
  })
}

test "everyone's items can be shown, with buttons on just one's own" with test_tabs {
  play(() => {
    Crew { id, pia, cal, .. } = planned_day()
    cal.send(reporting(cal, id, tables, :late(30)))
    pia.send(reporting(pia, id, ceremony, :done(at(15, 5))))
    tab = cal.open_tab("/weddings/{id}/day")
    expect tab.is_visible("The plan misses “Ceremony” by 10 min.")
    expect cards(tab) == [
      "Lay tables", "10 min over", "11:00–13:30", "30 min late", "Dinner", "6 h 25 min spare",
      "15:05–18:05",
    ]

    tab.click("Everyone's")
    tab.reload()
    expect titles(tab) == [
      "Venue opens", "Lay tables", "Set up lights", "Room photos", "Dinner", "Hall closes",
      "Finished", "Ceremony",
    ]
    expect tab.texts(css("article button"))
      == ["Running late", "Done", "Take back", "Running late", "Done"]
  })
}

test "the planner has the fixed moments, and an empty seat's tasks" with test_tabs {
  play(() => {
    Crew { id, pia, .. } = planned_day()
    tab = pia.open_tab("/weddings/{id}/day")
    expect titles(tab) == ["Venue opens", "Ceremony", "Hall closes"]
    expect tab.texts(css(".waiting"))[0] == "Waiting for Room photos (Photographer)"

    pia.send(Server.team.vacate(id, seen_seat(pia, id, caterer)))
    expect becomes_true(2s, () => {
      titles(tab) == ["Venue opens", "Lay tables", "Ceremony", "Dinner", "Hall closes"]
    })
  })
}

test "a form stays open, and says why it's refused, if another tab finishes its item"
    with test_tabs {
  play(() => {
    Crew { id, cal, .. } = planned_day()
    tab = cal.open_tab("/weddings/{id}/day")
    tab.click(buttons_of("Dinner", "Running late"))
    tab.type(late_field, "10")
    cal.send(reporting(cal, id, dinner, :done(at(17, 0))))
    wait(2s)
    tab.click("Save")
    expect tab.has_text(css(".form-error"), "changed")
      and tab.is_visible("This replaces “Done 17:00”.")
  })
}

test "someone with no items is told so" with test_tabs {
  play(() => {
    Crew { id, flo, .. } = crew()
    expect flo.open_tab("/weddings/{id}/day").is_visible("There's nothing to report on yet.")
  })
}

test "at any width, all five sections can be seen at once" with test_tabs {
  play(() => {
    Crew { id, flo, .. } = planned_day()
    tab = flo.open_tab("/weddings/{id}/day")
    widths: List<Int> = [320, 390, 600, 660, 700, 740, 780, 820, 900]
    cut_off_at = widths.filter(width => {
      tab.resize(width, 800)
      tab.overflows_horizontally(css("html, nav"))
    })

    expect cut_off_at == []
  })
}
