// The table, read back against the day that items.tests works out by hand.
import test_tabs { css }
import server/scenarios
import ../items { planned_day }
import ../main { play }
import ../team { Crew, crew }

with scenarios

test "the run sheet has every time, and can be narrowed to one supplier" with test_tabs {
  play(() => {
    Crew { id, flo, .. } = planned_day()
    tab = flo.open_tab("/weddings/{id}/sheet")
    expect tab.texts(css(".when")) == [
      "11:00", "11:00–13:00", "11:00–11:30", "13:00–13:40", "14:00–14:45", "14:45–17:45",
      "00:30 +1",
    ]
    expect tab.has_text(css("tbody"), "Lay tables, Set up lights")

    tab.type("Search", "caterer")
    expect tab.texts(css(".what a")) == ["Lay tables", "Dinner"]
    expect tab.texts(css(".spare > *"))
      == ["20 min spare", "for Ceremony", "6 h 45 min spare", "for Hall closes"]
  })
}

test "an empty run sheet says so" with test_tabs {
  play(() => {
    Crew { id, flo, .. } = crew()
    expect flo.open_tab("/weddings/{id}/sheet").is_visible("Nothing has been planned yet.")
  })
}
