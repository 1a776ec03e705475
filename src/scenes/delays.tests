// The panels and the delays, read back against `planned_day`.
import test_tabs { BrowserTab, css }
import server/scenarios
import ../helpers/item_calls { sheet_of }
import ../helpers/planned_day { ceremony, lights, opening, planned_day, room_photos, tables }
import ../main { play }
import ../team { Crew }

with scenarios

fn section(tab: BrowserTab, title: Str, part: Str) -> List<Text> {
  tab.texts(css("section[aria-label='{title}'] {part}"))
}

test "the overview has your own tasks, and the tightest of everyone else's" with test_tabs {
  play(() => {
    Crew { id, cal, .. } = planned_day()
    tab = cal.open_tab("/weddings/{id}")
    expect section(tab, "Your tasks", ":is(b, .figure)")
      == ["Lay tables", "20 min spare", "Dinner", "6 h 45 min spare"]
    expect section(tab, "Tightest for the others", "b") == ["Room photos"]
  })
}

test "the panel explains an item's links and how late it can run" with test_tabs {
  play(() => {
    Crew { id, cal, .. } = planned_day()
    tab = cal.open_tab("/weddings/{id}?item={lights}")
    expect tab.is_visible("This can run 1 h 50 min late, until 13:20, before “Ceremony” is missed.")
    tab.visit("/weddings/{id}?item={room_photos}")
    expect section(tab, "Follows", ":is(b, .figure)")
      == ["Lay tables", "11:00–13:00", "Set up lights", "11:00–11:30"]
    expect section(tab, "Comes before", "b") == ["Ceremony"]
    tab.visit("/weddings/{id}?item={ceremony}")
    expect tab.is_visible("The work before it is done by 13:40, with 20 min to spare.")
  })
}

test "a delay of the spare minutes hits nothing, one more does, and nothing is saved"
    with test_tabs {
  play(() => {
    Crew { id, pia, flo, .. } = planned_day()
    (before, tab) = (sheet_of(pia, id), flo.open_tab("/weddings/{id}?item={tables}"))
    tab.click("+20")
    expect section(tab, "Try a delay", ".alert") == ["This hits no fixed moment."]
    expect section(tab, "Try a delay", ":is(b, small)")
      == ["Room photos", "Photographer", "20 min later"]
    expect tab.texts(css(".result"))[3] == "0 min spare"

    tab.type("Minutes late", "21")
    expect section(tab, "Try a delay", ".alert") == ["“Ceremony” at 14:00 is missed by 1 min."]
    expect tab.texts(css(".start"))[3..6] == ["13:21", "14:00", "14:45"]
    expect tab.count(css(".was")) == 1 and tab.count(css(".overrun")) == 1
    expect sheet_of(pia, id) == before

    sent = pia.open_tab(tab.address())
    expect sent.is_visible("Trying “Lay tables” 21 min late. The plan hasn't changed.")
    tab.click(css(".name strong", text: "Set up lights"))
    expect tab.is_visible("The plan keeps every fixed moment.")
    tab.click("+60")
    expect tab.is_visible("No other work moves.")
  })
}

test "a ceremony can run over, but no address can move a fixed moment" with test_tabs {
  play(() => {
    Crew { id, cal, .. } = planned_day()
    tab = cal.open_tab("/weddings/{id}?item={ceremony}&delay=10")
    expect tab.texts(css(".start"))[4..6] == ["14:00", "14:55"]
    tab.visit("/weddings/{id}?item={each(opening, 99)}&delay=30")
    expect tab.texts(css(".start"))[..2] == ["11:00", "11:00"]
      and not tab.is_visible("Minutes late")
  })
}

// The chart runs for 840 minutes from 11:00, so 13:00 is 14.28% of the way along it.
test "a trial draws the delay and where the pushed task was, and gives its new start"
    with test_tabs {
  play(() => {
    Crew { id, cal, .. } = planned_day()
    tab = cal.open_tab("/weddings/{id}?item={tables}&delay=21")
    overrun = tab.attribute(css(".overrun"), "style") else ""
    expect overrun.starts_with("left: 14.28") and overrun.ends_with("width: 2.5%;")
    expect (tab.attribute(css(".was"), "style") else "").starts_with("left: 14.28")
    expect section(tab, "Try a delay", ".figure")[0].starts_with("13:21")
  })
}

test "a task is marked as tight once it has under 15 minutes to spare" with test_tabs {
  play(() => {
    Crew { id, cal, .. } = planned_day()
    tab = cal.open_tab("/weddings/{id}?item={tables}&delay=5")
    expect tab.count(css(".result .warning")) == 0
    tab.type("Minutes late", "6")
    expect tab.texts(css(".result .warning")) == ["14 min spare", "14 min spare"]
  })
}
