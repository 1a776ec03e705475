// The field for a delay, with the slider and the address that it has to agree with.
import test_tabs { BrowserTab, css }
import server/scenarios
import ../helpers/page { messages }
import ../helpers/planned_day { planned_day, tables }
import ../main { play }
import ../team { Crew }

with scenarios

const field = "Delay in minutes"
const slider = "Minutes late"
const allowed = "Enter whole minutes from 0 to 1,440."

fn open_tables(query: Str = "") -> BrowserTab {
  Crew { id, cal, .. } = planned_day()
  cal.open_tab("/weddings/{id}?item={tables}{query}")
}

// The delay that the field, the slider and the address each have.
fn delays(tab: BrowserTab) -> List<Text> {
  address = tab.address()
  [tab.value(field), tab.value(slider), Text(address.cut_text("delay=").1 else "0")]
}

fn press_each(tab: BrowserTab, text: Str) {
  for key in text.chars { tab.press("{key}") }
}

test "a typed delay stretches the slider, and its address shows the same afresh" with test_tabs {
  play(() => {
    tab = open_tables()
    tab.type(field, "700")
    for _ in 0..2 {
      expect delays(tab) == ["700", "700", "700"]
      expect messages(tab) == [
        "“Ceremony” at 14:00 is missed by 11 h 20 min.",
        "“Hall closes” at 00:30 +1 is missed by 50 min.",
      ]
      tab.reload()
    }
  })
}

test "anything else leaves the trial as it was, and says what's allowed" with test_tabs {
  play(() => {
    tab = open_tables()
    tab.type(field, "700")
    for wrong in ["1441", "-1", "2.5", "", "soon", "99999999999999999999"] {
      tab.type(field, wrong)
      tab.press_in(field, "enter")
      expect delays(tab) == ["700", "700", "700"] and tab.is_visible(allowed)
    }

    for limit in ["1440", "0"] {
      tab.type(field, limit)
      expect delays(tab) == [limit, limit, limit] and not tab.is_visible(allowed)
    }
  })
}

test "a wrong entry doesn't leave the trial at its first few digits" with test_tabs {
  play(() => {
    tab = open_tables()
    tab.click(field)
    tab.press("ctrl+a")
    press_each(tab, "700")
    expect delays(tab) == ["700", "700", "700"]

    if each(false, true) { tab.press("enter") }
    if each(false, true) {
      tab.press("ctrl+a")
    } else {
      for _ in 0..3 { tab.press("backspace") }
    }

    wrong = each("1441", "-1", "2.5")
    press_each(tab, wrong)
    expect delays(tab) == [wrong, "700", "700"] and tab.is_visible(allowed)
    tab.press("tab")
    expect delays(tab) == ["700", "700", "700"] and tab.is_visible(allowed)
  })
}

test "the field follows the slider and the buttons, and the slider keeps its length"
    with test_tabs {
  play(() => {
    tab = open_tables("&delay=700")
    tab.type(field, "2.5")
    tab.type(slider, "300")
    expect delays(tab) == ["300", "300", "300"] and not tab.is_visible(allowed)
    expect tab.attribute(slider, "max") == "700"
    tab.click("+20")
    expect delays(tab) == ["20", "20", "20"]
    tab.click(css(".name strong", text: "Room photos"))
    expect delays(tab) == ["0", "0", "0"] and tab.attribute(slider, "max") == "120"
  })
}

test "an address doesn't keep a delay that can't be tried" with test_tabs {
  play(() => {
    expect delays(open_tables("&delay={each("1441", "-1", "2.5")}")) == ["0", "0", "0"]
  })
}
