// Two tabs that change one fixed moment's time or day.
import test_tabs { BrowserTab, css }
import server/scenarios { TestClient, wait }
import ../../share/item { FixedMoment, ItemId, parse_time }
import ../account { joined }
import ../helpers/item_calls { sheet_of }
import ../helpers/page { next_day_box, open_dialog }
import ../helpers/sample_wedding { first_added, live_set, sample_wedding }
import ../items
import ../main { play }
import ../team { start_wedding }

with scenarios

// Live set ends at 22:40.
fn with_sparklers() -> (TestClient, Text) {
  (planner, id) = sample_wedding()
  sparklers = FixedMoment { title: "Sparklers", at: parse_time("23:30"), waits_for: [live_set] }
  _ = planner.send(Server.items.add_moment(id, sparklers))
  (planner, id)
}

fn two_forms(planner: TestClient, id: Str, item: ItemId) -> (BrowserTab, BrowserTab) {
  (open_dialog(planner, id, item, "Edit"), open_dialog(planner, id, item, "Edit"))
}

fn save_time(tab: BrowserTab, time: Str) {
  tab.type("Time", time)
  tab.click("Save")
}

fn sparklers_in(tab: BrowserTab) -> List<Text> {
  tab.texts(css("button.line[aria-pressed=true] :is(.start, .verdict)"))
}

test "when two tabs change a time across midnight, it's saved with its own day" with test_tabs {
  play(() => {
    (pia, id) = with_sparklers()
    (first, second) = two_forms(pia, id, first_added)
    (mine, theirs) = each(("22:30", "00:15"), ("00:15", "22:30"))
    first.type("Time", mine)
    save_time(second, theirs)

    first.click("Save")
    (answer, kept) = each(("Keep mine", mine), ("Use theirs", theirs))
    first.click(answer)
    first.click("Save")
    expect sparklers_in(first)
      == if kept == "22:30" { ["22:30", "Missed by 10 min"] } else { ["00:15 +1", "On time"] }
  })
}

test "a tab that changed only the day is asked about another's new time" with test_tabs {
  play(() => {
    (pia, id) = with_sparklers()
    (first, second) = two_forms(pia, id, first_added)
    first.click(next_day_box)
    save_time(second, "22:30")

    first.click("Save")
    (answer, saved) = each(("Keep mine", "23:30 +1"), ("Use theirs", "22:30"))
    first.click(answer)
    first.click("Save")
    expect sparklers_in(first)[0] == saved
  })
}

test "a tab that changed only the place takes another's time and day" with test_tabs {
  play(() => {
    (pia, id) = with_sparklers()
    (first, second) = two_forms(pia, id, first_added)
    first.type("Place", "Lawn")
    save_time(second, "00:15")

    // The first press is stopped to show their change, but there's nothing to choose.
    first.click("Save")
    expect not first.is_visible("Keep mine")
    first.click("Save")
    expect first.texts(css(".item-panel .facts")) == ["Fixed moment · 00:15 +1 · Lawn"]
  })
}

// Each way to change 23:30: the time, the day, both by the form's guess, and a guess overruled.
table Entry | time: Str | presses_day: Bool | hour: Int {
  time_only | "21:30"   | false             | 21
  day_only  | "23:30"   | true              | 47
  guessed   | "01:30"   | false             | 25
  overruled | "02:30"   | true              | 2
}

fn enter(tab: BrowserTab, entry: Entry) {
  tab.type("Time", entry.time)
  tab.focus("Minutes")
  if entry.presses_day { tab.click(next_day_box) }
}

test "whatever two tabs enter, a moment gets the time and day of the one that's chosen"
    with test_tabs {
  set_time_limit(3m)
  play(() => {
    (mine, theirs) = (each(Entry.all), each(Entry.all))
    if mine == theirs { return }

    pia = joined("pia")
    id = start_wedding(pia)
    item =
      pia.send(Server.items.add_moment(id, FixedMoment { title: "Toast", at: parse_time("23:30") }))
    (first, second) = two_forms(pia, id, item)
    enter(first, mine)
    is_put_away = each(false, true)
    if is_put_away { first.press("escape") }
    enter(second, theirs)
    second.click("Save")
    wait(2s)
    if is_put_away { first.click("Edit") }

    first.click("Save")
    expect first.count("Keep mine") == 1
    (answer, kept) = each(("Keep mine", mine), ("Use theirs", theirs))
    first.click(answer)
    expect (first.value("Time"), first.is_checked(next_day_box)) == (kept.time, kept.hour >= 24)
    first.click("Save")
    expect not first.is_visible("Save")
    expect sheet_of(pia, id).get(item)?.moment()?.start() == kept.hour * 60 + 30
  })
}
