// Which day the form puts a fixed moment on.
import test_tabs { css }
import server/scenarios
import ../../share/item { FixedMoment, parse_time }
import ../account { joined }
import ../helpers/page { next_day_box, open_dialog }
import ../items
import ../main { play }
import ../team { start_wedding }

with scenarios

test "an early start stays on the wedding day when the planner changes its time" with test_tabs {
  play(() => {
    pia = joined("pia")
    id = start_wedding(pia)
    item = pia.send(Server.items.add_moment(id, FixedMoment {
      title: "Make-up",
      at: parse_time("04:30"),
    }))

    tab = open_dialog(pia, id, item, "Edit")
    tab.type("Time", "04:45")
    tab.click("Save")
    expect tab.texts(css(".start")) == ["04:45"]
  })
}

test "the form guesses the day from each time, until the planner has overruled it" with test_tabs {
  play(() => {
    pia = joined("pia")
    tab = pia.open_tab("/weddings/{start_wedding(pia)}?item=1")
    tab.click("Add a fixed moment")
    tab.type("Moment", "Coach")

    (first_time, first_guess) = each(("", false), ("04:30", true), ("10:00", false))
    if first_time != "" { tab.type("Time", first_time) }

    is_overruled = each(false, true)
    if is_overruled { tab.click(next_day_box) }

    if first_time != "" and each(false, true) {
      tab.click("Save")
      tab.click("Edit")
    }

    for (at, guess) in [("04:59", true), ("05:00", false), ("00:00", true), ("23:59", false)] {
      tab.type("Time", at)
      expect tab.is_checked(next_day_box) == if is_overruled { not first_guess } else { guess }
    }
  })
}

test "discarding a kept draft puts back the time and its day" with test_tabs {
  play(() => {
    pia = joined("pia")
    id = start_wedding(pia)
    item = pia.send(Server.items.add_moment(id, FixedMoment {
      title: "Coach",
      at: parse_time("00:30"),
      is_next_day: true,
    }))

    tab = open_dialog(pia, id, item, "Edit")
    tab.type("Time", "23:45")
    tab.reload()
    tab.click("Edit")
    expect (tab.value("Time"), tab.is_checked(next_day_box)) == ("23:45", false)
    tab.click("Discard")
    expect (tab.value("Time"), tab.is_checked(next_day_box)) == ("00:30", true)
  })
}
