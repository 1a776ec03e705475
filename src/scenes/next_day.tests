// Which day the form puts a fixed moment on.
import test_tabs { css }
import server/scenarios
import ../../share/item { FixedMoment, clock }
import ../account { joined }
import ../items
import ../main { play }
import ../team { start_wedding }

with scenarios

test "an early start stays on the wedding day when the planner changes its time" with test_tabs {
  play(() => {
    pia = joined("pia")
    id = start_wedding(pia)
    _ = pia.send(Server.items.add_moment(id, FixedMoment { title: "Make-up", at: clock("04:30") }))
    tab = pia.open_tab("/weddings/{id}?item=1")
    tab.click("Edit")
    tab.type("Time", "04:45")
    tab.click("Save")
    expect tab.texts(css(".start")) == ["04:45"]
  })
}
