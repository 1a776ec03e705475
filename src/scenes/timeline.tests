// The timeline, read back against `planned_day`.
import test_tabs { css }
import server/scenarios { becomes_true }
import ../account { joined }
import ../helpers/item_calls { editing }
import ../helpers/planned_day { planned_day, tables }
import ../main { play }
import ../team { Crew, crew }

with scenarios

test "each row has its start, its supplier and its spare minutes" with test_tabs {
  play(() => {
    Crew { id, flo, .. } = planned_day()
    tab = flo.open_tab("/weddings/{id}")
    expect tab.texts(css(".name strong")) == [
      "Venue opens", "Lay tables", "Set up lights", "Room photos", "Ceremony", "Dinner",
      "Hall closes",
    ]
    expect tab.texts(css(".start"))
      == ["11:00", "11:00", "11:00", "13:00", "14:00", "14:45", "00:30 +1"]
    expect tab.texts(css(".name small"))[..3] == ["Fixed moment", "Caterer", "Photographer · you"]
    expect tab.texts(css(".result")) == [
      "On time", "20 min spare", "1 h 50 min spare", "20 min spare", "On time", "6 h 45 min spare",
      "On time",
    ]
  })
}

// The chart runs from 11:00 to 01:00, which is 840 minutes.
test "the bars and links are drawn at their times" with test_tabs {
  play(() => {
    Crew { id, cal, .. } = planned_day()
    _ = cal.send(editing(cal, id, tables, task => { task.minutes = 105 }))
    tab = cal.open_tab("/weddings/{id}?item={tables}")
    expect tab.texts(css(".axis .track > span"))
      == ["11:00", "13:00", "15:00", "17:00", "19:00", "21:00", "23:00"]
    expect tab.attribute(css("[aria-pressed=true] .bar"), "style") == "left: 0%; width: 12.5%;"
    slack = tab.attribute(css("[aria-pressed=true] .slack"), "style") else ""
    expect slack.starts_with("left: 12.5%; width: 4.16")
    for minute in [660, 840, 1470] { expect tab.count(css("path.pin[d='M{minute} 0V7']")) == 1 }

    tab.click(css(".name strong", text: "Dinner"))
    expect tab.attribute(css("path.link"), "d") == "M885 4.5V5.5H885"
  })
}

test "another supplier's change shows by itself, with the moment that it misses" with test_tabs {
  play(() => {
    Crew { id, cal, flo, .. } = planned_day()
    tab = flo.open_tab("/weddings/{id}")
    _ = cal.send(editing(cal, id, tables, task => { task.minutes = 150 }))
    expect becomes_true(2s, () => tab.texts(css(".start"))[3..5] == ["13:30", "14:00"])
    expect tab.texts(css(".result"))[1..5]
      == ["10 min over", "1 h 50 min spare", "10 min over", "Missed by 10 min"]
  })
}

test "an empty day tells a supplier what it's waiting for" with test_tabs {
  play(() => {
    Crew { id, cal, .. } = crew()
    expect cal.open_tab("/weddings/{id}")
      .is_visible("Once the planner has added one, you can tie your tasks to it.")
  })
}

test "a newcomer can explore the sample" with test_tabs {
  play(() => {
    tab = joined("pia").open_tab("/")
    tab.click("Explore a sample wedding")
    expect tab.is_visible("Amara & Tom (sample)") and tab.count(css("button.line")) == 19
  })
}

test "at any width, each hour along the top is on one line, and clear of the next" with test_tabs {
  play(() => {
    tab = joined("pia").open_tab("/")
    tab.click("Explore a sample wedding")
    widths: List<Int> = [320, 390, 600, 700, 768, 900, 1024, 1100, 1280, 1920]
    unreadable_at = widths.filter(width => {
      tab.resize(width, 800)
      hours = tab.bounding_boxes(css(".axis .track > span"))
      expect hours.size == 8
      hours.any(hour => hour.height != hours[0].height or hours.count(it => it.overlaps(hour)) > 1)
    })

    expect unreadable_at == []
  })
}
