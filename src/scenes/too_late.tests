// What a trial, a preview and Changes say on a day that already doesn't fit.
import test_tabs { css }
import server/scenarios
import ../../share/wedding { planner_seat }
import ../helpers/item_calls { editing, new_task }
import ../helpers/page { edit_form, latest_summary, messages, trial }
import ../helpers/planned_day {
  ceremony, dinner, first_added, opening, planned_day, room_photos, tables,
}
import ../helpers/sample_wedding { sample_wedding }
import ../items
import ../main { play }
import ../team { Crew }

with scenarios

const arch = first_added

// This is `planned_day`, with an arch that misses the ceremony by 30 minutes.
fn late_day() -> Crew {
  everyone = planned_day()
  building = new_task("Build the arch", 210, [opening], due_by: ceremony)
  _ = everyone.pia.send(Server.items.add_task(everyone.id, planner_seat, building))
  everyone
}

fn behind_the_arch(lateness: Str) -> Text {
  "This is {lateness} too late for “Ceremony” at 14:00, which other work misses by 30 min."
}

test "a trial names a moment that other work misses by more" with test_tabs {
  play(() => {
    Crew { id, cal, .. } = late_day()
    tab = trial(cal, id, tables, 20)
    expect tab.is_visible("This can run 20 min late, until 13:20, before “Ceremony” is missed.")
    expect messages(tab) == ["This hits no fixed moment."]
    tab.type("Minutes late", "21")
    expect messages(tab) == [behind_the_arch("1 min")]
    tab.click("+30")
    expect messages(tab) == [behind_the_arch("10 min")]
    expect tab.texts(css(".impact :is(b, small)"))
      == ["Room photos", "Photographer", "30 min later"]
    expect tab.texts(css(".impact .figure"))[0].starts_with("13:30")
  })
}

test "a trial that's as late as any other work says that each moment is missed" with test_tabs {
  play(() => {
    Crew { id, cal, .. } = late_day()
    expect messages(trial(cal, id, tables, 50)) == ["“Ceremony” at 14:00 is missed by 30 min."]
    expect messages(trial(cal, id, tables, 700)) == [
      "“Ceremony” at 14:00 is missed by 11 h 20 min.",
      "“Hall closes” at 00:30 +1 is missed by 50 min.",
    ]
  })
}

test "a trial that pushes nothing is only green if it's in time" with test_tabs {
  play(() => {
    Crew { id, cal, .. } = late_day()
    expect messages(trial(cal, id, room_photos, 30)) == [behind_the_arch("10 min")]
    expect messages(trial(cal, id, dinner, 30)) == ["No other work moves."]
  })
}

test "a trial is too late even while the next task waits for something later" with test_tabs {
  play(() => {
    (pia, id) = sample_wedding()
    _ = pia.send(editing(pia, id, sample_wedding.arch, task => { task.minutes = 190 }))
    expect messages(trial(pia, id, sample_wedding.tables, 60)) == ["No other work moves."]
    tab = trial(pia, id, sample_wedding.tables, 70)
    expect messages(tab) == [behind_the_arch("10 min")]
    expect tab.count(css(".impact .slot-line")) == 0
  })
}

test "a preview names what an edit is too late for, and Changes does if it's later than it was"
    with test_tabs {
  play(() => {
    Crew { id, cal, .. } = late_day()
    longer = edit_form(cal, id, tables, "Minutes", "150")
    expect messages(longer) == [behind_the_arch("10 min")]
    longer.click("Save")
    expect latest_summary(cal, id) == [
      "cal edited Lay tables",
      "That was 10 min too late for “Ceremony”, which other work missed by 30 min.",
    ]

    shorter = edit_form(cal, id, tables, "Minutes", "145")
    expect messages(shorter) == [behind_the_arch("5 min")]
    shorter.click("Save")
    expect latest_summary(cal, id) == ["cal edited Lay tables"]
  })
}

test "an edit that's in time isn't blamed for other work" with test_tabs {
  play(() => {
    Crew { id, pia, cal, .. } = late_day()
    _ = cal.send(editing(cal, id, tables, task => { task.minutes = 150 }))
    tab = edit_form(pia, id, arch, "Minutes", "180")
    expect messages(tab) == ["No other work moves."]
    tab.click("Save")
    expect latest_summary(pia, id) == ["pia edited Build the arch"]
    tab.visit("/weddings/{id}")
    expect tab.is_visible("The plan misses “Ceremony” by 10 min.")
  })
}

test "a missed moment is named by its own form, and not by its own trial" with test_tabs {
  play(() => {
    Crew { id, pia, .. } = late_day()
    expect messages(trial(pia, id, ceremony, 10)) == ["This hits no fixed moment."]

    later = edit_form(pia, id, ceremony, "Time", "14:10")
    expect messages(later) == ["“Ceremony” at 14:10 is missed by 20 min."]
    later.click("Save")
    expect latest_summary(pia, id) == ["pia edited Ceremony"]

    earlier = edit_form(pia, id, ceremony, "Time", "14:05")
    earlier.click("Save")
    expect latest_summary(pia, id)
      == ["pia edited Ceremony", "That left “Ceremony” missed by 25 min."]
  })
}
