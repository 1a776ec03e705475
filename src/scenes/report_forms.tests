// Making reports through the page, on `planned_day`.
import test_tabs { css, open_blank_tab }
import server/scenarios { wait }
import ../helpers/item_calls { at, reporting, sheet_of }
import ../helpers/page { button, late_field, latest_summary, messages, next_day_box, open_dialog }
import ../helpers/planned_day { ceremony, dinner, lights, planned_day, tables }
import ../history
import ../main { play }
import ../team { Crew }

with scenarios

test "a late report is previewed, saved and taken back" with test_tabs {
  play(() => {
    Crew { id, cal, .. } = planned_day()
    tab = open_dialog(cal, id, tables, "Running late")
    tab.type(late_field, "30")
    expect tab.texts(css(".preview :is(strong, .verdict, .alert, b, .figure small)")) == [
      "11:00–13:30",
      "10 min over",
      "“Ceremony” at 14:00 is missed by 10 min.",
      "Room photos",
      "30 min later",
    ]
    expect sheet_of(cal, id).get(tables)?.report is none

    tab.click("Save")
    expect tab.is_visible("The plan misses “Ceremony” by 10 min.") and not tab.is_visible("Save")
    tab.click("Take back")
    expect tab.is_visible("The plan keeps every fixed moment.") and not tab.is_visible("Take back")
  })
}

test "the form says what lateness is allowed" with test_tabs {
  play(() => {
    Crew { id, cal, .. } = planned_day()
    tab = open_dialog(cal, id, dinner, "Running late")
    range = "Enter whole minutes from 1 to 1,440."
    (typed, message) = each(("0", range), ("1441", range), ("2.5", "Enter a whole number."))
    tab.type(late_field, typed)
    tab.click("Save")
    expect tab.texts(css(".field-error")) == [message]
    expect sheet_of(cal, id).get(dinner)?.report is none
  })
}

test "a moment can't be done before its start, and can at its start" with test_tabs {
  play(() => {
    Crew { id, pia, .. } = planned_day()
    tab = open_dialog(pia, id, ceremony, "Done")
    tab.type("Time", "13:59")
    tab.click("Save")
    refusal = "A fixed moment can't be done before its start."
    expect tab.texts(css(".preview .alert, .form-error")) == [refusal, refusal]

    tab.type("Time", "14:00")
    tab.click("Save")
    expect latest_summary(pia, id) == ["pia reported Ceremony done at 14:00"]
  })
}

test "a time before dawn is on the next day, unless that's overruled" with test_tabs {
  play(() => {
    Crew { id, cal, .. } = planned_day()
    tab = open_dialog(cal, id, dinner, "Done")
    tab.type("Time", "00:45")
    expect messages(tab) == ["“Hall closes” at 00:30 +1 is missed by 15 min."]
    if each(false, true) {
      tab.click(next_day_box)
      tab.type("Time", "00:46")
      tab.click("Save")
      expect latest_summary(cal, id) == ["cal reported Dinner done at 00:46"]
    } else {
      tab.click("Save")
      expect latest_summary(cal, id)
        == ["cal reported Dinner done at 00:45 +1", "That left “Hall closes” missed by 15 min."]
    }
  })
}

// A scene starts just after 09:00 UTC, which is 23:00 in Honolulu.
test "the time starts at the device's own, as it is when the form opens" with test_tabs {
  play(() => {
    Crew { id, cal, .. } = planned_day()
    open_blank_tab("phone").set_time_zone("Pacific/Honolulu")
    tab = cal.open_tab("/weddings/{id}?item={dinner}", browser: "phone")
    tab.click(button("Done"))
    expect tab.value("Time") == "23:00" and not tab.is_checked(next_day_box)
    tab.press("escape")

    wait(70m)
    tab.click(button("Done"))
    expect tab.value("Time") == "00:10" and tab.is_checked(next_day_box)
    tab.click("Save")
    expect sheet_of(cal, id).get(dinner)?.report == :done(at(24, 10))
  })
}

test "of two tabs that report at once, one is refused with the reason, and can then try again"
    with test_tabs {
  play(() => {
    Crew { id, cal, .. } = planned_day()
    (slow, quick) =
      (open_dialog(cal, id, dinner, "Running late"), open_dialog(cal, id, dinner, "Running late"))
    slow.type(late_field, "10")
    quick.type(late_field, "25")
    slow.set_network(:late_request(2s))
    slow.click("Save")
    slow.set_network(:ok)
    quick.click("Save")
    wait(10s)
    expect slow.has_text(css(".form-error"), "Its report has changed since your screen showed it.")
    expect slow.is_visible("This replaces “25 min late”.")
    expect cal.send(Server.history.latest(id)).size == 8

    slow.type(late_field, "20")
    slow.click("Save")
    expect latest_summary(cal, id) == ["cal reported Dinner 20 min late"]
  })
}

test "a report that arrives while the form is open stops the next save" with test_tabs {
  play(() => {
    Crew { id, cal, .. } = planned_day()
    tab = open_dialog(cal, id, dinner, "Done")
    cal.send(reporting(cal, id, dinner, :late(25)))
    wait(2s)
    tab.click("Save")
    expect tab.has_text(css(".form-error"), "changed")
    expect sheet_of(cal, id).get(dinner)?.report == :late(25)
  })
}

test "a report is saved once, and isn't refused, whatever the network does" with test_tabs {
  play(() => {
    Crew { id, cal, .. } = planned_day()
    tab = open_dialog(cal, id, dinner, "Done")
    tab.set_network(each(:lost_request(1), :lost_reply(1), :repeat(5s)))
    tab.click("Save")
    wait(45s)
    expect not tab.is_visible("Save") and cal.send(Server.history.latest(id)).size == 8
  })
}

test "a report's form keeps its typing until that's saved or canceled" with test_tabs {
  play(() => {
    Crew { id, cal, .. } = planned_day()
    (label, field, typed) = each(("Running late", late_field, "25"), ("Done", "Time", "17:30"))
    tab = open_dialog(cal, id, dinner, label)
    untouched = tab.value(field)
    tab.type(field, typed)
    if each(true, false) { tab.press("escape") } else { tab.reload() }
    tab.click(button(label))
    expect tab.value(field) == typed

    tab.click(each("Cancel", "Save"))
    tab.click(button(label))
    expect tab.value(field) == untouched
  })
}

test "a time that was typed earlier is offered, and doesn't replace the device's" with test_tabs {
  play(() => {
    Crew { id, cal, .. } = planned_day()
    tab = open_dialog(cal, id, dinner, "Done")
    tab.type("Time", "17:30")
    tab.press("escape")
    wait(5m)
    tab.click(button("Done"))
    expect tab.value("Time") == "09:05"
    tab.click("Continue here")
    tab.click("Save")
    expect latest_summary(cal, id) == ["cal reported Dinner done at 17:30"]
  })
}

test "nobody is offered a report on what isn't theirs" with test_tabs {
  play(() => {
    Crew { id, cal, flo, .. } = planned_day()
    flo.send(reporting(flo, id, lights, :late(5)))
    tab = cal.open_tab("/weddings/{id}?item={each(lights, ceremony)}")
    for label in ["Running late", "Done", "Take back"] { expect not tab.is_visible(label) }
  })
}
