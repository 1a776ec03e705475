import test_tabs { css, open_tab }
import server/scenarios
import ./account { join_by_form, joined }
import ./invitations { link_for }
import ./items { editing, planned_day, tables }
import ./main { play }
import ./team { Crew, start_wedding }

test "a planner starts weddings, which nobody else sees" with scenarios, test_tabs {
  play(() => {
    tab = open_tab("/")
    join_by_form(tab, "pia")
    expect tab.is_visible("No weddings yet")
    for (couple, date) in [("Ada & Sam", "2027-09-04"), ("Bea & Tom", "2027-06-12")] {
      tab.visit("/")
      tab.click("Plan a wedding")
      tab.type("Couple", couple)
      tab.type("Date", date)
      tab.click("Start planning")
    }

    tab.visit("/")
    expect tab.texts(css(".wedding-card h3")) == ["Bea & Tom", "Ada & Sam"]
    expect joined("mal").send(Server.weddings.mine()).is_empty()
  })
}

// A scene starts on 2027-03-01.
test "today's wedding is still coming up, and earlier ones are listed apart"
    with scenarios, test_tabs {
  play(() => {
    pia = joined("pia")
    _ = start_wedding(pia, "Last year", "2026-06-01")
    _ = start_wedding(pia, "Today", "2027-03-01")
    past = start_wedding(pia, "Yesterday", "2027-02-28")
    tab = pia.open_tab("/")
    expect tab.texts(css("[aria-label='Coming up'] h3")) == ["Today"]
    expect tab.texts(css("[aria-label='Past'] h3")) == ["Yesterday", "Last year"]
    expect pia.send(Server.team.add_seat(past, "Band")) == 1
  })
}

test "a wedding's card has its date and your seat, and warns of a missed moment"
    with scenarios, test_tabs {
  play(() => {
    Crew { id, cal, flo, .. } = planned_day()
    tab = flo.open_tab("/")
    expect tab.texts(css(".date > *, .badge")) == ["Jun", "12", "2027", "Photographer", "4 tasks"]
    _ = cal.send(editing(cal, id, tables, task => { task.minutes = 141 }))
    tab.reload()
    expect tab.texts(css(".badge")) == ["Photographer", "1 moment missed"]
  })
}

test "only the planner edits or deletes a wedding, and its links go with it"
    with scenarios, test_tabs {
  play(() => {
    Crew { id, pia, cal, .. } = planned_day()
    details = cal.send(Server.weddings.day(id)).details
    expect not cal.open_tab("/weddings/{id}").is_visible("Edit details")
    expect cal.send(Server.weddings.edit_details(id, Edit.of(details, details))) fails e
      and e.kind is :forbidden
    expect cal.send(Server.weddings.delete(id, Seen.of(details))) fails e and e.kind is :forbidden

    code = link_for(pia, id, pia.send(Server.team.add_seat(id, "Band")))
    tab = pia.open_tab("/weddings/{id}")
    tab.click("Edit details")
    tab.type("Venue", "The pier")
    tab.click("Save")
    expect tab.is_visible("Saturday, June 12, 2027 · The pier")

    for button in ["Edit details", "Delete wedding", "Delete it"] { tab.click(button) }
    expect tab.is_visible("No weddings yet")
    expect cal.send(Server.weddings.mine()).is_empty()
    expect cal.send(Server.invitations.accept(code)) fails e and e.kind is :not_found
  })
}
