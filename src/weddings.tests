import test_tabs { css, open_tab }
import time
import server/scenarios { TestClient }
import ./account { join_by_form, joined }
import ./helpers/item_calls { editing }
import ./helpers/planned_day { planned_day, tables }
import ./invitations { link_for }
import ./main { play, race }
import ./sample
import ./team { Crew, start_wedding }

test "a planner starts weddings, which nobody else sees" with scenarios, test_tabs {
  play(() => {
    tab = open_tab("/")
    join_by_form(tab, "pia")
    expect tab.is_visible("No weddings yet")
    for (couple, date) in [("Ada & Sam", "2027-09-04"), ("Bea & Tom", "2027-06-12")] {
      tab.visit("/")
      tab.click("Plan a wedding")
      tab.type("Couple", couple)
      tab.type("Date", date)
      tab.click("Start planning")
    }

    tab.visit("/")
    expect tab.texts(css(".wedding-card h3")) == ["Bea & Tom", "Ada & Sam"]
    expect joined("mal").send(Server.weddings.mine()).is_empty()
  })
}

// A scene starts on 2027-03-01.
test "today's wedding is still coming up, and earlier ones are listed apart"
    with scenarios, test_tabs {
  play(() => {
    pia = joined("pia")
    _ = start_wedding(pia, "Last year", "2026-06-01")
    _ = start_wedding(pia, "Today", "2027-03-01")
    past = start_wedding(pia, "Yesterday", "2027-02-28")
    tab = pia.open_tab("/")
    expect tab.texts(css("[aria-label='Coming up'] h3")) == ["Today"]
    expect tab.texts(css("[aria-label='Past'] h3")) == ["Yesterday", "Last year"]
    expect pia.send(Server.team.add_seat(past, "Band")) == 1
  })
}

test "a wedding's card has its date and your seat, and warns of a missed moment"
    with scenarios, test_tabs {
  play(() => {
    Crew { id, cal, flo, .. } = planned_day()
    tab = flo.open_tab("/")
    expect tab.texts(css(".date > *, .badge")) == ["Jun", "12", "2027", "Photographer", "4 tasks"]
    _ = cal.send(editing(cal, id, tables, task => { task.minutes = 141 }))
    tab.reload()
    expect tab.texts(css(".badge")) == ["Photographer", "1 moment missed"]
  })
}

test "only the planner edits or deletes a wedding, and its links go with it"
    with scenarios, test_tabs {
  play(() => {
    Crew { id, pia, cal, .. } = planned_day()
    details = cal.send(Server.weddings.day(id)).details
    expect not cal.open_tab("/weddings/{id}").is_visible("Edit details")
    expect cal.send(Server.weddings.edit_details(id, Edit.of(details, details))) fails e
      and e.kind is :forbidden
    expect cal.send(Server.weddings.delete(id, Seen.of(details))) fails e and e.kind is :forbidden

    code = link_for(pia, id, pia.send(Server.team.add_seat(id, "Band")))
    tab = pia.open_tab("/weddings/{id}")
    tab.click("Edit details")
    tab.type("Venue", "The pier")
    tab.click("Save")
    expect tab.is_visible("Saturday, June 12, 2027 · The pier")

    for button in ["Edit details", "Delete wedding", "Delete it"] { tab.click(button) }
    expect tab.is_visible("No weddings yet")
    expect cal.send(Server.weddings.mine()).is_empty()
    expect cal.send(Server.invitations.accept(code)) fails e and e.kind is :not_found
  })
}

const no_room = "You can plan up to 200 weddings. Delete one to make room."

fn supply_a_wedding(supplier: TestClient, planner: TestClient) {
  id = start_wedding(planner)
  code = link_for(planner, id, planner.send(Server.team.add_seat(id, "Band")))
  _ = supplier.send(Server.invitations.accept(code))
}

// She plans 199 weddings, with a sample and past ones among them, and supplies another.
fn busy_planner() -> TestClient {
  pia = joined("pia")
  _ = pia.send(Server.sample.load())
  for number in 2..=199 { _ = start_wedding(pia, "Couple {number}", "2026-06-01") }
  supply_a_wedding(pia, joined("gus"))
  pia
}

test "of two weddings that are started at once, just one can be the 200th" with scenarios {
  set_time_limit(5m)
  play(() => {
    pia = busy_planner()
    details = Details { couple: "Ada & Sam", date: time.date(Clock.now()), venue: "" }
    replies = race(2, _ => pia.post_call(Server.weddings.start(details)))

    expect replies.count(reply => reply.status() == 200) == 1
    expect replies.count(reply => reply.contains(no_room)) == 1
    expect pia.send(Server.weddings.mine()).count(it => it.seat_name == "Planner") == 200
  })
}

test "a planner of 200 weddings can supply more, and can start one once she has deleted one"
    with scenarios, test_tabs {
  play(() => {
    pia = busy_planner()
    last = start_wedding(pia)
    expect pia.send(Server.sample.load()) fails e and e.message == no_room
    supply_a_wedding(pia, joined("hal"))

    tab = pia.open_tab("/")
    tab.click("Plan a wedding")
    tab.type("Couple", "Bea & Tom")
    tab.type("Date", "2027-06-12")
    tab.click("Start planning")
    expect tab.texts(css(".form-error")) == [no_room]

    pia.send(Server.weddings.delete(last, Seen.of(pia.send(Server.weddings.day(last)).details)))
    tab.click("Start planning")
    expect tab.texts(css("h1")) == ["Bea & Tom"]
  })
}
