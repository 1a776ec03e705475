// Putting a team together through the page.
import test_tabs { BrowserTab, css, open_tab }
import server/scenarios { becomes_true }
import ../account { join_by_form, joined }
import ../helpers/planned_day { planned_day }
import ../invitations { link_for }
import ../main { play }
import ../team { Crew, caterer, start_wedding }

with scenarios

fn choose(tab: BrowserTab, seat: Str, choice: Str) {
  tab.click("More for {seat}")
  tab.click(choice)
}

test "a newcomer follows the planner's link, makes an account and joins" with test_tabs {
  play(() => {
    pia = joined("pia")
    id = start_wedding(pia)
    office = pia.open_tab("/weddings/{id}/team")
    office.type("New supplier", "Band")
    office.click("Add supplier")
    office.click("Invite Band")
    office.click("Copy link for Band")
    path: Text = "/join#{link_for(pia, id, 1)}"
    expect (office.copied() else "").ends_with(path)

    tab = open_tab(path, browser: "phone")
    expect tab.is_visible("To accept your invitation, sign in or create an account.")
    join_by_form(tab, "ben")
    expect tab.is_visible("pia invites you to the run sheet for")
    tab.click("Join as Band")
    expect tab.address() == "/weddings/{id}"
    expect becomes_true(2s, () => office.is_visible("ben · 0 tasks"))
    expect joined("mal").open_tab(path).is_visible("This link no longer works")
  })
}

test "a supplier sees the team without the planner's buttons, and can leave" with test_tabs {
  play(() => {
    Crew { id, cal, .. } = planned_day()
    tab = cal.open_tab("/weddings/{id}/team")
    expect tab.texts(css(".holder")) == ["pia · 0 tasks", "cal (you) · 2 tasks", "flo · 2 tasks"]
    expect tab.texts(css("main button")) == ["Leave"]
    tab.click("Leave")
    tab.click("Yes")
    expect tab.is_visible("No weddings yet")
  })
}

test "a supplier who is taken off the team loses the page, and their tasks stay" with test_tabs {
  play(() => {
    Crew { id, pia, cal, .. } = planned_day()
    (office, tab) = (pia.open_tab("/weddings/{id}/team"), cal.open_tab("/weddings/{id}"))
    choose(office, "Caterer", "Take off the team")
    office.click("Yes")
    expect office.is_visible("Not joined yet · 2 tasks")
    expect becomes_true(
      2s,
      () => tab.is_visible("That wedding has been deleted, or you aren't on its team."),
    )

    choose(office, "Caterer", "Delete")
    expect office.has_text(css("body"), "Caterer still has tasks. Remove those first.")
  })
}

test "only the planner renames and deletes a seat, and only an empty one is deleted"
    with test_tabs {
  play(() => {
    Crew { id, pia, cal, .. } = planned_day()
    band = pia.send(Server.team.add_seat(id, "Band"))
    code = link_for(pia, id, band)
    expect cal.send(Server.team.delete_seat(id, band)) fails e and e.kind is :forbidden
    expect pia.send(Server.team.delete_seat(id, caterer)) fails e
      and e.message.contains("has joined")

    office = pia.open_tab("/weddings/{id}/team")
    choose(office, "Band", "Rename")
    office.type("Name", "DJ")
    office.click("Save")
    choose(office, "DJ", "Delete")
    expect office.texts(css(".seat-card h2")) == ["Planner", "Caterer", "Photographer"]
    expect joined("ben").send(Server.invitations.accept(code)) fails e and e.kind is :not_found
  })
}
