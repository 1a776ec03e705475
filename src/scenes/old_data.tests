// Today's server on the data of one that saved its sheets as version 1. That server's admin planned
// two weddings. "Ada & Sam" is `planned_day`, and then an hour of fireworks at 23:50. In
// "Bea & Tom", hand-made calls had "Signing" at 14:50 wait for "Ceremony", twice, and for
// "Coaches", which waits for "Hall closes". The last test has the data of the release just before
// reports, with only `planned_day`.
import test_tabs { css }
import server/scenarios { TestClient, anonymous, checkpoint, kill, start }
import ../../share/item { ItemId }
import ../account { joined, mailed_code, signed_in }
import ../helpers/item_calls { sheet_of }
import ../helpers/page { edit_form, latest_summary }
import ../helpers/planned_day { dinner }
import ../invitations { link_for }
import ../main { play_with_files }
import ../reset
import ../team { Crew, caterer, photographer }
import ../weddings
import ./reported_times { check_late_tables }

with scenarios

const sheet_v1: [u8] = embed "../fixtures/sheet_v1.journal"
const before_reports: [u8] = embed "../fixtures/before_reports.journal"

fn play_on_old_data(journal: [u8], couple: Str, scene: fn(TestClient, Text)) {
  play_with_files([("data/state.1", journal)], () => {
    // A scene can't check a password that was saved outside it.
    since = checkpoint()
    anonymous().send(Server.reset.send_link("admin@example.com"))
    anonymous().send(Server.reset.set_password(mailed_code("admin", since), "a-password"))

    planner = signed_in("admin")
    listed = planner.send(Server.weddings.mine()).first_where(it => it.details.couple == couple)
    scene(planner, listed?.id else panic("not listed"))
  })
}

test "an old wedding opens, shows what it misses, and can be edited" with test_tabs {
  play_on_old_data(sheet_v1, "Ada & Sam", (planner, id) => {
    tab = planner.open_tab("/weddings/{id}")
    expect tab.is_visible("The plan misses “Hall closes” by 20 min.")
    expect tab.texts(css(".start"))
      == ["11:00", "11:00", "11:00", "13:00", "14:00", "14:45", "23:50", "00:30 +1"]

    tab.click("Changes")
    expect tab.texts(css(".history li > div"))
      == [
        "Fireworks", "Dinner", "Room photos", "Set up lights", "Lay tables", "Hall closes",
        "Ceremony", "Venue opens",
      ].map(title => "Admin added {title}")

    edit_form(planner, id, dinner, "Minutes", "170").click("Save")
    expect latest_summary(planner, id) == ["Admin edited Dinner"]
    expect planner.open_tab("/weddings/{id}/changes").texts(css(".history .seat")) == ["Planner"]
    edited = sheet_of(planner, id)
    kill()
    start([])
    expect sheet_of(planner, id) == edited and edited.get(dinner)?.minutes() == 170
  })
}

const coaches: ItemId = 3
const signing: ItemId = 4

test "an old link that would now close a loop is dropped, and the others stay" with test_tabs {
  play_on_old_data(sheet_v1, "Bea & Tom", (planner, id) => {
    sheet = sheet_of(planner, id)
    expect sheet.get(signing)?.moment()?.waits_for == [1, 1]
    expect sheet.get(coaches)?.moment()?.waits_for == [2]
    edit_form(planner, id, signing, "Minutes", "10").click("Save")
    expect latest_summary(planner, id) == ["Admin edited Signing"]
  })
}

test "a wedding from before reports opens as it was, and then takes them" with test_tabs {
  play_on_old_data(before_reports, "Ada & Sam", (planner, id) => {
    tab = planner.open_tab("/weddings/{id}")
    expect tab.texts(css(".start"))
      == ["11:00", "11:00", "11:00", "13:00", "14:00", "14:45", "00:30 +1"]
    expect tab.texts(css(".result")) == [
      "On time", "20 min spare", "1 h 50 min spare", "20 min spare", "On time", "6 h 45 min spare",
      "On time",
    ]
    expect sheet_of(planner, id).items.all(item => item.report is none)

    tab.click("Changes")
    expect tab.texts(css(".history li > div"))
      == [
        "Dinner", "Room photos", "Set up lights", "Lay tables", "Hall closes", "Ceremony",
        "Venue opens",
      ].map(title => "Planner Admin added {title}")

    (cal, flo) = (joined("cal"), joined("flo"))
    _ = cal.send(Server.invitations.accept(link_for(planner, id, caterer)))
    _ = flo.send(Server.invitations.accept(link_for(planner, id, photographer)))
    check_late_tables(Crew { id, pia: planner, cal, flo })
  })
}
