import time
import server/scenarios { TestClient }
import ../share/wedding { Details }
import ./account { joined }
import ./invitations { link_for }
import ./main { play }
import ./people { invited }
import ./weddings

with scenarios

// Pia plans the wedding `id`. Cal is its caterer, and Flo its photographer.
pub data Crew { id: Text, pia: TestClient, cal: TestClient, flo: TestClient }

pub const caterer: SeatId = 1
pub const photographer: SeatId = 2

pub fn start_wedding(
  planner: TestClient,
  couple: wedding.Couple = "Ada & Sam",
  day: Str = "2027-06-12",
) -> Text {
  date = time.Date.parse(day) else panic("not a date")
  planner.send(Server.weddings.start(Details { couple, date, venue: "The barn" }))
}

pub fn hire(planner: TestClient, id: Str, seat_name: SeatName, person: Str) -> TestClient {
  seat = planner.send(Server.team.add_seat(id, seat_name))
  supplier = joined(person)
  _ = supplier.send(Server.invitations.accept(link_for(planner, id, seat)))
  supplier
}

pub fn crew() -> Crew {
  pia = joined("pia")
  id = start_wedding(pia)
  (cal, flo) = (hire(pia, id, "Caterer", "cal"), hire(pia, id, "Photographer", "flo"))
  Crew { id, pia, cal, flo }
}

pub fn seen_seat(client: TestClient, id: Str, seat: SeatId) -> Seen<Teammate> {
  Seen.of(client.send(Server.weddings.day(id)).team.first_where(it => it.id == seat) else never)
}

test "only the planner adds or renames a seat, and no two have one name" {
  play(() => {
    Crew { id, pia, cal, .. } = crew()
    expect cal.send(Server.team.add_seat(id, "Band")) fails e and e.kind is :forbidden
    rename = Server.team.rename_seat(id, caterer, Edit.of("Caterer", "Chef"))
    expect cal.send(rename) fails e and e.kind is :forbidden
    expect pia.send(rename) == "Chef"
    expect pia.send(Server.team.add_seat(id, " chef")) fails e
      and e.message == "The team already has a seat with that name."
  })
}

test "a team has at most 30 seats" {
  play(() => {
    pia = joined("pia")
    id = start_wedding(pia)
    for number in 1..30 { _ = pia.send(Server.team.add_seat(id, "Seat {number}")) }
    expect pia.send(Server.team.add_seat(id, "Band")) fails e
      and e.message == "A team can have up to 30 seats."
  })
}

test "a supplier can leave or be removed, but can't remove another, and the planner stays" {
  play(() => {
    Crew { id, pia, cal, flo } = crew()
    remove_flo = Server.team.vacate(id, seen_seat(pia, id, photographer))
    expect cal.send(remove_flo) fails e and e.kind is :forbidden
    expect pia.send(Server.team.vacate(id, seen_seat(pia, id, planner_seat))) fails e
      and e.kind is :forbidden

    pia.send(remove_flo)
    cal.send(Server.team.vacate(id, seen_seat(cal, id, caterer)))
    for leaver in [cal, flo] {
      expect leaver.send(Server.weddings.day(id)) fails e and e.kind is :not_found
    }

    // A screen that still shows Flo can't remove the person who has replaced her.
    _ = joined("gus").send(Server.invitations.accept(link_for(pia, id, photographer)))
    expect pia.send(remove_flo) fails e and e.code == "changed_elsewhere"
  })
}

test "a screen that's out of date can't remove a replacement who has the same name" {
  play(() => {
    Crew { id, pia, flo, .. } = crew()
    remove_flo = Server.team.vacate(id, seen_seat(pia, id, photographer))
    flo.send(remove_flo)

    (other_flo, _) = invited("florence", shown_as: "flo")
    _ = other_flo.send(Server.invitations.accept(link_for(pia, id, photographer)))
    expect pia.send(remove_flo) fails e and e.code == "changed_elsewhere"
  })
}
