import server/scenarios { TestClient }
import ./account { joined }
import ./main { play, race }
import ./team { Crew, caterer, crew }
import ./weddings

with scenarios

// Returns the code of a link to the seat.
pub fn link_for(planner: TestClient, id: Str, seat: SeatId) -> Text {
  planner.send(Server.invitations.create(id, seat))
  (planner.send(Server.invitations.links(id)).first_where(link => link.seat == seat)
    else never).code
}

test "of three people who open one link at once, just one gets the seat" {
  play(() => {
    Crew { id, pia, .. } = crew()
    code = link_for(pia, id, pia.send(Server.team.add_seat(id, "Band")))
    players = ["ben", "bo", "bea"].map(name => joined(name))
    replies = race(3, i => players[i].post_call(Server.invitations.accept(code)))
    expect replies.map(reply => reply.status()).sorted() == [200, 404, 404]
  })
}

test "when a link is opened as the planner deletes its seat, just one succeeds" {
  play(() => {
    Crew { id, pia, .. } = crew()
    (band, ben) = (pia.send(Server.team.add_seat(id, "Band")), joined("ben"))
    accepting = Server.invitations.accept(link_for(pia, id, band))
    deleting = Server.team.delete_seat(id, band)
    replies = race(2, i => if i == 0 { ben.post_call(accepting) } else { pia.post_call(deleting) })

    has_joined = not ben.send(Server.weddings.mine()).is_empty()
    expect replies.map(reply => reply.status()) == if has_joined { [200, 400] } else { [404, 200] }
    expect pia.send(Server.weddings.day(id)).team.any(seat => seat.id == band) == has_joined
  })
}

test "each link gives its own seat, and nothing like its code gives any" {
  play(() => {
    Crew { id, pia, .. } = crew()
    (band, florist) =
      (pia.send(Server.team.add_seat(id, "Band")), pia.send(Server.team.add_seat(id, "Florist")))
    (_, code, ben) = (link_for(pia, id, band), link_for(pia, id, florist), joined("ben"))
    guesses: List<Text> = ["", id, code.first_bytes(code.size - 1), "{code}0"]
    for guess in guesses {
      expect ben.send(Server.invitations.offer(guess)) is none
      expect ben.send(Server.invitations.accept(guess)) fails e and e.kind is :not_found
    }

    expect ben.send(Server.invitations.accept(code)) == id
    expect ben.send(Server.weddings.day(id)).my_seat == florist
    expect pia.send(Server.invitations.links(id)).map(link => link.seat) == [band]
  })
}

test "only the planner makes, sees and cancels links" {
  play(() => {
    Crew { id, pia, cal, .. } = crew()
    band = pia.send(Server.team.add_seat(id, "Band"))
    expect cal.send(Server.invitations.create(id, band)) fails e and e.kind is :forbidden

    code = link_for(pia, id, band)
    expect link_for(pia, id, band) == code
    expect cal.send(Server.invitations.links(id)).is_empty()
    expect not cal.post_call(Server.weddings.day(id)).contains(code)
    expect cal.send(Server.invitations.cancel(id, band)) fails e and e.kind is :forbidden

    pia.send(Server.invitations.cancel(id, band))
    ben = joined("ben")
    expect ben.send(Server.invitations.offer(code)) is none
    expect ben.send(Server.invitations.accept(code)) fails e and e.kind is :not_found
  })
}

test "nobody takes a second seat, and a seat that's taken gets no link" {
  play(() => {
    Crew { id, pia, cal, .. } = crew()
    code = link_for(pia, id, pia.send(Server.team.add_seat(id, "Band")))
    expect cal.send(Server.invitations.accept(code)) fails e and e.message.contains("already on")
    expect pia.send(Server.invitations.create(id, caterer)) fails e
      and e.message == "Someone has already joined as Caterer."
  })
}
