// The links that let suppliers in. The planner sends one however they like, and whoever accepts it
// takes its seat.
import calls
import server/backend { Tx, User }
import server/private_rows { Private }
import ../share/direction { isolated }
import ../share/wedding { SeatId }
import ./access { Link, Offer }
import ./state { State }

// These are in a query of their own, so that main.stet can keep them out of what's compressed.
export query links(user: User, db: State, wedding_id: Text) -> List<Link> {
  access.member(db, user, wedding_id).links(db)
}

// If the seat already has a link, that stays, since it may have been sent.
export mutation create(user: User, edit db: State, edit tx: Tx, wedding_id: Text, seat_id: SeatId) {
  seat = access.planner(db, user, wedding_id).wedding(db).seat(seat_id)
  key = (wedding_id, seat_id)
  if db.holders.has(key) {
    fail calls.invalid("Someone has already joined as {isolated(seat.name)}.")
  }

  if not db.invitations.has(key) { db.invitations.insert(key, Private(wedding_id, tx.new_id())) }
}

export mutation cancel(user: User, edit db: State, wedding_id: Text, seat_id: SeatId) {
  _ = access.planner(db, user, wedding_id)
  db.invitations.remove((wedding_id, seat_id))
}

export query offer(_user: User, db: State, code: Text) -> Offer? { access.offer(db, code) }

// Returns the wedding's id.
export mutation accept(user: User, edit db: State, code: Text) -> Text {
  key = db.seat_offered_by(code)
    else fail calls.not_found("That link has been used or canceled. Ask the planner for a new one.")
  if access.wedding_ids(db, user).has(key.0) {
    fail calls.invalid("You're already on this wedding's team. This link is for someone else.")
  }

  db.take_seat(key, user.id, code)
  key.0
}
