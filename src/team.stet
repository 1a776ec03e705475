// A wedding's seats, and who has them. invitations.stet is how a seat gets filled.
import calls { Edit, Seen }
import sha256
import unicode
import server/backend { User }
import server/private_rows { Private }
import ../share/direction { isolated }
import ../share/wedding { Seat, SeatId, SeatName, max_seats, planner_seat }
import ./access { Member }
import ./account
import ./state { State, Wedding }

// `holder` is the name of the person who has the seat. `holder_hash` tells them from a namesake,
// without giving the team their account's id.
pub data Teammate { key id: SeatId, name: SeatName, holder: Text?, holder_hash: [u8; 32]? }

pub fn teammate(db: State, member: Member, seat: Seat) -> Teammate {
  holder_id = db.holders.get((member.wedding_id(), seat.id))
  holder = holder_id.map(id => account.name_of(db, id))
  holder_hash = holder_id.map(id => sha256.sha256(id))
  Teammate { id: seat.id, name: seat.name, holder, holder_hash }
}

export mutation add_seat(user: User, edit db: State, wedding_id: Text, name: SeatName) -> SeatId {
  var saved = access.planner(db, user, wedding_id).wedding(db)
  if saved.seats.size >= max_seats {
    fail calls.invalid("A team can have up to {max_seats} seats.")
  }

  seat = Seat { id: saved.next_seat, name }
  check_name_is_free(saved, seat)
  saved.seats.push(seat)
  saved.next_seat += 1
  db.weddings.put(wedding_id, Private(wedding_id, saved))
  seat.id
}

export mutation rename_seat(
  user: User,
  edit db: State,
  wedding_id: Text,
  seat_id: SeatId,
  name: Edit<SeatName>,
) -> SeatName {
  var saved = access.planner(db, user, wedding_id).wedding(db)
  renamed = Seat { id: seat_id, name: name.over(saved.seat(seat_id).name) }
  check_name_is_free(saved, renamed)
  saved.seats = saved.seats.map(seat => if seat.id == seat_id { renamed } else { seat })
  db.weddings.put(wedding_id, Private(wedding_id, saved))
  renamed.name
}

// The screens say whose a task is by its seat's name, so two mustn't look alike.
fn check_name_is_free(saved: Wedding, seat: Seat) {
  name = unicode.name_key(seat.name)
  if saved.seats.any(other => other.id != seat.id and unicode.name_key(other.name) == name) {
    fail calls.invalid("The team already has a seat with that name.")
  }
}

// A supplier leaves, or the planner takes them off the team.
export mutation vacate(user: User, edit db: State, wedding_id: Text, seen: Seen<Teammate>) {
  member = access.member(db, user, wedding_id)
  seat = member.wedding(db).seat(seen.value.id)
  member.check_may_vacate(seat.id)
  seen.check_unchanged(teammate(db, member, seat))
  db.empty_seat((wedding_id, seat.id))
}

// The tests here are all that the decision rests on, so it takes no Seen.
export mutation delete_seat(user: User, edit db: State, wedding_id: Text, seat_id: SeatId) {
  planner = access.planner(db, user, wedding_id)
  var saved = planner.wedding(db)
  seat = saved.seat(seat_id)
  if db.holders.has((wedding_id, seat_id)) {
    fail calls.invalid("Someone has joined as {isolated(seat.name)}. Take them off the team first.")
  }

  if planner.sheet(db).items.any(item => item.owner == seat_id) {
    fail calls.invalid("{isolated(seat.name)} still has tasks. Remove those first.")
  }

  saved.seats.retain(other => other.id != seat_id)
  db.weddings.put(wedding_id, Private(wedding_id, saved))
  db.invitations.remove((wedding_id, seat_id))
}
