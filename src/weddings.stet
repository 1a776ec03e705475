// Starting a wedding, and the list of those that a user works on.
import server/backend { Tx, User }
import server/private_rows { Private }
import ../share/sheet { Sheet }
import ../share/wedding { Details, SeatId, planner_seat }
import ./access
import ./state { State, Wedding }
import ./team { Teammate }

pub data Summary { key id: Text, details: Details }

// The soonest comes first.
export query mine(user: User, db: State) -> List<Summary> {
  var summaries = List<Summary>()
  for id in access.wedding_ids(db, user) {
    summaries.push(Summary { id, details: access.member(db, user, id).wedding(db).details })
  }

  summaries.sorted_by(summary => summary.details.date)
}

// A wedding as its team sees it. `editable_seats` are those whose tasks the user may change.
pub data Day {
  id: Text,
  details: Details,
  team: List<Teammate>,
  sheet: Sheet,
  my_seat: SeatId,
  editable_seats: List<SeatId>,
  is_planner: Bool,
}

export query day(user: User, db: State, wedding_id: Text) -> Day {
  member = access.member(db, user, wedding_id)
  saved = member.wedding(db)
  Day {
    id: wedding_id,
    details: saved.details,
    team: saved.seats.map(seat => team.teammate(db, member, seat)),
    sheet: member.sheet(db),
    my_seat: member.seat,
    editable_seats: saved.seats.map(seat => seat.id).filter(seat => member.looks_after(db, seat)),
    is_planner: member.is_planner(),
  }
}

export mutation start(user: User, edit db: State, edit tx: Tx, details: Details) -> Text {
  insert(edit db, edit tx, user, Wedding { details }, Sheet {})
}

// Saves a new wedding with `user` as its planner, and returns its id.
pub fn insert(edit db: State, edit tx: Tx, user: User, new_wedding: Wedding, sheet: Sheet) -> Text {
  id = tx.new_id()
  db.weddings.insert(id, Private(id, new_wedding))
  db.sheets.insert(id, Private(id, sheet))
  db.holders.insert((id, planner_seat), user.id)
  id
}
