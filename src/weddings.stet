// Listing, opening, starting and deleting weddings.
import calls { Edit, Seen }
import server/backend { Tx, User }
import server/private_rows { Private }
import ../share/sheet { Sheet }
import ../share/timetable { Timetable }
import ../share/wedding { Details, SeatId }
import ./access { Member }
import ./state { State, Wedding }
import ./team { Teammate }

pub data Summary {
  key id: Text,
  details: Details,
  seat_name: Text,
  task_count: Int,
  missed_count: Int,
}

fn Summary.new(db: State, member: Member) -> Summary {
  (saved, sheet) = (member.wedding(db), member.sheet(db))
  Summary {
    id: member.wedding_id(),
    details: saved.details,
    seat_name: saved.seat(member.seat).name,
    task_count: sheet.items.count(item => not item.is_fixed()),
    missed_count: Timetable(sheet).missed().size,
  }
}

// They're in order of date.
export query mine(user: User, db: State) -> List<Summary> {
  summaries = access.wedding_ids(db, user).map(id => Summary(db, access.member(db, user, id)))
  summaries.sorted_by(summary => summary.details.date)
}

// A wedding as its team sees it. `editable_seats` are those whose tasks the user may change.
pub data Day {
  id: Text,
  details: Details,
  team: List<Teammate>,
  sheet: Sheet,
  my_seat: SeatId,
  editable_seats: List<SeatId>,
  is_planner: Bool,
}

export query day(user: User, db: State, wedding_id: Text) -> Day {
  member = access.member(db, user, wedding_id)
  saved = member.wedding(db)
  Day {
    id: wedding_id,
    details: saved.details,
    team: saved.seats.map(seat => team.teammate(db, member, seat)),
    sheet: member.sheet(db),
    my_seat: member.seat,
    editable_seats: saved.seats.map(seat => seat.id).filter(seat => member.looks_after(db, seat)),
    is_planner: member.is_planner(),
  }
}

export mutation start(user: User, edit db: State, edit tx: Tx, details: Details) -> Text {
  insert(edit db, edit tx, user, Wedding { details }, Sheet {})
}

const max_weddings = 200

// Saves a new wedding with `user` as its planner, and returns its id.
pub fn insert(edit db: State, edit tx: Tx, user: User, new_wedding: Wedding, sheet: Sheet) -> Text {
  claim fails == ((old db).holders.count_by(it => it.planner, user.id) >= 200)

  if db.holders.count_by(it => it.planner, user.id) >= max_weddings {
    fail calls.invalid("You can plan up to {max_weddings} weddings. Delete one to make room.")
  }

  id = tx.new_id()
  db.seat_planner(id, user.id)
  db.weddings.insert(id, Private(id, new_wedding))
  db.sheets.insert(id, Private(id, sheet))
  id
}

export mutation edit_details(
  user: User,
  edit db: State,
  wedding_id: Text,
  change: Edit<Details>,
) -> Details {
  saved = access.planner(db, user, wedding_id).wedding(db)
  details = change.over(saved.details)
  db.weddings.put(wedding_id, Private(wedding_id, Wedding { ..saved, details }))
  details
}

export mutation delete(user: User, edit db: State, wedding_id: Text, seen: Seen<Details>) {
  saved = access.planner(db, user, wedding_id).wedding(db)
  seen.check_unchanged(saved.details)
  db.weddings.remove(wedding_id)
  db.sheets.remove(wedding_id)
  db.delete_history(wedding_id)
  db.empty_all_seats(wedding_id)
  _ = db.invitations.remove_range(:under(wedding_id))
}
