// Who may see and do what. Queries and mutations get their rows from these functions, and don't
// test the user themselves.
import calls
import server/backend { User }
import server/private_rows { Reader }
import ../share/wedding { SeatId }
import ./state { State, Wedding }

// Someone on a wedding's team. Only this module can make one, so an export can't skip the test.
pub check Member { reader: Reader, pub readonly user_id: Text, pub readonly seat: SeatId }

// A stranger is told the same as for a wedding that doesn't exist.
const no_such_wedding = "That wedding has been deleted, or you aren't on its team."

pub fn member(db: State, user: User, wedding_id: Str) -> Member {
  claim if succeeds {
    result.reader.owner == wedding_id and db.holders.get((wedding_id, result.seat)) == user.id
  }

  ((_, seat), _) = db.holders.find(it => it.member, (user.id, wedding_id))
    else fail calls.not_found(no_such_wedding)
  Member { reader: private_rows.read_as(wedding_id), user_id: user.id, seat }
}

// The ids of the weddings whose teams the user is on.
pub fn wedding_ids(db: State, user: User) -> List<Text> {
  db.holders.all_by(it => it.member).under(user.id).keys().map(seat => seat.0)
}

pub fn Member.wedding_id(self) -> Str { @reader.owner }

pub fn Member.wedding(self, db: State) -> Wedding {
  stored = db.weddings.get(@wedding_id()) else fail calls.not_found(no_such_wedding)
  stored.read(@reader) else panic("a wedding owns its rows")
}
