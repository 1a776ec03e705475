// Who may see and do what. Queries and mutations get their rows from these functions, and don't
// test the user themselves.
import calls
import server/backend { User }
import server/private_rows { Private, Reader }
import ../share/change { Change }
import ../share/item { Item, ItemId }
import ../share/refusal { Refusal }
import ../share/sheet { Sheet }
import ../share/wedding { Details, SeatId, planner_seat }
import ./account
import ./history_rules { EntryKey, is_truthful }
import ./state { State, Wedding }

// Someone on a wedding's team. Only this module can make one, so an export can't skip the test.
pub check Member { reader: Reader, pub readonly user_id: Text, pub readonly seat: SeatId }

// A stranger is told the same as for a wedding that doesn't exist.
const no_such_wedding = "That wedding has been deleted, or you aren't on its team."

pub fn member(db: State, user: User, wedding_id: Str) -> Member {
  claim if succeeds {
    result.reader.owner == wedding_id
      and result.user_id == user.id
      and db.holders.get((wedding_id, result.seat)) == user.id
  }

  claim if fails {
    every held: SeatId { db.holders.get((wedding_id, held)) != user.id }
  }

  ((_, seat), _) = db.holders.find(it => it.member, (user.id, wedding_id))
    else fail calls.not_found(no_such_wedding)
  Member { reader: private_rows.read_as(wedding_id), user_id: user.id, seat }
}

pub fn planner(db: State, user: User, wedding_id: Str) -> Member {
  found = member(db, user, wedding_id)
  if not found.is_planner() {
    fail calls.forbidden("Only the wedding's planner can do that.")
  }

  found
}

pub fn Member.is_planner(self) -> Bool { @seat == planner_seat }

// The ids of the weddings whose teams the user is on.
pub fn wedding_ids(db: State, user: User) -> List<Text> {
  db.holders.all_by(it => it.member).under(user.id).keys().map(seat => seat.0)
}

pub fn Member.wedding_id(self) -> Str { @reader.owner }

fn Member.open<T>(self, stored: Private<T>) -> read T {
  from stored

  stored.read(@reader) else panic("a wedding owns its rows")
}

pub fn Member.wedding(self, db: State) -> Wedding {
  stored = db.weddings.get(@wedding_id()) else fail calls.not_found(no_such_wedding)
  @open(stored)
}

pub fn Member.seat_name(self, db: State) -> Text fails nothing {
  claim if db.holders.get((@wedding_id(), @seat)) == @user_id {
    db.has_seat_named(@user_id, @reader, result)
  }

  @wedding(db).seat(@seat).name catch _ { panic("a seat that has a holder isn't deleted") }
}

// ## The sheet

pub fn Member.sheet(self, db: State) -> Sheet {
  claim succeeds == db.sheets.has(@wedding_id())
  claim if succeeds {
    db.saved_sheet(@wedding_id()) is some(saved) and identical(result, saved)
  }

  stored = db.sheets.get(@wedding_id()) else fail calls.not_found(no_such_wedding)
  @open(stored)
}

// The newest comes first.
pub fn Member.history(self, db: State) -> List<Change> {
  db.history.all().under(@wedding_id()).reversed().map(row => @open(row.value()))
}

pub fn Member.looks_after(self, db: State, seat: SeatId) -> Bool {
  db.looks_after(@user_id, @wedding_id(), seat)
}

pub fn Member.may_change(self, db: State, item: Item) -> Bool {
  db.may_change(@user_id, @wedding_id(), item)
}

pub fn Member.check_may_change(self, db: State, item: Item) {
  if @may_change(db, item) { return }
  if item.is_fixed() {
    fail calls.forbidden("Only the planner can change the fixed moments.")
  }

  fail calls.forbidden("Only the supplier whose task it is can do that.")
}

// A removal relinks only the tasks that the member could have edited.
pub fn Member.without(self, db: State, sheet: Sheet, id: ItemId) -> Sheet fails Refusal {
  claim if succeeds and sheet.get(id) is some(removed) { sheet.closes_gap(removed, result) }

  sheet.without(id, follower => @may_change(db, follower))
}

// Whether `State.rules` would let the member save this as their wedding's sheet.
pub spec fn Member.may_save(self, db: State, new_sheet: Private<Sheet>) -> Bool {
  db.sheets.row(@reader.owner) is some(old_sheet)
    and db.may_replace(@user_id, @reader, old_sheet, new_sheet)
}

// Whether `State.rules` would believe this entry, about a change that the member made `at` a time.
pub spec fn Member.is_told_by(
  self,
  key: EntryKey,
  before: State,
  after: State,
  at: Moment,
) -> Bool {
  after.history.row(key) is some(entry)
    and before.sheets.row(@reader.owner) is some(old_sheet)
    and after.sheets.row(@reader.owner) is some(new_sheet)
    and is_truthful(entry, @reader, before.names.row(@user_id) else "", at, old_sheet, new_sheet)
    and entry.read(@reader)?.seat is some(name)
    and before.has_seat_named(@user_id, @reader, name)
}

pub fn Member.item_to_change(self, db: State, id: ItemId) -> Item {
  found = @sheet(db).get(id) else fail calls.not_found("That's no longer on the run sheet.")
  @check_may_change(db, found)
  found
}

// ## The team

pub fn Member.check_may_vacate(self, seat: SeatId) {
  if seat == planner_seat {
    fail calls.forbidden("A wedding can't be left without its planner.")
  }

  if seat != @seat and not @is_planner() {
    fail calls.forbidden("Only the planner can take someone else off the team.")
  }
}

pub data Link { seat: SeatId, code: Text }

// Only the planner is given any.
pub fn Member.links(self, db: State) -> List<Link> {
  claim @seat == planner_seat or result.is_empty()

  if not @is_planner() { return [] }
  db.invitations.all()
    .under(@wedding_id())
    .map(row => Link { seat: row.key().1, code: @open(row.value()) })
}

// All that someone learns from a link before they accept it.
pub data Offer { details: Details, seat_name: Text, planner_name: Text }

pub fn offer(db: State, code: Str) -> Offer? {
  claim if succeeds and result is not none { db.seat_offered_by(code) is not none }

  (wedding_id, seat) = try db.seat_offered_by(code)
  stored = try db.weddings.get(wedding_id)
  offered = try stored.read(private_rows.read_as(wedding_id))
  planner_name = account.name_of(db, try db.holders.get((wedding_id, planner_seat)))
  Offer { details: offered.details, seat_name: offered.seat(seat).name, planner_name }
}
