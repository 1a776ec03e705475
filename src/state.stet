// What the server saves. Rows are held in memory, and each change is synced to a log on disk before
// the reply is sent. rules.stet has the rules that a change has to keep.
import calls
import sha256
import server/members
import server/private_rows { Private, Reader }
import server/saved_state
import server/store
import ../share/change { Change }
import ../share/item { Item }
import ../share/sheet { Sheet }
import ../share/wedding { Details, Seat, SeatId, planner_seat }
import ./roles { Role }

part rules, writes

// A form shows the message that follows each `where`.
pub type UserName = Text
  where not it.is_blank() and it.char_count() <= 100, "Enter a name of up to 100 characters."

pub data Wedding {
  details: Details,
  seats: List<Seat> = [Seat { id: planner_seat, name: "Planner" }],
  next_seat: SeatId = 1,
}

pub fn Wedding.seat(self, id: SeatId) -> Seat {
  @seats.first_where(seat => seat.id == id)
    else fail calls.not_found("That supplier is no longer on the team.")
}

// A wedding's id, and one of its seats.
pub type SeatKey = (Text, SeatId)

// `member` is a user's id and then a wedding's. It's unique, so nobody has two seats on one team.
// `planner` is the id of a user who has a planner's seat.
pub data HolderIndexes { member: store.Index<(Text, Text)>, planner: store.Index<Text> }

pub HolderIndexes is store.Indexes<SeatKey, Text> {
  fn add_keys(edit self, seat: SeatKey, user_id: Text) {
    @member.add_unique((user_id, seat.0))
    if seat.1 == planner_seat { @planner.add(user_id) }
  }
}

// Any code can search an index, so this has only the hash of each link's code.
pub data InvitationIndexes { code_hash: store.Index<[u8; 32]> }

pub InvitationIndexes is store.Indexes<SeatKey, Private<Text>> {
  fn add_keys(edit self, _seat: SeatKey, code: Private<Text>) {
    @code_hash.add_unique(sha256.sha256(code.read_for_index(@code_hash)))
  }
}

// By wedding id, and then in the order that they were made.
pub type History = store.Table<(Text, Text), Private<Change>>

// Each private row is owned by its wedding's id, and access.stet opens it only for that team.
// writes.stet has the only ways to change the tables that are `readonly`.
pub type State {
  // By user id. Show these to others, and not email addresses.
  pub names: store.Table<Text, UserName> = store.Table(),
  pub weddings: store.Table<Text, Private<Wedding>> = store.Table(),
  pub sheets: store.Table<Text, Private<Sheet>> = store.Table(),  // by wedding id
  pub readonly history: History = store.Table(),

  // The id of the user who has each seat. An empty seat has no row.
  pub readonly holders: store.Table<SeatKey, Text, store.InMemory, HolderIndexes> = store.Table(),

  // The code of each link that hasn't been used.
  pub invitations: store.Table<SeatKey, Private<Text>, store.InMemory, InvitationIndexes> =
    store.Table(),
}

pub spec fn State.saved_sheet(self, wedding_id: Str) -> Sheet? {
  try (try @sheets.row(wedding_id)).read(private_rows.read_as(wedding_id))
}

// Whether the seat has a link, whose code has the same hash as this one.
pub spec fn State.is_code_for(self, seat: SeatKey, code: Str) -> Bool {
  @invitations.row(seat) is some(link)
    and link.read(private_rows.read_as(link.owner)) is some(its_code)
    and sha256.sha256(its_code) == sha256.sha256(code)
}

pub fn State.seat_offered_by(self, code: Str) -> SeatKey? {
  claim match result {
    some(offered) => @is_code_for(offered, code)
    none => every seat: SeatKey { not @is_code_for(seat, code) }
  }

  (try @invitations.find(it => it.code_hash, sha256.sha256(code))).0
}

pub fn State.is_planner(self, user_id: Str, wedding_id: Str) -> Bool {
  claim result == (@holders.get((wedding_id, planner_seat)) == user_id)

  @holders.get((wedding_id, planner_seat)) is some(holder) and holder == user_id
}

// Whether the user has a seat of that name, in the wedding that `reader` opens.
pub fn State.has_seat_named(self, user_id: Str, reader: Reader, name: Str) -> Bool {
  stored = @weddings.get(reader.owner) else return false
  saved = stored.read(reader) else return false
  saved.seats.any(seat => seat.name == name and @holders.get((reader.owner, seat.id)) == user_id)
}

// A seat's tasks are its holder's. While it's empty, they're the planner's.
pub fn State.looks_after(self, user_id: Str, wedding_id: Str, seat: SeatId) -> Bool {
  holder = @holders.get((wedding_id, seat)) else return @is_planner(user_id, wedding_id)
  holder == user_id
}

pub fn State.may_change(self, user_id: Str, wedding_id: Str, item: Item) -> Bool {
  // The rules and the mutations both call this, so these say for themselves just what it allows.
  claim if item.is_fixed() {
    result == (@holders.get((wedding_id, planner_seat)) == user_id)
  }

  claim if not item.is_fixed() and @holders.get((wedding_id, item.owner)) is some(supplier) {
    result == (supplier == user_id)
  }

  claim if not @holders.has((wedding_id, item.owner)) {
    result == (@holders.get((wedding_id, planner_seat)) == user_id)
  }

  if item.is_fixed() { return @is_planner(user_id, wedding_id) }
  @looks_after(user_id, wedding_id, item.owner)
}

// Whether the user may change each item that's on just one of the two sheets.
pub fn State.may_replace(
  self,
  user_id: Str,
  reader: Reader,
  old_sheet: Private<Sheet>,
  new_sheet: Private<Sheet>,
) -> Bool {
  was = old_sheet.read(reader) else return false
  now = new_sheet.read(reader) else return false
  was.items.all(item => now.items.has(item) or @may_change(user_id, reader.owner, item))
    and now.items.all(item => was.items.has(item) or @may_change(user_id, reader.owner, item))
}

pub State is store.Tables

pub const database = saved_state.Database<State>.new()

// Users sign in with an email address that they've shown is theirs. Their session is in a cookie.
pub const store_options: saved_state.Options = saved_state.Options {
  members: members.Options {
    token_transport: :cookie,
    names: :confirmed_emails,
    // So that an admin who leaves can be removed by another. Any admin can then demote or disable
    // the rest.
    top_role: Role.admin.rank(),
  },
}

pub State is saved_state.Stored {
  keeps_members = true
  keeps_jobs = true
  staff_role = Role.staff.rank()  // The lowest rank for an export that takes `Staff`.

  // This runs after every change, whichever mutation, job or sign-up made it. If a rule is broken,
  // nothing is saved.
  fn rules(before: State, after: State, edit tx: saved_state.Tx) {
    // A new table won't compile until it's listed here, so give it its rules in rules.stet.
    State { names: _, weddings: _, sheets: _, history: _, holders: _, invitations: _ } = after

    name_rules(before, after, edit tx)
    wedding_rules(before, after, edit tx)
    sheet_rules(before, after, edit tx)
    entry_rules(before, after, edit tx)
    invitation_rules(before, after, edit tx)
    seat_rules(before, after, edit tx)

    // Only a function that has such a line passes on those of the functions that it calls. This one
    // makes every mutation and job prove the rules above.
    proved require true
  }
}
