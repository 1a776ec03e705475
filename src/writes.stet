// The only ways to change a team's seats or a wedding's history. Their callers have to prove what
// `State.rules` leaves out. It can't see which code was sent, and to check an entry's figures it
// would have to work out both timetables again.
part of state

import ../share/impact { Impact }
import ../share/timetable { Timetable }
import ./history_rules { gains_just, is_truthful, is_whole_story, names_the_relinked }

// ## The seats

// This is the only way onto an existing wedding's team.
pub fn State.take_seat(edit self, seat: SeatKey, user_id: Str, code: Str) {
  // Joining takes the code of that seat's own link.
  proved require @is_code_for(seat, code)

  if @holders.has(seat) or seat.1 == planner_seat {
    panic("only a supplier's empty seat has a link")
  }

  @invitations.remove(seat)
  @holders.insert(seat, user_id)
}

pub fn State.seat_planner(edit self, new_wedding_id: Str, user_id: Str) {
  require not @weddings.has(new_wedding_id)

  @holders.insert((new_wedding_id, planner_seat), user_id)
}

pub fn State.empty_seat(edit self, seat: SeatKey) { @holders.remove(seat) }

pub fn State.empty_all_seats(edit self, wedding_id: Str) {
  _ = @holders.remove_range(:under(wedding_id))
}

// ## The history

const max_entries = 50

// Saves a sheet on which `item` has been changed or reported on, with the entry that says so.
pub fn State.save_sheet(
  edit self,
  wedding_id: Str,
  changed: Sheet,
  item: Item,
  entry_id: Str,
  entry: Change,
) {
  // The entry lists the work that this change moves, and the moments that it makes worse.
  proved require @saved_sheet(wedding_id) is some(was)
    and entry.title == item.title()
    and is_whole_story(entry.verb, item, was, changed)
    and names_the_relinked(entry, item, was)
    and entry.lists(Impact.of_save(Timetable(was), Timetable(changed), item.id))

  claim gains_just((wedding_id, entry_id), old @history, @history)
  claim @sheets.differs_only_at(old @sheets, wedding_id)
  claim @history.row((wedding_id, entry_id)) is some(row)
    and identical(row, Private(wedding_id, entry))
    and (old @sheets).row(wedding_id) is some(old_sheet)
    and @sheets.row(wedding_id) is some(new_sheet)
    and identical(new_sheet, Private(wedding_id, changed))
    and is_truthful(
      row,
      private_rows.read_as(wedding_id),
      entry.author,
      entry.at,
      old_sheet,
      new_sheet,
    )

  record(edit @history, wedding_id, entry_id, entry)
  @sheets.put(wedding_id, Private(wedding_id, changed))
}

// `id` has to sort after those of the wedding's earlier entries.
fn record(edit entries: History, wedding_id: Str, id: Str, change: Change) {
  claim gains_just((wedding_id, id), old entries, entries)
  claim entries.row((wedding_id, id)) is some(row) and identical(row, Private(wedding_id, change))

  earlier = entries.keys_in(:under(wedding_id))
  entries.insert((wedding_id, id), Private(wedding_id, change))
  if earlier.size >= max_entries { entries.remove(earlier[0]) }
}

pub fn State.delete_history(edit self, wedding_id: Str) {
  _ = @history.remove_range(:under(wedding_id))
}
