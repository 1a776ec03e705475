// The latest changes to each wedding's sheet.
import server/backend { User }
import server/private_rows { Private }
import ../share/change { Change }
import ./access
import ./history_rules { gains_just }
import ./state { History, State }

const max_entries = 50

// The newest comes first.
export query latest(user: User, db: State, wedding_id: Text) -> List<Change> {
  access.member(db, user, wedding_id).history(db)
}

// `id` has to sort after those of the wedding's earlier entries.
pub fn record(edit entries: History, wedding_id: Str, id: Str, change: Change) {
  claim gains_just((wedding_id, id), old entries, entries)

  earlier = entries.keys_in(:under(wedding_id))
  entries.insert((wedding_id, id), Private(wedding_id, change))
  if earlier.size >= max_entries { entries.remove(earlier[0]) }
}
