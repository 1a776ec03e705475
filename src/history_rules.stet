// What `State.rules` asks of a wedding's history. The code that writes the history calls none of
// these functions, so a slip there can't change the rules too.
import ./state { History }

// A wedding's id, and then the entry's.
pub type EntryKey = (Text, Text)

// Whether the entry was its wedding's oldest, and 50 are left.
pub spec fn is_surplus(key: EntryKey, before: History, after: History) -> Bool {
  after.count_in(:under(key.0)) >= 50
    and every other: EntryKey { if other.0 == key.0 and before.row(other) is not none { key <= other } }
}

pub fn is_crowded_out(key: EntryKey, before: History, after: History) -> Bool {
  claim result == is_surplus(key, before, after)

  after.count_under(key.0) >= 50 and before.keys_in(:under(key.0)).all(other => key <= other)
}

// Whether the history has gained the entry `added`, and lost only what that crowds out.
pub spec fn gains_just(added: EntryKey, before: History, after: History) -> Bool {
  before.row(added) is none and after.row(added) is not none and every key: EntryKey {
    key == added
      or identical(after.row(key), before.row(key))
      or (after.row(key) is none and is_surplus(key, before, after))
  }
}
