// What `State.rules` asks of a wedding's history. The code that writes the history runs none of
// these functions, so a slip there can't change the rules too.
import server/private_rows { Private, Reader }
import ../share/change { Change, Verb }
import ../share/item { Item }
import ../share/sheet { Sheet }
import ./state { History }

// A wedding's id, and then the entry's.
pub type EntryKey = (Text, Text)

// Whether the entry was its wedding's oldest, and 50 are left.
pub spec fn is_surplus(key: EntryKey, before: History, after: History) -> Bool {
  after.count_in(:under(key.0)) >= 50 and every other: EntryKey {
    if other.0 == key.0 and before.row(other) is not none { key <= other }
  }
}

pub fn is_crowded_out(key: EntryKey, before: History, after: History) -> Bool {
  claim result == is_surplus(key, before, after)

  after.count_under(key.0) >= 50 and before.keys_in(:under(key.0)).all(other => key <= other)
}

// Whether the history has gained the entry `added`, and lost only what that crowds out.
pub spec fn gains_just(added: EntryKey, before: History, after: History) -> Bool {
  before.row(added) is none and after.row(added) is not none and every key: EntryKey {
    key == added
      or identical(after.row(key), before.row(key))
      or (after.row(key) is none and is_surplus(key, before, after))
  }
}

// The wedding's entries that weren't there before.
pub fn new_keys(wedding_id: Str, before: History, after: History) -> List<EntryKey> {
  claim every key: EntryKey {
    result.has(key)
      == (key.0 == wedding_id and before.row(key) is none and after.row(key) is not none)
  }

  after.keys_in(:under(wedding_id)).filter(key => not before.has(key))
}

// Whether `verb` is what happened to `item`, and nothing happened to any other. No verb changes
// both a plan and a report, and none edits or removes what's done.
pub fn is_whole_story(verb: Verb, item: Item, was: Sheet, now: Sheet) -> Bool {
  previous = was.items.first_where(other => other.id == item.id)
  has_happened = match verb {
    :added => now.items.has(item) and previous is none and item.report is none
    :edited => now.items.has(item) and previous is some(old_item) and is_edit(old_item, item)
    :removed =>
      previous == item and not item.is_done() and not now.items.any(other => other.id == item.id)
    :reported(report) => now.items.has(item)
      and previous is some(old_item)
      and old_item.report != report
      and item == Item { ..old_item, report }
    :took_back(report) => now.items.has(item)
      and item.report is none
      and previous == Item { ..item, report }
  }

  has_happened
    and was.items.all(other => other.id == item.id or now.items.has(other))
    and now.items.all(other => other.id == item.id or was.items.has(other))
}

fn is_edit(was: Item, now: Item) -> Bool {
  now != was and now.report == was.report and not was.is_done()
}

// Whether the entry says who turned the old sheet into the new one, when, and what they did.
pub fn is_truthful(
  row: Private<Change>,
  reader: Reader,
  author: Str,
  at: Moment,
  old_sheet: Private<Sheet>,
  new_sheet: Private<Sheet>,
) -> Bool {
  entry = row.read(reader) else return false
  was = old_sheet.read(reader) else return false
  now = new_sheet.read(reader) else return false
  entry.author == author and entry.at == at and describes(entry.verb, entry.title, was, now)
}

fn describes(verb: Verb, title: Str, was: Sheet, now: Sheet) -> Bool {
  items = if verb is :removed { was.items[..] } else { now.items[..] }
  items.any(item => item.title() == title and is_whole_story(verb, item, was, now))
}
