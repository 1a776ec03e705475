// What `State.rules` asks of a wedding's history. The code that writes the history runs none of
// these functions, so a slip there can't change the rules too.
import server/private_rows { Private, Reader }
import ../share/change { Change, Verb }
import ../share/item { Item, Task }
import ../share/sheet { Sheet }
import ./state { History }

// A wedding's id, and then the entry's.
pub type EntryKey = (Text, Text)

// Whether the entry was its wedding's oldest, and 50 are left.
pub spec fn is_surplus(key: EntryKey, before: History, after: History) -> Bool {
  after.count_in(:under(key.0)) >= 50 and every other: EntryKey {
    if other.0 == key.0 and before.row(other) is not none { key <= other }
  }
}

pub fn is_crowded_out(key: EntryKey, before: History, after: History) -> Bool {
  claim result == is_surplus(key, before, after)

  after.count_under(key.0) >= 50 and before.keys_in(:under(key.0)).all(other => key <= other)
}

// Whether the history has gained the entry `added`, and lost only what that crowds out.
pub spec fn gains_just(added: EntryKey, before: History, after: History) -> Bool {
  before.row(added) is none and after.row(added) is not none and every key: EntryKey {
    key == added
      or identical(after.row(key), before.row(key))
      or (after.row(key) is none and is_surplus(key, before, after))
  }
}

// The wedding's entries that weren't there before.
pub fn new_keys(wedding_id: Str, before: History, after: History) -> List<EntryKey> {
  claim every key: EntryKey {
    result.has(key)
      == (key.0 == wedding_id and before.row(key) is none and after.row(key) is not none)
  }

  after.keys_in(:under(wedding_id)).filter(key => not before.has(key))
}

// Whether `verb` is what happened to `item`, and nothing happened to any other, apart from the
// relinking that a removal brings. No verb changes both a plan and a report, and none edits,
// relinks or removes what's done.
pub fn is_whole_story(verb: Verb, item: Item, was: Sheet, now: Sheet) -> Bool {
  previous = was.items.first_where(other => other.id == item.id)
  has_happened = match verb {
    :added => now.items.has(item) and previous is none and item.report is none
    :edited => now.items.has(item) and previous is some(old_item) and is_edit(old_item, item)
    :removed =>
      previous == item and not item.is_done() and not now.items.any(other => other.id == item.id)
    :reported(report) => now.items.has(item)
      and previous is some(old_item)
      and old_item.report != report
      and item == Item { ..old_item, report }
    :took_back(report) => now.items.has(item)
      and item.report is none
      and previous == Item { ..item, report }
  }

  has_happened
    and was.items.all(
      other => other.id == item.id
        or now.items.has(other)
        or (verb is :removed and now.items.any(relinked => is_relink(other, relinked, item)))
    )
    and now.items.all(
      other => other.id == item.id
        or was.items.has(other)
        or (verb is :removed and was.items.any(follower => is_relink(follower, other, item)))
    )
}

// Whether a task that followed `removed` has swapped that link for all of its links, and no more.
pub fn is_relink(was: Item, now: Item, removed: Item) -> Bool {
  if now.id != was.id or now.owner != was.owner or not is_edit(was, now) { return false }
  (:task(before), :task(after), :task(gone)) = (was.plan, now.plan, removed.plan) else return false
  before.follows.has(removed.id)
    and after == Task { ..before, follows: after.follows }
    and before.follows.all(id => id == removed.id or after.follows.has(id))
    and gone.follows.all(id => after.follows.has(id))
    and after.follows.all(id => before.follows.has(id) or gone.follows.has(id))
}

fn is_edit(was: Item, now: Item) -> Bool {
  now != was and now.report == was.report and not was.is_done()
}

// Whether the entry says who turned the old sheet into the new one, when, and what they did.
pub fn is_truthful(
  row: Private<Change>,
  reader: Reader,
  author: Str,
  at: Moment,
  old_sheet: Private<Sheet>,
  new_sheet: Private<Sheet>,
) -> Bool {
  entry = row.read(reader) else return false
  was = old_sheet.read(reader) else return false
  now = new_sheet.read(reader) else return false
  entry.author == author and entry.at == at and describes(entry, was, now)
}

fn describes(entry: Change, was: Sheet, now: Sheet) -> Bool {
  items = if entry.verb is :removed { was.items[..] } else { now.items[..] }
  items.any(
    item => item.title() == entry.title
      and is_whole_story(entry.verb, item, was, now)
      and names_the_relinked(entry, item, was)
  )
}

pub fn names_the_relinked(entry: Change, item: Item, was: Sheet) -> Bool {
  if entry.verb is not :removed { return entry.relinked.is_empty() }
  entry.relinked == was.items.filter(it => it.follows().has(item.id)).map(it => Text(it.title()))
}
