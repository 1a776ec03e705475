// Proves that a removal holds nobody up, and breaks no chain. `Sheet.without` claims `closes_gap`
// of each sheet that it returns. Nothing here is run.
import ./item { Item, ItemId, precedes }
import ./sheet { Sheet, is_carried_over }
import ./timetable { Slot, Timetable, ends_in, slots_of }
import ./timing { are_ends, is_start, length, no_delay }

// ## Theorems

// Removing a task never makes anything start or end later.
pub proof fn nothing_starts_later(
  was: Sheet,
  removed: Item,
  now: Sheet,
  before: Slot,
  after: Slot,
) {
  require was.items.has(removed) and removed.can_be_pushed() and was.closes_gap(removed, now)
  require Timetable(was).slots.has(before) and Timetable(now).slots.has(after)
  require before.item.id == after.item.id
  claim after.start <= before.start and after.end <= before.end

  (old_day, new_day) = (slots_of(was, no_delay), slots_of(now, no_delay))
  old_position = old_day.find(before) else never
  new_position = new_day.find(after) else never
  nothing_ends_later(was, removed, now, ends_in(old_day), ends_in(new_day), now.items.size)
  comes_from(was, removed, now, new_position, old_position)
}

// Whether each id after the first is a task that follows the one before it.
spec fn is_chain(ids: [ItemId], sheet: Sheet) -> Bool {
  every i in 1..ids.size { follows_on(sheet, ids[i], ids[i - 1]) }
}

spec fn follows_on(sheet: Sheet, later: ItemId, earlier: ItemId) -> Bool {
  any item in sheet.items {
    item.id == later and item.plan is :task(task) and task.follows.has(earlier)
  }
}

// With the removed task left out, any chain is still a chain.
pub proof fn chains_stay_whole(was: Sheet, removed: Item, now: Sheet, ids: [ItemId]) {
  require was.items.has(removed) and was.closes_gap(removed, now) and is_chain(ids, was)
  claim is_chain(ids.filter(id => id != removed.id), now)

  if ids.size > 1 {
    chains_stay_whole(was, removed, now, ids[1..])
    rest = ids[1..].filter(id => id != removed.id)
    if ids[0] == removed.id {
      prove ids.filter(id => id != removed.id) == rest
    } else {
      prove ids.filter(id => id != removed.id) == [ids[0]] + rest
      if ids[1] != removed.id {
        prove rest[0] == ids[1]
        link_is_kept(was, removed, now, ids[1], ids[0])
      } else if ids.size > 2 {
        prove follows_on(was, ids[2], ids[1]) and ids[2] != removed.id
        prove rest == ids[2..].filter(id => id != removed.id)
        prove rest[0] == ids[2]
        link_is_kept(was, removed, now, ids[2], ids[0])
      }

      chain_grows(ids[0], rest, now)
    }
  }
}

// ## Steps towards `nothing_starts_later`

proof fn comes_from(was: Sheet, removed: Item, now: Sheet, i: Size, j: Size) {
  require was.closes_gap(removed, now) and i < now.items.size and j < was.items.size
  require now.items[i].id == was.items[j].id
  claim is_carried_over(was.items[j], now.items[i], removed)
  claim length(was.items[j], no_delay) == length(now.items[i], no_delay)
}

spec fn end_no_later(
  was: Sheet,
  now: Sheet,
  old_ends: [Int],
  new_ends: [Int],
  count: Size,
) -> Bool {
  every i in 0..count {
    every j in 0..was.items.size {
      if was.items[j].id == now.items[i].id { new_ends[i] <= old_ends[j] }
    }
  }
}

proof fn nothing_ends_later(
  was: Sheet,
  removed: Item,
  now: Sheet,
  old_ends: [Int],
  new_ends: [Int],
  count: Size,
) {
  require was.items.has(removed) and removed.can_be_pushed() and was.closes_gap(removed, now)
  require are_ends(old_ends, was.items, no_delay) and are_ends(new_ends, now.items, no_delay)
  require count <= now.items.size
  claim end_no_later(was, now, old_ends, new_ends, count)

  if count > 0 {
    last: Size = count - 1
    nothing_ends_later(was, removed, now, old_ends, new_ends, last)
    if was.items.find_where(item => item.id == now.items[last].id) is some(j) {
      next_ends_no_later(was, removed, now, old_ends, new_ends, last, j)
    }
  }
}

proof fn next_ends_no_later(
  was: Sheet,
  removed: Item,
  now: Sheet,
  old_ends: [Int],
  new_ends: [Int],
  i: Size,
  j: Size,
) {
  require was.items.has(removed) and removed.can_be_pushed() and was.closes_gap(removed, now)
  require are_ends(old_ends, was.items, no_delay) and are_ends(new_ends, now.items, no_delay)
  require i < now.items.size and j < was.items.size and now.items[i].id == was.items[j].id
  require end_no_later(was, now, old_ends, new_ends, i)
  claim new_ends[i] <= old_ends[j]

  comes_from(was, removed, now, i, j)
  prove is_start(new_ends[i] - length(now.items[i], no_delay), now.items[i], now.items, new_ends)
  prove is_start(old_ends[j] - length(was.items[j], no_delay), was.items[j], was.items, old_ends)
  if now.items[i].can_be_pushed() {
    // Whatever it now waits longest for had ended, in the old day, by the time that it started.
    last = range_list(0, i).find_where(
      k => precedes(now.items[k], now.items[i])
        and new_ends[k] == new_ends[i] - length(now.items[i], no_delay)
    ) else never
    old_last = was.items.find_where(item => item.id == now.items[last].id) else never
    had_ended(was, removed, old_ends, old_last, j)
  }
}

proof fn had_ended(sheet: Sheet, between: Item, ends: [Int], first: Size, last: Size) {
  require are_ends(ends, sheet.items, no_delay) and first < ends.size and last < ends.size
  require sheet.items.has(between) and between.can_be_pushed() and sheet.items[last].can_be_pushed()
  require precedes(sheet.items[first], sheet.items[last])
    or (precedes(sheet.items[first], between) and precedes(between, sheet.items[last]))
  claim ends[first] <= ends[last] - length(sheet.items[last], no_delay)

  middle = sheet.items.find(between) else never
  prove is_start(ends[middle] - length(between, no_delay), between, sheet.items, ends)
}

// ## Steps towards `chains_stay_whole`

proof fn chain_grows(first: ItemId, rest: [ItemId], sheet: Sheet) {
  require is_chain(rest, sheet) and (rest.is_empty() or follows_on(sheet, rest[0], first))
  claim is_chain([first] + rest, sheet)
}

proof fn link_is_kept(was: Sheet, removed: Item, now: Sheet, later: ItemId, earlier: ItemId) {
  require was.items.has(removed) and was.closes_gap(removed, now)
  require later != removed.id and earlier != removed.id
  require follows_on(was, later, earlier)
    or (follows_on(was, later, removed.id) and follows_on(was, removed.id, earlier))
  claim follows_on(now, later, earlier)

  kept = was.items.filter(item => item.id != removed.id)
  position = kept.find_where(item => item.id == later) else never
  prove is_carried_over(kept[position], now.items[position], removed)
  prove now.items[position].id == later and now.items[position].follows().has(earlier)
}
