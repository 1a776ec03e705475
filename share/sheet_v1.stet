// Reads a sheet that was saved as version 1, in which the day's end waited only for the tasks. Its
// moments may be in the wrong order for today's links, and may even form a loop.
import bytes { Bytes, InStore }
import ./item { FixedMoment, Item, ItemId, precedes }
import ./order { is_in_order, is_waiting }
import ./sheet { Sheet, has_unique_ids, links_resolve }

pub data SheetV1 { items: List<Item> = [], next_id: ItemId = 1 }
  where was_in_order(items)
    and has_unique_ids(items)
    and items.all(item => item.id < next_id and links_resolve(item, items))

pub SheetV1 is Bytes<InStore>

fn was_in_order(items: [Item]) -> Bool {
  claim result == every i in 0..items.size {
    every j in i..items.size { not preceded(items[j], items[i]) }
  }

  for i, item in items {
    if items[i..].any(other => preceded(other, item)) { return false }
  }

  true
}

// This is `precedes` as version 1 had it.
fn preceded(first: Item, second: Item) -> Bool {
  if second.follows().has(first.id) { return true }
  :moment(moment) = second.plan else return false
  :task(task) = first.plan else return false
  moment.ends_day or task.due_by == second.id
}

// The store calls this on each old sheet as it starts, so one panic would shut every wedding.
pub fn SheetV1.upgraded(self) -> Sheet {
  claim never panics
  claim terminates

  Sheet { items: reordered(@items), next_id: @next_id }
}

// Sorts the items as `order.sort` does, but where that would be stuck, drops links to go on.
fn reordered(items: [Item]) -> List<Item> {
  proved require was_in_order(items) and has_unique_ids(items)
  claim is_in_order(result) and has_unique_ids(result)
  claim every item in items {
    any now in result { now.id == item.id }
  }

  claim every now in result {
    any item in items { is_kept_in(item, now) }
  }

  var placed = List<Item>(), left: List<Item> = items
  while not left.is_empty() {
    invariant is_in_order(placed) and was_in_order(left)
    invariant has_unique_ids(placed) and has_unique_ids(left)
    invariant every done in placed {
      every item in left { item.id != done.id and not precedes(item, done) }
    }

    invariant every item in left { items.has(item) }
    invariant every item in items {
      left.has(item) or any now in placed { now.id == item.id }
    }

    invariant every now in placed {
      any item in items { is_kept_in(item, now) }
    }

    decreases left.size

    next = next_to_place(left)
    placed.push(without_links_to(left[next], left))
    _ = left.remove(next)
  }

  placed
}

spec fn is_kept_in(was: Item, now: Item) -> Bool {
  now.id == was.id and every id: ItemId {
    if now.names(id) { was.names(id) }
  }
}

// If everything that's left is waiting, it's all fixed moments, and each of them is or waits for a
// day's end that the earliest starts before. So each of the earliest's links to them closes a loop.
fn next_to_place(left: [Item]) -> Int {
  proved require left.size > 0 and was_in_order(left)
  claim 0 <= result < left.size
  claim not is_waiting(without_links_to(left[result], left), left)

  if left.find_where(item => not is_waiting(item, left)) is some(ready) { return ready }
  prove left[0].plan is :moment(first) and first.ends_day
  prove every item in left { item.is_fixed() }
  left.find_min_by(item => item.moment()?.start() else 0) else never
}

fn without_links_to(item: Item, others: [Item]) -> Item {
  claim is_kept_in(item, result)
  claim every other: Item { precedes(result, other) == precedes(item, other) }
  claim every other: Item {
    if precedes(other, result) { precedes(other, item) }
  }

  :moment(moment) = item.plan else return item
  waits_for = moment.waits_for.filter(id => not others.any(other => other.id == id))
  Item { ..item, plan: :moment(FixedMoment { ..moment, waits_for }) }
}
