// One wedding's tasks and fixed moments. A Sheet can't hold a loop or a link to nothing, so neither
// can be saved.
import bytes { Bytes, InStore }
import json { Json }
import ./item { Item, ItemId, Report, Task, max_items }
import ./order { is_in_order, is_loop }
import ./refusal { Refusal }
import ./sheet_v1 { SheetV1 }

pub data Sheet { items: List<Item> = [], next_id: ItemId = 1 }
  where is_in_order(items)
    and has_unique_ids(items)
    and items.all(item => item.id < next_id and links_resolve(item, items))

// Everyone on a team sees all of its sheet, so that their page can try a delay by itself.
pub Sheet is Json

pub Sheet is Bytes<InStore> {
  version = 2
  fn upgrade(take old: SheetV1) -> Sheet { old.upgraded() }
}

pub fn has_unique_ids(items: [Item]) -> Bool {
  claim result == every i in 0..items.size {
    every j in 0..i { items[j].id != items[i].id }
  }

  for i, item in items {
    if items[..i].any(earlier => earlier.id == item.id) { return false }
  }

  true
}

pub fn links_resolve(item: Item, items: [Item]) -> Bool {
  claim result == every id: ItemId {
    if item.names(id) {
      any other in items { other.id == id }
    }
  }

  item.named_ids().all(id => items.any(other => other.id == id))
}

pub fn Sheet.get(self, id: ItemId) -> Item? {
  claim every item in @items { (item.id == id) == (result == item) }
  claim if result is some(found) { found.id == id and @items.has(found) }

  @items.first_where(item => item.id == id)
}

fn Sheet.is_done(self, id: ItemId) -> Bool {
  claim result == any item in @items { item.id == id and item.report is some(:done(_)) }

  @items.any(item => item.id == id and item.is_done())
}

// Whether every other item that `item` names is on the sheet, and it's only due by a fixed moment.
spec fn Sheet.can_link(self, item: Item) -> Bool {
  (every id: ItemId {
    if item.names(id) and id != item.id {
      any other in @items { other.id == id }
    }
  })
    and if item.plan is :task(task) and task.due_by is some(due) {
      any other in @items { other.id == due and other.plan is :moment(_) }
    }
}

// Returns the sheet with `item` added, in place of any that has its id.
pub fn Sheet.with_item(self, item: Item) -> Sheet fails Refusal {
  require item.id < 1 << 56  // The next id has to fit. They're counted up from 1.
  claim if succeeds {
    every other: Item {
      result.items.has(other) == (other == item or (@items.has(other) and other.id != item.id))
    }
  }

  // Each refusal has to be true, so an edit that has none of these faults is accepted.
  claim (fails :done) == @is_done(item.id)
  claim if fails refusal { refusal is :done | :full | :broken_link | :circular(_) }
  claim if fails :full { @items.count(other => other.id != item.id) >= 200 }
  claim if fails :broken_link { not @can_link(item) }
  claim if fails :circular(ring) {
    is_loop(ring) and every member in ring {
      member == item or (@items.has(member) and member.id != item.id)
    }
  }

  claim if succeeds { result.items.size <= 200 and @can_link(item) }
  claim if succeeds { result.next_id >= @next_id }
  claim never panics
  claim terminates

  if @is_done(item.id) { fail Refusal.done }
  var items = @items.filter(other => other.id != item.id)
  items.push(item)
  if items.size > max_items { fail Refusal.full }
  if not links_resolve(item, items) { fail Refusal.broken_link }
  if item.due_by() is some(id) and @get(id)?.is_fixed() != true { fail Refusal.broken_link }

  match order.sort(items) {
    :in_order(sorted) => {
      proof permutation_distinct(sorted, items, other => other.id)
      prove has_unique_ids(sorted)
      prove every other in items { links_resolve(other, items) }
      prove every other in sorted { links_resolve(other, sorted) }
      Sheet { items: sorted, next_id: max(@next_id, item.id + 1) }
    }
    :stuck(stuck) => fail Refusal.circular(order.find_loop(stuck))
  }
}

pub fn Sheet.followers_of(self, id: ItemId) -> List<Item> {
  @items.filter(item => item.follows().has(id))
}

// Whether `item` has a link to `id` that a removal can't hand on. It can only do that from one task
// to another, which isn't done, and which the person may change.
pub spec fn Sheet.is_in_the_way(self, item: Item, id: ItemId, may_change: Bool) -> Bool {
  item.names(id)
    and not (@get(id)?.plan is some(:task(_))
      and item.plan is :task(task)
      and task.due_by != id
      and item.report is not some(:done(_))
      and may_change)
}

// Whether `now` is what the removal of another item makes of `was`. A task that followed it gains
// all that it followed, keeps its other links, has each once, and is otherwise as it was.
pub spec fn is_carried_over(was: Item, now: Item, removed: Item) -> Bool {
  if was.plan is :task(before) and before.follows.has(removed.id) {
    now.plan is :task(after)
      and now == Item { ..was, plan: :task(Task { ..before, follows: after.follows }) }
      and after.follows.all_distinct(id => id)
      and every id: ItemId {
        after.follows.has(id)
          == ((before.follows.has(id) and id != removed.id) or removed.follows().has(id))
      }
  } else {
    now == was
  }
}

// Whether `now` is this sheet without `removed`, and with just its followers relinked.
pub spec fn Sheet.closes_gap(self, removed: Item, now: Sheet) -> Bool {
  kept = @items.filter(item => item.id != removed.id)
  now.items.size == kept.size
    and every i in 0..kept.size { is_carried_over(kept[i], now.items[i], removed) }
}

// Returns the sheet without the item. The tasks that followed it follow what it did instead.
pub fn Sheet.without(self, id: ItemId, may_change: fn(Item) -> Bool) -> Sheet fails Refusal {
  require @items.size <= max_items  // `with_item` makes no larger sheet.
  claim if succeeds {
    if @get(id) is some(removed) { @closes_gap(removed, result) } else { result == self }
  }

  // It's refused just if the item is done or something is in the way. Then it lists just those.
  claim succeeds
    == (not @is_done(id)
      and every item in @items { not @is_in_the_way(item, id, may_change(item)) })

  claim if fails refusal {
    if @is_done(id) {
      refusal is :done
    } else {
      refusal is :in_the_way(target, listed) and @get(id) == target and every item: Item {
        listed.has(item) == (@items.has(item) and @is_in_the_way(item, id, may_change(item)))
      }
    }
  }

  claim if succeeds {
    result.next_id == @next_id and every item in result.items { item.id != id }
  }

  claim never panics

  removed = @get(id) else return self
  if removed.is_done() { fail Refusal.done }
  naming = @items.filter(item => item.named_ids().has(id))
  in_the_way = naming.filter(item => not (can_relink(item, removed) and may_change(item)))
  if not in_the_way.is_empty() { fail Refusal.in_the_way(removed, in_the_way) }
  @with_gap_closed(removed)
}

fn can_relink(item: Item, removed: Item) -> Bool {
  not removed.is_fixed() and item.can_be_pushed() and item.due_by() != removed.id
}

fn Sheet.with_gap_closed(self, removed: Item) -> Sheet {
  proved require @items.size <= max_items and @items.has(removed)
  proved require every item in @items { not @is_in_the_way(item, removed.id, true) }
  claim @closes_gap(removed, result) and result.next_id == @next_id
  claim never panics

  kept = @items.filter(item => item.id != removed.id)
  items = kept.map(item => @carried_over(item, removed))

  // What the removed task followed is already ahead of its followers, so the order still holds.
  prove is_in_order(kept) and has_unique_ids(kept)
  prove every i in 0..kept.size { is_carried_over(kept[i], items[i], removed) }
  prove every i in 0..kept.size { items[i].id == kept[i].id }
  prove has_unique_ids(items)
  prove is_in_order(items)
  prove every i in 0..items.size { links_resolve(items[i], items) } by {
    links_still_resolve(self, removed, items, i)
  }

  Sheet { items, next_id: @next_id }
}

proof fn links_still_resolve(was: Sheet, removed: Item, items: [Item], position: Size) {
  spec kept = was.items.filter(item => item.id != removed.id)

  require was.items.has(removed) and items.size == kept.size and position < items.size
  require every i in 0..kept.size { items[i].id == kept[i].id }
  require is_carried_over(kept[position], items[position], removed)
  require not was.is_in_the_way(kept[position], removed.id, true)

  claim links_resolve(items[position], items)

  prove not removed.follows().has(removed.id)
  prove links_resolve(kept[position], was.items) and links_resolve(removed, was.items)
  prove every id: ItemId {
    if items[position].names(id) {
      id != removed.id and (kept[position].names(id) or removed.names(id))
    }
  }

  prove every id: ItemId {
    if items[position].names(id) {
      any other in kept { other.id == id }
    }
  }
}

// If `item` is a task that follows `removed`, it follows what that one did instead.
fn Sheet.carried_over(self, item: Item, removed: Item) -> Item {
  proved require @items.size <= max_items and @items.has(item) and @items.has(removed)
  proved require not @is_in_the_way(item, removed.id, true)
  claim is_carried_over(item, result, removed)
  claim never panics

  :task(task) = item.plan else return item
  if not task.follows.has(removed.id) { return item }
  follows = Set.of(task.follows.filter(id => id != removed.id) + removed.follows()).into_list()

  // It has at least one link, and at most one to each item on the sheet.
  prove follows.has(removed.follows()[0])
  proof pigeonhole(follows, id => id, @items.map(other => other.id))
  Item { ..item, plan: :task(Task { ..task, follows }) }
}

// A task that a removal relinks, and all that it then follows.
pub data Relink { key id: ItemId, follows: List<ItemId> }

// `was` is the sheet before the removal.
pub fn Sheet.relinks_since(self, was: Sheet) -> List<Relink> {
  claim every item in @items {
    was.items.has(item)
      or any relink in result { relink.id == item.id and relink.follows == item.follows() }
  }

  @items
    .filter(item => not was.items.has(item))
    .map(item => Relink { id: item.id, follows: item.follows() })
}

pub spec fn has_link(relinks: [Relink], follower: ItemId, link: ItemId) -> Bool {
  any relink in relinks { relink.id == follower and relink.follows.has(link) }
}

// Whether the same tasks would follow the same things. Order doesn't count, since any edit can
// reorder a sheet.
pub fn is_same_relinking(first: [Relink], second: [Relink]) -> Bool {
  is_within(first, second) and is_within(second, first)
}

fn is_within(part: [Relink], whole: [Relink]) -> Bool {
  claim if result {
    every follower: ItemId {
      every link: ItemId {
        if has_link(part, follower, link) { has_link(whole, follower, link) }
      }
    }
  }

  part.all(
    relink => whole.any(
      other => other.id == relink.id and relink.follows.all(id => other.follows.has(id))
    )
  )
}

// Returns the sheet with `report` in place of any that the item had. None takes that back.
pub fn Sheet.with_report(self, id: ItemId, report: Report?) -> Sheet fails Refusal {
  claim if succeeds {
    result.next_id == @next_id and result.items.size == @items.size and every i, item in @items {
      result.items[i] == if item.id == id { Item { ..item, report } } else { item }
    }
  }

  // Only a fixed moment that's done before its start is refused.
  claim fails == any item in @items {
    item.id == id
      and item.plan is :moment(fixed)
      and report is some(:done(end))
      and end < fixed.start()
  }

  claim never panics

  if @get(id)?.moment() is some(moment) and report is some(:done(end)) and end < moment.start() {
    fail Refusal.before_start
  }

  items = @items.map(item => if item.id == id { Item { ..item, report } } else { item })
  Sheet { items, next_id: @next_id }
}

// The day as it was planned.
pub fn Sheet.without_reports(self) -> Sheet {
  claim result.next_id == @next_id and result.items.size == @items.size
  claim every i, item in @items { result.items[i] == Item { ..item, report: none } }
  claim never panics

  Sheet { items: @items.map(item => Item { ..item, report: none }), next_id: @next_id }
}
