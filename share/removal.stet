// Removing an item from a sheet, and closing the gap that it leaves in a chain of tasks.
part of sheet

import ./item { Task }

// Returns the sheet without the item. The tasks that followed it follow what it did instead.
pub fn Sheet.without(self, id: ItemId, may_change: fn(Item) -> Bool) -> Sheet fails Refusal {
  require @items.size <= max_items  // `with_item` makes no larger sheet.
  claim if succeeds {
    if @get(id) is some(removed) { @closes_gap(removed, result) } else { result == self }
  }

  // It's refused just if the item is done or something is in the way. Then it lists just those.
  claim succeeds
    == (not @is_done(id)
      and every item in @items { not @is_in_the_way(item, id, may_change(item)) })

  claim if fails refusal {
    if @is_done(id) {
      refusal is :done
    } else {
      refusal is :in_the_way(target, listed) and @get(id) == target and every item: Item {
        listed.has(item) == (@items.has(item) and @is_in_the_way(item, id, may_change(item)))
      }
    }
  }

  claim if succeeds {
    result.next_id == @next_id and every item in result.items { item.id != id }
  }

  claim never panics

  removed = @get(id) else return self
  if removed.is_done() { fail Refusal.done }
  naming = @items.filter(item => item.named_ids().has(id))
  in_the_way = naming.filter(item => not (can_relink(item, removed) and may_change(item)))
  if not in_the_way.is_empty() { fail Refusal.in_the_way(removed, in_the_way) }
  @with_gap_closed(removed)
}

fn can_relink(item: Item, removed: Item) -> Bool {
  not removed.is_fixed() and item.can_be_pushed() and item.due_by() != removed.id
}

fn Sheet.with_gap_closed(self, removed: Item) -> Sheet {
  proved require @items.size <= max_items and @items.has(removed)
  proved require every item in @items { not @is_in_the_way(item, removed.id, true) }
  claim @closes_gap(removed, result) and result.next_id == @next_id
  claim never panics

  kept = @items.filter(item => item.id != removed.id)
  items = kept.map(item => @carried_over(item, removed))

  // What the removed task followed is already ahead of its followers, so the order still holds.
  prove is_in_order(kept) and has_unique_ids(kept)
  prove every i in 0..kept.size { is_carried_over(kept[i], items[i], removed) }
  prove every i in 0..kept.size { items[i].id == kept[i].id }
  prove has_unique_ids(items)
  prove is_in_order(items)
  prove every i in 0..items.size { links_resolve(items[i], items) } by {
    links_still_resolve(self, removed, items, i)
  }

  Sheet { items, next_id: @next_id }
}

// If `item` is a task that follows `removed`, it follows what that one did instead.
fn Sheet.carried_over(self, item: Item, removed: Item) -> Item {
  proved require @items.size <= max_items and @items.has(item) and @items.has(removed)
  proved require not @is_in_the_way(item, removed.id, true)
  claim is_carried_over(item, result, removed)
  claim never panics

  :task(task) = item.plan else return item
  if not task.follows.has(removed.id) { return item }
  follows = Set.of(task.follows.filter(id => id != removed.id) + removed.follows()).into_list()

  // It has at least one link, and at most one to each item on the sheet.
  prove follows.has(removed.follows()[0])
  proof pigeonhole(follows, id => id, @items.map(other => other.id))
  Item { ..item, plan: :task(Task { ..task, follows }) }
}

pub fn Sheet.followers_of(self, id: ItemId) -> List<Item> {
  @items.filter(item => item.follows().has(id))
}

// ## What the claims ask of a removal
// These are kept apart from the code above, so that one slip can't change both.

// Whether `item` has a link to `id` that a removal can't hand on. It can only do that from one task
// to another, which isn't done, and which the person may change.
pub spec fn Sheet.is_in_the_way(self, item: Item, id: ItemId, may_change: Bool) -> Bool {
  item.names(id)
    and not (@get(id)?.plan is some(:task(_))
      and item.plan is :task(task)
      and task.due_by != id
      and item.report is not some(:done(_))
      and may_change)
}

// Whether `now` is what the removal of another item makes of `was`. A task that followed it gains
// all that it followed, keeps its other links, has each once, and is otherwise as it was.
pub spec fn is_carried_over(was: Item, now: Item, removed: Item) -> Bool {
  if was.plan is :task(before) and before.follows.has(removed.id) {
    now.plan is :task(after)
      and now == Item { ..was, plan: :task(Task { ..before, follows: after.follows }) }
      and after.follows.all_distinct(id => id)
      and every id: ItemId {
        after.follows.has(id)
          == ((before.follows.has(id) and id != removed.id) or removed.follows().has(id))
      }
  } else {
    now == was
  }
}

// Whether `now` is this sheet without `removed`, and with just its followers relinked.
pub spec fn Sheet.closes_gap(self, removed: Item, now: Sheet) -> Bool {
  kept = @items.filter(item => item.id != removed.id)
  now.items.size == kept.size
    and every i in 0..kept.size { is_carried_over(kept[i], now.items[i], removed) }
}

// ## A step in the proof of `with_gap_closed`

proof fn links_still_resolve(was: Sheet, removed: Item, items: [Item], position: Size) {
  spec kept = was.items.filter(item => item.id != removed.id)

  require was.items.has(removed) and items.size == kept.size and position < items.size
  require every i in 0..kept.size { items[i].id == kept[i].id }
  require is_carried_over(kept[position], items[position], removed)
  require not was.is_in_the_way(kept[position], removed.id, true)

  claim links_resolve(items[position], items)

  prove not removed.follows().has(removed.id)
  prove links_resolve(kept[position], was.items) and links_resolve(removed, was.items)
  prove every id: ItemId {
    if items[position].names(id) {
      id != removed.id and (kept[position].names(id) or removed.names(id))
    }
  }

  prove every id: ItemId {
    if items[position].names(id) {
      any other in kept { other.id == id }
    }
  }
}
