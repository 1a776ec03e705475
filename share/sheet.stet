// One wedding's tasks and fixed moments. A Sheet can't hold a loop or a link to nothing, so neither
// can be saved. Edits and reports are here, and removal.stet takes an item off.
import bytes { Bytes, InStore }
import json { Json }
import ./item { Item, ItemId, Report, max_items }
import ./order { is_in_order, is_loop }
import ./refusal { Refusal }
import ./sheet_v1 { SheetV1 }

part removal

pub data Sheet { items: List<Item> = [], next_id: ItemId = 1 }
  where is_in_order(items)
    and has_unique_ids(items)
    and items.all(item => item.id < next_id and links_resolve(item, items))

// Everyone on a team sees all of its sheet, so that their page can try a delay by itself.
pub Sheet is Json

pub Sheet is Bytes<InStore> {
  version = 2
  fn upgrade(take old: SheetV1) -> Sheet { old.upgraded() }
}

pub fn has_unique_ids(items: [Item]) -> Bool {
  claim result == every i in 0..items.size {
    every j in 0..i { items[j].id != items[i].id }
  }

  for i, item in items {
    if items[..i].any(earlier => earlier.id == item.id) { return false }
  }

  true
}

pub fn links_resolve(item: Item, items: [Item]) -> Bool {
  claim result == every id: ItemId {
    if item.names(id) {
      any other in items { other.id == id }
    }
  }

  item.named_ids().all(id => items.any(other => other.id == id))
}

pub fn Sheet.get(self, id: ItemId) -> Item? {
  claim every item in @items { (item.id == id) == (result == item) }
  claim if result is some(found) { found.id == id and @items.has(found) }

  @items.first_where(item => item.id == id)
}

fn Sheet.is_done(self, id: ItemId) -> Bool {
  claim result == any item in @items { item.id == id and item.report is some(:done(_)) }

  @items.any(item => item.id == id and item.is_done())
}

// Whether every other item that `item` names is on the sheet, and it's only due by a fixed moment.
spec fn Sheet.can_link(self, item: Item) -> Bool {
  (every id: ItemId {
    if item.names(id) and id != item.id {
      any other in @items { other.id == id }
    }
  })
    and if item.plan is :task(task) and task.due_by is some(due) {
      any other in @items { other.id == due and other.plan is :moment(_) }
    }
}

// Returns the sheet with `item` added, in place of any that has its id.
pub fn Sheet.with_item(self, item: Item) -> Sheet fails Refusal {
  require item.id < 1 << 56  // The next id has to fit. They're counted up from 1.
  claim if succeeds {
    every other: Item {
      result.items.has(other) == (other == item or (@items.has(other) and other.id != item.id))
    }
  }

  // Each refusal has to be true, so an edit that has none of these faults is accepted.
  claim (fails :done) == @is_done(item.id)
  claim if fails refusal { refusal is :done | :full | :broken_link | :circular(_) }
  claim if fails :full { @items.count(other => other.id != item.id) >= 200 }
  claim if fails :broken_link { not @can_link(item) }
  claim if fails :circular(ring) {
    is_loop(ring) and every member in ring {
      member == item or (@items.has(member) and member.id != item.id)
    }
  }

  claim if succeeds { result.items.size <= 200 and @can_link(item) }
  claim if succeeds { result.next_id >= @next_id }
  claim never panics
  claim terminates

  if @is_done(item.id) { fail Refusal.done }
  var items = @items.filter(other => other.id != item.id)
  items.push(item)
  if items.size > max_items { fail Refusal.full }
  if not links_resolve(item, items) { fail Refusal.broken_link }
  if item.due_by() is some(id) and @get(id)?.is_fixed() != true { fail Refusal.broken_link }

  match order.sort(items) {
    :in_order(sorted) => {
      proof permutation_distinct(sorted, items, other => other.id)
      prove has_unique_ids(sorted)
      prove every other in items { links_resolve(other, items) }
      prove every other in sorted { links_resolve(other, sorted) }
      Sheet { items: sorted, next_id: max(@next_id, item.id + 1) }
    }
    :stuck(stuck) => fail Refusal.circular(order.find_loop(stuck))
  }
}

// Returns the sheet with `report` in place of any that the item had. None takes that back.
pub fn Sheet.with_report(self, id: ItemId, report: Report?) -> Sheet fails Refusal {
  claim if succeeds {
    result.next_id == @next_id and result.items.size == @items.size and every i, item in @items {
      result.items[i] == if item.id == id { Item { ..item, report } } else { item }
    }
  }

  // Only a fixed moment that's done before its start is refused.
  claim fails == any item in @items {
    item.id == id
      and item.plan is :moment(fixed)
      and report is some(:done(end))
      and end < fixed.start()
  }

  claim never panics

  if @get(id)?.moment() is some(moment) and report is some(:done(end)) and end < moment.start() {
    fail Refusal.before_start
  }

  items = @items.map(item => if item.id == id { Item { ..item, report } } else { item })
  Sheet { items, next_id: @next_id }
}

// The day as it was planned.
pub fn Sheet.without_reports(self) -> Sheet {
  claim result.next_id == @next_id and result.items.size == @items.size
  claim every i, item in @items { result.items[i] == Item { ..item, report: none } }
  claim never panics

  Sheet { items: @items.map(item => Item { ..item, report: none }), next_id: @next_id }
}
