// Puts items in an order in which every link points forward. There's such an order exactly when
// the links have no loop.
import ./item { Item, precedes }

pub fn is_in_order(items: [Item]) -> Bool {
  claim result == every i in 0..items.size {
    every j in i..items.size { not precedes(items[j], items[i]) }
  }

  for i, item in items {
    if is_waiting(item, items[i..]) { return false }
  }

  true
}

// Following links through a list that's in order never leads back to where it began.
pub proof fn order_rules_out_loops(items: [Item], path: [Size]) {
  require is_in_order(items) and path.size >= 2
  require every position in path { position < items.size }
  require every i in 1..path.size { precedes(items[path[i - 1]], items[path[i]]) }
  claim path[0] < path[path.size - 1]

  if path.size > 2 { order_rules_out_loops(items, path[1..]) }
}

// Each of the items that are `stuck` waits for another of them, so they have a loop.
pub type Sorted = in_order(List<Item>) | stuck(List<Item>)

pub fn sort(items: [Item]) -> Sorted {
  claim if result is :in_order(placed) { is_permutation(placed, items) and is_in_order(placed) }
  claim if result is :stuck(stuck) {
    stuck.size > 0 and every item in stuck { items.has(item) and is_waiting(item, stuck) }
  }

  var placed = List<Item>(), left: List<Item> = items
  while not left.is_empty() {
    invariant is_permutation(placed + left, items) and is_in_order(placed)
    invariant every done in placed {
      every item in left { not precedes(item, done) }
    }

    ready = left.find_where(item => not is_waiting(item, left)) else return :stuck(left)
    placed.push(left.remove(ready))
  }

  :in_order(placed)
}

pub fn is_waiting(item: Item, others: [Item]) -> Bool { others.any(other => precedes(other, item)) }

// Each item in a loop waits for the next, and the last for the first.
pub spec fn is_loop(ring: [Item]) -> Bool {
  ring.size > 0
    and precedes(ring[0], ring[ring.size - 1])
    and every i in 1..ring.size { precedes(ring[i], ring[i - 1]) }
}

// Finds one loop among items that are stuck.
pub fn find_loop(stuck: [Item]) -> List<Item> {
  proved require stuck.size > 0 and every item in stuck { is_waiting(item, stuck) }
  claim is_loop(result) and every item in result { stuck.has(item) }

  var path = List<Int>(), current = 0
  loop {
    invariant 0 <= current < stuck.size and every position in path { 0 <= position < stuck.size }
    invariant every i in 1..path.size { precedes(stuck[path[i]], stuck[path[i - 1]]) }
    invariant path.is_empty() or precedes(stuck[current], stuck[path[path.size - 1]])
    invariant path.all_distinct(position => position) and path.size <= stuck.size
    decreases stuck.size - path.size

    if path.find(current) is some(start) { return path[start..].map(position => stuck[position]) }
    path.push(current)
    proof pigeonhole_in_range(path, position => position, 0, stuck.size)
    current = stuck.find_where(other => precedes(other, stuck[current]))
      else panic("every stuck item waits for another")
  }
}
