// Works out how much work must run between one item and each of those that depend on it.
import ./item { Item, ItemId, precedes }
import ./sheet { Sheet }

// The minutes in the longest chain of tasks between the end of one item and the start of each
// other, by the other's id. An item that no chain leads to is left out.
pub type Chains = Map<ItemId, Int>

// How long a chain from `first` is when it reaches whatever waits for `item`.
pub spec fn passed_on_by(item: Item, first: ItemId, chains: Chains) -> Int? {
  if item.id == first { return 0 }
  match (item.plan, item.report, chains.get(item.id)) {
    (:task(task), none, some(minutes)) => minutes + task.minutes
    (:task(task), some(:late(reported)), some(minutes)) => minutes + task.minutes + reported
    else => none
  }
}

// Whether `found` is the longest of the chains that the things which `item` waits for pass on.
spec fn is_longest(found: Int?, item: Item, items: [Item], first: ItemId, chains: Chains) -> Bool {
  (every other in items {
    if precedes(other, item) and passed_on_by(other, first, chains) is some(minutes) {
      found is some(longest) and minutes <= longest
    }
  })
    and (found is none or any other in items {
      precedes(other, item) and passed_on_by(other, first, chains) == found
    })
}

pub spec fn are_chains(chains: Chains, items: [Item], first: ItemId) -> Bool {
  every item in items { is_longest(chains.get(item.id), item, items, first, chains) }
}

pub fn chains_from(sheet: Sheet, first: ItemId) -> Chains {
  claim are_chains(result, sheet.items, first)

  items = sheet.items[..]
  var chains = Chains()
  for done, item in items {
    invariant every i in done..items.size { not chains.has(items[i].id) }
    invariant every i in 0..done {
      is_longest(chains.get(items[i].id), items[i], items, first, chains)
    }

    if longest_to(item, items[..done], first, chains) is some(minutes) { chains[item.id] = minutes }
  }

  chains
}

fn longest_to(item: Item, earlier: [Item], first: ItemId, chains: Chains) -> Int? {
  claim is_longest(result, item, earlier, first, chains)

  var longest: Int? = none
  for other in earlier {
    minutes = through(other, first, chains) else continue
    if precedes(other, item) { longest = max(minutes, longest else minutes) }
  }

  longest
}

// The longest chain up to the end of `item`. It stops at a fixed moment or a done task.
fn through(item: Item, first: ItemId, chains: Chains) -> Int? {
  if item.id == first { return 0 }
  if not item.can_be_pushed() { return none }
  (try chains.get(item.id)) + item.expected_minutes()
}
