// Works out how much work must run between one item and each of those that depend on it.
import ./item { Item, ItemId, precedes }
import ./sheet { Sheet }

// The minutes in the longest chain of tasks between the end of one item and the start of each other,
// by the other's id. An item that no chain leads to is left out.
pub type Chains = Map<ItemId, Int>

pub fn chains_from(sheet: Sheet, first: ItemId) -> Chains {
  items = sheet.items[..]
  var chains = Chains()
  for done, item in items {
    if longest_to(item, items[..done], first, chains) is some(minutes) { chains[item.id] = minutes }
  }

  chains
}

fn longest_to(item: Item, earlier: [Item], first: ItemId, chains: Chains) -> Int? {
  var longest: Int? = none
  for other in earlier {
    minutes = through(other, first, chains) else continue
    if precedes(other, item) { longest = max(minutes, longest else minutes) }
  }

  longest
}

// The longest chain up to the end of `item`. A fixed moment never moves, so a chain stops there.
fn through(item: Item, first: ItemId, chains: Chains) -> Int? {
  if item.id == first { return 0 }
  if item.is_fixed() { return none }
  (try chains.get(item.id)) + item.minutes()
}
