// Works out how late everything can end, going backward from the fixed moments.
import ./item { Item, precedes }
import ./sheet { Sheet }
import ./timing { Delay, length }

// The latest that an item can end, and the position of the fixed moment that's missed otherwise.
pub data Deadline { time: Int, moment: Size }

// The deadline that the item at `next` sets for whatever it waits for.
pub fn latest_start(items: [Item], delay: Delay, next: Size, its_own: Deadline?) -> Deadline? {
  require next < items.size

  if items[next].plan is :moment(moment) { return Deadline { time: moment.start(), moment: next } }
  deadline = try its_own
  Deadline { time: deadline.time - length(items[next], delay), moment: deadline.moment }
}

// Whether `found` is the earliest of the deadlines that the things which wait for `item` set.
pub spec fn is_tightest(
  found: Deadline?,
  item: Item,
  items: [Item],
  delay: Delay,
  all: [Deadline?],
) -> Bool {
  (every j in 0..items.size {
    if precedes(item, items[j]) and latest_start(items, delay, j, all[j]) is some(other) {
      found is some(deadline) and deadline.time <= other.time
    }
  })
    and (found is none or any j in 0..items.size {
      precedes(item, items[j]) and latest_start(items, delay, j, all[j]) == found
    })
}

pub spec fn are_deadlines(all: [Deadline?], items: [Item], delay: Delay) -> Bool {
  all.size == items.size
    and every i in 0..items.size { is_tightest(all[i], items[i], items, delay, all) }
}

// Gives one for each of the sheet's items, or none for an item that leads to no fixed moment.
pub fn deadlines_of(sheet: Sheet, delay: Delay) -> List<Deadline?> {
  claim are_deadlines(result, sheet.items, delay)

  items = sheet.items[..]
  var all: List<Deadline?> = List.filled(items.size, none)
  for i, item in reverse items {
    invariant all.size == items.size
    invariant every j in i + 1..items.size { is_tightest(all[j], items[j], items, delay, all) }

    all[i] = tightest(item, items, delay, all)
  }

  all
}

fn tightest(item: Item, items: [Item], delay: Delay, all: [Deadline?]) -> Deadline? {
  require all.size == items.size
  claim is_tightest(result, item, items, delay, all)

  var found: Deadline? = none
  for j, next in items {
    if not precedes(item, next) { continue }
    other = latest_start(items, delay, j, all[j]) else continue
    if found is some(deadline) and deadline.time <= other.time { continue }
    found = other
  }

  found
}
