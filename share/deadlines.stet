// Works out how late everything can end, going backward from the fixed moments.
import ./item { Item, ItemId, precedes }
import ./sheet { Sheet }
import ./timing { Delay, length }

// The latest that an item can end, and the fixed moment that's missed otherwise.
pub data Deadline { time: Int, moment: ItemId }

// The time and the moment of the deadline that `next` sets for whatever it waits for.
pub spec fn set_by(next: Item, its_own: Deadline?, delay: Delay) -> (Int, Int)? {
  match next.plan {
    :moment(moment) => (moment.start(), next.id)
    :task(_) => if not next.is_done() and its_own is some(own) {
      (own.time - length(next, delay), own.moment)
    } else {
      none
    }
  }
}

// Whether `found` is the earliest of the deadlines that the things which wait for `item` set.
spec fn is_tightest(
  found: Deadline?,
  item: Item,
  items: [Item],
  delay: Delay,
  all: [Deadline?],
) -> Bool {
  (every j in 0..items.size {
    if precedes(item, items[j]) and set_by(items[j], all[j], delay) is some((time, _)) {
      found is some(deadline) and deadline.time <= time
    }
  })
    and (found is not some(chosen) or any j in 0..items.size {
      precedes(item, items[j])
        and set_by(items[j], all[j], delay) == (chosen.time, Int(chosen.moment))
    })
}

pub spec fn are_deadlines(all: [Deadline?], items: [Item], delay: Delay) -> Bool {
  all.size == items.size
    and every i in 0..items.size { is_tightest(all[i], items[i], items, delay, all) }
}

// Gives one for each of the sheet's items, or none for an item that leads to no fixed moment.
pub fn deadlines_of(sheet: Sheet, delay: Delay) -> List<Deadline?> {
  claim are_deadlines(result, sheet.items, delay)

  items = sheet.items[..]
  var all: List<Deadline?> = List.filled(items.size, none)
  for i, item in reverse items {
    invariant all.size == items.size

    // Links point forward, so the deadlines of the later items are settled.
    invariant every j in i + 1..items.size { is_tightest(all[j], items[j], items, delay, all) }

    all[i] = tightest(item, items, delay, all)
  }

  all
}

fn tightest(item: Item, items: [Item], delay: Delay, all: [Deadline?]) -> Deadline? {
  require all.size == items.size
  claim is_tightest(result, item, items, delay, all)

  var found: Deadline? = none
  for j, next in items {
    if not precedes(item, next) { continue }
    other = latest_start(next, all[j], delay) else continue
    if found is some(deadline) and deadline.time <= other.time { continue }
    found = other
  }

  found
}

fn latest_start(item: Item, its_own: Deadline?, delay: Delay) -> Deadline? {
  if item.plan is :moment(moment) { return Deadline { time: moment.start(), moment: item.id } }
  if item.is_done() { return none }  // Nothing pushes it.
  deadline = try its_own
  Deadline { ..deadline, time: deadline.time - length(item, delay) }
}
