// What a delay, an edit or a report of one item does to the rest of the day.
import ./chains { Chains, chains_from }
import ./item { ItemId }
import ./timetable { Slot, Timetable }

// A task that starts this much later than it did, or earlier if that's negative.
pub data Move { slot: Slot, minutes: Int }

// A fixed moment that the item is too late for, and by how much.
pub data Hit { moment: Slot, minutes: Int }

// How much other work misses the moment by, if that's more than the item does.
pub fn Hit.by_other_work(self) -> Int? {
  // There's a second figure unless the item's own accounts for the whole miss, as it does in a tie.
  claim match result {
    some(other) => other > @minutes and @moment.missed_by() == other
    none => @moment.missed_by() <= @minutes
  }

  if @moment.missed_by() > @minutes { @moment.missed_by() } else { none }
}

// Both lists are in order of time.
pub data Impact { moved: List<Move>, hit: List<Hit> }

pub fn Impact.of_trial(planned: Timetable, tried: Timetable, id: ItemId) -> Impact {
  claim are_moves(result.moved, planned, tried)
  claim result.hit == too_late_for(tried, id)

  Impact { moved: moves(planned, tried), hit: too_late_for(tried, id) }
}

pub fn Impact.of_preview(before: Timetable, after: Timetable, id: ItemId) -> Impact {
  claim are_moves(result.moved, before, after)

  // It names the moments that the item is too late for, and the item itself if that's missed.
  claim every hit: Hit {
    result.hit.has(hit)
      == (too_late_for(after, id).has(hit)
        or (after.get(id) == hit.moment
          and hit.minutes == hit.moment.missed_by()
          and hit.minutes > 0))
  }

  Impact { moved: moves(before, after), hit: named_by_form(after, id) }
}

// The history keeps just those of the preview's moments whose figure the change raised.
pub fn Impact.of_save(before: Timetable, after: Timetable, id: ItemId) -> Impact {
  claim are_moves(result.moved, before, after)
  claim every hit in result.hit { Impact.of_preview(before, after, id).hit.has(hit) }

  earlier = Map.of(named_by_form(before, id), hit => (hit.moment.item.id, hit.minutes))
  var impact = Impact.of_preview(before, after, id)
  impact.hit.retain(hit => hit.minutes > (earlier.get(hit.moment.item.id) else 0))
  impact
}

// How much later the slot's item starts than it did. A new item hasn't moved, and nor has one that
// is or was done, which has no start to compare.
pub spec fn moved_by(slot: Slot, before: Timetable) -> Int {
  was = before.get(slot.item.id) else return 0
  if was.item.is_done() or slot.item.is_done() { 0 } else { slot.start - was.start }
}

// Each task whose start has changed is listed once, in the day's order, with the difference.
pub spec fn are_moves(moved: [Move], before: Timetable, after: Timetable) -> Bool {
  moved.map(move => move.slot)
      == after.slots.filter(slot => slot.item.plan is :task(_) and moved_by(slot, before) != 0)
    and every move in moved { move.minutes == moved_by(move.slot, before) }
}

fn moves(before: Timetable, after: Timetable) -> List<Move> {
  claim are_moves(result, before, after)

  var moved = List<Move>()
  for slot in after.slots {
    if slot.item.can_be_pushed()
        and before.get(slot.item.id) is some(was)
        and not was.item.is_done()
        and was.start != slot.start {
      moved.push(Move { slot, minutes: slot.start - was.start })
    }
  }

  moved
}

// An item is too late for a fixed moment if its end, plus the longest chain of tasks between the
// two, is after the moment's start. How late any other work is doesn't come into it.
pub spec fn are_hits(hits: [Hit], slots: [Slot], end: Int, chains: Chains) -> Bool {
  (every hit in hits {
    slots.has(hit.moment)
      and hit.moment.item.is_fixed()
      and chains.get(hit.moment.item.id) is some(chain)
      and hit.minutes == end + chain - hit.moment.start
      and hit.minutes > 0
  })
    and every slot in slots {
      if slot.item.is_fixed()
          and chains.get(slot.item.id) is some(chain)
          and end + chain > slot.start {
        any hit in hits { hit.moment.item.id == slot.item.id }
      }
    }
}

fn too_late_for(day: Timetable, id: ItemId) -> List<Hit> {
  claim if day.get(id) is some(late) {
    are_hits(result, day.slots, late.end, chains_from(day.sheet, id))
  }

  own = day.get(id) else return []  // It hasn't been added yet, or has been removed.
  chains = chains_from(day.sheet, id)
  day.slots.filter_map(slot => {
    minutes = own.end + (try chains.get(slot.item.id)) - slot.start
    if slot.item.is_fixed() and minutes > 0 { Hit { moment: slot, minutes } } else { none }
  })
}

// A fixed moment's form also names the moment itself, if that's missed.
fn named_by_form(day: Timetable, id: ItemId) -> List<Hit> {
  var hits = too_late_for(day, id)
  if day.get(id) is some(own) and own.missed_by() > 0 {
    hits.push(Hit { moment: own, minutes: own.missed_by() })
  }

  hits.sorted_by(hit => (hit.moment.start, hit.moment.item.id))
}
