// What a delay or an edit does to the rest of the day.
import ./item { ItemId }
import ./timetable { Slot, Timetable }

// A task that starts this much later than it did, or earlier if that's negative.
pub data Move { slot: Slot, minutes: Int }

// A fixed moment that's missed, and by how much.
pub data Hit { moment: Slot, minutes: Int }

// `hit` has the fixed moments that are newly missed, or missed by more than they were.
pub data Impact { moved: List<Move> = [], hit: List<Hit> = [] }

pub fn Impact.of_trial(planned: Timetable, tried: Timetable, _id: ItemId) -> Impact {
  Impact.between(planned, tried)
}

pub fn Impact.of_preview(before: Timetable, after: Timetable, _id: ItemId) -> Impact {
  Impact.between(before, after)
}

pub fn Impact.of_save(before: Timetable, after: Timetable, _id: ItemId) -> Impact {
  Impact.between(before, after)
}

fn Impact.between(before: Timetable, after: Timetable) -> Impact {
  var impact = Impact {}
  for slot in after.slots {
    earlier = before.get(slot.item.id)
    if slot.missed_by() > (earlier?.missed_by() else 0) {
      impact.hit.push(Hit { moment: slot, minutes: slot.missed_by() })
    }

    if not slot.item.is_fixed() and earlier is some(was) and was.start != slot.start {
      impact.moved.push(Move { slot, minutes: slot.start - was.start })
    }
  }

  impact
}
