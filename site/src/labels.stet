// The small labels that several screens show.
import ../../share/item { Item }
import ../../share/timetable { Slot }
import ../../share/wedding { SeatId }
import ../../src/weddings { Day }
import ./wording

// Which of the six colors a seat has. style.css has a class for each, from seat-1 to seat-6.
pub fn hue(seat: SeatId) -> Int { seat % 6 + 1 }

pub fn seat_name(day: Day, seat: SeatId) -> Text {
  day.team.first_where(teammate => teammate.id == seat)?.name
    else panic("a seat with tasks isn't deleted")
}

pub fn owner_name(day: Day, item: Item) -> Text {
  if item.is_fixed() { "Fixed moment" } else { seat_name(day, item.owner) }
}

pub view VerdictBadge(slot: Slot) {
  live verdict = wording.verdict(slot)

  <span class="badge verdict {@verdict.tone}">{@verdict.text}</span>
}
