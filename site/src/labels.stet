// The small labels that several screens show.
import ../../share/item { Item, ItemId }
import ../../share/timetable { Slot }
import ../../share/wedding { SeatId }
import ../../src/weddings { Day }
import ./wording

// Which of the six colors a seat has. style.css has a class for each, from seat-1 to seat-6.
pub fn hue(seat: SeatId) -> Int { seat % 6 + 1 }

pub fn seat_name(day: Day, seat: SeatId) -> Text {
  day.team.first_where(teammate => teammate.id == seat)?.name
    else panic("a seat with tasks isn't deleted")
}

pub fn owner_name(day: Day, item: Item) -> Text {
  if item.is_fixed() { "Fixed moment" } else { seat_name(day, item.owner) }
}

pub view VerdictBadge(slot: Slot) {
  live verdict = wording.verdict(slot)

  <span class="badge verdict {@verdict.tone}">{@verdict.text}</span>
}

// A done task needs none, since its time already says so.
pub view ReportMark(item: Item) {
  if item.report is some(report) and not item.is_done_task() {
    <span class="report-mark" class.warning={report is :late(_)}>{wording.mark(report)}</span>
  }
}

// An item's title and whose it is, with `children` at the end of the line.
pub view SlotLine(day: Day, slot: Slot, children: view()) {
  <span class="slot-line seat-{hue(slot.item.owner)}" class.fixed={slot.item.is_fixed()}>
    <span>
      <b><bdi>{slot.item.title()}</bdi></b><small><bdi>{owner_name(day, slot.item)}</bdi></small>
    </span>
    <span class="figure">children()</span>
  </span>
}

// A section of a panel, with items that can be selected. `figure` draws the end of each line.
pub view SlotList(title: Str, day: Day, slots: [Slot], figure: view(Slot), on.select: ItemId) {
  if not slots.is_empty() {
    <section aria-label={title}>
      <h3>{title}</h3>
      for slot in slots key slot.item.id {
        <button class="plain" on.click={on.select(slot.item.id)}>
          <SlotLine day={day} slot={slot}>figure(slot)</SlotLine>
        </button>
      }
    </section>
  }
}
