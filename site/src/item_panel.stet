// The panel beside the timeline, which explains the selected item.
import icons { Icon }
import ../../share/day_time { clock }
import ../../share/direction { isolated, quoted }
import ../../share/item { ItemId, is_named_link }
import ../../share/timetable { Slot, Timetable }
import ../../src/weddings { Day }
import ./labels { ReportMark, SlotList, hue, owner_name }
import ./wording { duration, planned_span, span }

// `children` goes between the summary and the links.
pub view ItemPanel(day: Day, planned: Timetable, slot: Slot, on.select: ItemId?, children: view()) {
  live item = slot.item
  live original = Timetable(day.sheet.without_reports())
  live earlier = planned.slots.filter(other => is_named_link(other.item, @item))
  live later = planned.slots.filter(other => is_named_link(@item, other.item))

  <aside class="card panel item-panel seat-{hue(@item.owner)}" aria-label="Selected item">
    <header>
      <hgroup>
        <h2><bdi>{@item.title()}</bdi></h2>
        <p class="facts">
          "{isolated(owner_name(day, @item))} · {span(slot)}"
          if not @item.place().is_blank() { " · {isolated(@item.place())}" }
        </p>
        if planned_span(slot, @original) is some(times) { <p class="facts">"Planned {times}"</p> }
        <ReportMark item={@item}/>
      </hgroup>
      <button class="ghost icon" aria-label="Close" on.click={on.select(none)}>
        <Icon name={icons.x}/>
      </button>
    </header>
    if not @item.notes().is_blank() { <p class="notes">{@item.notes()}</p> }
    <p class="outlook">{outlook(planned, slot)}</p>
    <SlotList
      figure={Times}
      title="Ends too late"
      day={day}
      slots={planned.overdue_for(slot)}
      on.select={on.select(value)}
    />
    children()
    <SlotList
      figure={Times}
      title={if @item.is_fixed() { "Waits for" } else { "Follows" }}
      day={day}
      slots={@earlier}
      on.select={on.select(value)}
    />
    <SlotList
      figure={Times}
      title="Comes before"
      day={day}
      slots={@later}
      on.select={on.select(value)}
    />
  </aside>
}

view Times(slot: Slot) { {span(slot)} }

fn outlook(planned: Timetable, slot: Slot) -> Text {
  if slot.item.is_fixed() { return moment_outlook(slot) }
  if slot.item.is_done() { return done_outlook(planned, slot) }
  (some(deadline), some(spare)) = (slot.deadline, slot.spare())
    else return "No fixed moment depends on this, so it has no deadline."

  moment = planned.title_of(deadline.moment)
  if spare < 0 {
    return "This ends {duration(-spare)} too late for {quoted(moment)}."
  }

  if spare == 0 {
    return "This has no time to spare. Any delay misses {quoted(moment)}."
  }

  "This can run {duration(spare)} late, until {clock(deadline.time)}, before {quoted(moment)} is missed."
}

fn done_outlook(planned: Timetable, slot: Slot) -> Text {
  if slot.deadline is some(deadline) and slot.end > deadline.time {
    moment = planned.title_of(deadline.moment)
    return "This ended {duration(slot.end - deadline.time)} too late for {quoted(moment)}."
  }

  "This is done."
}

fn moment_outlook(slot: Slot) -> Text {
  ready = slot.ready else return "This time is fixed, and nothing has to be done before it."
  if ready > slot.start {
    return "The work before it isn't done until {clock(ready)}, {duration(slot.missed_by())} too late."
  }

  "The work before it is done by {clock(ready)}, with {duration(slot.start - ready)} to spare."
}
