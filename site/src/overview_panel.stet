// The panel beside the timeline while nothing is selected.
import ../../share/item { ItemId }
import ../../share/timetable { Slot, Timetable }
import ../../src/weddings { Day }
import ./labels { SlotList, VerdictBadge }

pub view OverviewPanel(day: Day, planned: Timetable, on.select: ItemId) {
  live tasks = planned.slots.filter(slot => not slot.item.is_fixed())
  live mine = @tasks.filter(slot => slot.item.owner == day.my_seat)

  <aside class="card panel" aria-label="Overview">
    <hgroup>
      <h2>"How late can you run?"</h2>
      <p class="facts">"Choose any task to try a delay, and see whose work it would push."</p>
    </hgroup>
    <SlotList
      figure={VerdictBadge}
      title="Your tasks"
      day={day}
      slots={@mine}
      on.select={on.select(value)}
    />
    <SlotList
      figure={VerdictBadge}
      title="Tightest for the others"
      day={day}
      slots={tightest_of_others(day, @tasks)}
      on.select={on.select(value)}
    />
    <p class="facts">
      "The pale tail on each bar is its spare time. Tasks in a chain share it, so what one uses up is gone for the next."
    </p>
  </aside>
}

fn tightest_of_others(day: Day, tasks: [Slot]) -> List<Slot> {
  day.team.filter(seat => seat.id != day.my_seat).filter_map(seat => {
    theirs = tasks.filter(slot => slot.item.owner == seat.id and not slot.item.is_done())
    copy theirs.min_by(slot => slot.spare() else Int.max_value())
  })
}
