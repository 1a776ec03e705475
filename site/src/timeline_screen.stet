// A wedding's main screen.
import icons { Icon }
import router
import ../../share/impact { Impact }
import ../../share/item { Item, ItemId }
import ../../share/timetable { Timetable }
import ../../share/timing { Delay, DelayLength, no_delay }
import ../../src/weddings { Day }
import ./delay_field { read_delay }
import ./delay_trial { DelayTrial }
import ./headline { Headline }
import ./item_buttons { AddButtons, ChangeButtons }
import ./item_panel { ItemPanel }
import ./overview_panel { OverviewPanel }
import ./report_forms { OpenForm, ReportButtons, ReportDialog }
import ./timeline { Timeline }
import ./wedding_layout { WeddingHeader, WeddingLayout }

// The selected item and its delay are in the address, so a trial can be sent to a teammate.
view TimelineScreen(
  wedding_id: Text,
  edit item: ItemId? = none,
  edit delay: DelayLength = 0,
) at "/weddings/{wedding_id}" in WeddingLayout {
  live day = await Server.weddings.day(wedding_id)

  // A delay that can't be tried is read as none, so the address shouldn't go on showing it.
  task drop_a_bad_delay {
    run while router.query("delay") is some(text) and read_delay(text) is none

    if @item is some(id) { router.replace("/weddings/{wedding_id}?item={id}") }
  }

  <title>{@day.details.couple}</title>
  <WeddingHeader day={@day}><AddButtons day={@day}/></WeddingHeader>
  if @day.sheet.items.is_empty() {
    <EmptyDay is_planner={@day.is_planner}/>
  } else {
    <Board day={@day} selected={edit @item} minutes={edit @delay}/>
  }
}

view Board(day: Day, edit selected: ItemId?, edit minutes: DelayLength) {
  var opened: OpenForm? = none
  live planned = Timetable(day.sheet)
  live slot = if @selected is some(id) { @planned.get(id) } else { none }
  live delay = if @slot is some(slot) and can_run_over(slot.item) {
    Delay { item: slot.item.id, minutes: @minutes }
  } else {
    no_delay
  }

  live tried = Timetable(day.sheet, @delay)

  fn select(id: ItemId?) {
    @selected = id
    @minutes = 0
  }

  <div class="board" class.has-selection={@slot is not none}>
    <div class="stack">
      <Headline planned={@planned} delay={@delay}/>
      <Timeline
        day={day}
        planned={@planned}
        tried={@tried}
        selected={@selected}
        on.select={select(value)}
      />
    </div>
    if @slot is some(slot) {
      <ItemPanel
        key={slot.item.id}
        day={day}
        planned={@planned}
        slot={slot}
        on.select={select(value)}
      >
        <ChangeButtons day={day} item={slot.item}/>
        <ReportButtons day={day} item={slot.item} opened={edit @opened}/>
        if can_run_over(slot.item) {
          <DelayTrial
            day={day}
            slot={slot}
            impact={Impact.of_trial(@planned, @tried, slot.item.id)}
            minutes={edit @minutes}
          />
        }
      </ItemPanel>
    } else {
      <OverviewPanel day={day} planned={@planned} on.select={select(value)}/>
    }
  </div>
  <ReportDialog day={day} opened={edit @opened}/>
}

// To delay a fixed moment that has no length would be to move it.
fn can_run_over(item: Item) -> Bool { not item.is_done() and item.expected_minutes() > 0 }

view EmptyDay(is_planner: Bool) {
  <div class="card empty">
    <Icon name={icons.pin}/>
    <h2>"The day starts with its fixed moments"</h2>
    <p>
      if is_planner {
        "Add the times that can't move, such as when the venue opens, the ceremony and when the hall closes. Tasks then follow from those."
      } else {
        "Once the planner has added one, you can tie your tasks to it."
      }
    </p>
  </div>
}
