// A wedding's main screen.
import icons { Icon }
import ../../share/item { ItemId }
import ../../share/timetable { Timetable }
import ../../src/weddings
import ./timeline { Timeline }
import ./wedding_layout { WeddingHeader, WeddingLayout }

view TimelineScreen(
  wedding_id: Text,
  edit item: ItemId? = none,
) at "/weddings/{wedding_id}" in WeddingLayout {
  live day = await Server.weddings.day(wedding_id)
  live planned = Timetable(@day.sheet)

  <title>{@day.details.couple}</title>
  <WeddingHeader details={@day.details}/>
  if @planned.slots.is_empty() {
    <EmptyDay is_planner={@day.is_planner}/>
  } else {
    <Timeline day={@day} shown={@planned} selected={@item} on.select={@item = value}/>
  }
}

view EmptyDay(is_planner: Bool) {
  <div class="empty">
    <Icon name={icons.pin}/>
    <h2>"The day starts with its fixed moments"</h2>
    <p>
      if is_planner {
        "Add the times that can't move, such as when the venue opens, the ceremony and when the hall closes. Tasks then follow from those."
      } else {
        "Once the planner has added one, you can tie your tasks to it."
      }
    </p>
  </div>
}
