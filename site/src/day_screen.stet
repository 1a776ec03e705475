// What's left to do, and the buttons that report on it, for a phone in one hand.
import locale
import ../../share/direction { isolated }
import ../../share/item { precedes }
import ../../share/timetable { Slot, Timetable }
import ../../share/timing { no_delay }
import ../../src/weddings { Day }
import ./headline { Headline }
import ./labels { ReportMark, VerdictBadge, hue, owner_name }
import ./report_forms { OpenForm, ReportButtons, ReportDialog }
import ./wedding_layout { WeddingLayout }
import ./wording { span }

type Whose = mine | everyone

view DayScreen(
  wedding_id: Text,
  edit whose: Whose = :mine,
) at "/weddings/{wedding_id}/day" in WeddingLayout {
  var opened: OpenForm? = none
  live day = await Server.weddings.day(wedding_id)
  live planned = Timetable(@day.sheet)
  live shown =
    @planned.slots.filter(slot => @whose is :everyone or @day.editable_seats.has(slot.item.owner))
  live unfinished = @shown.filter(slot => not slot.item.is_done())
  live finished = @shown.filter(slot => slot.item.is_done())

  <title>"On the day for {isolated(@day.details.couple)}"</title>
  <div class="stack on-the-day">
    <Headline planned={@planned} delay={no_delay}/>
    <div class="row">
      <hgroup><h1>"On the day"</h1><p><bdi>{@day.details.couple}</bdi></p></hgroup>
      <div class="segmented end" role="group" aria-label="Whose items">
        <button aria-pressed={@whose is :mine} on.click={@whose = :mine}>"Mine"</button>
        <button aria-pressed={@whose is :everyone} on.click={@whose = :everyone}>
          "Everyone's"
        </button>
      </div>
    </div>
    if @unfinished.is_empty() {
      <p class="card empty">
        if @finished.is_empty() {
          "There's nothing to report on yet."
        } else {
          "That's everything done."
        }
      </p>
    }
    for slot in @unfinished key slot.item.id {
      <ItemCard day={@day} planned={@planned} slot={slot} opened={edit @opened}/>
    }
    if not @finished.is_empty() { <h2>"Finished"</h2> }
    for slot in @finished key slot.item.id {
      <ItemCard day={@day} planned={@planned} slot={slot} opened={edit @opened}/>
    }
  </div>
  <ReportDialog day={@day} opened={edit @opened}/>
}

view ItemCard(day: Day, planned: Timetable, slot: Slot, edit opened: OpenForm?) {
  live item = slot.item
  live awaited = awaited_by(day, planned, slot)

  <article
    class="card seat-{hue(@item.owner)}"
    class.done={@item.is_done()}
    aria-label={@item.title()}
  >
    <header>
      <h3><bdi>{@item.title()}</bdi></h3>
      <VerdictBadge slot={slot}/>
    </header>
    <p class="row">
      <strong class="when">{span(slot)}</strong>
      <ReportMark item={@item}/>
      <span class="facts end"><bdi>{owner_name(day, @item)}</bdi></span>
    </p>
    if not @awaited.is_empty() {
      <p class="facts waiting">"Waiting for {locale.list(@awaited)}"</p>
    }
    <ReportButtons day={day} item={@item} opened={edit @opened}/>
  </article>
}

// The unfinished tasks that the item still waits for, each with whose it is.
fn awaited_by(day: Day, planned: Timetable, slot: Slot) -> List<Text> {
  if slot.item.is_done() { return [] }
  planned.slots
    .filter(other => other.item.can_be_pushed() and precedes(other.item, slot.item))
    .map(other => {
      owner: Text = if other.item.owner == day.my_seat {
        "you"
      } else {
        owner_name(day, other.item)
      }

      "{isolated(other.item.title())} ({isolated(owner)})"
    })
}
