// The day as a chart, with a row for each task and fixed moment.
import icons { Icon }
import ../../share/day_time { clock }
import ../../share/direction { isolated }
import ../../share/item { ItemId, is_named_link }
import ../../share/timetable { Slot, Timetable }
import ../../src/weddings { Day }
import ./labels { ReportMark, VerdictBadge, hue, owner_name }
import ./scale { Scale }

// `tried` is the day with any delay that's being tried.
pub view Timeline(
  day: Day,
  planned: Timetable,
  tried: Timetable,
  selected: ItemId?,
  on.select: ItemId,
) {
  // The rows keep their planned order, so that they don't jump about as the delay changes.
  live slots = planned.slots.filter_map(slot => tried.get(slot.item.id))
  live scale = Scale.around(@slots)

  <div class="timeline">
    <div class="line axis" aria-hidden="true">
      <div class="track">
        for tick in @scale.ticks() {
          <span style.left="{@scale.position(tick)}%">
            "{(tick / 60 % 24).zero_pad(2)}"<span class="wide-only">":00"</span>
          </span>
        }
      </div>
    </div>
    <div class="lines">
      for row, slot in @slots key slot.item.id {
        <TimelineRow
          day={day}
          slot={slot}
          planned={planned.slots[row]}
          scale={@scale}
          aria-pressed={selected == slot.item.id}
          on.click={on.select(slot.item.id)}
        />
      }
      <Guides slots={@slots} scale={@scale} selected={selected}/>
    </div>
  </div>
}

view TimelineRow(day: Day, slot: Slot, planned: Slot, scale: Scale, ...button) {
  live item = slot.item

  <button
    class="plain line seat-{hue(@item.owner)}"
    class.fixed={@item.is_fixed()}
    class.missed={slot.missed_by() > 0}
    class.done={@item.is_done_task()}
    class.pushed={slot.start != planned.start}
    ...
  >
    <span class="start">
      if @item.is_done_task() { <small>"Done "</small> }
      {clock(slot.start)}
    </span>
    <span class="name">
      <strong dir="auto">{@item.title()}</strong>
      <small>
        if @item.is_fixed() { <Icon name={icons.pin}/> }
        {isolated(owner_name(day, @item))}
        if not @item.is_fixed() and @item.owner == day.my_seat { " · you" }
      </small>
    </span>
    <span class="track"><Bars slot={slot} planned={planned} scale={scale}/></span>
    <span class="result"><VerdictBadge slot={slot}/><ReportMark item={@item}/></span>
  </button>
}

view Bars(slot: Slot, planned: Slot, scale: Scale) {
  live length = planned.end - planned.start
  live overrun = slot.end - slot.start - @length

  if slot.start != planned.start {
    <Stretch class="was" scale={scale} from={planned.start} minutes={@length}/>
  }
  if not slot.item.is_fixed() and slot.spare() is some(spare) and spare > 0 {
    <Stretch class="slack" scale={scale} from={slot.end} minutes={spare}/>
  }
  <Stretch class="bar" scale={scale} from={slot.start} minutes={@length}/>
  if @overrun > 0 {
    <Stretch class="overrun" scale={scale} from={slot.start + @length} minutes={@overrun}/>
  }
}

view Stretch(scale: Scale, from: Int, minutes: Int, ...span) {
  <span style.left="{scale.position(from)}%" style.width="{scale.width(minutes)}%" ...></span>
}

// The lines that cross the rows: the hours, the fixed moments and the selected item's links. Its
// units are a minute across and a row down.
view Guides(slots: [Slot], scale: Scale, selected: ItemId?) {
  <div class="line guides" aria-hidden="true">
    <svg
      class="track"
      viewBox="{scale.from} 0 {scale.to - scale.from} {slots.size}"
      preserveAspectRatio="none"
    >
      for tick in scale.ticks() { <path class="hour" d="M{tick} 0V{slots.size}"/> }
      for slot in slots if slot.item.is_fixed() key slot.item.id {
        <path class="pin" class.missed={slot.missed_by() > 0} d="M{slot.start} 0V{slots.size}"/>
      }
      for i, (first, second) in links_of(slots, selected) key i {
        <path class="link" d="M{slots[first].end} {first}.5V{second}.5H{slots[second].start}"/>
      }
    </svg>
  </div>
}

// The links that the selected item has been given, each as the rows of its two ends.
fn links_of(slots: [Slot], selected: ItemId?) -> List<(Int, Int)> {
  chosen = slots.find_where(slot => selected == slot.item.id) else return []
  var links = List<(Int, Int)>()
  for other in 0..slots.size {
    if is_named_link(slots[other].item, slots[chosen].item) { links.push((other, chosen)) }
    if is_named_link(slots[chosen].item, slots[other].item) { links.push((chosen, other)) }
  }

  links
}
