// The moments that a trial or a change hits, and the work that it moves.
import icons { Icon }
import ../../share/day_time { clock }
import ../../share/direction { quoted }
import ../../share/impact { Hit, Impact }
import ../../src/weddings { Day }
import ./labels { SlotLine }
import ./wording { duration, shift }

pub view ImpactReport(day: Day, impact: Impact) {
  <div class="impact">
    for hit in impact.hit key hit.moment.item.id {
      <p class="alert danger"><Icon name={icons.triangle_alert}/>{warning(hit)}</p>
    }
    if impact.hit.is_empty() {
      <p class="alert success">
        <Icon name={icons.check}/>
        if impact.moved.is_empty() { "No other work moves." } else { "This hits no fixed moment." }
      </p>
    }
    for move in impact.moved key move.slot.item.id {
      <SlotLine day={day} slot={move.slot}>
        {clock(move.slot.start)} <small>{shift(move.minutes)}</small>
      </SlotLine>
    }
  </div>
}

fn warning(hit: Hit) -> Text {
  moment: Text = "{quoted(hit.moment.item.title())} at {clock(hit.moment.start)}"
  other = hit.by_other_work() else return "{moment} is missed by {duration(hit.minutes)}."
  "This is {duration(hit.minutes)} too late for {moment}, which other work misses by {duration(other)}."
}
