// Trying a delay. It's worked out in the page, and nothing is sent to the server.
import ../../share/day_time { minutes_per_day }
import ../../share/impact { Impact }
import ../../share/timetable { Slot }
import ../../share/timing { DelayLength }
import ../../src/weddings { Day }
import ./delay_field { DelayField }
import ./impact_report { ImpactReport }
import ./wording { duration }

const usual_delays: List<DelayLength> = [10, 20, 30, 60]

pub view DelayTrial(day: Day, slot: Slot, impact: Impact, edit minutes: DelayLength) {
  var most_tried = @minutes

  // The slider goes far enough to miss something, if a day's delay would, and stretches to any
  // delay that's tried. It doesn't shrink back, which would move its end away from under a drag.
  live longest =
    ((slot.spare() else 0) + 60).clamp(max(120, max(@minutes, @most_tried)), minutes_per_day)

  task remember_the_most {
    restart on @minutes

    @most_tried = max(@most_tried, @minutes)
  }

  <section class="trial" aria-label="Try a delay">
    <h3>"Try a delay" <output>{duration(@minutes)}</output></h3>
    <div class="delay">
      <input type="range" aria-label="Minutes late" min="0" max={@longest} value={edit @minutes}/>
      <DelayField minutes={edit @minutes}/>
    </div>
    <div class="segmented">
      <button aria-pressed={@minutes == 0} on.click={@minutes = 0}>"None"</button>
      for choice in usual_delays {
        <button aria-pressed={@minutes == choice} on.click={@minutes = choice}>"+{choice}"</button>
      }
    </div>
    <div role="status">
      if @minutes > 0 { <ImpactReport day={day} impact={impact}/> }
    </div>
  </section>
}
