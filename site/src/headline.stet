// The line that says whether the plan keeps its fixed moments, or that a delay is being tried.
import icons { Icon }
import ../../share/direction { quoted }
import ../../share/timetable { Timetable }
import ../../share/timing { Delay }
import ./wording { duration }

pub view Headline(planned: Timetable, delay: Delay) {
  live missed =
    planned.missed().map(slot => "{quoted(slot.item.title())} by {duration(slot.missed_by())}")

  if delay.minutes > 0 {
    <p class="headline alert primary">
      <Icon name={icons.flask_conical}/>
      "Trying {quoted(planned.title_of(delay.item))} {duration(delay.minutes)} late. The plan hasn't changed."
    </p>
  } else if @missed.is_empty() {
    <p class="headline alert success">
      <Icon name={icons.check}/>"The plan keeps every fixed moment."
    </p>
  } else {
    <p class="headline alert danger">
      <Icon name={icons.triangle_alert}/>"The plan misses {@missed.join(", and ")}."
    </p>
  }
}
