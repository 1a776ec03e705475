// Who has changed what, and whose work that moved.
import avatar { Avatar }
import icons { Icon }
import widgets/relative_time { RelativeTime }
import ../../share/change { Change, Miss, Shift, Verb }
import ../../share/day_time { clock }
import ../../share/direction { isolated, quoted }
import ../../share/item { Report }
import ../../share/wedding { SeatId }
import ../../src/history
import ../../src/weddings
import ./wedding_layout { WeddingHeader, WeddingLayout }
import ./wording { duration }

view HistoryScreen(wedding_id: Text) at "/weddings/{wedding_id}/changes" in WeddingLayout {
  live day = await Server.weddings.day(wedding_id)
  live changes = await Server.history.latest(wedding_id)

  <title>"Changes for {isolated(@day.details.couple)}"</title>
  <WeddingHeader day={@day}/>
  if @changes.is_empty() {
    <div class="card empty">
      <Icon name={icons.history}/>
      <h2>"No changes yet"</h2>
      <p>"When someone's change moves your tasks, you'll see it here."</p>
    </div>
  } else {
    <div class="card history">
      <h2>"Latest changes"</h2>
      <ul class="list">
        for change in @changes key "{change.at.ms()} {change.title}" {
          <Entry change={change} my_seat={@day.my_seat}/>
        }
      </ul>
    </div>
  }
}

view Entry(change: Change, my_seat: SeatId) {
  live words = words_around_title(change.verb)
  live mine = change.shifts.filter(shift => shift.owner == my_seat)
  live others = change.shifts.filter(shift => shift.owner != my_seat)

  <li>
    <Avatar name={change.author}/>
    <div>
      // The seat has a line and a shape of its own, which nothing in a name can give it.
      if change.seat is some(seat) {
        <span class="badge seat"><bdi>{seat}</bdi></span>
      }
      <p class="summary">
        "{isolated(change.author)} {@words.0} " <strong>{isolated(change.title)}</strong>{@words.1}
      </p>
      if not change.relinked.is_empty() {
        <p>"That relinked {change.relinked.map(title => quoted(title)).join(", ")}."</p>
      }
      for i, miss in change.misses key i { <p class="danger">{warning(miss)}</p> }
      for i, shift in @mine key i { <p class="primary">"Your {described(shift)}"</p> }
      if not @others.is_empty() {
        <details>
          <summary>"Moved {@others.size.with_noun("task", "tasks")} for others"</summary>
          for i, shift in @others key i { <p class="muted">{described(shift)}</p> }
        </details>
      }
    </div>
    <small class="muted"><RelativeTime at={change.at}/></small>
  </li>
}

fn words_around_title(verb: Verb) -> (Text, Text) {
  match verb {
    :added => ("added", "")
    :edited => ("edited", "")
    :removed => ("removed", "")
    :reported(report) => ("reported", " {reported_as(report)}")
    :took_back(report) => ("took back the report that", " was {reported_as(report)}")
  }
}

fn reported_as(report: Report) -> Text {
  match report {
    :late(minutes) => "{duration(minutes)} late"
    :done(end) => "done at {clock(end)}"
  }
}

fn warning(miss: Miss) -> Text {
  lateness = duration(miss.minutes)
  other = miss.by_other_work else return "That left {quoted(miss.title)} missed by {lateness}."
  "That was {lateness} too late for {quoted(miss.title)}, which other work missed by {duration(other)}."
}

fn described(shift: Shift) -> Text {
  "{quoted(shift.title)} moved {wording.shift(shift.minutes)}, to {clock(shift.start)}."
}
