// How spans of time and spare minutes are put into words.
import ../../share/day_time { clock }
import ../../share/item { Report }
import ../../share/timetable { Slot, Timetable }

pub fn span(slot: Slot) -> Text {
  if slot.item.is_done_task() { return "Done {clock(slot.end)}" }
  if slot.end == slot.start { clock(slot.start) } else { "{clock(slot.start)}–{clock(slot.end)}" }
}

// The item's times in `original`, the day with no reports, unless it still shows just those.
pub fn planned_span(slot: Slot, original: Timetable) -> Text? {
  was = original.get(slot.item.id) else panic("reports add no items")
  is_as_planned = slot.end == was.end and (slot.start == was.start or slot.item.is_done_task())
  if is_as_planned { none } else { span(was) }
}

pub fn mark(report: Report) -> Text {
  match report {
    :late(minutes) => "{duration(minutes)} late"
    :done(end) => "Done {clock(end)}"
  }
}

pub fn duration(minutes: Int) -> Text {
  if minutes < 60 { return "{minutes} min" }
  if minutes % 60 == 0 { "{minutes / 60} h" } else { "{minutes / 60} h {minutes % 60} min" }
}

pub fn shift(minutes: Int) -> Text {
  if minutes < 0 { "{duration(-minutes)} earlier" } else { "{duration(minutes)} later" }
}

// A task with fewer spare minutes than this is shown as tight.
const comfortable_minutes = 15

// `tone` is one of the look's classes.
pub data Verdict { text: Text, tone: Literal }

// For a task, this is its spare minutes. For a fixed moment, it's whether the work is done in time.
pub fn verdict(slot: Slot) -> Verdict {
  // A fixed moment's badge gives its figure whenever the work that it waits for ends too late.
  claim if slot.item.is_fixed() {
    if slot.ready is some(ready) and ready > slot.start {
      result.text == "Missed by {duration(slot.missed_by())}"
    } else {
      result.text == "On time"
    }
  }

  if slot.missed_by() > 0 {
    return Verdict { text: "Missed by {duration(slot.missed_by())}", tone: "danger" }
  }

  if slot.item.is_fixed() { return Verdict { text: "On time", tone: "success" } }
  if slot.item.is_done() { return Verdict { text: "Done", tone: "muted" } }

  spare = slot.spare() else return Verdict { text: "No deadline", tone: "muted" }
  if spare < 0 {
    return Verdict { text: "{duration(-spare)} over", tone: "danger" }
  }

  Verdict {
    text: "{duration(spare)} spare",
    tone: if spare < comfortable_minutes { "warning" } else { "muted" },
  }
}

expect [0, 59, 60, 125].map(duration) == ["0 min", "59 min", "1 h", "2 h 5 min"]
