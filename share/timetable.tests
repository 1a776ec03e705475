import ./item { moment, task }
import ./timing { morning }

// An item's spare minutes, and the fixed moment that limits them.
fn spare_of(day: Timetable, id: ItemId) -> (Int, Int)? {
  slot = day.get(id) else panic("no such item")
  (try slot.spare(), (try slot.deadline).moment)
}

test "a task's spare minutes include the time that it would only spend waiting" {
  day = Timetable(morning())
  expect spare_of(day, 3) == (55, 5)
  expect spare_of(day, each(1, 2, 4)) == (15, 5)
  expect spare_of(day, 5) is none and spare_of(day, 6) is none
  expect day.missed().is_empty()
}

test "the tightest fixed moment decides, even if it isn't the first" {
  sheet = morning().with_item(task(7, 175, [2])).with_item(moment(8, "13:00", ends_day: true))
  day = Timetable(sheet)
  expect spare_of(day, 2) == (5, 8)
  expect spare_of(day, 3) == (55, 5)
  expect spare_of(day, 6) == (75, 8)
}

test "a plan that doesn't fit has negative spare minutes" {
  day = Timetable(morning().with_item(task(2, 85, [1])))
  expect spare_of(day, 2) == (-10, 5)
  expect day.missed().map(slot => (slot.item.id, slot.missed_by())) == [(5, 10)]
}

test "a done task has no spare minutes, sets no deadline, and is ordered by its end" {
  day = Timetable(morning().with_report(4, :done(530)))
  expect spare_of(day, each(1, 2, 3, 4)) is none
  expect day.slots.map(slot => slot.item.id) == [4, 1, 2, 3, 5, 6]
  expect day.missed().is_empty()
}

test "a done task can still miss a moment, even one that's done" {
  day = Timetable(morning().with_report(4, :done(670)).with_report(5, each(none, some(:done(700)))))
  expect day.missed().map(slot => (slot.item.id, slot.missed_by())) == [(5, 10)]
}

pub type SmallId = Int where 1 <= it <= 9
pub type ShortLength = Int where 1 <= it <= 90

pub type Step =
  | put_task(id: SmallId, minutes: ShortLength, first: SmallId, second: SmallId, due_by: SmallId?)
  | put_moment(
    id: SmallId,
    hour: SmallId,
    minutes: ShortLength,
    waits_for: SmallId?,
    ends_day: Bool,
  )
  | remove(id: SmallId)
  | report_late(id: SmallId, minutes: ShortLength)
  | report_done(id: SmallId, hour: SmallId, minutes: ShortLength)
  | take_back(id: SmallId)

pub fn Step.target(self) -> ItemId {
  match self {
    :put_task(id, ..) | :put_moment(id, ..) | :remove(id) => id
    :report_late(id, _) | :report_done(id, ..) | :take_back(id) => id
  }
}

pub fn after_step(sheet: Sheet, step: Step) -> Sheet {
  match step {
    :put_task(id, minutes, first, second, due_by) =>
      edited(sheet, task(id, minutes, [first, second], due_by))
    :put_moment(id, hour, minutes, waits_for, ends_day) => {
      waits: List<ItemId> = if waits_for is some(other) { [other] } else { [] }
      edited(sheet, moment(id, "1{hour}:00", minutes, waits, ends_day))
    }
    :remove(id) => sheet.without(id, _ => true)
    :report_late(id, minutes) => sheet.with_report(id, :late(minutes))
    :report_done(id, hour, minutes) => sheet.with_report(id, :done((7 + hour) * 60 + minutes))
    :take_back(id) => sheet.with_report(id, none)
  }
}

fn edited(sheet: Sheet, item: Item) -> Sheet {
  sheet.with_item(Item { ..item, report: sheet.get(item.id)?.report })
}

// A slow model of the start rule, which needs no order. It wouldn't end if there were a loop.
fn model_start(sheet: Sheet, id: ItemId) -> Int {
  match (sheet.get(id) else panic("a broken link")).plan {
    :moment(fixed) => fixed.at.ms_since_midnight() / 60_000
    :task(work) => work.follows.map(other => model_end(sheet, other)).max() else never
  }
}

fn model_end(sheet: Sheet, id: ItemId) -> Int {
  item = sheet.get(id) else panic("a broken link")
  match item.report {
    none => model_start(sheet, id) + item.minutes()
    some(:late(minutes)) => model_start(sheet, id) + item.minutes() + minutes
    some(:done(end)) => end
  }
}

test "after any edits and reports, the times match a model and the spare minutes are exact" (
  steps: List<Step>,
) {
  var sheet = morning()
  for step in steps {
    sheet = after_step(sheet, step) catch _ { continue }
  }

  day = Timetable(sheet)
  for slot in day.slots {
    id = slot.item.id
    expect slot.start == if slot.item.is_done_task() { slot.end } else { model_start(sheet, id) }
    expect slot.end == model_end(sheet, id)

    (spare, limit) = spare_of(day, id) else continue
    minutes = timing.DelayLength.of(spare) else continue
    expect Timetable(sheet, Delay { item: id, minutes }).missed().size == day.missed().size
    too_late = Timetable(sheet, Delay { item: id, minutes: minutes + 1 })
    expect too_late.missed().any(missed => missed.item.id == limit)
  }
}

test "with every report taken back, the day is as if none had been made" (steps: List<Step>) {
  var reported = morning(), unreported = morning()
  for step in steps {
    reported = after_step(reported, step) catch _ { continue }
    if step is :put_task(..) | :put_moment(..) | :remove(_) {
      unreported = after_step(unreported, step)
    }
  }

  expect reported.without_reports() == unreported
  for id in 1..=9 { reported = reported.with_report(id, none) }
  expect Timetable(reported) == Timetable(unreported)
}

// Whether a chain of tasks leads from `first` to `last`.
fn model_waits_for(sheet: Sheet, last: ItemId, first: ItemId) -> Bool {
  work = sheet.get(last)?.task() else return false
  work.follows.any(id => id == first or model_waits_for(sheet, id, first))
}

test "on any sheet, a removal starts nothing later, and the rest wait for just what they did" (
  steps: List<Step>,
) {
  var sheet = morning()
  for step in steps {
    sheet = after_step(sheet, step) catch _ { continue }
  }

  for removed in sheet.items {
    changed = sheet.without(removed.id, _ => true) catch _ { continue }
    expect changed.items.size == sheet.items.size - 1
    for item in changed.items {
      expect model_start(changed, item.id) <= model_start(sheet, item.id)
      for other in changed.items {
        expect model_waits_for(changed, item.id, other.id)
          == model_waits_for(sheet, item.id, other.id)
      }
    }
  }
}
