import ./item { moment, task }
import ./timing { morning }

// An item's spare minutes, and the fixed moment that limits them.
fn spare_of(day: Timetable, id: ItemId) -> (Int, Int)? {
  slot = day.get(id) else panic("no such item")
  (try slot.spare(), (try slot.deadline).moment)
}

test "a task's spare minutes include the time that it would only spend waiting" {
  day = Timetable(morning())
  expect spare_of(day, 3) == (55, 5)
  expect spare_of(day, each(1, 2, 4)) == (15, 5)
  expect spare_of(day, 5) is none and spare_of(day, 6) is none
  expect day.missed().is_empty()
}

test "the tightest fixed moment decides, even if it isn't the first" {
  sheet = morning().with_item(task(7, 175, [2])).with_item(moment(8, "13:00", ends_day: true))
  day = Timetable(sheet)
  expect spare_of(day, 2) == (5, 8)
  expect spare_of(day, 3) == (55, 5)
  expect spare_of(day, 6) == (75, 8)
}

test "a plan that doesn't fit has negative spare minutes" {
  day = Timetable(morning().with_item(task(2, 85, [1])))
  expect spare_of(day, 2) == (-10, 5)
  expect day.missed().map(slot => (slot.item.id, slot.missed_by())) == [(5, 10)]
}

pub type SmallId = Int where 1 <= it <= 9
pub type ShortLength = Int where 1 <= it <= 90

pub type Step =
  | put_task(id: SmallId, minutes: ShortLength, first: SmallId, second: SmallId, due_by: SmallId?)
  | put_moment(
    id: SmallId,
    hour: SmallId,
    minutes: ShortLength,
    waits_for: SmallId?,
    ends_day: Bool,
  )
  | remove(id: SmallId)

pub fn after_step(sheet: Sheet, step: Step) -> Sheet {
  match step {
    :put_task(id, minutes, first, second, due_by) =>
      sheet.with_item(task(id, minutes, [first, second], due_by))
    :put_moment(id, hour, minutes, waits_for, ends_day) => {
      waits: List<ItemId> = if waits_for is some(other) { [other] } else { [] }
      sheet.with_item(moment(id, "1{hour}:00", minutes, waits, ends_day))
    }
    :remove(id) => sheet.without(id)
  }
}

// A slow model of the start rule, which needs no order. It wouldn't end if there were a loop.
fn model_start(sheet: Sheet, id: ItemId) -> Int {
  match (sheet.get(id) else panic("a broken link")).plan {
    :moment(fixed) => fixed.at.ms_since_midnight() / 60_000
    :task(work) => work.follows
        .map(other => model_start(sheet, other) + (sheet.get(other) else never).minutes())
        .max()
      else never
  }
}

test "after any edits, the starts match a model and the spare minutes are exact" (
  steps: List<Step>,
) {
  var sheet = morning()
  for step in steps {
    sheet = after_step(sheet, step) catch _ { continue }
  }

  day = Timetable(sheet)
  for slot in day.slots {
    id = slot.item.id
    expect slot.start == model_start(sheet, id)

    (spare, limit) = spare_of(day, id) else continue
    minutes = timing.DelayLength.of(spare) else continue
    expect Timetable(sheet, Delay { item: id, minutes }).missed().size == day.missed().size
    too_late = Timetable(sheet, Delay { item: id, minutes: minutes + 1 })
    expect too_late.missed().any(missed => missed.item.id == limit)
  }
}
