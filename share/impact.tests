import ./item { Item, moment, task }
import ./sheet { Sheet }
import ./timetable { ShortLength, Step, after_step }
import ./timing { Delay, DelayLength, morning, no_delay }

// Returns the tasks that move and the moments that are hit, each as an id and a number of minutes.
fn try_delay(
  sheet: Sheet,
  item: ItemId,
  minutes: DelayLength,
) -> (List<(Int, Int)>, List<(Int, Int)>) {
  impact = Impact.of_trial(Timetable(sheet), Timetable(sheet, Delay { item, minutes }), item)
  (
    impact.moved.map(move => (Int(move.slot.item.id), move.minutes)),
    impact.hit.map(hit => (Int(hit.moment.item.id), hit.minutes)),
  )
}

expect try_delay(morning(), 3, 40) == ([], [])
expect try_delay(morning(), 3, 55) == ([(4, 15)], [])
expect try_delay(morning(), 3, 56) == ([(4, 16)], [(5, 1)])

test "a delay answers for just its own lateness, where something else already misses the moment" {
  too_long = morning().with_item(task(2, 85, [1]))
  expect try_delay(too_long, 3, 55) == ([], [])
  expect try_delay(too_long, 3, 56) == ([], [(5, 1)])
  expect try_delay(too_long, 3, 65) == ([], [(5, 10)])
  expect try_delay(too_long, 3, 70) == ([(4, 5)], [(5, 15)])
}

test "a moment's form names it in order of time among those that it's too late for" {
  sheet = morning()
    .with_item(moment(7, "11:10", waits_for: [6]))
    .with_item(moment(8, "10:00", waits_for: [6]))
  (before, after) = (Timetable(sheet), Timetable(sheet.with_item(moment(5, "10:30", 30, [4]))))
  expect named_in(Impact.of_preview(before, after, 5)).map(named => (named.moment, named.minutes))
    == [(8, 75), (5, 15), (7, 5)]
  expect named_in(Impact.of_save(before, after, 5)).map(named => named.moment) == [5]
}

test "a chain of delays stops at a done task" {
  expect try_delay(morning().with_report(4, :done(650)), 2, 300) == ([], [])
}

test "a task that's done, or no longer is, isn't listed as moved" {
  (planned, done) = (Timetable(morning()), Timetable(morning().with_report(2, :done(620))))
  expect pushed_in(Impact.of_save(planned, done, 2)).map(it => (it.task.id, it.minutes))
    == [(4, 20)]
  expect pushed_in(Impact.of_save(done, planned, 2)).map(it => (it.task.id, it.minutes))
    == [(4, -20)]
  expect named_in(Impact.of_save(planned, done, 2)).map(it => (it.moment, it.minutes)) == [(5, 5)]
}

// The rest of this file compares the code with a slow model, which walks every chain of tasks.

fn model_waits(second: Item, first: Item) -> Bool {
  match (first.plan, second.plan) {
    (_, :task(work)) => work.follows.has(first.id)
    (:moment(other), :moment(fixed)) =>
      fixed.waits_for.has(first.id) or (fixed.ends_day and other.at < fixed.at)
    (:task(work), :moment(fixed)) =>
      fixed.waits_for.has(first.id) or fixed.ends_day or work.due_by == second.id
  }
}

fn model_start(sheet: Sheet, item: Item, delay: Delay) -> Int {
  if item.plan is :moment(fixed) { return fixed.at.ms_since_midnight() / 60_000 }
  followed = sheet.items.filter(other => model_waits(item, other))
  followed.map(other => model_end(sheet, other, delay)).max() else never
}

fn model_end(sheet: Sheet, item: Item, delay: Delay) -> Int {
  if item.report is some(:done(end)) { return end }
  overrun = if item.id == delay.item { delay.minutes } else { 0 }
  model_start(sheet, item, delay) + model_length(item) + overrun
}

fn model_length(item: Item) -> Int {
  item.minutes() + (if item.report is some(:late(minutes)) { minutes } else { 0 })
}

// The length of each chain of tasks that leads from `first` to `last`.
fn model_chains(sheet: Sheet, first: Item, last: Item) -> List<Int> {
  var lengths: List<Int> = if model_waits(last, first) { [0] } else { [] }
  for next in sheet.items {
    if next.is_fixed() or next.is_done() or not model_waits(next, first) { continue }
    for rest in model_chains(sheet, next, last) { lengths.push(model_length(next) + rest) }
  }

  lengths
}

// How much too late `item` is for the moment, or 0 if it isn't.
fn model_lateness(sheet: Sheet, item: Item, fixed: Item, delay: Delay) -> Int {
  longest = model_chains(sheet, item, fixed).max() else return 0
  max(0, model_end(sheet, item, delay) + longest - model_start(sheet, fixed, delay))
}

fn model_missed_by(sheet: Sheet, fixed: Item, delay: Delay) -> Int {
  sheet.items.map(item => model_lateness(sheet, item, fixed, delay)).max() else never
}

// The figure that the form of item `id` gives for a moment, or 0 if it doesn't name it.
fn model_figure(sheet: Sheet, id: ItemId, moment_id: ItemId) -> Int {
  (some(item), some(fixed)) = (sheet.get(id), sheet.get(moment_id)) else return 0
  if id == moment_id { return model_missed_by(sheet, fixed, no_delay) }
  model_lateness(sheet, item, fixed, no_delay)
}

data Named { moment: ItemId, minutes: Int, missed_by: Int, by_other_work: Int? }

// The moments that have a figure, in order of time.
fn model_named(sheet: Sheet, delay: Delay, figure: fn(Item) -> Int) -> List<Named> {
  sheet.items
    .filter(item => item.is_fixed() and figure(item) > 0)
    .sorted_by(fixed => (model_start(sheet, fixed, delay), fixed.id))
    .map(fixed => Named {
      moment: fixed.id,
      minutes: figure(fixed),
      missed_by: model_missed_by(sheet, fixed, delay),
      by_other_work: sheet.items
        .map(other => model_lateness(sheet, other, fixed, delay))
        .filter(minutes => minutes > figure(fixed))
        .max(),
    })
}

fn named_in(impact: Impact) -> List<Named> {
  impact.hit.map(hit => Named {
    moment: hit.moment.item.id,
    minutes: hit.minutes,
    missed_by: hit.moment.missed_by(),
    by_other_work: hit.by_other_work(),
  })
}

data Pushed { task: Item, start: Int, minutes: Int }

// The tasks that start at another time on `changed`, with its delay, than on `sheet`.
fn model_pushed(sheet: Sheet, changed: Sheet, delay: Delay) -> List<Pushed> {
  var pushed = List<Pushed>()
  for item in changed.items {
    was = sheet.get(item.id) else continue
    if was.is_done() or item.is_done() { continue }
    start = model_start(changed, item, delay)
    minutes = start - model_start(sheet, was, no_delay)
    if item.plan is :task(_) and minutes != 0 { pushed.push(Pushed { task: item, start, minutes }) }
  }

  pushed.sorted_by(it => (it.start, it.task.id))
}

fn pushed_in(impact: Impact) -> List<Pushed> {
  impact.moved.map(move => Pushed {
    task: move.slot.item,
    start: move.slot.start,
    minutes: move.minutes,
  })
}

// Task 2 is too late for moments 5 and 8, and task 3 is in time for both.
fn late_morning() -> Sheet {
  morning()
    .with_item(task(2, 85, [1]))
    .with_item(task(7, 70, [4]))
    .with_item(moment(8, "12:00", ends_day: true))
}

test "on any sheet, a trial names just the work that it pushes and the moments that it hits" (
  steps: List<Step>,
  minutes: ShortLength,
) {
  var sheet = late_morning()
  for step in steps {
    sheet = after_step(sheet, step) catch _ { continue }
  }

  for item in sheet.items {
    delay = Delay { item: item.id, minutes }
    trial = Impact.of_trial(Timetable(sheet), Timetable(sheet, delay), item.id)
    expect pushed_in(trial) == model_pushed(sheet, sheet, delay)
    expect named_in(trial)
      == model_named(sheet, delay, fixed => model_lateness(sheet, item, fixed, delay))
  }
}

test "any edit or report lists what it moves and is too late for, and its save just what's worse" (
  steps: List<Step>,
) {
  var sheet = late_morning()
  for step in steps {
    changed = after_step(sheet, step) catch _ { continue }
    id = step.target()

    // The server refuses to turn a task into a fixed moment, or the other way round.
    if sheet.get(id) is some(was) and changed.get(id)?.is_fixed() == not was.is_fixed() { continue }

    (before, after) = (Timetable(sheet), Timetable(changed))
    (preview, saved) = (Impact.of_preview(before, after, id), Impact.of_save(before, after, id))
    pushed = model_pushed(sheet, changed, no_delay)
    expect pushed_in(preview) == pushed and pushed_in(saved) == pushed

    previewed = model_named(changed, no_delay, fixed => model_figure(changed, id, fixed.id))
    expect named_in(preview) == previewed
    expect named_in(saved)
      == previewed.filter(named => named.minutes > model_figure(sheet, id, named.moment))
    sheet = changed
  }
}
