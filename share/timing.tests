import ./item { moment, task }
import ./sheet { sheet_of }

// Tasks 2 and 3 run side by side from 09:00, and 4 needs both. The ceremony at 11:00 waits for 4,
// and 6 follows the ceremony.
pub fn morning() -> Sheet {
  sheet_of([
    moment(1, "09:00"),
    task(2, 60, [1]),
    task(3, 20, [1]),
    task(4, 45, [2, 3]),
    moment(5, "11:00", minutes: 30, waits_for: [4]),
    task(6, 15, [5]),
  ])
}

expect end_times(Sheet {}, no_delay).is_empty()
expect end_times(morning(), no_delay) == [540, 600, 560, 645, 690, 705]

test "a delay pushes nothing until its task is the last to end" {
  expect end_times(morning(), Delay { item: 3, minutes: 40 }) == [540, 600, 600, 645, 690, 705]
  expect end_times(morning(), Delay { item: 3, minutes: 41 }) == [540, 600, 601, 646, 690, 705]
}

test "a fixed moment that's missed stays put, and so does what follows it" {
  expect end_times(morning(), Delay { item: 2, minutes: 300 }) == [540, 900, 560, 945, 690, 705]
}

test "a fixed moment that runs over pushes what follows it" {
  expect end_times(morning(), Delay { item: 5, minutes: 10 }) == [540, 600, 560, 645, 700, 715]
}

test "a trial adds to what's reported late" {
  late = morning().with_report(2, :late(5))
  expect end_times(late, no_delay) == [540, 605, 560, 650, 690, 705]
  expect end_times(late, Delay { item: 2, minutes: 3 }) == [540, 608, 560, 653, 690, 705]
}

test "a done task ends when it's reported to, whatever is tried on it or before it" {
  done = morning().with_report(4, :done(550))
  expect end_times(done, Delay { item: 4, minutes: 30 }) == [540, 600, 560, 550, 690, 705]
  expect end_times(done, Delay { item: 2, minutes: 30 }) == [540, 630, 560, 550, 690, 705]
}

test "what follows a done item may start earlier" {
  expect end_times(morning().with_report(2, :done(570)), no_delay) == [540, 570, 560, 615, 690, 705]
  expect end_times(morning().with_report(5, :done(660)), no_delay) == [540, 600, 560, 645, 660, 675]
}
