import ./item { ItemId, task }
import ./sheet { Sheet }
import ./timing { Delay, DelayLength, morning }

// Returns the tasks that move and the moments that are hit, each as an id and a number of minutes.
fn try_delay(
  sheet: Sheet,
  item: ItemId,
  minutes: DelayLength,
) -> (List<(Int, Int)>, List<(Int, Int)>) {
  impact = Impact.of_trial(Timetable(sheet), Timetable(sheet, Delay { item, minutes }), item)
  (
    impact.moved.map(move => (Int(move.slot.item.id), move.minutes)),
    impact.hit.map(hit => (Int(hit.moment.item.id), hit.minutes)),
  )
}

expect try_delay(morning(), 3, 40) == ([], [])
expect try_delay(morning(), 3, 55) == ([(4, 15)], [])
expect try_delay(morning(), 3, 56) == ([(4, 16)], [(5, 1)])

test "a delay isn't blamed for a moment that something else already misses" {
  too_long = morning().with_item(task(2, 85, [1]))
  expect try_delay(too_long, 3, 65) == ([], [])
  expect try_delay(too_long, 3, 70) == ([(4, 5)], [(5, 15)])
}
