import ../share/timetable { Timetable }

test "the sample day fits, with 10 minutes to spare at its tightest" {
  day = Timetable(sheet())
  expect day.slots.size == 19 and day.missed().is_empty()
  expect day.slots.filter_map(slot => slot.spare()).min() == 10
}
