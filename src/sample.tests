import ../share/item { ItemId }
import ../share/timetable { Timetable }

// Some ids in the sample wedding, and the one that its next item gets.
pub const first_dance: ItemId = 3
pub const family_photos: ItemId = 10
pub const couple_portraits: ItemId = 11
pub const live_set: ItemId = 17
pub const first_added: ItemId = 20

test "the sample day fits, with 10 minutes to spare at its tightest" {
  day = Timetable(sheet())
  expect day.slots.size == 19 and day.missed().is_empty()
  expect day.slots.filter_map(slot => slot.spare()).min() == 10
}
