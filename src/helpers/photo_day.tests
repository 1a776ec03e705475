// A wedding with a chain of one supplier's tasks, for the scenes about removals.
import ../../share/item { FixedMoment, ItemId, parse_time }
import ../items
import ../team { Crew, caterer, crew, photographer }
import ./item_calls { new_task }

// Worked out by hand, the day is:
//   14:00–14:45  Ceremony
//   14:45–15:45  Drinks (Cal)
//   14:45–15:30  Family photos (Flo)
//   15:30–15:50  Group shot (Flo)
//   15:50–16:30  Portraits (Flo)      30 minutes to spare before sunset
//   17:00        Sunset
//   00:30        Hall closes
pub fn photo_day() -> Crew {
  everyone = crew()
  Crew { id, pia, cal, flo } = everyone
  for moment in [
    FixedMoment { title: "Ceremony", at: parse_time("14:00"), minutes: 45 },
    FixedMoment { title: "Sunset", at: parse_time("17:00") },
    FixedMoment {
      title: "Hall closes",
      at: parse_time("00:30"),
      is_next_day: true,
      ends_day: true,
    },
  ] {
    _ = pia.send(Server.items.add_moment(id, moment))
  }

  _ = cal.send(Server.items.add_task(id, caterer, new_task("Drinks", 60, [ceremony])))
  for task in [
    new_task("Family photos", 45, [ceremony]),
    new_task("Group shot", 20, [family_photos]),
    new_task("Portraits", 40, [group_shot], due_by: sunset),
  ] {
    _ = flo.send(Server.items.add_task(id, photographer, task))
  }

  everyone
}

// Its ids.
pub const ceremony: ItemId = 1
pub const sunset: ItemId = 2
pub const drinks: ItemId = 4
pub const family_photos: ItemId = 5
pub const group_shot: ItemId = 6
pub const portraits: ItemId = 7
