// The wedding that most scenes start from.
import ../../share/item { FixedMoment, ItemId, parse_time }
import ../items
import ../team { Crew, caterer, crew, photographer }
import ./item_calls { new_task }

// Worked out by hand, the day is:
//   11:00        Venue opens
//   11:00–13:00  Lay tables (Cal)     20 minutes to spare before the ceremony
//   11:00–11:30  Set up lights (Flo)  110 minutes
//   13:00–13:40  Room photos (Flo)    20 minutes
//   14:00–14:45  Ceremony
//   14:45–17:45  Dinner (Cal)         405 minutes before the hall closes
//   00:30        Hall closes
pub fn planned_day() -> Crew {
  everyone = crew()
  Crew { id, pia, cal, flo } = everyone
  for moment in [
    FixedMoment { title: "Venue opens", at: parse_time("11:00") },
    FixedMoment { title: "Ceremony", at: parse_time("14:00"), minutes: 45 },
    FixedMoment {
      title: "Hall closes",
      at: parse_time("00:30"),
      is_next_day: true,
      ends_day: true,
    },
  ] {
    _ = pia.send(Server.items.add_moment(id, moment))
  }

  _ = cal.send(Server.items.add_task(id, caterer, new_task("Lay tables", 120, [opening])))
  _ = flo.send(Server.items.add_task(id, photographer, new_task("Set up lights", 30, [opening])))
  photos = new_task("Room photos", 40, [tables, lights], due_by: ceremony)
  _ = flo.send(Server.items.add_task(id, photographer, photos))
  _ = cal.send(Server.items.add_task(id, caterer, new_task("Dinner", 180, [ceremony])))
  everyone
}

// Its ids, and the one that its next item gets.
pub const opening: ItemId = 1
pub const ceremony: ItemId = 2
pub const closing: ItemId = 3
pub const tables: ItemId = 4
pub const lights: ItemId = 5
pub const room_photos: ItemId = 6
pub const dinner: ItemId = 7
pub const first_added: ItemId = 8
