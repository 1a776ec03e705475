// The wedding that src/sample.stet makes, for scenes that need a whole day.
import server/scenarios { TestClient }
import ../../share/item { ItemId }
import ../../share/wedding { SeatId }
import ../account { joined }
import ../sample

// Returns its planner and its id. Its suppliers' seats are empty.
pub fn sample_wedding() -> (TestClient, Text) {
  pia = joined("pia")
  id = pia.send(Server.sample.load())
  (pia, id)
}

// Its ids that scenes use, and the one that its next item gets.
pub const first_dance: ItemId = 3
pub const hall_closes: ItemId = 4
pub const arch: ItemId = 5
pub const tables: ItemId = 6
pub const room_photos: ItemId = 8
pub const family_photos: ItemId = 10
pub const couple_portraits: ItemId = 11
pub const dinner: ItemId = 13
pub const speeches: ItemId = 14
pub const clear_the_floor: ItemId = 15
pub const sound_check: ItemId = 16
pub const live_set: ItemId = 17
pub const evening_food: ItemId = 18
pub const pack_down: ItemId = 19
pub const first_added: ItemId = 20

pub const band: SeatId = 3
