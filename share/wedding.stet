// What the page and the server both know about a wedding and its team.
import time

// A form shows the message that follows each `where`.
pub type Couple = Text
  where not it.is_blank() and it.char_count() <= 80, "Enter their names, in up to 80 characters."

pub type Place = Text where it.char_count() <= 80, "Keep the place to 80 characters."

pub data Details { couple: Couple, date: time.Date, venue: Place }

// A team has a seat for the planner, and one for each supplier. Tasks belong to a seat and not to
// a person, so that someone who stands in for a supplier takes over their tasks.
pub type SeatId = Size

pub const planner_seat: SeatId = 0
pub const max_seats = 30

pub type SeatName = Text
  where not it.is_blank() and it.char_count() <= 40, "Say what they do, in up to 40 characters."

pub data Seat { key id: SeatId, name: SeatName }
