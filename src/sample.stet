// A made-up wedding, so that a new planner can see a whole day before they enter their own. Its
// suppliers' seats are empty, so they can change everything in it.
import time
import server/backend { Tx, User }
import ../share/item { FixedMoment, Item, Task }
import ../share/sheet { Sheet }
import ../share/wedding { Details, Seat, SeatId, planner_seat }
import ./state { State, Wedding }
import ./weddings

export mutation load(user: User, edit db: State, edit tx: Tx) -> Text {
  date = time.date(tx.now).plus_days(60) else panic("that isn't the end of the calendar")
  details = Details { couple: "Amara & Tom (sample)", date, venue: "Larkfield Barn" }
  weddings.insert(
    edit db,
    edit tx,
    user,
    Wedding { details, seats, next_seat: seats.size },
    sheet(),
  )
}

const caterer: SeatId = 1
const photographer: SeatId = 2
const band: SeatId = 3
const florist: SeatId = 4

const seats: List<Seat> = [
  Seat { id: planner_seat, name: "Planner" },
  Seat { id: caterer, name: "Caterer" },
  Seat { id: photographer, name: "Photographer" },
  Seat { id: band, name: "Band" },
  Seat { id: florist, name: "Florist" },
]

fn sheet() -> Sheet {
  var built = Sheet {}
  for item in moments() + morning() + afternoon() + evening() {
    built = built.with_item(item) catch _ { panic("each item links only to earlier ones") }
  }

  built
}

fn moments() -> List<Item> {
  [
    fixed(1, FixedMoment { title: "Barn opens", at: time_at(10, 30) }),
    fixed(2, FixedMoment { title: "Ceremony", at: time_at(14, 0), minutes: 40, place: "Orchard" }),
    fixed(3, FixedMoment { title: "First dance", at: time_at(20, 0), minutes: 10, place: "Barn" }),
    fixed(4, FixedMoment {
      title: "Hall closes",
      at: time_at(0, 0),
      is_next_day: true,
      ends_day: true,
    }),
  ]
}

fn morning() -> List<Item> {
  [
    task(5, florist, Task {
      title: "Build the arch",
      minutes: 150,
      follows: [1],
      due_by: 2,
      place: "Orchard",
    }),
    task(6, caterer, Task { title: "Lay the tables", minutes: 100, follows: [1], place: "Barn" }),
    task(7, florist, Task { title: "Table flowers", minutes: 30, follows: [5, 6], place: "Barn" }),
    task(8, photographer, Task { title: "Room photos", minutes: 20, follows: [7], due_by: 2 }),
  ]
}

fn afternoon() -> List<Item> {
  notes = "96 guests, of whom 7 are vegan. Table 4 has a nut allergy."
  [
    task(9, caterer, Task {
      title: "Drinks and canapés",
      minutes: 75,
      follows: [2],
      place: "Lawn",
    }),
    task(10, photographer, Task {
      title: "Family photos",
      minutes: 45,
      follows: [2],
      place: "Orchard",
    }),
    task(11, photographer, Task { title: "Couple portraits", minutes: 40, follows: [10] }),
    task(12, planner_seat, Task { title: "Seat the guests", minutes: 15, follows: [9, 11] }),
    task(13, caterer, Task { title: "Dinner", minutes: 105, follows: [12], place: "Barn", notes }),
    task(14, planner_seat, Task { title: "Speeches", minutes: 35, follows: [13] }),
  ]
}

fn evening() -> List<Item> {
  [
    task(15, caterer, Task { title: "Clear the floor", minutes: 25, follows: [14], place: "Barn" }),
    task(16, band, Task { title: "Sound check", minutes: 35, follows: [15], due_by: 3 }),
    task(17, band, Task { title: "Live set", minutes: 150, follows: [3], place: "Barn" }),
    task(18, caterer, Task { title: "Evening food", minutes: 90, follows: [3], place: "Lawn" }),
    task(19, band, Task { title: "Pack down", minutes: 45, follows: [17] }),
  ]
}

fn fixed(id: Size, plan: FixedMoment) -> Item {
  Item { id, owner: planner_seat, plan: :moment(plan) }
}

fn task(id: Size, owner: SeatId, plan: Task) -> Item { Item { id, owner, plan: :task(plan) } }

fn time_at(hour: Int, minute: Int) -> time.TimeOfDay {
  time.TimeOfDay.of(hour, minute, 0) else panic("not a time of day")
}
