// The two kinds of thing on a run sheet, tasks and fixed moments, and the links between them.
import time
import ./day_time { DayMinute, day_minute, minutes_per_day }
import ./wedding { Place, SeatId }

// An item's number within its wedding. It's never used again.
pub type ItemId = Size

pub const max_items = 200

pub type Title = Text
  where not it.is_blank() and it.char_count() <= 80, "Enter a name of up to 80 characters."

pub type Notes = Text where it.char_count() <= 500, "Keep the notes to 500 characters."

pub type TaskLength = Int where 1 <= it <= minutes_per_day, "Enter from 1 to 1,440 minutes."

pub type MomentLength = Int where 0 <= it <= minutes_per_day, "Enter from 0 to 1,440 minutes."

// `due_by` is a fixed moment that the task has to be over by.
pub data Task {
  title: Title,
  minutes: TaskLength,
  follows: List<ItemId>,
  due_by: ItemId? = none,
  place: Place = "",
  notes: Notes = "",
} where 1 <= follows.size <= max_items, "Choose at least one thing for it to start after."

// A moment that `ends_day`, as the hall's closing does, waits for every task, and for every fixed
// moment that starts before it.
pub data FixedMoment {
  title: Title,
  at: time.TimeOfDay,
  is_next_day: Bool = false,
  minutes: MomentLength = 0,
  waits_for: List<ItemId> = [],
  ends_day: Bool = false,
  place: Place = "",
  notes: Notes = "",
} where waits_for.size <= max_items, "That's too many things to wait for."

pub type Plan = task(Task) | moment(FixedMoment)

pub type Lateness = Int where 1 <= it <= minutes_per_day, "Enter whole minutes from 1 to 1,440."

// How an item is going on the day. It takes that much longer than planned, or it ended then.
pub type Report = late(Lateness) | done(DayMinute)

pub data Item { key id: ItemId, owner: SeatId, plan: Plan, report: Report? = none }

pub fn FixedMoment.start(self) -> Int {
  // The day, the hour and the minute that the planner gave can all be read back.
  claim result / 60 / 24 == (if @is_next_day { 1 } else { 0 })
  claim result / 60 % 24 == @at.hour and result % 60 == @at.minute

  day_minute(@at, @is_next_day)
}

pub fn Item.is_fixed(self) -> Bool { @plan is :moment(_) }

pub fn Item.is_done(self) -> Bool { @report is some(:done(_)) }

pub fn Item.is_done_task(self) -> Bool { @is_done() and not @is_fixed() }

// Whether it starts when what it follows has ended, and so passes their lateness on.
pub fn Item.can_be_pushed(self) -> Bool {
  claim result == (@plan is :task(_) and @report is not some(:done(_)))

  not @is_fixed() and not @is_done()
}

pub fn Item.task(self) -> Task? {
  if @plan is :task(task) { task } else { none }
}

pub fn Item.moment(self) -> FixedMoment? {
  if @plan is :moment(moment) { moment } else { none }
}

pub fn Item.title(self) -> Str {
  match @plan {
    :task(task) => task.title
    :moment(moment) => moment.title
  }
}

pub fn Item.minutes(self) -> MomentLength {
  match @plan {
    :task(task) => task.minutes
    :moment(moment) => moment.minutes
  }
}

// How long it takes while it isn't done: as planned, and as much longer as it's reported late.
pub fn Item.expected_minutes(self) -> Int {
  if @report is some(:late(lateness)) { @minutes() + lateness } else { @minutes() }
}

pub fn Item.place(self) -> Str {
  match @plan {
    :task(task) => task.place
    :moment(moment) => moment.place
  }
}

pub fn Item.notes(self) -> Str {
  match @plan {
    :task(task) => task.notes
    :moment(moment) => moment.notes
  }
}

// The ids that this item names as coming before it. A hand-made call may have repeated one.
pub fn Item.follows(self) -> [ItemId] {
  match @plan {
    :task(task) => task.follows[..]
    :moment(moment) => moment.waits_for[..]
  }
}

pub fn Item.due_by(self) -> ItemId? {
  if @plan is :task(task) { task.due_by } else { none }
}

// Whether the item's form has a link to `id`.
pub spec fn Item.names(self, id: ItemId) -> Bool {
  match @plan {
    :task(task) => task.follows.has(id) or task.due_by == id
    :moment(moment) => moment.waits_for.has(id)
  }
}

// Every id that this item links to.
pub fn Item.named_ids(self) -> List<ItemId> {
  claim every id: ItemId { result.has(id) == @names(id) }

  var ids: List<ItemId> = @follows()
  if @due_by() is some(id) { ids.push(id) }
  ids
}

// Whether there's a link that says `first` has to be over before `second` starts. A task's
// `due_by` only counts for a fixed moment, or a supplier could make another's task wait for theirs.
pub fn precedes(first: Item, second: Item) -> Bool {
  // A task waits for just what its own supplier has said that it follows.
  claim if second.plan is :task(waiting) { result == waiting.follows.has(first.id) }

  // A task has to be over by a fixed moment if its supplier says so, if the planner has the moment
  // wait for it, or if the moment ends the day, and not otherwise.
  claim if first.plan is :task(work) and second.plan is :moment(fixed) {
    result == (work.due_by == second.id or fixed.waits_for.has(first.id) or fixed.ends_day)
  }

  // A fixed moment waits for another if the planner says so, or if it ends the day and the other
  // starts before it, and not otherwise.
  claim if first.plan is :moment(other) and second.plan is :moment(fixed) {
    result == (fixed.waits_for.has(first.id) or (fixed.ends_day and other.start() < fixed.start()))
  }

  if second.follows().has(first.id) { return true }
  :moment(moment) = second.plan else return false
  match first.plan {
    :task(task) => moment.ends_day or task.due_by == second.id
    :moment(other) => moment.ends_day and other.start() < moment.start()
  }
}

// The same, but without the links that a moment has only because it ends the day.
pub fn is_named_link(first: Item, second: Item) -> Bool {
  second.follows().has(first.id) or first.due_by() == second.id
}
