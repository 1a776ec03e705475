// These tests break each rule in `State.rules` on purpose. The mutations never do, so nothing else
// would notice if a rule were weakened or removed.
import time
import ../share/item { Report, moment, task }
import ../share/sheet { sheet_of }

fn wedding_at(venue: wedding.Place) -> Private<Wedding> {
  details = Details { couple: "Ada & Sam", date: time.date(Moment.epoch()), venue }
  seats: List<Seat> = [
    Seat { id: 0, name: "Planner" },
    Seat { id: 1, name: "Caterer" },
    Seat { id: 2, name: "Band" },
  ]
  Private("w", Wedding { details, seats, next_seat: 3 })
}

fn put_items(edit db: State, items: [Item]) { db.sheets.put("w", Private("w", sheet_of(items))) }

fn entry_key(number: Int) -> (Text, Text) { ("w", number.zero_pad(2)) }

fn entry(author: Str, verb: change.Verb, title: Str) -> Change {
  seat: Text = if author == "pia" { "Planner" } else { "Caterer" }
  Change { at: Moment.epoch(), author, seat, verb, title, shifts: [], misses: [] }
}

fn put_entry(edit db: State, number: Int, told: Change) {
  db.history.put(entry_key(number), Private("w", told))
}

fn save(edit db: State, items: [Item], told: Change) {
  put_items(edit db, items)
  put_entry(edit db, 99, told)
}

fn reported(minutes: item.TaskLength, report: Report?) -> List<Item> {
  [moment(1, "09:00"), Item { ..task(2, minutes, [1]), report }]
}

// Pia plans the wedding "w", and Cal has seat 1 and its task. Seat 2 is empty, and has a link.
fn sample_state(entry_count: Int, report: Report?) -> State {
  var sample = State {}
  for name in ["pia", "cal", "mal"] { sample.names.insert(name, name) }

  sample.weddings.insert("w", wedding_at("The barn"))
  sample.holders.insert(("w", planner_seat), "pia")
  sample.holders.insert(("w", 1), "cal")
  sample.invitations.insert(("w", 2), Private("w", "code"))
  put_items(edit sample, reported(10, report))
  for number in 1..=entry_count { put_entry(edit sample, number, entry("cal", :edited, "T2")) }

  sample
}

// Returns whether the rules let `user_id` make this edit, starting from `sample_state` and with
// `more_weddings` that they plan. Any `first_items` take the place of its sheet.
fn is_allowed(
  user_id: Str,
  role: Int = 0,
  entry_count: Int = 2,
  more_weddings: Int = 0,
  report: Report? = none,
  first_items: [Item] = [],
  make_edit: fn(edit State),
) -> Bool {
  var before = sample_state(entry_count, report)
  if not first_items.is_empty() { put_items(edit before, first_items) }
  for number in 0..more_weddings { before.seat_planner("{number}", user_id) }

  var after = copy before, tx = saved_state.fake_tx(user_id, Moment.epoch(), role)
  make_edit(edit after)
  saved_state.run_rules(before, after, edit tx)
  tx.broken_rule is none  // It's an Error, whose text() is the rule's message, or else its name.
}

test "only staff can set someone else's name" {
  expect is_allowed("ann", current => current.names.put("ann", "Ann"))
  expect not is_allowed("bo", current => current.names.put("ann", "Ann"))
  expect is_allowed("bo", Role.staff.rank(), current => current.names.put("ann", "Ann"))
}

test "only its planner changes a wedding" {
  user = each("pia", "cal", "mal")
  expect is_allowed(user, db => db.weddings.put("w", wedding_at("The pier"))) == (user == "pia")
  expect is_allowed(user, db => delete_parts(edit db, Part.all)) == (user == "pia")
}

type Part = wedding | sheet | history | holders | links

fn delete_parts(edit db: State, parts: [Part]) {
  for deleted in parts {
    match deleted {
      :wedding => db.weddings.remove("w")
      :sheet => db.sheets.remove("w")
      :history => db.delete_history("w")
      :holders => db.empty_all_seats("w")
      :links => db.invitations.remove(("w", 2))
    }
  }
}

test "a wedding is deleted whole, or not at all" {
  var parts = List<Part>()
  for candidate in Part.all {
    if each(false, true) { parts.push(candidate) }
  }

  expect is_allowed("pia", db => delete_parts(edit db, parts))
    == (parts == [] or parts == [Part.links] or parts.size == 5)
}

test "a wedding keeps its planner" {
  expect not is_allowed("pia", db => db.empty_seat(("w", planner_seat)))
}

test "nobody gets past 200 weddings, but anyone who has more keeps them and can join a team" {
  more = each(198, 199, 200)
  expect is_allowed("pia", more_weddings: more, db => db.seat_planner("new", "pia")) == (more < 199)
  expect is_allowed("pia", more_weddings: more, db => db.weddings.put("w", wedding_at("The pier")))
  expect is_allowed("pia", more_weddings: more, db => delete_parts(edit db, Part.all))
  expect is_allowed("ben", more_weddings: more, db => use_link(edit db, 2, "ben"))
}

test "only the planner makes a link" {
  user = each("pia", "cal", "mal")
  expect is_allowed(user, db => db.invitations.put(("w", 3), Private("w", "new")))
    == (user == "pia")
}

test "a link lasts until it's used or the planner cancels it" {
  user = each("pia", "cal", "mal")
  expect is_allowed(user, db => db.invitations.remove(("w", 2))) == (user == "pia")
}

fn use_link(edit db: State, seat: SeatId, user_id: Str) {
  db.invitations.remove(("w", 2))
  db.holders.put(("w", seat), user_id)
}

test "joining a team uses up a link" {
  expect is_allowed("ben", db => use_link(edit db, 2, "ben"))
  expect not is_allowed("ben", db => use_link(edit db, 3, "ben"))
  expect not is_allowed("pia", db => use_link(edit db, 2, "ben"))
  expect not is_allowed("ben", db => db.holders.put(("w", 2), "ben"))
}

test "only the planner takes someone else off a team" {
  user = each("pia", "cal", "mal")
  expect is_allowed(user, db => db.holders.remove(("w", 1))) == (user != "mal")
  expect not is_allowed("cal", db => db.holders.remove(("w", planner_seat)))
}

test "only a task's supplier adds, edits or removes it" {
  (user, opening) = (each("pia", "cal", "mal"), moment(1, "09:00"))
  added = [opening, task(2, 10, [1]), task(3, 10, [1])]
  edited = [opening, task(2, 99, [1])]
  expect is_allowed(user, db => save(edit db, added, entry(user, :added, "T3"))) == (user == "cal")
  expect is_allowed(user, db => save(edit db, edited, entry(user, :edited, "T2")))
    == (user == "cal")
  expect is_allowed(user, db => save(edit db, [opening], entry(user, :removed, "T2")))
    == (user == "cal")
}

test "nobody takes a task over, or passes theirs off on someone else" {
  items = [moment(1, "09:00"), Item { ..task(2, 10, [1]), owner: planner_seat }]
  user = each("pia", "cal")
  expect not is_allowed(user, db => save(edit db, items, entry(user, :edited, "T2")))
}

test "only the planner moves a fixed moment, and nobody deletes just the sheet" {
  user = each("pia", "cal", "mal")
  items = [moment(1, "10:00"), task(2, 10, [1])]
  expect is_allowed(user, db => save(edit db, items, entry(user, :edited, "M1"))) == (user == "pia")
  expect not is_allowed(user, db => db.sheets.remove("w"))
}

test "nobody edits or erases an entry, but it goes with its wedding" {
  (user, entry_count, number) = (each("pia", "cal"), each(2, 50), each(1, 2))
  expect not is_allowed(
    user,
    entry_count: entry_count,
    db => put_entry(edit db, number, entry("pia", :edited, "T2")),
  )
  expect not is_allowed(user, entry_count: entry_count, db => db.history.remove(entry_key(number)))
  expect is_allowed(user, db => delete_parts(edit db, Part.all)) == (user == "pia")
}

fn lengthened() -> List<Item> { [moment(1, "09:00"), task(2, 99, [1])] }

test "a new entry crowds out only the oldest, and only of 50" {
  (entry_count, dropped) = (each(49, 50), each(1, 2))
  expect is_allowed("cal", entry_count: entry_count, db => {
    save(edit db, lengthened(), entry("cal", :edited, "T2"))
    db.history.remove(entry_key(dropped))
  }) == (entry_count == 50 and dropped == 1)
}

test "an entry has to give the right person, seat, time, verb and title" {
  honest = entry("cal", :edited, "T2")
  told = each(
    honest,
    Change { ..honest, author: "pia" },
    Change { ..honest, seat: "Planner" },
    Change { ..honest, seat: "Band" },
    Change { ..honest, seat: none },
    Change { ..honest, at: Moment.epoch() + 1s },
    Change { ..honest, verb: :added },
    Change { ..honest, verb: :removed },
    Change { ..honest, title: "M1" },
    Change { ..honest, relinked: ["T2"] },
  )
  expect is_allowed("cal", db => save(edit db, lengthened(), told)) == (told == honest)
}

test "a change to a sheet has just one entry, which comes last and leaves nothing out" {
  told = entry("cal", :edited, "T2")
  expect not is_allowed("cal", db => put_items(edit db, lengthened()))
  expect not is_allowed("cal", db => put_entry(edit db, 99, told))
  expect not is_allowed("cal", db => save(edit db, lengthened() + [task(3, 10, [1])], told))

  numbers: List<Int> = each([0], [98, 99], [99])
  expect is_allowed("cal", db => {
    put_items(edit db, lengthened())
    for number in numbers { put_entry(edit db, number, told) }
  }) == (numbers == [99])
}

test "only a task's supplier reports on it, or takes that back" {
  (user, late) = (each("pia", "cal", "mal"), Report.late(5))
  expect is_allowed(
    user,
    db => save(edit db, reported(10, late), entry(user, :reported(late), "T2")),
  ) == (user == "cal")
  expect is_allowed(user, report: late, db => {
    save(edit db, reported(10, none), entry(user, :took_back(late), "T2"))
  }) == (user == "cal")
}

test "a report never alters the plan, an edit keeps the report, and what's done isn't edited" {
  (late, done) = (Report.late(5), Report.done(600))
  (was, now, minutes) =
    (each(none, some(late), some(done)), each(none, some(late), some(done)), each(10, 99))
  verbs: List<change.Verb> = [
    :edited,
    :reported(late),
    :reported(done),
    :took_back(late),
    :took_back(done),
  ]
  allowed = verbs.filter(verb => {
    is_allowed(
      "cal",
      report: was,
      db => save(edit db, reported(minutes, now), entry("cal", verb, "T2")),
    )
  })

  expect allowed == match (was, now, minutes) {
    (_, _, 99) if was == now and was != done => [:edited]
    (_, some(made), 10) if was != now => [:reported(made)]
    (some(withdrawn), none, 10) => [:took_back(withdrawn)]
    else => []
  }
}

test "what's done isn't removed, and a new item has no report" {
  report = each(Report.late(5), Report.done(600))
  expect is_allowed("cal", report: report, db => {
    save(edit db, [moment(1, "09:00")], entry("cal", :removed, "T2"))
  }) == (report is :late(_))

  added = reported(10, none) + [Item { ..task(3, 10, [1]), report }]
  expect not is_allowed("cal", db => save(edit db, added, entry("cal", :added, "T3")))
}

fn four_moments() -> List<Item> { List.filled_by(4, i => moment(i + 1, "09:00")) }

// Whether Cal may remove task 5, which follows moments 1 and 2, and turn `was` into `now` as he
// does.
fn may_relink(was: Item, now: Item, named: List<Text> = ["T6"]) -> Bool {
  is_allowed("cal", first_items: four_moments() + [task(5, 10, [1, 2], due_by: 4), was], db => {
    save(edit db, four_moments() + [now], Change {
      ..entry("cal", :removed, "T5"),
      relinked: named,
    })
  })
}

test "a removal hands all of its links to what followed it, and changes nothing else" {
  honest = task(6, 10, [3, 1, 2])
  now = each(
    honest,
    task(6, 10, [3, 1]),
    task(6, 10, [1, 2]),
    task(6, 10, [3, 1, 2, 4]),
    task(6, 10, [3, 1, 2], due_by: 4),
    task(6, 99, [3, 1, 2]),
    Item { ..honest, report: :late(5) },
  )
  expect may_relink(task(6, 10, [5, 3]), now) == (now == honest)
  expect not may_relink(task(6, 10, [3]), honest, named: [])
}

test "a removal doesn't relink another supplier's task, a done one or a fixed moment" {
  (owner, report) = (each(0, 1, 2), each(none, some(Report.late(5)), some(Report.done(600))))
  (was, now) = (task(6, 10, [5]), task(6, 10, [1, 2]))
  expect may_relink(Item { ..was, owner, report }, Item { ..now, owner, report })
    == (owner == 1 and report is not some(:done(_)))
  expect not may_relink(moment(6, "12:00", 0, [5]), moment(6, "12:00", 0, [1, 2]), named: ["M6"])
}

test "a removal's entry names just the tasks that it relinked" {
  named: List<Text> = each([], ["T6"], ["T5"], ["T6", "M1"])
  expect may_relink(task(6, 10, [5]), task(6, 10, [1, 2]), named: named) == (named == ["T6"])
}
