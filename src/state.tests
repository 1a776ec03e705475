// These tests break each rule in `State.rules` on purpose. The mutations never do, so nothing else
// would notice if a rule were weakened or removed.
import time

fn wedding_at(venue: wedding.Place) -> Private<Wedding> {
  details = Details { couple: "Ada & Sam", date: time.date(Moment.epoch()), venue }
  Private("w", Wedding { details })
}

// Pia plans the wedding "w", and Cal has its seat 1. Seat 2 is empty, and has a link.
fn sample_state() -> State {
  var sample = State {}
  sample.weddings.insert("w", wedding_at("The barn"))
  sample.holders.insert(("w", planner_seat), "pia")
  sample.holders.insert(("w", 1), "cal")
  sample.invitations.insert(("w", 2), Private("w", "code"))
  sample
}

// Returns whether the rules let `user_id` make this edit, starting from `sample_state`.
fn is_allowed(user_id: Str, role: Int = 0, make_edit: fn(edit State)) -> Bool {
  before = sample_state()
  var after = copy before, tx = saved_state.fake_tx(user_id, Moment.epoch(), role)
  make_edit(edit after)
  saved_state.run_rules(before, after, edit tx)
  tx.broken_rule is none  // It's an Error, whose text() is the rule's message, or else its name.
}

test "only staff can set someone else's name" {
  expect is_allowed("ann", current => current.names.put("ann", "Ann"))
  expect not is_allowed("bo", current => current.names.put("ann", "Ann"))
  expect is_allowed("bo", Role.staff.rank(), current => current.names.put("ann", "Ann"))
}

test "only its planner changes a wedding" {
  user = each("pia", "cal", "mal")
  expect is_allowed(user, db => db.weddings.put("w", wedding_at("The pier"))) == (user == "pia")
  expect is_allowed(user, db => db.weddings.remove("w")) == (user == "pia")
}

test "only the planner makes a link" {
  user = each("pia", "cal", "mal")
  expect is_allowed(user, db => db.invitations.put(("w", 3), Private("w", "new")))
    == (user == "pia")
}

fn use_link(edit db: State, seat: SeatId, user_id: Str) {
  db.invitations.remove(("w", 2))
  db.holders.put(("w", seat), user_id)
}

test "joining a team uses up a link" {
  expect is_allowed("ben", db => use_link(edit db, 2, "ben"))
  expect not is_allowed("ben", db => use_link(edit db, 3, "ben"))
  expect not is_allowed("pia", db => use_link(edit db, 2, "ben"))
  expect not is_allowed("ben", db => db.holders.put(("w", 2), "ben"))
}

test "only the planner takes someone else off a team" {
  user = each("pia", "cal", "mal")
  expect is_allowed(user, db => db.holders.remove(("w", 1))) == (user != "mal")
  expect not is_allowed("cal", db => db.holders.remove(("w", planner_seat)))
}
