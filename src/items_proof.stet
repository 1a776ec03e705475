// Proves that the server accepts each valid change to a sheet, and saves what was sent. A server
// that refused them all would keep every rule in `State.rules`. Nothing here is run.
import calls { Edit, Seen }
import server/backend { Tx, User }
import ../share/item { FixedMoment, Item, ItemId, Report, Task }
import ../share/moment_entry { MomentEntry }
import ../share/relinking { Relink, is_same_relinking, relinks_between }
import ../share/sheet { Sheet }
import ../share/wedding { SeatId, planner_seat }
import ./access
import ./items { Standing }
import ./state { State }

pub type Request =
  | add_task(SeatId, Task)
  | add_moment(FixedMoment)
  | edit_task(ItemId, Edit<Task>)
  | edit_moment(ItemId, Edit<MomentEntry>)

// This is none for an item that isn't there, and for a form that's out of date.
fn Request.item(self, sheet: Sheet) -> Item? {
  match self {
    :add_task(owner, task) => Item { id: sheet.next_id, owner, plan: :task(task) }
    :add_moment(moment) => Item { id: sheet.next_id, owner: planner_seat, plan: :moment(moment) }
    :edit_task(id, change) => {
      saved = try sheet.get(id)
      Item { ..saved, plan: :task(change.over(try saved.task()) catch _ { return none }) }
    }
    :edit_moment(id, change) => {
      saved = try sheet.get(id)
      entry = change.over(MomentEntry.of(try saved.moment())) catch _ { return none }
      Item { ..saved, plan: :moment(entry.moment()) }
    }
  }
}

fn Request.send(self, user: User, edit db: State, edit tx: Tx, wedding_id: Text) {
  match self {
    :add_task(owner, task) => _ = items.add_task(user, edit db, edit tx, wedding_id, owner, task)
    :add_moment(moment) => _ = items.add_moment(user, edit db, edit tx, wedding_id, moment)
    :edit_task(id, change) => _ = items.edit_task(user, edit db, edit tx, wedding_id, id, change)
    :edit_moment(id, change) =>
      _ = items.edit_moment(user, edit db, edit tx, wedding_id, id, change)
  }
}

// These three return true at once unless the change is valid. share/sheet.stet and removal.stet say
// just which ones a sheet accepts.
pub fn valid_item_is_accepted(
  user: User,
  edit db: State,
  edit tx: Tx,
  wedding_id: Text,
  request: Request,
) -> Bool fails nothing {
  claim result

  member = access.member(db, user, wedding_id) catch _ { return true }
  sheet = member.sheet(db) catch _ { return true }
  seats = (member.wedding(db) catch _ { return true }).seats
  if request is :add_task(owner, _) and not seats.any(seat => seat.id == owner) { return true }
  item = request.item(sheet) else return true
  if not db.may_change(user.id, wedding_id, item) { return true }
  _ = sheet.with_item(item) catch _ { return true }

  request.send(user, edit db, edit tx, wedding_id) catch _ { return false }
  true
}

pub fn valid_removal_is_accepted(
  user: User,
  edit db: State,
  edit tx: Tx,
  wedding_id: Text,
  seen: Seen<Item>,
  relinks: Seen<List<Relink>>,
) -> Bool fails nothing {
  claim result

  member = access.member(db, user, wedding_id) catch _ { return true }
  sheet = member.sheet(db) catch _ { return true }
  saved = sheet.get(seen.value.id) else return true
  if seen.value != saved { return true }
  if not db.may_change(user.id, wedding_id, saved) { return true }
  _ = sheet.without(saved.id, other => db.may_change(user.id, wedding_id, other)) catch _ {
    return true
  }

  changed = member.without(db, sheet, saved.id) catch _ { return false }
  if not is_same_relinking(relinks_between(sheet, changed), relinks.value) { return true }

  items.remove(user, edit db, edit tx, wedding_id, seen, relinks) catch _ { return false }
  true
}

// No report takes the last one back.
fn send_report(
  user: User,
  edit db: State,
  edit tx: Tx,
  wedding_id: Text,
  seen: Seen<Standing>,
  report: Report?,
) {
  match report {
    some(made) => items.report(user, edit db, edit tx, wedding_id, seen, made)
    none => items.take_back(user, edit db, edit tx, wedding_id, seen)
  }
}

pub fn valid_report_is_accepted(
  user: User,
  edit db: State,
  edit tx: Tx,
  wedding_id: Text,
  seen: Seen<Standing>,
  report: Report?,
) -> Bool fails nothing {
  claim result

  member = access.member(db, user, wedding_id) catch _ { return true }
  sheet = member.sheet(db) catch _ { return true }
  saved = sheet.get(seen.value.id) else return true
  seen.check_unchanged(Standing { id: saved.id, report: saved.report }) catch _ { return true }
  if not db.may_change(user.id, wedding_id, saved) { return true }
  _ = sheet.with_report(saved.id, report) catch _ { return true }

  send_report(user, edit db, edit tx, wedding_id, seen, report) catch _ { return false }
  true
}

pub fn accepted_item_is_saved(
  user: User,
  edit db: State,
  edit tx: Tx,
  wedding_id: Text,
  request: Request,
) -> ProofOnly<Bool> fails nothing {
  claim result

  request.send(user, edit db, edit tx, wedding_id) catch _ { return proof_only(true) }
  proof_only(
    (old db).saved_sheet(wedding_id) is some(was)
      and request.item(was) is some(item)
      and db.saved_sheet(wedding_id) is some(now)
      and now.items.has(item)
  )
}

// It also relinks just what the confirmation showed.
pub fn accepted_removal_is_saved(
  user: User,
  edit db: State,
  edit tx: Tx,
  wedding_id: Text,
  seen: Seen<Item>,
  relinks: Seen<List<Relink>>,
) -> ProofOnly<Bool> fails nothing {
  claim result

  items.remove(user, edit db, edit tx, wedding_id, seen, relinks) catch _ {
    return proof_only(true)
  }

  proof_only(
    (old db).saved_sheet(wedding_id) is some(was)
      and was.get(seen.value.id) is some(removed)
      and db.saved_sheet(wedding_id) is some(now)
      and was.closes_gap(removed, now)
      and is_same_relinking(relinks_between(was, now), relinks.value)
      and every item in now.items { item.id != seen.value.id }
  )
}

// It also only ever replaces the report that the screen showed.
pub fn accepted_report_is_saved(
  user: User,
  edit db: State,
  edit tx: Tx,
  wedding_id: Text,
  seen: Seen<Standing>,
  report: Report?,
) -> ProofOnly<Bool> fails nothing {
  claim result

  send_report(user, edit db, edit tx, wedding_id, seen, report) catch _ { return proof_only(true) }
  proof_only(
    (old db).saved_sheet(wedding_id) is some(was)
      and was.get(seen.value.id) is some(item)
      and item.report == seen.value.report
      and db.saved_sheet(wedding_id) is some(now)
      and now.items.has(Item { ..item, report })
  )
}
