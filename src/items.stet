// Adding, editing, removing and reporting on tasks and fixed moments. Each mutation reads the whole
// sheet and saves it in one transaction, so of two people who add the halves of a loop, the second
// is refused.
import calls { CallError, Edit, Seen }
import server/backend { Tx, User }
import server/private_rows { Private }
import ../share/change { Change, Verb }
import ../share/impact { Impact }
import ../share/item { FixedMoment, Item, ItemId, Report, Task }
import ../share/moment_entry { MomentEntry }
import ../share/refusal { Refusal }
import ../share/relinking { Relink, is_same_relinking, relinks_between }
import ../share/sheet { Sheet }
import ../share/timetable { Timetable }
import ../share/wedding { SeatId, planner_seat }
import ./access { Member }
import ./account
import ./history_rules { EntryKey, gains_just, is_relink, is_whole_story }
import ./state { State }

export mutation add_task(
  user: User,
  edit db: State,
  edit tx: Tx,
  wedding_id: Text,
  owner: SeatId,
  task: Task,
) -> ItemId {
  member = access.member(db, user, wedding_id)
  seat = member.wedding(db).seat(owner)
  id = member.sheet(db).next_id
  put(edit db, edit tx, member, Item { id, owner: seat.id, plan: :task(task) })
  id
}

export mutation add_moment(
  user: User,
  edit db: State,
  edit tx: Tx,
  wedding_id: Text,
  moment: FixedMoment,
) -> ItemId {
  member = access.member(db, user, wedding_id)
  id = member.sheet(db).next_id
  put(edit db, edit tx, member, Item { id, owner: planner_seat, plan: :moment(moment) })
  id
}

export mutation edit_task(
  user: User,
  edit db: State,
  edit tx: Tx,
  wedding_id: Text,
  id: ItemId,
  change: Edit<Task>,
) -> Task {
  member = access.member(db, user, wedding_id)
  saved = member.item_to_change(db, id)
  :task(was) = saved.plan else fail calls.invalid("That's a fixed moment, and not a task.")
  task = change.over(was)
  put(edit db, edit tx, member, Item { ..saved, plan: :task(task) })
  task
}

export mutation edit_moment(
  user: User,
  edit db: State,
  edit tx: Tx,
  wedding_id: Text,
  id: ItemId,
  change: Edit<MomentEntry>,
) -> MomentEntry {
  member = access.member(db, user, wedding_id)
  saved = member.item_to_change(db, id)
  :moment(was) = saved.plan else fail calls.invalid("That's a task, and not a fixed moment.")
  entry = change.over(MomentEntry.of(was))
  put(edit db, edit tx, member, Item { ..saved, plan: :moment(entry.moment()) })
  entry
}

// `relinks` are those that the confirmation showed, so no task is changed without having been
// named.
export mutation remove(
  user: User,
  edit db: State,
  edit tx: Tx,
  wedding_id: Text,
  seen: Seen<Item>,
  // allow(unchecked-edit): a caller that leaves this out has shown none, which is checked too.
  relinks: Seen<List<Relink>> = Seen.of([]),
) {
  remove_item(edit db, edit tx, access.member(db, user, wedding_id), seen, relinks)
}

fn remove_item(
  edit db: State,
  edit tx: Tx,
  member: Member,
  seen: Seen<Item>,
  relinks: Seen<List<Relink>>,
) {
  proved require db.holders.get((member.wedding_id(), member.seat)) == member.user_id
  claim if succeeds { keeps_the_rules(member, old db, db, tx.now) }
  claim if succeeds {
    (old db).saved_sheet(member.wedding_id()) is some(was)
      and was.get(seen.value.id) is some(removed)
      and db.saved_sheet(member.wedding_id()) is some(now)
      and was.closes_gap(removed, now)
      and is_same_relinking(relinks_between(was, now), relinks.value)
      and every item in now.items { item.id != seen.value.id }
  }

  saved = member.item_to_change(db, seen.value.id)
  seen.check_unchanged(saved)
  current = member.sheet(db)
  changed = member.without(db, current, saved.id) catch refusal { fail explained(refusal) }
  check_relinking(relinks.value, relinks_between(current, changed))

  proof removal_keeps_the_rules(db, member, current, saved, changed)
  save(edit db, edit tx, member, changed, :removed, saved)
}

// This refuses with the same code as `Seen.check_unchanged`, which would also refuse a new order.
fn check_relinking(shown: [Relink], current: [Relink]) {
  if is_same_relinking(current, shown) { return }
  message = "The tasks that follow it have changed since your screen showed them. Try again."
  fail calls.invalid(message).with_code("changed_elsewhere")
}

proof fn removal_keeps_the_rules(db: State, member: Member, was: Sheet, removed: Item, now: Sheet) {
  require was.items.has(removed) and not removed.is_done() and was.closes_gap(removed, now)
  require member.may_change(db, removed)
  require every item in was.items {
    not was.is_in_the_way(item, removed.id, member.may_change(db, item))
  }

  claim is_whole_story(:removed, removed, was, now)
  claim every item in was.items { now.items.has(item) or member.may_change(db, item) }
  claim every item in now.items { was.items.has(item) or member.may_change(db, item) }

  prove every item in was.items {
    item.id == removed.id
      or now.items.has(item)
      or any other in now.items { is_relink(item, other, removed) }
  }

  prove every item in now.items {
    was.items.has(item) or any other in was.items { is_relink(other, item, removed) }
  }
}

// An item's report as a screen shows it. The plan is left out, so an edit doesn't refuse a report.
pub data Standing { id: ItemId, report: Report? }

export mutation report(
  user: User,
  edit db: State,
  edit tx: Tx,
  wedding_id: Text,
  seen: Seen<Standing>,
  new_report: Report,
) {
  set_report(edit db, edit tx, access.member(db, user, wedding_id), seen, new_report)
}

export mutation take_back(
  user: User,
  edit db: State,
  edit tx: Tx,
  wedding_id: Text,
  seen: Seen<Standing>,
) {
  set_report(edit db, edit tx, access.member(db, user, wedding_id), seen, none)
}

fn set_report(
  edit db: State,
  edit tx: Tx,
  member: Member,
  seen: Seen<Standing>,
  new_report: Report?,
) {
  proved require db.holders.get((member.wedding_id(), member.seat)) == member.user_id
  claim if succeeds {
    is_untouched(old db, db) or keeps_the_rules(member, old db, db, tx.now)
  }

  claim if succeeds {
    (old db).saved_sheet(member.wedding_id()) is some(was)
      and was.get(seen.value.id) is some(item)
      and item.report == seen.value.report
      and db.saved_sheet(member.wedding_id()) is some(now)
      and now.items.has(Item { ..item, report: new_report })
  }

  saved = member.item_to_change(db, seen.value.id)
  seen.check_unchanged(
    Standing { id: saved.id, report: saved.report },
    message: "Its report has changed since your screen showed it. Check it, and try again.",
  )
  verb: Verb = match (saved.report, new_report) {
    (_, some(made)) if saved.report != made => :reported(made)
    (some(withdrawn), none) => :took_back(withdrawn)
    else => return
  }

  current = member.sheet(db)
  changed = current.with_report(saved.id, new_report) catch refusal { fail explained(refusal) }
  save(edit db, edit tx, member, changed, verb, Item { ..saved, report: new_report })
}

fn put(edit db: State, edit tx: Tx, member: Member, item: Item) {
  proved require db.holders.get((member.wedding_id(), member.seat)) == member.user_id
  proved require if member.sheet(db) returns was { item.report == was.get(item.id)?.report }
  claim if succeeds {
    is_untouched(old db, db) or keeps_the_rules(member, old db, db, tx.now)
  }

  claim if succeeds {
    db.saved_sheet(member.wedding_id()) is some(now) and now.items.has(item)
  }

  claim if (old db).saved_sheet(member.wedding_id()) is some(was)
      and (old db).may_change(member.user_id, member.wedding_id(), item)
      and (was.get(item.id) is not some(replaced)
        or (old db).may_change(member.user_id, member.wedding_id(), replaced))
      and was.with_item(item) returns _ {
    succeeds
  }

  member.check_may_change(db, item)
  current = member.sheet(db)
  previous = current.get(item.id)
  if previous is some(replaced) { member.check_may_change(db, replaced) }
  changed = current.with_item(item) catch refusal { fail explained(refusal) }
  if previous == item { return }

  verb: Verb = if previous is none { :added } else { :edited }
  save(edit db, edit tx, member, changed, verb, item)
}

fn save(edit db: State, edit tx: Tx, member: Member, changed: Sheet, verb: Verb, item: Item) {
  proved require db.holders.get((member.wedding_id(), member.seat)) == member.user_id
  proved require member.may_save(db, Private(member.wedding_id(), changed))
  proved require member.sheet(db) returns was and is_whole_story(verb, item, was, changed)
  claim succeeds
    and db.saved_sheet(member.wedding_id()) is some(saved)
    and identical(saved, changed)
  claim keeps_the_rules(member, old db, db, tx.now)

  id = member.wedding_id()
  current = member.sheet(db)
  impact = Impact.of_save(Timetable(current), Timetable(changed), item.id)
  followers: List<Item> = if verb is :removed { current.followers_of(item.id) } else { [] }
  relinked = followers.map(follower => Text(follower.title()))
  author = account.name_of(db, member.user_id)
  change = Change(tx.now, author, member.seat_name(db), verb, item.title(), relinked, impact)
  entry_id = tx.new_id()
  db.save_sheet(id, changed, item, entry_id, change)
  prove member.is_told_by((id, entry_id), old db, db, tx.now)
}

// Whether the member has saved a sheet that they may, with one true entry, and no other sheet.
spec fn keeps_the_rules(member: Member, before: State, after: State, at: Moment) -> Bool {
  after.sheets.differs_only_at(before.sheets, member.wedding_id())
    and after.sheets.row(member.wedding_id()) is some(saved)
    and member.may_save(before, saved)
    and any added: EntryKey {
      added.0 == member.wedding_id()
        and gains_just(added, before.history, after.history)
        and member.is_told_by(added, before, after, at)
    }
}

spec fn is_untouched(before: State, after: State) -> Bool {
  identical(after.sheets, before.sheets) and identical(after.history, before.history)
}

fn explained(refusal: Refusal) -> CallError { calls.invalid(refusal.message()) }
