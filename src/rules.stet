// The rules that every change to the saved data has to keep, with a function for each subject.
// `State.rules` calls them all, and state.tests breaks each rule on purpose.
part of state

import ./history_rules { is_crowded_out, is_truthful, new_keys }

fn name_rules(before: State, after: State, edit tx: saved_state.Tx) {
  tx.guard_rule(
    "only staff can set someone else's name",
    after.names.all_changes(before.names, (member_id, _, _) => member_id == tx.user_id)
      or tx.role >= Role.staff.rank(),
  )
}

fn wedding_rules(before: State, after: State, edit tx: saved_state.Tx) {
  only_planner = tx.keeps_rule(
    "only its planner changes a wedding",
    after.weddings.all_changes(before.weddings, (id, old_wedding, _) => {
      if old_wedding is none {
        after.is_planner(tx.user_id, id)
      } else {
        before.is_planner(tx.user_id, id)
      }
    }),
  )
  proved require only_planner

  goes_whole = tx.keeps_rule(
    "a deleted wedding leaves nothing behind",
    after.weddings.all_changes(before.weddings, (id, _, new_wedding) => {
      new_wedding is not none
        or (not after.sheets.has(id)
          and after.history.count_under(id) == 0
          and after.holders.count_under(id) == 0
          and after.invitations.count_under(id) == 0)
    }),
  )
  proved require goes_whole
}

fn sheet_rules(before: State, after: State, edit tx: saved_state.Tx) {
  // The next two rules let a whole sheet come or go, which would otherwise be a way round them.
  sheet_stays = tx.keeps_rule(
    "a sheet goes only with its wedding",
    after.sheets.all_changes(before.sheets, (id, _, new_row) => {
      new_row is not none or not after.weddings.has(id)
    }),
  )
  proved require sheet_stays

  only_own_items = tx.keeps_rule(
    "everyone changes only their own items",
    after.sheets.all_changes(before.sheets, (id, old_row, new_row) => {
      old_sheet = old_row else return after.is_planner(tx.user_id, id)
      new_sheet = new_row else return before.is_planner(tx.user_id, id)
      before.may_replace(tx.user_id, private_rows.read_as(id), old_sheet, new_sheet)
    }),
  )
  proved require only_own_items

  is_recorded = tx.keeps_rule(
    "each change to a sheet goes in its history",
    after.sheets.all_changes(before.sheets, (id, old_row, new_row) => {
      old_row is none
        or new_row is none
        or not new_keys(id, before.history, after.history).is_empty()
    }),
  )
  proved require is_recorded
}

fn entry_rules(before: State, after: State, edit tx: saved_state.Tx) {
  nothing_forged = tx.keeps_rule(
    "a new entry in the history says what happened, once",
    after.history.all_changes(before.history, (key, _, new_entry) => {
      entry = new_entry else return true
      old_sheet = before.sheets.get(key.0) else return false
      new_sheet = after.sheets.get(key.0) else return false
      (reader, author) = (private_rows.read_as(key.0), before.names.get(tx.user_id) else "")
      is_truthful(entry, reader, author, tx.now, old_sheet, new_sheet)
        and new_keys(key.0, before.history, after.history).all(other => other == key)
    }),
  )
  proved require nothing_forged

  gives_own_seat = tx.keeps_rule(
    "a new entry in the history gives its author's seat",
    after.history.all_changes(before.history, (key, _, new_entry) => {
      entry = new_entry else return true
      reader = private_rows.read_as(key.0)
      entry.read(reader)?.seat is some(name) and before.has_seat_named(tx.user_id, reader, name)
    }),
  )
  proved require gives_own_seat

  // This rests on the order of the store's ids, which a proof doesn't know.
  tx.guard_rule(
    "a new entry in the history comes after the others",
    after.history.all_changes(before.history, (key, _, new_entry) => {
      new_entry is none or after.history.keys_in(:under(key.0)).last() == key
    }),
  )

  entries_last = tx.keeps_rule(
    "an entry in the history is never edited, or dropped early",
    after.history.all_changes(before.history, (key, old_entry, new_entry) => {
      if old_entry is none { return true }
      new_entry is none
        and (not after.weddings.has(key.0) or is_crowded_out(key, before.history, after.history))
    }),
  )
  proved require entries_last
}

fn invitation_rules(before: State, after: State, edit tx: saved_state.Tx) {
  only_planner_invites = tx.keeps_rule(
    "only the planner makes a link",
    after.invitations.all_changes(before.invitations, (seat, _, code) => {
      code is none or before.is_planner(tx.user_id, seat.0)
    }),
  )
  proved require only_planner_invites

  link_lasts = tx.keeps_rule(
    "a link lasts until it's used or the planner cancels it",
    after.invitations.all_changes(before.invitations, (seat, _, _) => {
      is_used = after.holders.has(seat) and not before.holders.has(seat)
      is_used or before.is_planner(tx.user_id, seat.0)
    }),
  )
  proved require link_lasts
}

fn seat_rules(before: State, after: State, edit tx: saved_state.Tx) {
  joins_by_link = tx.keeps_rule(
    "joining a team uses up a link",
    after.holders.all_changes(before.holders, (seat, _, new_holder) => {
      holder = new_holder else return true
      uses_link = before.invitations.has(seat) and not after.invitations.has(seat)
      holder == tx.user_id and (uses_link or not before.weddings.has(seat.0))
    }),
  )
  proved require joins_by_link

  leaves_fairly = tx.keeps_rule(
    "only the planner takes someone else off a team",
    after.holders.all_changes(before.holders, (seat, old_holder, _) => {
      holder = old_holder else return true
      holder == tx.user_id or before.is_planner(tx.user_id, seat.0)
    }),
  )
  proved require leaves_fairly

  planner_stays = tx.keeps_rule(
    "a wedding keeps its planner",
    after.holders.all_changes(before.holders, (seat, old_holder, _) => {
      old_holder is none or seat.1 != planner_seat or not after.weddings.has(seat.0)
    }),
  )
  proved require planner_stays

  // Someone who had more before there was a limit keeps them.
  within_limit = tx.keeps_rule(
    "nobody gets past 200 weddings",
    after.holders.all_changes(before.holders, (seat, _, new_holder) => {
      holder = new_holder else return true
      seat.1 != planner_seat or after.holders.count_by(it => it.planner, holder) <= 200
    }),
  )
  proved require within_limit
}
