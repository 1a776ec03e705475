// What the server saves, and the rules that it follows. Rows are held in memory, and each change is
// synced to a log on disk before the reply is sent.
import server/members
import server/private_rows { Private }
import server/saved_state
import server/store
import ../share/wedding { Details, SeatId, planner_seat }
import ./roles { Role }

// A form shows the message that follows each `where`.
pub type UserName = Text
  where not it.is_blank() and it.char_count() <= 100, "Enter a name of up to 100 characters."

pub data Wedding { details: Details }

// A wedding's id, and one of its seats.
pub type SeatKey = (Text, SeatId)

// The key is a user's id and then a wedding's. It's unique, so nobody has two seats on one team.
pub data HolderIndexes { member: store.Index<(Text, Text)> }

pub HolderIndexes is store.Indexes<SeatKey, Text> {
  fn add_keys(edit self, seat: SeatKey, user_id: Text) { @member.add_unique((user_id, seat.0)) }
}

// Each private row is owned by its wedding's id, and access.stet opens it only for that team.
pub type State {
  // By user id. Show these to others, and not email addresses.
  pub names: store.Table<Text, UserName> = store.Table(),
  pub weddings: store.Table<Text, Private<Wedding>> = store.Table(),

  // The id of the user who has each seat. An empty seat has no row.
  pub holders: store.Table<SeatKey, Text, store.InMemory, HolderIndexes> = store.Table(),
}

pub fn State.is_planner(self, user_id: Str, wedding_id: Str) -> Bool {
  @holders.get((wedding_id, planner_seat)) is some(holder) and holder == user_id
}

pub State is store.Tables

pub const database = saved_state.Database<State>.new()

// Users sign in with an email address that they've shown is theirs. Their session is in a cookie.
pub const store_options: saved_state.Options = saved_state.Options {
  members: members.Options {
    token_transport: :cookie,
    names: :confirmed_emails,
    // So that an admin who leaves can be removed by another. Any admin can then demote or disable
    // the rest, so say that in your README.
    top_role: Role.admin.rank(),
  },
}

pub State is saved_state.Stored {
  keeps_members = true
  keeps_jobs = true
  staff_role = Role.staff.rank()  // The lowest rank for an export that takes `Staff`.

  // This runs after every change, whichever mutation, job or sign-up made it. If a rule is broken,
  // nothing is saved.
  fn rules(before: State, after: State, edit tx: saved_state.Tx) {
    State { names, weddings, holders: _ } = after

    only_own_name = names.all_changes(before.names, (member_id, _, _) => member_id == tx.user_id)
    tx.guard_rule(
      "only staff can set someone else's name",
      only_own_name or tx.role >= Role.staff.rank(),
    )

    only_planner = weddings.all_changes(before.weddings, (id, old_wedding, _) => {
      if old_wedding is none {
        after.is_planner(tx.user_id, id)
      } else {
        before.is_planner(tx.user_id, id)
      }
    })

    kept_only_planner = tx.keeps_rule("only its planner changes a wedding", only_planner)
    proved require kept_only_planner
  }
}
