// Starting a wedding, and the list of those that a user works on.
import server/backend { Tx, User }
import server/private_rows { Private }
import ../share/wedding { Details, planner_seat }
import ./access
import ./state { State, Wedding }

pub data Summary { key id: Text, details: Details }

// The soonest comes first.
export query mine(user: User, db: State) -> List<Summary> {
  var summaries = List<Summary>()
  for id in access.wedding_ids(db, user) {
    summaries.push(Summary { id, details: access.member(db, user, id).wedding(db).details })
  }

  summaries.sorted_by(summary => summary.details.date)
}

export mutation start(user: User, edit db: State, edit tx: Tx, details: Details) -> Text {
  id = tx.new_id()
  db.weddings.insert(id, Private(id, Wedding { details }))
  db.holders.insert((id, planner_seat), user.id)
  id
}
