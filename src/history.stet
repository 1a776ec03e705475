// The latest changes to each wedding's sheet.
import server/backend { User }
import ../share/change { Change }
import ./access
import ./state { State }

// The newest comes first.
export query latest(user: User, db: State, wedding_id: Text) -> List<Change> {
  access.member(db, user, wedding_id).history(db)
}
