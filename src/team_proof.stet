// Proves that nobody is taken off a team in someone else's place. Nothing here is run.
import calls { Seen }
import sha256
import server/backend { User }
import ../share/wedding { Seat }
import ./access { Member }
import ./state { State }
import ./team { Teammate }

// `viewer`'s screen showed the seat from the `earlier` data, which may be any time ago.
pub fn only_the_person_shown_is_removed(
  user: User,
  edit db: State,
  earlier: State,
  viewer: Member,
  seat: Seat,
  seen: Seen<Teammate>,
) {
  require seen.value == team.teammate(earlier, viewer, seat)

  spec key = (viewer.wedding_id(), seat.id)
  claim db.holders.differs_only_at(old db.holders, key)
  claim if succeeds and (old db).holders.row(key) is some(removed) {
    earlier.holders.row(key) is some(shown) and sha256.sha256(shown) == sha256.sha256(removed)
  }

  team.vacate(user, edit db, viewer.wedding_id(), seen)
}
