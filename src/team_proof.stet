// Proves that nobody is taken off a team in someone else's place. Nothing here is run.
import calls { Seen }
import server/backend { User }
import ../share/wedding { Seat }
import ./access { Member }
import ./state { State }
import ./team { Teammate }

// `viewer`'s screen showed the seat from the `earlier` data, which may be any time ago.
pub fn only_the_person_shown_is_removed(
  user: User,
  edit db: State,
  earlier: State,
  viewer: Member,
  seat: Seat,
  seen: Seen<Teammate>,
) {
  require seen.value == team.teammate(earlier, viewer, seat)
  claim if succeeds {
    (old db).holders.row((viewer.wedding_id(), seat.id))
      == earlier.holders.row((viewer.wedding_id(), seat.id))
  }

  claim db.holders.differs_only_at(old db.holders, (viewer.wedding_id(), seat.id))

  team.vacate(user, edit db, viewer.wedding_id(), seen)
}
