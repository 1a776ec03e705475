// An entry in a wedding's history. A supplier's times can move without their doing anything, and
// this tells them why.
import json { Json }
import ./impact { Impact }
import ./item { Report }
import ./wedding { SeatId }

pub type Verb = added | edited | removed | reported(Report) | took_back(Report)

// A task that the change moved by `minutes`, to `start`.
pub data Shift { title: Text, owner: SeatId, start: Int, minutes: Int }

// A fixed moment that the change was too late for. `by_other_work` is none unless that was later.
pub data Miss { title: Text, minutes: Int, by_other_work: Int? = none }

// This keeps names and titles as they were, so that it still reads well once they're gone.
// `seat` is the name of the author's own seat, and is none in an entry from before that was kept.
// `relinked` has the titles of the tasks that had followed a removed one.
pub data Change {
  at: Moment,
  author: Text,
  seat: Text? = none,
  verb: Verb,
  title: Text,
  relinked: List<Text> = [],
  shifts: List<Shift>,
  misses: List<Miss>,
}

// Everyone on a team sees all of its history.
pub Change is Json

// Whether it has each task that moved and each moment that was hit, in order, with their figures.
pub spec fn Change.lists(self, impact: Impact) -> Bool {
  @shifts.size == impact.moved.size
    and @misses.size == impact.hit.size
    and (every i, move in impact.moved {
      @shifts[i].title == move.slot.item.title()
        and @shifts[i].owner == move.slot.item.owner
        and @shifts[i].start == move.slot.start
        and @shifts[i].minutes == move.minutes
    })
    and every i, hit in impact.hit {
      @misses[i].title == hit.moment.item.title()
        and @misses[i].minutes == hit.minutes
        and @misses[i].by_other_work == hit.by_other_work()
    }
}

pub fn Change.new(
  at: Moment,
  author: Str,
  seat: Str,
  verb: Verb,
  title: Str,
  take relinked: List<Text>,
  impact: Impact,
) -> Change {
  claim result.at == at
    and result.author == author
    and result.seat == some(seat)
    and result.verb == verb
    and result.title == title
    and result.relinked == relinked
  claim result.lists(impact)

  shifts = impact.moved.map(move => Shift {
    title: move.slot.item.title(),
    owner: move.slot.item.owner,
    start: move.slot.start,
    minutes: move.minutes,
  })

  misses = impact.hit.map(hit => Miss {
    title: hit.moment.item.title(),
    minutes: hit.minutes,
    by_other_work: hit.by_other_work(),
  })

  Change { at, author, seat: Text(seat), verb, title, relinked, shifts, misses }
}
