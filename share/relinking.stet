// The relinking that a removal's confirmation shows. The page and the server each compare it with
// the one that they'd make now, to tell whether the confirmation is out of date.
import ./item { ItemId }
import ./sheet { Sheet }

// A task that a removal relinks, and all that it then follows.
pub data Relink { key id: ItemId, follows: List<ItemId> }

// `was` is the sheet before the removal, and `now` is the one after it.
pub fn relinks_between(was: Sheet, now: Sheet) -> List<Relink> {
  claim every item in now.items {
    was.items.has(item)
      or any relink in result { relink.id == item.id and relink.follows == item.follows() }
  }

  now.items
    .filter(item => not was.items.has(item))
    .map(item => Relink { id: item.id, follows: item.follows() })
}

pub spec fn has_link(relinks: [Relink], follower: ItemId, link: ItemId) -> Bool {
  any relink in relinks { relink.id == follower and relink.follows.has(link) }
}

// Whether the same tasks would follow the same things. Order doesn't count, since any edit can
// reorder a sheet.
pub fn is_same_relinking(first: [Relink], second: [Relink]) -> Bool {
  is_within(first, second) and is_within(second, first)
}

fn is_within(part: [Relink], whole: [Relink]) -> Bool {
  claim if result {
    every follower: ItemId {
      every link: ItemId {
        if has_link(part, follower, link) { has_link(whole, follower, link) }
      }
    }
  }

  part.all(
    relink => whole.any(
      other => other.id == relink.id and relink.follows.all(id => other.follows.has(id))
    )
  )
}
