// Proves when the relinking that a removal's confirmation showed is out of date, which is just if
// some task would now follow something else. Nothing here is run.
import ./item { Item, ItemId }
import ./relinking { Relink, has_link, is_same_relinking, relinks_between }
import ./sheet { Sheet, is_carried_over }

// ## The theorem

// Whether `follower` would be relinked, and would then start after `link`.
spec fn would_follow(sheet: Sheet, removed: Item, follower: ItemId, link: ItemId) -> Bool {
  any item in sheet.items {
    item.id == follower
      and item.plan is :task(task)
      and task.follows.has(removed.id)
      and ((task.follows.has(link) and link != removed.id) or removed.follows().has(link))
  }
}

// The page and the server compare the relinks of the sheet that a confirmation `showed` with those
// of the one that's `saved`. They pass just if the same tasks would follow the same things.
pub proof fn same_relinking_is_up_to_date(
  removed: Item,
  showed: Sheet,
  showed_after: Sheet,
  saved: Sheet,
  saved_after: Sheet,
) {
  spec shown = relinks_between(showed, showed_after)
  spec current = relinks_between(saved, saved_after)
  spec is_alike = every follower: ItemId {
    every link: ItemId {
      would_follow(showed, removed, follower, link) == would_follow(saved, removed, follower, link)
    }
  }

  require showed.items.has(removed) and showed.closes_gap(removed, showed_after)
  require saved.items.has(removed) and saved.closes_gap(removed, saved_after)

  claim if is_alike { is_same_relinking(shown, current) }
  claim if is_same_relinking(shown, current) { is_alike }

  relinks_are_listed(showed, removed, showed_after)
  relinks_are_listed(saved, removed, saved_after)
  prove every follower: ItemId {
    every link: ItemId {
      would_follow(showed, removed, follower, link) == has_link(shown, follower, link)
        and would_follow(saved, removed, follower, link) == has_link(current, follower, link)
    }
  }

  if is_alike {
    prove every relink in shown {
      any twin in current { is_part_of(relink, twin) }
    } by {
      has_a_twin(removed, saved, saved_after, relink)
    }

    prove every relink in current {
      any twin in shown { is_part_of(relink, twin) }
    } by {
      has_a_twin(removed, showed, showed_after, relink)
    }
  }
}

// ## Steps towards it

spec fn is_part_of(relink: Relink, twin: Relink) -> Bool {
  twin.id == relink.id and every id in relink.follows { twin.follows.has(id) }
}

proof fn has_a_twin(removed: Item, other: Sheet, other_after: Sheet, relink: Relink) {
  require other.items.has(removed) and other.closes_gap(removed, other_after)
  require relink.follows.size > 0
  require every link in relink.follows { would_follow(other, removed, relink.id, link) }
  claim any twin in relinks_between(other, other_after) { is_part_of(relink, twin) }

  relinks_are_listed(other, removed, other_after)
  prove would_follow(other, removed, relink.id, relink.follows[0])
  twin = relinks_between(other, other_after).first_where(it => it.id == relink.id) else never
  prove is_part_of(relink, twin)
}

proof fn relinks_are_listed(was: Sheet, removed: Item, now: Sheet) {
  spec relinks = relinks_between(was, now)

  require was.items.has(removed) and was.closes_gap(removed, now)

  claim every relink in relinks {
    relink.follows.size > 0 and every link: ItemId {
      relink.follows.has(link) == would_follow(was, removed, relink.id, link)
    }
  }

  claim every item in was.items {
    if item.plan is :task(task) and task.follows.has(removed.id) {
      any relink in relinks { relink.id == item.id }
    }
  }

  prove every item in now.items {
    was.items.has(item) or every link: ItemId {
      item.follows().has(link) == would_follow(was, removed, item.id, link)
    }
  } by {
    if not was.items.has(item) { follows_as_foreseen(was, removed, now, item) }
  }
}

proof fn follows_as_foreseen(was: Sheet, removed: Item, now: Sheet, item: Item) {
  require was.closes_gap(removed, now) and now.items.has(item) and not was.items.has(item)
  claim item.follows().size > 0 and every link: ItemId {
    item.follows().has(link) == would_follow(was, removed, item.id, link)
  }

  before = was.items.first_where(other => other.id == item.id) else never
  prove is_carried_over(before, item, removed)
  prove before.plan is :task(task) and task.follows.has(removed.id)
}
