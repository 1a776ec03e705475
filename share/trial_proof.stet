// Proves that a trial agrees with the spare minutes in the panel beside it, on any sheet, whatever
// else is late or reported. A done item has no trial. Nothing here is run.
import ./chains { Chains, are_chains, chains_from, passed_on_by }
import ./deadlines { Deadline, are_deadlines, set_by }
import ./delay_lemmas { nothing_earlier_moves }
import ./impact { Hit, Impact, are_hits }
import ./item { Item }
import ./order { is_in_order }
import ./sheet { Sheet }
import ./slot_lemmas { slot_is_found }
import ./timetable { Slot, Timetable, are_slots, deadlines_in, ends_in, slots_of }
import ./timing { Delay, no_delay }

// ## The theorem

// `panel` is the late item's slot in the plan.
pub proof fn trial_agrees_with_the_panel(sheet: Sheet, delay: Delay, panel: Slot, trial: Impact) {
  require Timetable(sheet).get(delay.item) == panel and not panel.item.is_done()
  require trial == Impact.of_trial(Timetable(sheet), Timetable(sheet, delay), delay.item)

  // If I try more than my spare minutes, the trial names the moment that my panel names.
  claim if panel.spare() is some(spare) and delay.minutes > spare {
    any hit in trial.hit { panel.deadline?.moment == hit.moment.item.id }
  }

  // If I try no more than that, or have no deadline, it names none.
  claim if panel.spare() is not some(spare) or delay.minutes <= spare { trial.hit.is_empty() }

  (planned, tried) = (slots_of(sheet, no_delay), slots_of(sheet, delay))
  chains = chains_from(sheet, delay.item)
  late = sheet.items.find_where(item => item.id == delay.item) else never
  slot_is_found(sheet, no_delay, late)
  slot_is_found(sheet, delay, late)
  nothing_earlier_moves(sheet.items, late, delay, ends_in(planned), ends_in(tried), late)
  prove tried[late].end == panel.end + delay.minutes
  hits_agree_with_the_deadline(
    sheet,
    late,
    delay,
    planned,
    tried,
    Timetable(sheet, delay).slots,
    chains,
    trial.hit,
  )
}

// ## Steps towards it

// `sorted` has the slots of `tried` in order of time.
proof fn hits_agree_with_the_deadline(
  sheet: Sheet,
  late: Size,
  delay: Delay,
  planned: [Slot],
  tried: [Slot],
  sorted: [Slot],
  chains: Chains,
  hits: [Hit],
) {
  require late < sheet.items.size and are_chains(chains, sheet.items, sheet.items[late].id)
  require are_slots(planned, sheet.items, no_delay) and are_slots(tried, sheet.items, delay)
  require is_permutation(sorted, tried) and are_hits(hits, sorted, tried[late].end, chains)
  claim if planned[late].deadline is some(deadline) and tried[late].end > deadline.time {
    any hit in hits { hit.moment.item.id == deadline.moment }
  } else {
    hits.is_empty()
  }

  deadline_allows_for_every_chain(
    sheet.items,
    late,
    deadlines_in(planned),
    chains,
    sheet.items.size,
  )
  a_chain_sets_the_deadline(sheet.items, late, deadlines_in(planned), chains, late)
  prove every i in 0..tried.size { sorted.has(tried[i]) }
  if hits.size > 0 { prove tried.has(hits[0].moment) }
}

spec fn has_own_id(items: [Item], late: Size) -> Bool {
  late < items.size and every i in 0..items.size { (items[i].id == items[late].id) == (i == late) }
}

// The late item's deadline leaves time for the longest chain to each thing that has a latest start.
proof fn deadline_allows_for_every_chain(
  items: [Item],
  late: Size,
  due: [Deadline?],
  chains: Chains,
  count: Size,
) {
  require is_in_order(items) and has_own_id(items, late) and count <= items.size
  require are_deadlines(due, items, no_delay) and are_chains(chains, items, items[late].id)
  claim every i in 0..count {
    if chains.get(items[i].id) is some(chain)
        and set_by(items[i], due[i], no_delay) is some((start, _)) {
      due[late] is some(deadline) and deadline.time + chain <= start
    }
  }

  if count > 0 {
    deadline_allows_for_every_chain(items, late, due, chains, count - 1)
  }
}

// A chain that reaches an item with a deadline goes on to that deadline's moment, and fills all the
// time between the two.
proof fn a_chain_sets_the_deadline(
  items: [Item],
  late: Size,
  due: [Deadline?],
  chains: Chains,
  first: Size,
) {
  require is_in_order(items) and has_own_id(items, late) and late <= first <= items.size
  require are_deadlines(due, items, no_delay) and are_chains(chains, items, items[late].id)
  claim every i in first..items.size {
    if due[i] is some(deadline) and passed_on_by(items[i], items[late].id, chains) is some(so_far) {
      any item in items {
        item.id == deadline.moment
          and item.plan is :moment(fixed)
          and chains.get(item.id) is some(chain)
          and chain - so_far >= fixed.start() - deadline.time
      }
    }
  }

  decreases items.size - first

  if first < items.size {
    a_chain_sets_the_deadline(items, late, due, chains, first + 1)
  }
}
