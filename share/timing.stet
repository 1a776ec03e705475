// Works out when everything ends, going forward from the fixed moments.
import ./day_time { minutes_per_day }
import ./item { Item, ItemId, precedes }
import ./sheet { Sheet }

pub type DelayLength = Int where 0 <= it <= minutes_per_day

// One item takes this much longer than planned or reported, unless it's done.
pub data Delay { item: ItemId, minutes: DelayLength }

pub const no_delay = Delay { item: 0, minutes: 0 }

pub fn length(item: Item, delay: Delay) -> Int {
  spec entered = match item.plan {
    :task(task) => Int(task.minutes)
    :moment(moment) => Int(moment.minutes)
  }

  spec tried = if item.id == delay.item { Int(delay.minutes) } else { 0 }

  // An item takes as long as its form says, plus what's reported and what's tried on it. Nobody
  // reports when a task began, so a done one is just its end.
  claim result == match (item.report, item.plan) {
    (none, _) => entered + tried
    (some(:late(reported)), _) => entered + reported + tried
    (some(:done(end)), :moment(moment)) => end - moment.start()
    (some(:done(_)), :task(_)) => 0
  }

  if item.report is some(:done(end)) { return end - (item.moment()?.start() else end) }
  item.expected_minutes() + (if item.id == delay.item { delay.minutes } else { 0 })
}

// Whether `time` is when the last of the things that `item` waits for ends.
pub spec fn is_last_end(time: Int, item: Item, items: [Item], ends: [Int]) -> Bool {
  (every i in 0..ends.size {
    if precedes(items[i], item) { ends[i] <= time }
  }) and (any i in 0..ends.size { precedes(items[i], item) and ends[i] == time })
}

// The same, where none means that it waits for nothing.
pub spec fn is_ready_at(ready: Int?, item: Item, items: [Item], ends: [Int]) -> Bool {
  match ready {
    some(time) => is_last_end(time, item, items, ends)
    none => every i in 0..ends.size { not precedes(items[i], item) }
  }
}

// The brief's rule. A task starts when the last thing that it follows has ended, and a fixed moment
// never moves. A done task stands at the time that was reported.
pub spec fn is_start(time: Int, item: Item, items: [Item], ends: [Int]) -> Bool {
  match (item.plan, item.report) {
    (:moment(moment), _) => time == moment.start()
    (:task(_), some(:done(end))) => time == end
    (:task(_), _) => is_last_end(time, item, items, ends)
  }
}

pub spec fn are_ends(ends: [Int], items: [Item], delay: Delay) -> Bool {
  ends.size == items.size and every i in 0..items.size {
    is_start(ends[i] - length(items[i], delay), items[i], items, ends)
  }
}

// Gives a time for each of the sheet's items, in their order.
pub fn end_times(sheet: Sheet, delay: Delay) -> List<Int> {
  claim are_ends(result, sheet.items, delay)

  items = sheet.items[..]
  var ends = List<Int>()
  for done, item in items {
    invariant ends.size == done

    // Links point forward, so a later end can't change an earlier start.
    invariant every i in 0..done {
      is_start(ends[i] - length(items[i], delay), items[i], items, ends)
    }

    start = match item.plan {
      :moment(moment) => moment.start()
      :task(_) if item.report is some(:done(end)) => end
      :task(_) => last_end(item, items, ends) else panic("a task follows something earlier")
    }

    ends.push(start + length(item, delay))
  }

  ends
}

// When the last thing that `item` waits for ends, out of the items that `ends` has times for.
pub fn last_end(item: Item, items: [Item], ends: [Int]) -> Int? {
  require ends.size <= items.size
  claim is_ready_at(result, item, items, ends)

  var last: Int? = none
  for i, end in ends {
    if precedes(items[i], item) { last = max(end, last else end) }
  }

  last
}
