// Short ways to make items, for the tests of the modules that use them.

pub fn task(
  id: ItemId,
  minutes: TaskLength,
  follows: List<ItemId>,
  due_by: ItemId? = none,
) -> Item {
  Item { id, owner: 1, plan: :task(Task { title: "T{id}", minutes, follows, due_by }) }
}

pub fn moment(
  id: ItemId,
  at: Str,
  minutes: MomentLength = 0,
  waits_for: List<ItemId> = [],
  ends_day: Bool = false,
) -> Item {
  plan = FixedMoment { title: "M{id}", at: parse_time(at), minutes, waits_for, ends_day }
  Item { id, owner: wedding.planner_seat, plan: :moment(plan) }
}

pub fn parse_time(text: Str) -> time.TimeOfDay {
  time.TimeOfDay.parse(text) else panic("not a time")
}

expect FixedMoment { title: "Ceremony", at: parse_time("14:30") }.start() == 870
expect FixedMoment { title: "Close", at: parse_time("00:30"), is_next_day: true }.start() == 1470

test "each kind of link counts, and only in its own direction" {
  (first, second) = each(
    (moment(1, "09:00"), task(2, 10, [1])),
    (task(2, 10, [1]), moment(3, "14:00", waits_for: [2])),
    (task(2, 10, [1], due_by: 3), moment(3, "14:00")),
    (task(2, 10, [1]), moment(3, "23:00", ends_day: true)),
    (moment(1, "22:59"), moment(3, "23:00", ends_day: true)),
    (moment(1, "22:59", ends_day: true), moment(3, "23:00", ends_day: true)),
  )
  expect precedes(first, second) and not precedes(second, first)
}

expect not precedes(task(2, 10, [1]), moment(3, "14:00"))
expect not precedes(task(2, 10, [1], due_by: 3), task(3, 10, [1]))
expect not precedes(task(2, 10, [1], due_by: 4), moment(3, "14:00", waits_for: [5]))
expect not precedes(moment(1, each("23:00", "23:01")), moment(3, "23:00", ends_day: true))
expect not precedes(moment(1, "09:00"), moment(3, "23:00"))
expect precedes(moment(1, "09:00"), moment(3, "14:00", waits_for: [1]))
