import ./item { moment, task }

fn loop_in(items: [Item]) -> List<Text> {
  :stuck(stuck) = sort(items) else return []
  find_loop(stuck).map(item => Text(item.title()))
}

expect sort([]) == :in_order([])

test "an item goes after all that it follows" {
  (opening, first, second) = (moment(1, "09:00"), task(2, 5, [1]), task(3, 5, [2, 1]))
  expect sort([second, first, opening]) == :in_order([opening, first, second])
}

test "a loop is named without the tasks that only hang from it" {
  items = [
    task(5, 5, [4]),
    moment(1, "09:00"),
    task(2, 5, [1, 4]),
    task(3, 5, [2]),
    task(4, 5, [3]),
  ]
  expect loop_in(items) == ["T4", "T3", "T2"]
}

expect loop_in([task(1, 5, [1])]) == ["T1"]
expect loop_in([moment(1, "14:00"), task(2, 5, [1], due_by: 1)]) == ["M1", "T2"]
expect loop_in([moment(1, "23:00", ends_day: true), task(2, 5, [1])]) == ["M1", "T2"]
