import ./item { moment, task }

pub fn sheet_of(items: [Item]) -> Sheet {
  var built = Sheet {}
  for item in items {
    built = built.with_item(item) catch refusal { panic("{refusal.message()}") }
  }

  built
}

fn chain() -> Sheet {
  sheet_of([moment(1, "09:00"), task(2, 5, [1]), task(3, 5, [2]), task(4, 5, [3])])
}

test "an edit replaces its item, and may make it follow a newer one" {
  edited = chain().with_item(task(5, 5, [1])).with_item(task(2, 30, [5]))
  expect edited.items.map(item => item.id) == [1, 5, 2, 3, 4]
  expect edited.get(2)?.minutes() == 30
}

test "a refusal spells out the loop" {
  expect chain().with_item(task(2, 5, [4])) fails refusal
    and refusal.message()
      == "That would make a loop: “T3” waits for “T2”, which waits for “T4”, which waits for “T3”."
  expect chain().with_item(task(2, 5, [1, 2])) fails own
    and own.message() == "That would make a loop, since nothing can wait for itself."
}

expect chain().with_item(moment(1, "09:00", waits_for: [4])) fails Refusal.circular(_)
expect chain().with_item(task(5, 5, [9])) fails Refusal.broken_link
expect chain().with_item(task(5, 5, [1], due_by: each(2, 9))) fails Refusal.broken_link

test "a full sheet takes edits, but nothing new" {
  items = List.filled_by(max_items, i => moment(i + 1, "09:00"))
  full = Sheet { items, next_id: 201 }
  expect full.with_item(moment(201, "10:00")) fails Refusal.full
  expect full.with_item(moment(200, "10:00")).items.size == 200
}

test "a new report replaces the last, and leaves the plan as it was" {
  reported = chain().with_report(2, :late(15)).with_report(3, :late(5)).with_report(2, :done(550))
  expect reported.items.map(item => item.report) == [none, :done(550), :late(5), none]
  expect reported.without_reports() == chain()
  expect reported.with_report(2, none).with_report(3, none) == chain()
}

test "a fixed moment can't be done before its start, but a task can" {
  expect chain().with_report(1, :done(539)) fails Refusal.before_start
  expect chain().with_report(1, :done(540)).is_done(1)
  expect chain().with_report(4, :done(0)).is_done(4)
}

test "a done item isn't edited or removed, and its links still count" {
  reported = chain().with_report(3, :done(500))
  expect reported.with_item(task(3, 10, [2])) fails Refusal.done
  expect reported.without(3, _ => true) fails Refusal.done
  expect reported.with_item(task(2, 5, [3])) fails Refusal.circular(_)
  expect reported.without(2, _ => true) fails Refusal.in_the_way(removed, _) and removed.id == 2
  expect chain().with_report(4, :late(5)).without(4, _ => true).items.size == 3
}
