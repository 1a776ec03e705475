import ./item { moment, task }

pub fn sheet_of(items: [Item]) -> Sheet {
  var built = Sheet {}
  for item in items {
    built = built.with_item(item) catch refusal { panic("{refusal.message()}") }
  }

  built
}

fn chain() -> Sheet {
  sheet_of([moment(1, "09:00"), task(2, 5, [1]), task(3, 5, [2]), task(4, 5, [3])])
}

test "an edit replaces its item, and may make it follow a newer one" {
  edited = chain().with_item(task(5, 5, [1])).with_item(task(2, 30, [5]))
  expect edited.items.map(item => item.id) == [1, 5, 2, 3, 4]
  expect edited.get(2)?.minutes() == 30
}

test "a refusal spells out the loop" {
  expect chain().with_item(task(2, 5, [4])) fails refusal
    and refusal.message()
      == "That would make a loop: “T3” waits for “T2”, which waits for “T4”, which waits for “T3”."
  expect chain().with_item(task(2, 5, [1, 2])) fails own
    and own.message() == "That would make a loop, since nothing can wait for itself."
}

expect chain().with_item(moment(1, "09:00", waits_for: [4])) fails Refusal.circular(_)
expect chain().with_item(task(5, 5, [9])) fails Refusal.broken_link
expect chain().with_item(task(5, 5, [1], due_by: each(2, 9))) fails Refusal.broken_link

test "an item can't be removed while another names it, and its id isn't used again" {
  expect chain().without(3) fails refusal and refusal == :named_by([task(4, 5, [3])])
  due = chain().with_item(moment(5, "14:00")).with_item(task(4, 5, [3], due_by: 5))
  expect due.without(5) fails Refusal.named_by(_)
  expect chain().without(4).next_id == 5
}

test "a full sheet takes edits, but nothing new" {
  items = List.filled_by(max_items, i => moment(i + 1, "09:00"))
  full = Sheet { items, next_id: 201 }
  expect full.with_item(moment(201, "10:00")) fails Refusal.full
  expect full.with_item(moment(200, "10:00")).items.size == 200
}
