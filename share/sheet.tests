import ./item { moment, task }

pub fn sheet_of(items: [Item]) -> Sheet {
  var built = Sheet {}
  for item in items {
    built = built.with_item(item) catch refusal { panic("{refusal.message()}") }
  }

  built
}

fn chain() -> Sheet {
  sheet_of([moment(1, "09:00"), task(2, 5, [1]), task(3, 5, [2]), task(4, 5, [3])])
}

test "an edit replaces its item, and may make it follow a newer one" {
  edited = chain().with_item(task(5, 5, [1])).with_item(task(2, 30, [5]))
  expect edited.items.map(item => item.id) == [1, 5, 2, 3, 4]
  expect edited.get(2)?.minutes() == 30
}

test "a refusal spells out the loop" {
  expect chain().with_item(task(2, 5, [4])) fails refusal
    and refusal.message()
      == "That would make a loop: “T3” waits for “T2”, which waits for “T4”, which waits for “T3”."
  expect chain().with_item(task(2, 5, [1, 2])) fails own
    and own.message() == "That would make a loop, since nothing can wait for itself."
}

expect chain().with_item(moment(1, "09:00", waits_for: [4])) fails Refusal.circular(_)
expect chain().with_item(task(5, 5, [9])) fails Refusal.broken_link
expect chain().with_item(task(5, 5, [1], due_by: each(2, 9))) fails Refusal.broken_link

test "a moment can't be removed while something names it, and an id isn't used again" {
  expect chain().without(1, _ => true) fails refusal
    and refusal == :in_the_way(moment(1, "09:00"), [task(2, 5, [1])])
    and refusal.message() == "This can't be removed yet. Its link has to be taken off “T2” first."
  due = chain().with_item(moment(5, "14:00")).with_item(task(4, 5, [3], due_by: 5))
  expect due.without(5, _ => true) fails Refusal.in_the_way(removed, _) and removed.is_fixed()
  expect chain().without(4, _ => true).next_id == 5
}

test "a removed task's followers gain its links, each once, and keep all else" {
  late = Item { ..task(6, 7, [4, 1, 1, 4, 2], due_by: 5), report: :late(5) }
  sheet = chain().with_item(moment(5, "14:00")).with_item(task(4, 5, [3, 2, 3])).with_item(late)
  expect sheet.without(4, _ => true).items.filter(item => not sheet.items.has(item))
    == [Item { ..task(6, 7, [1, 2, 3], due_by: 5), report: :late(5) }]
}

test "links that hand-made calls repeated don't overflow a relinked task" {
  sheet = chain()
    .with_item(task(3, 5, List.filled(max_items, ItemId(2))))
    .with_item(task(4, 5, List.filled(max_items - 1, ItemId(1)) + [3]))
  expect sheet.without(3, _ => true).get(4) == task(4, 5, [1, 2])
}

test "a refused removal names all that can't be relinked, and says why" {
  sheet = chain()
    .with_item(task(5, 5, [3]))
    .with_item(task(6, 5, [3]))
    .with_item(moment(7, "14:00", waits_for: [3]))
    .with_report(6, :done(600))
  expect sheet.without(3, item => item.id != 5) fails refusal
    and refusal.message()
      == "This can't be removed yet. Its link has to be taken off “T5”, “T6”, “M7” first."
        + " You can't relink someone else's task."
        + " A done task can't be relinked until its report is taken back."
}

test "a full sheet takes edits, but nothing new" {
  items = List.filled_by(max_items, i => moment(i + 1, "09:00"))
  full = Sheet { items, next_id: 201 }
  expect full.with_item(moment(201, "10:00")) fails Refusal.full
  expect full.with_item(moment(200, "10:00")).items.size == 200
}

test "a new report replaces the last, and leaves the plan as it was" {
  reported = chain().with_report(2, :late(15)).with_report(3, :late(5)).with_report(2, :done(550))
  expect reported.items.map(item => item.report) == [none, :done(550), :late(5), none]
  expect reported.without_reports() == chain()
  expect reported.with_report(2, none).with_report(3, none) == chain()
}

test "a fixed moment can't be done before its start, but a task can" {
  expect chain().with_report(1, :done(539)) fails Refusal.before_start
  expect chain().with_report(1, :done(540)).is_done(1)
  expect chain().with_report(4, :done(0)).is_done(4)
}

test "a done item isn't edited or removed, and its links still count" {
  reported = chain().with_report(3, :done(500))
  expect reported.with_item(task(3, 10, [2])) fails Refusal.done
  expect reported.without(3, _ => true) fails Refusal.done
  expect reported.with_item(task(2, 5, [3])) fails Refusal.circular(_)
  expect reported.without(2, _ => true) fails Refusal.in_the_way(removed, _) and removed.id == 2
  expect chain().with_report(4, :late(5)).without(4, _ => true).items.size == 3
}
