import ./item { moment, task }

test "a moment can't be removed while something names it, and an id isn't used again" {
  expect chain().without(1, _ => true) fails refusal
    and refusal == :in_the_way(moment(1, "09:00"), [task(2, 5, [1])])
    and refusal.message() == "This can't be removed yet. Its link has to be taken off “T2” first."
  due = chain().with_item(moment(5, "14:00")).with_item(task(4, 5, [3], due_by: 5))
  expect due.without(5, _ => true) fails Refusal.in_the_way(removed, _) and removed.is_fixed()
  expect chain().without(4, _ => true).next_id == 5
}

test "a removed task's followers gain its links, each once, and keep all else" {
  late = Item { ..task(6, 7, [4, 1, 1, 4, 2], due_by: 5), report: :late(5) }
  sheet = chain().with_item(moment(5, "14:00")).with_item(task(4, 5, [3, 2, 3])).with_item(late)
  expect sheet.without(4, _ => true).items.filter(item => not sheet.items.has(item))
    == [Item { ..task(6, 7, [1, 2, 3], due_by: 5), report: :late(5) }]
}

test "links that hand-made calls repeated don't overflow a relinked task" {
  sheet = chain()
    .with_item(task(3, 5, List.filled(max_items, ItemId(2))))
    .with_item(task(4, 5, List.filled(max_items - 1, ItemId(1)) + [3]))
  expect sheet.without(3, _ => true).get(4) == task(4, 5, [1, 2])
}

test "a refused removal names all that can't be relinked, and says why" {
  sheet = chain()
    .with_item(task(5, 5, [3]))
    .with_item(task(6, 5, [3]))
    .with_item(moment(7, "14:00", waits_for: [3]))
    .with_report(6, :done(600))
  expect sheet.without(3, item => item.id != 5) fails refusal
    and refusal.message()
      == "This can't be removed yet. Its link has to be taken off “T5”, “T6”, “M7” first."
        + " You can't relink someone else's task."
        + " A done task can't be relinked until its report is taken back."
}
