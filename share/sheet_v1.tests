import ./item { max_items, moment, task }
import ./timetable { SmallId }

fn ids_in(sheet: Sheet) -> List<ItemId> { sheet.items.map(item => item.id) }

test "a moment that was added after the day's end goes before it" {
  closing = moment(2, "23:00", ends_day: true)
  items = [moment(1, "09:00"), task(3, 10, [1]), closing, moment(4, "22:00"), moment(5, "23:00")]
  expect ids_in(SheetV1 { items, next_id: 6 }.upgraded()) == [1, 3, 4, 2, 5]
}

test "a loop loses only its link that goes back in time" {
  (closing, coaches) = (moment(2, "23:00", ends_day: true), moment(3, "23:15", waits_for: [2]))
  items = [moment(1, "16:00"), closing, coaches, moment(4, "14:50", waits_for: [1, 3])]
  expect SheetV1 { items, next_id: 5 }.upgraded().items
    == [moment(1, "16:00"), moment(4, "14:50", waits_for: [1]), closing, coaches]
}

data DrawnMoment { hour: SmallId, ends_day: Bool, waits_for: List<SmallId> }
  where waits_for.size <= max_items

// Whether a chain of links leads from `first` to `last`.
fn leads_to(first: Item, last: Item, items: [Item]) -> Bool {
  var reached: List<Item> = [first]
  for _ in items {
    reached = items.filter(item => item == first or is_waiting(item, reached))
  }

  reached.has(last)
}

test "any old sheet opens, and loses nothing but links that would close a loop" (
  drawn: List<DrawnMoment>,
) {
  var items: List<Item> = [moment(1, "09:00"), task(2, 10, [1])]
  for next in drawn {
    id = items.size + 1
    waits_for = next.waits_for.filter(other => other < id).map(other => ItemId(other))
    items.push(moment(id, "1{next.hour}:00", 10, waits_for, next.ends_day))
  }

  sheet = SheetV1 { items, next_id: items.size + 5 }.upgraded()
  expect sheet.items.size == items.size and sheet.next_id == items.size + 5
  for was in items {
    now = sheet.get(was.id) else panic("an item was lost")
    dropped = items.filter(other => was.follows().has(other.id) and not now.follows().has(other.id))
    expect dropped.all(other => leads_to(was, other, items))
    expect now == without_links_to(was, dropped)
  }
}
