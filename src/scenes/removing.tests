// Removing a task from a chain through the page, on `photo_day`.
import test_tabs { BrowserTab, css }
import server/scenarios { TestClient, kill, start, wait }
import ../../share/item { ItemId, Title }
import ../helpers/item_calls { editing, new_task, reporting, seen_item, sheet_of, taking_back }
import ../helpers/page { latest_entry, open_dialog, panel }
import ../helpers/photo_day {
  ceremony, drinks, family_photos, group_shot, photo_day, portraits, sunset,
}
import ../helpers/sample_wedding {
  clear_the_floor, couple_portraits, first_added, sample_wedding, sound_check, speeches,
}
import ../history
import ../items
import ../main { play }
import ../team { Crew, caterer, photographer }

with scenarios

fn confirmation(tab: BrowserTab) -> List<Text> {
  tab.texts(css(".remove-dialog :is(p, .slot-line b, .figure)"))
}

// Removes the item, and returns what the confirmation said.
fn remove(client: TestClient, id: Str, item: ItemId) -> List<Text> {
  tab = open_dialog(client, id, item, "Remove")
  shown = confirmation(tab)
  tab.click("Remove it")
  shown
}

fn follows(client: TestClient, id: Str, item: ItemId) -> List<Text> {
  client.open_tab("/weddings/{id}?item={item}").texts(css("[aria-label=Follows] b"))
}

const hits_nothing = "This hits no fixed moment."

test "Remove shows how it will close the gap, and does so once it's confirmed" with test_tabs {
  play(() => {
    Crew { id, flo, .. } = photo_day()
    at_first = sheet_of(flo, id)
    tab = open_dialog(flo, id, group_shot, "Remove")
    expect confirmation(tab) == [
      "“Portraits” will start after “Family photos”.",
      hits_nothing,
      "Portraits",
      "15:30 20 min earlier",
    ]
    tab.click("Cancel")
    expect not tab.is_visible("Remove it") and sheet_of(flo, id) == at_first

    tab.click("Remove")
    tab.click("Remove it")
    expect not tab.is_visible("Remove it") and not tab.is_visible("Group shot")
    if each(false, true) {
      kill()
      start([])
    }

    expect follows(flo, id, portraits) == ["Family photos"]
    expect panel(flo, id, portraits) == [
      "Photographer · 15:30–16:10",
      "This can run 50 min late, until 17:00, before “Sunset” is missed.",
    ]
    expect flo.send(Server.history.latest(id)).size == 8
    expect latest_entry(flo, id) == [
      "flo removed Group shot",
      "That relinked “Portraits”.",
      "Your “Portraits” moved 20 min earlier, to 15:30.",
    ]
  })
}

test "only the next task is relinked, though the whole chain moves" with test_tabs {
  play(() => {
    Crew { id, flo, .. } = photo_day()
    expect remove(flo, id, family_photos) == [
      "“Group shot” will start after “Ceremony”.",
      hits_nothing,
      "Group shot",
      "14:45 45 min earlier",
      "Portraits",
      "15:05 45 min earlier",
    ]
    expect latest_entry(flo, id) == [
      "flo removed Family photos",
      "That relinked “Group shot”.",
      "Your “Group shot” moved 45 min earlier, to 14:45.",
      "Your “Portraits” moved 45 min earlier, to 15:05.",
    ]

    _ = remove(flo, id, group_shot)
    expect follows(flo, id, portraits) == ["Ceremony"]
    expect panel(flo, id, portraits) == [
      "Photographer · 14:45–15:25",
      "This can run 1 h 35 min late, until 17:00, before “Sunset” is missed.",
    ]
  })
}

test "a link that a relinked task would have twice shows once" with test_tabs {
  play(() => {
    Crew { id, flo, .. } = photo_day()
    _ = flo.send(editing(flo, id, group_shot, task => task.follows.push(drinks)))
    _ = flo.send(editing(flo, id, portraits, task => task.follows.push(family_photos)))
    expect panel(flo, id, portraits)[0] == "Photographer · 16:05–16:45"

    expect remove(flo, id, group_shot)[0]
      == "“Portraits” will start after “Family photos” and “Drinks”."
    expect follows(flo, id, portraits) == ["Drinks", "Family photos"]
    expect flo.open_tab("/weddings/{id}/sheet").is_visible("Family photos, Drinks")
    expect panel(flo, id, portraits) == [
      "Photographer · 15:45–16:25",
      "This can run 35 min late, until 17:00, before “Sunset” is missed.",
    ]
    expect panel(flo, id, drinks)[1]
      == "This can run 35 min late, until 16:20, before “Sunset” is missed."
  })
}

test "a relinked task keeps its report, and the removed one's goes with it" with test_tabs {
  play(() => {
    Crew { id, flo, .. } = photo_day()
    flo.send(reporting(flo, id, group_shot, :late(40)))
    flo.send(reporting(flo, id, portraits, :late(5)))
    tab = open_dialog(flo, id, group_shot, "Remove")
    expect tab.texts(css(".headline")) == ["The plan misses “Sunset” by 15 min."]

    tab.click("Remove it")
    expect tab.texts(css(".headline")) == ["The plan keeps every fixed moment."]
    expect panel(flo, id, portraits)[..3]
      == ["Photographer · 15:30–16:15", "Planned 15:30–16:10", "5 min late"]
  })
}

test "a removed task's deadline isn't passed on" with test_tabs {
  play(() => {
    Crew { id, flo, .. } = photo_day()
    _ = flo.send(editing(flo, id, group_shot, task => { task.due_by = sunset }))
    _ = flo.send(editing(flo, id, portraits, task => { task.due_by = none }))
    expect panel(flo, id, family_photos)[1]
      == "This can run 1 h 10 min late, until 16:40, before “Sunset” is missed."

    _ = remove(flo, id, group_shot)
    expect sheet_of(flo, id).items.all(item => item.due_by() is none)
    expect panel(flo, id, family_photos)[1]
      == "This can run 8 h 20 min late, until 23:50, before “Hall closes” is missed."
  })
}

test "a relinked task is named even if it doesn't move" with test_tabs {
  play(() => {
    Crew { id, cal, flo, .. } = photo_day()
    _ = cal.send(editing(cal, id, drinks, task => { task.minutes = 70 }))
    _ = flo.send(editing(flo, id, portraits, task => task.follows.push(drinks)))
    expect remove(flo, id, group_shot)
      == ["“Portraits” will start after “Drinks” and “Family photos”.", "No other work moves."]
    expect latest_entry(flo, id) == ["flo removed Group shot", "That relinked “Portraits”."]
  })
}

test "the confirmation says why a removal will be refused, as the server then does" with test_tabs {
  play(() => {
    Crew { id, cal, flo, .. } = photo_day()
    _ = cal.send(editing(cal, id, drinks, task => { task.follows = [group_shot] }))
    reason = "This can't be removed yet. Its link has to be taken off “Drinks” first."
      + " You can't relink someone else's task."
    tab = open_dialog(flo, id, group_shot, "Remove")
    expect confirmation(tab) == [reason]

    tab.click("Remove it")
    expect not tab.is_visible("Remove it") and tab.has_text(css("body"), reason)
    expect follows(flo, id, portraits) == ["Group shot"]
  })
}

test "a follower that comes while the confirmation is open stops one press" with test_tabs {
  play(() => {
    Crew { id, flo, .. } = photo_day()
    tab = open_dialog(flo, id, group_shot, "Remove")
    _ = flo.send(Server.items.add_task(id, photographer, new_task("Confetti", 5, [group_shot])))
    wait(2s)
    tab.click("Remove it")
    expect sheet_of(flo, id).get(group_shot) is not none
    expect tab.has_text(css("body"), "this has changed since you opened it")

    tab.click("Remove")
    expect confirmation(tab)[..2] == [
      "“Portraits” will start after “Family photos”.",
      "“Confetti” will start after “Family photos”.",
    ]
    tab.click("Remove it")
    expect latest_entry(flo, id)[..2]
      == ["flo removed Group shot", "That relinked “Portraits”, “Confetti”."]
  })
}

test "a removal is made once on a poor network, even if its panel is closed meanwhile"
    with test_tabs {
  play(() => {
    Crew { id, flo, .. } = photo_day()
    tab = open_dialog(flo, id, group_shot, "Remove")
    tab.set_network(each(:lost_request(1), :lost_reply(1), :late_request(5s)))
    tab.click("Remove it")
    if tab.is_visible("Close") { tab.click("Close") }
    wait(45s)
    expect follows(flo, id, portraits) == ["Family photos"]
    expect flo.send(Server.history.latest(id)).size == 8
  })
}

test "a refusal is shown even if its panel is closed before it comes" with test_tabs {
  play(() => {
    Crew { id, cal, flo, .. } = photo_day()
    tab = open_dialog(flo, id, group_shot, "Remove")
    tab.set_network(:late_request(5s))
    tab.click("Remove it")
    tab.click("Close")
    _ = cal.send(editing(cal, id, drinks, task => { task.follows = [group_shot] }))
    wait(6s)
    expect tab.has_text(css("body"), "Its link has to be taken off “Drinks” first.")
  })
}

// What another tab may do, once Confetti follows Group shot, and Portraits also follows Drinks and
// Sunset.
table Meanwhile     | alters_the_removal: Bool {
  follower_notes    | false
  follower_late     | false
  links_reordered   | false
  link_it_would_get | false
  other_link_edited | false
  earlier_edited    | false
  unrelated_added   | false
  late_and_back     | false
  follower_and_back | false
  task_notes        | true
  task_late         | true
  task_link_added   | true
  link_added        | true
  link_dropped      | true
  follower_left     | true
}

fn relink(client: TestClient, id: Str, item: ItemId, links: List<ItemId>) {
  _ = client.send(editing(client, id, item, task => { task.follows = links }))
}

fn add_notes(client: TestClient, id: Str, item: ItemId) {
  _ = client.send(editing(client, id, item, task => { task.notes = "By the lake" }))
}

fn act(everyone: Crew, meanwhile: Meanwhile) {
  Crew { id, cal, flo, .. } = everyone
  match meanwhile {
    :follower_notes => add_notes(flo, id, portraits)
    :follower_late => flo.send(reporting(flo, id, portraits, :late(5)))
    :links_reordered => relink(flo, id, portraits, [sunset, group_shot, drinks])
    :link_it_would_get => relink(flo, id, portraits, [family_photos, group_shot, drinks, sunset])
    :other_link_edited => add_notes(cal, id, drinks)
    :earlier_edited => add_notes(flo, id, family_photos)
    :unrelated_added =>
      _ = cal.send(Server.items.add_task(id, caterer, new_task("Tea", 5, [drinks])))
    :late_and_back => {
      flo.send(reporting(flo, id, group_shot, :late(5)))
      wait(2s)
      flo.send(taking_back(flo, id, group_shot))
    }
    :follower_and_back => {
      relink(flo, id, portraits, [drinks])
      wait(2s)
      relink(flo, id, portraits, [group_shot, drinks, sunset])
    }
    :task_notes => add_notes(flo, id, group_shot)
    :task_late => flo.send(reporting(flo, id, group_shot, :late(5)))
    :task_link_added => relink(flo, id, group_shot, [family_photos, ceremony])
    :link_added => relink(flo, id, portraits, [group_shot, drinks, sunset, ceremony])
    :link_dropped => relink(flo, id, portraits, [group_shot, drinks])
    :follower_left => relink(flo, id, portraits, [drinks, sunset])
  }
}

test "a removal is refused just if its task or relinking isn't what its confirmation opened with"
    with test_tabs {
  set_time_limit(3m)
  play(() => {
    everyone = photo_day()
    Crew { id, flo, .. } = everyone
    _ = flo.send(editing(flo, id, portraits, task => {
      task.follows = [group_shot, drinks, sunset]
      task.due_by = none
    }))

    _ = flo.send(Server.items.add_task(id, photographer, new_task("Confetti", 5, [group_shot])))
    (meanwhile, is_open) = (each(Meanwhile.all), each(false, true))
    tab = flo.open_tab("/weddings/{id}?item={group_shot}")
    if is_open { tab.click("Remove") }
    act(everyone, meanwhile)
    wait(2s)
    if not is_open { tab.click("Remove") }
    tab.click("Remove it")

    is_refused = sheet_of(flo, id).get(group_shot) is not none
    expect is_refused == (is_open and meanwhile.alters_the_removal)
  })
}

test "in the sample wedding, the planner removes the speeches" with test_tabs {
  play(() => {
    (pia, id) = sample_wedding()
    expect remove(pia, id, speeches)[0] == "“Clear the floor” will start after “Dinner”."
    expect follows(pia, id, clear_the_floor) == ["Dinner"]
    expect panel(pia, id, clear_the_floor)[0] == "Caterer · 18:05–18:30 · Barn"
    expect panel(pia, id, sound_check) == [
      "Band · 18:30–19:05",
      "This can run 55 min late, until 20:00, before “First dance” is missed.",
    ]
  })
}

// Couple portraits already follows it.
fn add_after_family_photos(planner: TestClient, id: Str, title: Title) {
  task = new_task(title, 5, [sample_wedding.family_photos])
  _ = planner.send(Server.items.add_task(id, photographer, task))
}

test "a follower's new notes don't stop a removal, but a third follower does" with test_tabs {
  play(() => {
    (pia, id) = sample_wedding()
    add_after_family_photos(pia, id, "Confetti")
    tab = open_dialog(pia, id, sample_wedding.family_photos, "Remove")
    _ = pia.send(editing(pia, id, couple_portraits, task => { task.notes = "By the lake" }))
    has_third = each(false, true)
    if has_third { add_after_family_photos(pia, id, "Rings") }
    wait(2s)
    before = sheet_of(pia, id)
    tab.click("Remove it")

    if has_third {
      expect sheet_of(pia, id) == before
      expect tab.has_text(css("body"), "this has changed since you opened it")
    } else {
      expect panel(pia, id, couple_portraits)[0] == "Photographer · 14:40–15:20"
      expect panel(pia, id, first_added)[0] == "Photographer · 14:40–14:45"
      expect seen_item(pia, id, couple_portraits).value.notes() == "By the lake"
    }
  })
}

test "a report stops a removal only if it comes while the confirmation is open" with test_tabs {
  play(() => {
    (pia, id) = sample_wedding()
    tab = pia.open_tab("/weddings/{id}?item={speeches}")
    is_open = each(false, true)
    if is_open { tab.click("Remove") }
    pia.send(reporting(pia, id, speeches, :late(5)))
    wait(1m)
    expect tab.texts(css(".item-panel .report-mark")) == ["5 min late"]
    if not is_open { tab.click("Remove") }
    tab.click("Remove it")

    if is_open {
      expect sheet_of(pia, id).get(speeches) is not none
      expect tab.has_text(css("body"), "this has changed since you opened it")
    } else {
      expect panel(pia, id, clear_the_floor)[0] == "Caterer · 18:05–18:30 · Barn"
    }
  })
}
