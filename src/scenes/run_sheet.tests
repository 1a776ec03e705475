// The table, read back against `planned_day`.
import calls { Edit }
import test_tabs { BrowserTab, css }
import unicode
import server/scenarios
import ../../share/item { FixedMoment, ItemId, Task, parse_time }
import ../../share/wedding { Details }
import ../account { joined }
import ../helpers/item_calls { editing, reporting }
import ../helpers/planned_day { planned_day }
import ../helpers/sample_wedding { couple_portraits, sample_wedding }
import ../items
import ../main { play }
import ../team { Crew, crew, start_wedding }
import ../weddings

with scenarios

test "the run sheet has every time, and can be narrowed to one supplier" with test_tabs {
  play(() => {
    Crew { id, flo, .. } = planned_day()
    tab = flo.open_tab("/weddings/{id}/sheet")
    expect tab.texts(css(".when")) == [
      "11:00", "11:00–13:00", "11:00–11:30", "13:00–13:40", "14:00–14:45", "14:45–17:45",
      "00:30 +1",
    ]
    expect tab.has_text(css("tbody"), "Lay tables, Set up lights")

    tab.type("Search", "caterer")
    expect tab.texts(css(".what a")) == ["Lay tables", "Dinner"]
    expect tab.texts(css(".spare > *"))
      == ["20 min spare", "for Ceremony", "6 h 45 min spare", "for Hall closes"]
  })
}

test "an empty run sheet says so" with test_tabs {
  play(() => {
    Crew { id, flo, .. } = crew()
    expect flo.open_tab("/weddings/{id}/sheet").is_visible("Nothing has been planned yet.")
  })
}

// The width in pixels, which for upright A4 is what's left inside its margins.
table Medium | width: Int {
  paper      | 680
  desktop    | 1280
  tablet     | 800
  phone      | 360
}

// The window is tall, since a screen draws only the rows that are in view.
fn show_on(tab: BrowserTab, medium: Medium) {
  tab.resize(medium.width, 6000)
  tab.set_printing(medium is :paper)
}

// Nothing is cut off or runs into another cell, and only a tablet may have to scroll the table.
fn expect_whole(tab: BrowserTab, medium: Medium) {
  expect not tab.overflows_horizontally(css("html, .run-sheet :is(th span, td, td *)"))
  if medium is not :tablet {
    expect tab.bounding_boxes(css("td")).all(cell => cell.x + cell.width <= F64(medium.width))
  }
}

test "web addresses are whole, and leave room for every column" with test_tabs {
  play(() => {
    (pia, id) = sample_wedding()
    map = "https://maps.example.com/place/Larkfield+Barn/@51.2884,0.4342,17z"
    shots = "Shot list: https://docs.example.com/document/d/"
      + "1BxiMVs0XRA5nFMdKvBdBZjgmUUqptlbs74OgvE2upms/edit"
    _ = pia.send(editing(pia, id, couple_portraits, task => {
      task.place = map
      task.notes = shots
    }))

    tab = pia.open_tab("/weddings/{id}/sheet")
    medium = each(Medium.paper, :desktop)
    show_on(tab, medium)
    expect tab.count(css("tbody td")) == 19 * 6
    expect tab.texts(css("tr:has(a[href$='={couple_portraits}']) td")) == [
      "Couple portraits {shots}",
      "15:25–16:05",
      "Photographer",
      map,
      "Family photos",
      "20 min spare for First dance",
    ]
    expect_whole(tab, medium)
  })
}

test "any text within its limits is whole and in its own cell, whichever columns are chosen"
    with test_tabs {
  set_time_limit(3m)
  play(() => {
    pattern = each("W", "Wide words ", "婚")
    (name, title, notes) = (filled(pattern, 40), filled(pattern, 80), filled(pattern, 500))
    pia = joined("pia")
    id = start_wedding(pia)
    details = pia.send(Server.weddings.day(id)).details
    renaming = Edit.of(details, Details { ..details, couple: title, venue: title })
    _ = pia.send(Server.weddings.edit_details(id, renaming))
    seat = pia.send(Server.team.add_seat(id, name))

    // These also give the longest kinds of time and figure, with a plan and a report under them.
    opens = FixedMoment { title, at: parse_time("23:59"), place: title, notes }
    var ids: List<ItemId> = [pia.send(Server.items.add_moment(id, opens))]
    _ = pia.send(Server.items.add_moment(id, FixedMoment {
      ..opens,
      is_next_day: true,
      ends_day: true,
    }))

    for _ in 0..3 {
      task = Task { title, minutes: 1439, follows: ids, place: title, notes }
      added = pia.send(Server.items.add_task(id, seat, task))
      pia.send(reporting(pia, id, added, :late(1439)))
      ids.push(added)
    }

    tab = pia.open_tab("/weddings/{id}/sheet")
    toggles: List<List<Text>> = [[], ["Where", "After"], ["When", "Who", "Where", "Spare"]]
    for toggled in toggles {
      show_on(tab, :desktop)
      tab.click("Columns")
      for column in toggled { tab.click(css(".table-choices span", text: column)) }
      tab.press("escape")
      for medium in Medium.all {
        show_on(tab, medium)
        expect tab.texts(css(".what a")) == List.filled(5, Text(title.trim()))
        expect_whole(tab, medium)
      }
    }
  })
}

fn filled(pattern: Str, length: Size) -> Text {
  unicode.first_graphemes(pattern.repeat(length), length)
}
