// Opens a wedding's page, fills in its forms and reads what it shows.
import test_tabs { BrowserTab, css }
import server/scenarios { TestClient }
import ../../share/item { ItemId }

// ## Targets

pub const late_field = "Minutes longer than planned"
pub const next_day_box = "After midnight, on the next day"
pub const waits_for_field = "Needs these done first"

// A label alone isn't enough where a badge or a dialog has the same words, as "Done" may.
pub fn button(label: Str) -> Text { css("button", text: label) }

// ## Steps

// Opens the item's panel in a new tab, and presses one of its buttons.
pub fn open_dialog(client: TestClient, id: Str, item: ItemId, label: Str) -> BrowserTab {
  tab = client.open_tab("/weddings/{id}?item={item}")
  tab.click(button(label))
  tab
}

// The item's form, with one field changed and not yet saved.
pub fn edit_form(client: TestClient, id: Str, item: ItemId, field: Str, typed: Str) -> BrowserTab {
  tab = open_dialog(client, id, item, "Edit")
  tab.type(field, typed)
  tab
}

pub fn trial(client: TestClient, id: Str, item: ItemId, minutes: Int) -> BrowserTab {
  client.open_tab("/weddings/{id}?item={item}&delay={minutes}")
}

// Chooses a link from a field's list, and then leaves the field so that the list closes.
pub fn pick(tab: BrowserTab, field: Str, title: Str) {
  tab.type(field, title)
  tab.click(css("[role=option] b", text: title))
  tab.click("Place")
}

// ## What the page shows

// Every message of the trial or the preview, red or green.
pub fn messages(tab: BrowserTab) -> List<Text> { tab.texts(css(".impact .alert")) }

pub fn headline(client: TestClient, id: Str) -> Text {
  client.open_tab("/weddings/{id}").texts(css(".headline")).join(" ")
}

// The times at the top of an item's panel, its report, and what the panel says of it.
pub fn panel(client: TestClient, id: Str, item: ItemId) -> List<Text> {
  client.open_tab("/weddings/{id}?item={item}")
    .texts(css(".item-panel :is(.facts, .report-mark, .outlook)"))
}

// Every line of the newest entry in Changes.
pub fn latest_entry(client: TestClient, id: Str) -> List<Text> {
  client.open_tab("/weddings/{id}/changes").texts(css(".history li:first-child p"))
}

// Just that entry's heading, and the moments that it names.
pub fn latest_summary(client: TestClient, id: Str) -> List<Text> {
  client.open_tab("/weddings/{id}/changes")
    .texts(css(".history li:first-child :is(.summary, .danger)"))
}
