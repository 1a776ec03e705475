// Text in a link field that wasn't picked from its list, in the sample wedding.
import test_tabs { BrowserTab, css }
import server/scenarios { TestClient }
import ../../share/item { ItemId }
import ../helpers/item_calls { sheet_of }
import ../helpers/page { open_dialog, panel, pick, waits_for_field }
import ../helpers/sample_wedding {
  couple_portraits, family_photos, first_added, first_dance, sample_wedding,
}
import ../history
import ../main { play }

with scenarios

const choose_it = "Choose it from the list, or clear this field."

fn field_errors(tab: BrowserTab) -> List<Text> { tab.texts(css(".link-picker .field-error")) }

fn kitchen_closes(planner: TestClient, id: Str, link: Str) -> BrowserTab {
  tab = planner.open_tab("/weddings/{id}")
  tab.click("Add a fixed moment")
  tab.type("Moment", "Kitchen closes")
  tab.type("Time", "21:00")
  tab.type(waits_for_field, link)
  tab.press("tab")
  tab
}

test "a moment isn't saved until the link that was typed is picked" with test_tabs {
  play(() => {
    (pia, id) = sample_wedding()
    tab = kitchen_closes(pia, id, "Evening food")
    tab.click("Save")
    expect field_errors(tab) == [choose_it]
    expect tab.value("Moment") == "Kitchen closes" and tab.value(waits_for_field) == "Evening food"
    expect pia.send(Server.history.latest(id)).is_empty()

    pick(tab, waits_for_field, "Evening food")
    tab.click("Save")
    expect tab.texts(css(".headline")) == ["The plan misses “Kitchen closes” by 40 min."]
  })
}

test "a moment isn't saved until text that names nothing is cleared" with test_tabs {
  play(() => {
    (pia, id) = sample_wedding()
    tab = kitchen_closes(pia, id, "zzz")
    tab.click("Save")
    expect field_errors(tab) == [choose_it]

    tab.type(waits_for_field, "")
    tab.click("Place")
    tab.click("Save")
    expect panel(pia, id, first_added)
      == ["Fixed moment · 21:00", "This time is fixed, and nothing has to be done before it."]
  })
}

test "a task that has a link isn't saved until its second one is picked" with test_tabs {
  play(() => {
    (pia, id) = sample_wedding()
    tab = open_dialog(pia, id, couple_portraits, "Edit")
    tab.type("Starts after", "Drinks and canapés")
    tab.click("Place")
    tab.click("Save")
    expect field_errors(tab) == [choose_it]
    expect sheet_of(pia, id).get(couple_portraits)?.follows() == [family_photos]

    pick(tab, "Starts after", "Drinks and canapés")
    tab.click("Save")
    expect panel(pia, id, couple_portraits)[0] == "Photographer · 15:55–16:35"
    expect tab.texts(css(".headline")) == ["The plan misses “First dance” by 10 min."]
  })
}

test "spaces alone in a link field don't stop a save" with test_tabs {
  play(() => {
    (pia, id) = sample_wedding()
    tab = open_dialog(pia, id, couple_portraits, "Edit")
    tab.type("Starts after", each("  ", "\u{a0}\u{3000}"))
    tab.press("tab")
    tab.type("Place", "Lake")
    tab.click("Save")
    expect panel(pia, id, couple_portraits)[0] == "Photographer · 15:25–16:05 · Lake"
  })
}

table Form   | button: Str          | field: Str      | item: ItemId {
  new_task   | "Add a task"         | "Starts after"  | first_added
  old_task   | "Edit"               | "Starts after"  | couple_portraits
  new_moment | "Add a fixed moment" | waits_for_field | first_added
  old_moment | "Edit"               | waits_for_field | first_dance
}

// Opens the form, and fills in all that it needs. Returns the titles of the links that it has.
fn fill_in(tab: BrowserTab, form: Form) -> List<Text> {
  tab.click(form.button)
  tab.type("Notes", "Changed")
  match form {
    :new_task => {
      tab.type("Task", "Confetti")
      tab.type("Minutes", "5")
      pick(tab, form.field, "Family photos")
    }
    :new_moment => {
      tab.type("Moment", "Toast")
      tab.type("Time", "19:00")
    }
    :old_task | :old_moment => {}
  }

  if form is :new_task | :old_task { ["Family photos"] } else { [] }
}

test "every form saves just the links that it shows, or else nothing" with test_tabs {
  set_time_limit(3m)
  play(() => {
    (pia, id) = sample_wedding()
    (form, at_first) = (each(Form.all), sheet_of(pia, id))
    tab = pia.open_tab("/weddings/{id}?item={form.item}")
    had = fill_in(tab, form)
    pick(tab, form.field, "Build the arch")

    // These match one item, several, one that's already chosen, an id and nothing.
    for typed in ["Lay the tables", " ta ", "Build the arch", "12", "?"] {
      tab.type(form.field, typed)
      tab.press("escape")
      if typed == "?" { tab.click("Remove: Build the arch") }
      for is_by_enter in [false, true] {
        if is_by_enter { tab.press_in("Place", "enter") } else { tab.click("Save") }
        expect sheet_of(pia, id) == at_first
        expect field_errors(tab) == [choose_it] and tab.count(css(".field-error, .form-error")) == 1
        expect tab.value(form.field) == typed and tab.value("Notes") == "Changed"
      }
    }

    pick(tab, form.field, "Lay the tables")
    tab.click("Save")
    sheet = sheet_of(pia, id)
    saved = sheet.get(form.item) else panic("it wasn't saved")
    expect saved.follows().filter_map(link => sheet.get(link).map(it => Text(it.title())))
      == had + ["Lay the tables"]
  })
}

test "a form that comes back without the link that was typed in it says so" with test_tabs {
  set_time_limit(3m)
  play(() => {
    (pia, id) = sample_wedding()
    form = each(Form.all)
    tab = pia.open_tab("/weddings/{id}?item={form.item}")
    _ = fill_in(tab, form)
    tab.type(form.field, "Lay the tables")
    tab.focus("Place")
    is_reloaded = each(false, true)
    if is_reloaded { tab.reload() } else { tab.press("escape") }

    tab.click(form.button)
    reminder = css(".link-picker .warning")
    expect tab.texts(reminder)
      == ["“Lay the tables” was typed here earlier, but wasn't chosen from the list."]

    tab.click(if is_reloaded { "Save" } else { "Cancel" })
    tab.click(form.button)
    expect tab.count(reminder) == 0
  })
}
