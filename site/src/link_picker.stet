// The field in which someone chooses what an item waits for.
import editing { Draft }
import text_search
import unicode
import widgets/combobox { MultiSelect, Option }
import ../../share/day_time { clock }
import ../../share/direction { quoted }
import ../../share/item { ItemId }
import ../../share/timetable { Slot }
import ../../src/weddings { Day }
import ./labels { SlotLine, owner_name }

// `draft_name` tells its form from the wedding's others.
pub view LinkPicker(
  label: Str,
  day: Day,
  draft_name: Str,
  offered: [Slot],
  edit ids: Draft<List<ItemId>>,
) {
  var search = ""
  live unpicked = non_blank(@search)

  // A kept draft has only what was picked, and a MultiSelect can't be given its text back.
  live storage_key: Text = "unpicked link {day.id} {draft_name}"
  var left_behind = Storage.get(:unsent, @storage_key)

  live chosen = Set.of(@ids.filter_map(id => id.value())).map(id => option_for(day, id))
  live options = offered
    .filter(
      slot => text_search.contains("{slot.item.title()} {owner_name(day, slot.item)}", @search)
    )
    .map(slot => option_for(day, slot.item.id))

  fn search_for(text: Text) {
    @search = text
    @left_behind = none
    _ = Storage.set(:unsent, @storage_key, non_blank(text))
  }

  <div class="link-picker">
    <label for="links">{label}</label>
    <MultiSelect
      id="links"
      placeholder="Type to search"
      chosen={@chosen}
      options={@options}
      on.search={search_for(value)}
      on.reset={search_for("")}
      on.change={@ids.set(value.filter_map(id_in))}
      form-part={edit @ids}
      form-problem={if @unpicked is not none { "Choose it from the list, or clear this field." }}
    >
      view chip(option) { <bdi>{option.label}</bdi> }
      view row(option) {
        if offered.first_where(slot => id_in(option) == slot.item.id) is some(slot) {
          <SlotLine day={day} slot={slot}><small>"ends {clock(slot.end)}"</small></SlotLine>
        }
      }
    </MultiSelect>
    if @left_behind is some(text) {
      <small class="warning">
        "{quoted(text)} was typed here earlier, but wasn't chosen from the list."
      </small>
    }
  </div>
}

fn non_blank(text: Str) -> Text? {
  if unicode.trim(text).is_empty() { none } else { Text(text) }
}

// Someone else may remove a chosen item while the form is open.
fn option_for(day: Day, id: ItemId) -> Option {
  Option { value: "{id}", label: day.sheet.get(id)?.title() else "(removed)" }
}

fn id_in(option: Option) -> ItemId? { ItemId.of(try option.value.to_int()) }
