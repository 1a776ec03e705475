// The field in which someone chooses what an item waits for.
import editing { Draft }
import text_search
import widgets/combobox { MultiSelect, Option }
import ../../share/item { ItemId }
import ../../share/timetable { Slot }
import ../../src/weddings { Day }
import ./labels { SlotLine, owner_name }
import ./wording { clock }

pub view LinkPicker(label: Str, day: Day, offered: [Slot], edit ids: Draft<List<ItemId>>) {
  var search = ""
  live chosen = Set.of(@ids.filter_map(id => id.value())).map(id => option_for(day, id))
  live options = offered
    .filter(
      slot => text_search.contains("{slot.item.title()} {owner_name(day, slot.item)}", @search)
    )
    .map(slot => option_for(day, slot.item.id))

  <div class="link-picker">
    <label for="links">{label}</label>
    <MultiSelect
      id="links"
      placeholder="Type to search"
      chosen={@chosen}
      options={@options}
      on.search={@search = value}
      on.change={@ids.set(value.filter_map(id_in))}
      form-part={edit @ids}
    >
      view row(option) {
        if offered.first_where(slot => id_in(option) == slot.item.id) is some(slot) {
          <SlotLine day={day} slot={slot}><small>"ends {clock(slot.end)}"</small></SlotLine>
        }
      }
    </MultiSelect>
  </div>
}

// Someone else may remove a chosen item while the form is open.
fn option_for(day: Day, id: ItemId) -> Option {
  Option { value: "{id}", label: day.sheet.get(id)?.title() else "(removed)" }
}

fn id_in(option: Option) -> ItemId? { ItemId.of(try option.value.to_int()) }
