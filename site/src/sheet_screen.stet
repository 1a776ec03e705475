// The day as a table, to filter down to one supplier and print.
import fields
import icons { Icon }
import extra/data_table { column }
import ../../share/direction { isolated }
import ../../share/item { ItemId }
import ../../share/timetable { Slot, Timetable }
import ../../src/weddings { Day }
import ./labels { ReportMark, VerdictBadge, hue, owner_name }
import ./wedding_layout { WeddingHeader, WeddingLayout }
import ./wording { planned_span, span }

// These fields are what the table sorts, filters and searches by.
data Line {
  id: ItemId,
  start: Int,
  title: Text,
  who: Text,
  place: Text,
  after: Text,
  spare: Int?,
  notes: Text,
}

Line is fields.Fields

fn Line.new(day: Day, planned: Timetable, slot: Slot) -> Line {
  item = slot.item
  Line {
    id: item.id,
    start: slot.start,
    title: item.title(),
    who: owner_name(day, item),
    place: item.place(),
    after: Set.of(item.follows()).map(id => isolated(planned.title_of(id))).join(", "),
    spare: if item.is_fixed() { none } else { slot.spare() },
    notes: item.notes(),
  }
}

view SheetScreen(wedding_id: Text) at "/weddings/{wedding_id}/sheet" in WeddingLayout {
  live day = await Server.weddings.day(wedding_id)
  live planned = Timetable(@day.sheet)
  live original = Timetable(@day.sheet.without_reports())
  live lines = @planned.slots.map(slot => Line(@day, @planned, slot))
  live columns = [
    column("title", "What", cell_class: "wrap", also_shows: ["notes"]),
    column("start", "When", searchable: false),
    column("who", "Who", filter: true),
    column("place", "Where", cell_class: "wrap"),
    column("after", "After", sortable: false, cell_class: "wrap"),
    column("spare", "Spare", searchable: false),
  ]
  live table =
    data_table.table(@lines, line => "{line.id}", @columns, default_sort: "start", is_paged: false)

  <title>"Run sheet for {isolated(@day.details.couple)}"</title>
  <WeddingHeader day={@day}>
    <button class="primary" on.click={Window.print()}><Icon name={icons.printer}/>"Print"</button>
  </WeddingHeader>
  <div class="stack run-sheet">
    <data_table.Toolbar table={@table} class="screen-only"/>
    <data_table.Table table={@table} label="Run sheet" empty="Nothing has been planned yet.">
      view cell(line, field) {
        if field is "title" | "start" | "who" | "spare" and @planned.get(line.id) is some(slot) {
          <Cell day={@day} planned={@planned} original={@original} slot={slot} field={field}/>
        } else if field == "place" and line.place != "" {
          <bdi>{line.place}</bdi>
        } else {
          {@table.cell_text(line, field)}
        }
      }
    </data_table.Table>
  </div>
}

view Cell(day: Day, planned: Timetable, original: Timetable, slot: Slot, field: Str) {
  live item = slot.item

  match field {
    "title" => <span class="what" class.fixed={@item.is_fixed()}>
      <a href="/weddings/{day.id}?item={@item.id}"><bdi>{@item.title()}</bdi></a>
      if not @item.notes().is_blank() { <small>{@item.notes()}</small> }
    </span>
    "start" => <span class="when">
      {span(slot)}
      if planned_span(slot, original) is some(times) { <small>"planned {times}"</small> }
      <ReportMark item={@item}/>
    </span>
    "who" => <span class="who seat-{hue(@item.owner)}"><bdi>{owner_name(day, @item)}</bdi></span>
    else => <span class="spare">
      <VerdictBadge slot={slot}/>
      if @item.can_be_pushed() and slot.deadline is some(deadline) {
        <small>"for {isolated(planned.title_of(deadline.moment))}"</small>
      }
    </span>
  }
}
