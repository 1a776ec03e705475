// The buttons and dialogs with which someone says that an item is running late, or is done.
import calls
import drafts
import editing { Draft }
import icons { Icon }
import locale
import time
import widgets/dialog
import ../../share/day_time { DayTime }
import ../../share/direction { isolated }
import ../../share/item { Item, ItemId, Lateness, Report }
import ../../src/items { Standing }
import ../../src/weddings { Day }
import ./cancel_button { CancelButton }
import ./layout { Field }
import ./preview { ReportPreview }
import ./time_fields { TimeFields, seems_next_day }
import ./wording { mark }

pub table ReportKind | title: Str {
  late               | "Running late"
  done               | "Done"
}

// The screen keeps this, so that a form stays open when a report moves its item to another list.
pub data OpenForm { kind: ReportKind, id: ItemId }

fn standing(item: Item) -> Standing { Standing { id: item.id, report: item.report } }

pub view ReportButtons(day: Day, item: Item, edit opened: OpenForm?) {
  live decision = calls.deciding_on(standing(item))

  fn open(kind: ReportKind) { @opened = OpenForm { kind, id: item.id } }

  if day.editable_seats.has(item.owner) {
    <div class="row report-buttons">
      <button on.click={open(:late)}><Icon name={icons.clock}/>"Running late"</button>
      <button on.click={open(:done)}><Icon name={icons.check}/>"Done"</button>
      if item.report is not none {
        <button class="ghost" on.click={await Server.items.take_back(day.id, @decision.seen)}>
          "Take back"
        </button>
      }
    </div>
  }
}

pub view ReportDialog(day: Day, edit opened: OpenForm?) {
  if @opened is some(OpenForm { kind, id }) and day.sheet.get(id) is some(item) {
    <OpenDialog key={(kind, id)} day={day} item={item} kind={kind} on.close={@opened = none}/>
  }
}

view OpenDialog(day: Day, item: Item, kind: ReportKind, on.close) {
  live decision = calls.deciding_on(standing(item))

  fn send(report: Report) { await Server.items.report(day.id, @decision.seen, report) }

  <dialog.AlertDialog class="report-dialog" aria-label={kind.title} on.close={on.close()}>
    <hgroup>
      <h2>"{kind.title}: {isolated(item.title())}"</h2>
      if item.report is some(report) { <p>"This replaces “{mark(report)}”."</p> }
    </hgroup>

    // Each kind has a form of its own, since a draft can't be generic.
    match kind {
      :late => <LateForm day={day} id={item.id} on.save={await send(value)} on.close={on.close()}/>
      :done => <DoneForm day={day} id={item.id} on.save={await send(value)} on.close={on.close()}/>
    }
  </dialog.AlertDialog>
}

view LateForm(day: Day, id: ItemId, on.save: Report, on.close) {
  var draft = Draft<Lateness>.blank()

  fn save(minutes: Lateness) { await on.save(:late(minutes)) }

  <form
    edits={edit @draft}
    key={id}
    on.submit={
      await save(form)
      form.reset()
      on.close()
    }
  >
    <Field
      label="Minutes longer than planned"
      inputmode="numeric"
      value={edit @draft}
      required
      autofocus
    />
    <ReportPreview day={day} id={id} report={@draft.value().map(minutes => Report.late(minutes))}/>
    <drafts.Autosave name="late {id}"/>
    <footer>
      <CancelButton on.close={on.close()}/>
      <button class="primary">"Save"</button>
    </footer>
  </form>
}

view DoneForm(day: Day, id: ItemId, on.save: Report, on.close) {
  var suggested = time_now()
  var draft = Draft<DayTime>.blank().preset((edit new) => new.set(@suggested))

  fn save(end: DayTime) { await on.save(:done(end.minutes)) }

  <form
    edits={edit @draft}
    key={id}
    on.submit={
      await save(form)
      form.reset()
      on.close()
    }
  >
    <TimeFields when={edit @draft}/>
    <ReportPreview day={day} id={id} report={@draft.value().map(end => Report.done(end.minutes))}/>
    <drafts.Autosave name="done {id}"/>
    <footer>
      <CancelButton on.close={on.close()}/>
      // The time is usually right, and focusing its field would bring up a phone's picker.
      <button class="primary" autofocus>"Save"</button>
    </footer>
  </form>
}

// What the device's own clock shows, to the minute.
fn time_now() -> DayTime {
  now = Clock.now()
  at = time.time_of_day(now + (locale.utc_offset(now) else panic("the device has a time zone")))
  DayTime(at, seems_next_day(at))
}
