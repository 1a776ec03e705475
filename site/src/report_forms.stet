// The buttons and dialogs with which someone says that an item is running late, or is done.
import calls
import drafts
import editing { Draft }
import icons { Icon }
import locale
import time
import widgets/dialog
import ../../share/direction { isolated }
import ../../share/item { Item, ItemId, Lateness, Report }
import ../../share/moment_entry { DayTime }
import ../../src/items { Standing }
import ../../src/weddings { Day }
import ./cancel_button { CancelButton }
import ./layout { Field }
import ./preview { ReportPreview }
import ./time_fields { TimeFields, seems_next_day }
import ./wording { mark }

// The screen keeps this, so that a form stays open when a report moves its item to another list.
pub type OpenForm = late(ItemId) | done(ItemId)

fn standing(item: Item) -> Standing { Standing { id: item.id, report: item.report } }

pub view ReportButtons(day: Day, item: Item, edit opened: OpenForm?) {
  live decision = calls.deciding_on(standing(item))

  if day.editable_seats.has(item.owner) {
    <div class="row report-buttons">
      <button on.click={@opened = :late(item.id)}><Icon name={icons.clock}/>"Running late"</button>
      <button on.click={@opened = :done(item.id)}><Icon name={icons.check}/>"Done"</button>
      if item.report is not none {
        <button class="ghost" on.click={await Server.items.take_back(day.id, @decision.seen)}>
          "Take back"
        </button>
      }
    </div>
  }
}

pub view ReportDialog(day: Day, edit opened: OpenForm?) {
  if @opened is some(:late(id)) and day.sheet.get(id) is some(item) {
    <LateDialog key={id} day={day} item={item} on.close={@opened = none}/>
  }
  if @opened is some(:done(id)) and day.sheet.get(id) is some(item) {
    <DoneDialog key={id} day={day} item={item} on.close={@opened = none}/>
  }
}

view LateDialog(day: Day, item: Item, on.close) {
  var draft = Draft<Lateness>.blank()
  live decision = calls.deciding_on(standing(item))

  fn send(minutes: Lateness) {
    await Server.items.report(day.id, @decision.seen, :late(minutes))
  }

  <dialog.AlertDialog class="report-dialog" aria-label="Running late" on.close={on.close()}>
    <Heading title="Running late" item={item}/>
    <form
      edits={edit @draft}
      key={item.id}
      on.submit={
        await send(form)
        form.reset()
        on.close()
      }
    >
      <Field
        label="Minutes longer than planned"
        inputmode="numeric"
        value={edit @draft}
        required
        autofocus
      />
      <ReportPreview
        day={day}
        id={item.id}
        report={@draft.value().map(minutes => Report.late(minutes))}
      />
      <drafts.Autosave name="late {item.id}"/>
      <footer>
        <CancelButton on.close={on.close()}/>
        <button class="primary">"Save"</button>
      </footer>
    </form>
  </dialog.AlertDialog>
}

// What the device's own clock shows, to the minute.
fn time_now() -> DayTime {
  now = Clock.now()
  at = time.time_of_day(now + (locale.utc_offset(now) else panic("the device has a time zone")))
  DayTime(at, seems_next_day(at))
}

view DoneDialog(day: Day, item: Item, on.close) {
  var suggested = time_now()
  var draft = Draft<DayTime>.blank().preset((edit new) => new.set(@suggested))
  live decision = calls.deciding_on(standing(item))

  fn send(end: DayTime) {
    await Server.items.report(day.id, @decision.seen, :done(end.minutes))
  }

  <dialog.AlertDialog class="report-dialog" aria-label="Done" on.close={on.close()}>
    <Heading title="Done" item={item}/>
    <form
      edits={edit @draft}
      key={item.id}
      on.submit={
        await send(form)
        form.reset()
        on.close()
      }
    >
      <TimeFields when={edit @draft}/>
      <ReportPreview
        day={day}
        id={item.id}
        report={@draft.value().map(end => Report.done(end.minutes))}
      />
      <drafts.Autosave name="done {item.id}"/>
      <footer>
        <CancelButton on.close={on.close()}/>
        // The time is usually right, and focusing its field would bring up a phone's picker.
        <button class="primary" autofocus>"Save"</button>
      </footer>
    </form>
  </dialog.AlertDialog>
}

view Heading(title: Str, item: Item) {
  <hgroup>
    <h2>"{title}: {isolated(item.title())}"</h2>
    if item.report is some(report) { <p>"This replaces “{mark(report)}”."</p> }
  </hgroup>
}
