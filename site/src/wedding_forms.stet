// The dialogs for a wedding's details.
import calls
import drafts
import editing { Draft }
import router
import widgets/dialog
import ../../share/direction { isolated }
import ../../share/wedding { Details }
import ../../src/weddings
import ./cancel_button { CancelButton }
import ./layout { Field }

pub view NewWeddingDialog(on.close) {
  var draft = Draft<Details>.blank()

  <dialog.Dialog aria-label="New wedding" on.close={on.close()}>
    <h2>"New wedding"</h2>
    <form
      edits={edit @draft}
      key={1}
      on.submit={
        id = await Server.weddings.start(form)
        form.reset()
        router.push("/weddings/{id}")
      }
    >
      <DetailsFields details={edit @draft}/>
      <drafts.Autosave name="new wedding"/>
      <footer>
        <CancelButton on.close={on.close()}/>
        <button class="primary">"Start planning"</button>
      </footer>
    </form>
  </dialog.Dialog>
}

pub view EditWeddingDialog(wedding_id: Text, details: Details, on.close) {
  var draft = Draft.of(details)
  live decision = calls.deciding_on(details)

  action delete() {
    skip if running

    detail = "Its run sheet is deleted for the whole team. This can't be undone."
    if await dialog.confirm(
      "Delete the wedding of {isolated(details.couple)}?",
      detail: detail,
      accept: "Delete it",
      is_destructive: true,
    ) {
      await Server.weddings.delete(wedding_id, @decision.seen)
      router.push("/")
    }
  }

  <dialog.Dialog aria-label="Edit wedding" on.close={on.close()}>
    <h2>"Edit wedding"</h2>
    <form
      edits={edit @draft}
      key={wedding_id}
      on.submit={
        await Server.weddings.edit_details(wedding_id, form)
        on.close()
      }
    >
      <DetailsFields details={edit @draft}/>
      <drafts.Autosave name="details"/>
      <footer>
        <button type="button" class="ghost danger" on.click={delete()}>"Delete wedding"</button>
        <CancelButton class="end" on.close={on.close()}/>
        <button class="primary">"Save"</button>
      </footer>
    </form>
  </dialog.Dialog>
}

view DetailsFields(edit details: Draft<Details>) {
  <Field label="Couple" value={edit @details.couple} placeholder="Ada & Sam" required autofocus/>
  <Field label="Date" type="date" value={edit @details.date} required/>
  <Field label="Venue" value={edit @details.venue}/>
}
