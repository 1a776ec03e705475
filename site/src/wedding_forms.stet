// The dialogs for a wedding's details.
import editing { Draft }
import router
import widgets/dialog
import ../../share/wedding { Details }
import ../../src/weddings
import ./layout { Field }

pub view NewWeddingDialog(on.close) {
  var draft = Draft<Details>.blank()

  <dialog.Dialog aria-label="New wedding" on.close={on.close()}>
    <h2>"New wedding"</h2>
    <form
      edits={edit @draft}
      key={1}
      on.submit={
        id = await Server.weddings.start(form)
        form.reset()
        router.push("/weddings/{id}")
      }
    >
      <DetailsFields details={edit @draft}/>
      <footer>
        <button type="button" on.click={on.close()}>"Cancel"</button>
        <button class="primary">"Start planning"</button>
      </footer>
    </form>
  </dialog.Dialog>
}

view DetailsFields(edit details: Draft<Details>) {
  <Field label="Couple" value={edit @details.couple} placeholder="Ada & Sam" required autofocus/>
  <Field label="Date" type="date" value={edit @details.date} required/>
  <Field label="Venue" value={edit @details.venue}/>
}
