// One seat on the team screen.
import browser
import calls
import editing { Draft }
import icons { Icon }
import router
import widgets/dialog
import widgets/menus
import widgets/toasts
import ../../share/direction { isolated }
import ../../src/invitations
import ../../src/team { Teammate }
import ../../src/weddings { Day }
import ./labels { hue }

// `code` is that of the seat's link, if it has one.
pub view SeatCard(day: Day, seat: Teammate, code: Text?) {
  var is_renaming = false
  live decision = calls.deciding_on(seat)
  live is_mine = seat.id == day.my_seat
  live task_count = day.sheet.items.count(item => item.owner == seat.id and not item.is_fixed())

  action vacate(question: Text) {
    skip if running

    detail = "The tasks stay, and the planner looks after them."
    if not await dialog.confirm(question, detail: detail, accept: "Yes", is_destructive: true) {
      return
    }

    await Server.team.vacate(day.id, @decision.seen)
    if @is_mine { router.push("/") }
  }

  <article class="card seat-card seat-{hue(seat.id)}" aria-label={seat.name}>
    <header>
      if @is_renaming {
        <RenameForm wedding_id={day.id} seat={seat} on.close={@is_renaming = false}/>
      } else {
        <h2><bdi>{seat.name}</bdi></h2>
      }
      if day.is_planner and not @is_renaming {
        <menus.Menu class="ghost icon" aria-label="More for {seat.name}">
          view label() { <Icon name={icons.ellipsis}/> }
          <menus.MenuItem on.click={@is_renaming = true}>"Rename"</menus.MenuItem>
          if seat.holder is none {
            <menus.MenuItem on.click={await Server.team.delete_seat(day.id, seat.id)}>
              "Delete"
            </menus.MenuItem>
          } else if seat.holder is some(holder) and not @is_mine {
            <menus.MenuItem on.click={vacate("Take {isolated(holder)} off the team?")}>
              "Take off the team"
            </menus.MenuItem>
          }
        </menus.Menu>
      }
    </header>
    <p class="holder">
      {isolated(seat.holder else "Not joined yet")}
      if @is_mine { " (you)" }
      <span class="muted">" · {@task_count.with_noun("task", "tasks")}"</span>
    </p>
    if day.is_planner and seat.holder is none {
      <Invitation wedding_id={day.id} seat={seat} code={code}/>
    }
    if @is_mine and not day.is_planner {
      <button class="small" on.click={vacate("Leave this wedding?")}>"Leave"</button>
    }
  </article>
}

view RenameForm(wedding_id: Str, seat: Teammate, on.close) {
  var draft = Draft.of(seat.name)

  <form
    class="row"
    edits={edit @draft}
    key={seat.id}
    on.submit={
      await Server.team.rename_seat(wedding_id, seat.id, form)
      on.close()
    }
  >
    <div><input aria-label="Name" value={edit @draft} required autofocus/></div>
    <button class="small">"Save"</button>
    <button type="button" class="ghost small" on.click={on.close()}>"Cancel"</button>
  </form>
}

view Invitation(wedding_id: Str, seat: Teammate, code: Text?) {
  var origin = ""

  task read_origin { @origin = window.origin }

  if code is some(secret) {
    // A browser doesn't send what follows the # to any server, so the code stays out of their logs.
    link: Text = "{@origin}/join#{secret}"
    <input readonly aria-label="Link for {seat.name}" value={link} data-never-store=""/>
    <small class="muted">"Send this to them. It lets one person in."</small>
    <div class="row">
      <button class="small" aria-label="Copy link for {seat.name}" on.click={await copy_link(link)}>
        <Icon name={icons.link}/>"Copy link"
      </button>
      <button
        class="ghost small"
        aria-label="Cancel link for {seat.name}"
        on.click={await Server.invitations.cancel(wedding_id, seat.id)}
      >
        "Cancel link"
      </button>
    </div>
  } else {
    <small class="muted">"You look after their tasks until they join."</small>
    <button
      class="small"
      aria-label="Invite {seat.name}"
      on.click={await Server.invitations.create(wedding_id, seat.id)}
    >
      <Icon name={icons.user_plus}/>"Invite"
    </button>
  }
}

fn copy_link(link: Text) {
  if await Clipboard.write(link) {
    toasts.show("The link is copied.", kind: :success)
  } else {
    toasts.show("The browser wouldn't copy it. Select the link and copy it yourself.", kind: :error)
  }
}
