// Where an invitation's link leads, which is /join#CODE.
import locale
import router
import ../../share/direction { isolated }
import ../../src/account
import ../../src/invitations
import ./layout { Layout, TopBar }

view JoinScreen() at "/join" in Layout {
  live name = await Server.account.my_name()
  live reply = Server.invitations.offer(router.fragment())

  <title>"Join a wedding"</title>
  <div class="shell">
    <TopBar name={@name}/>
    <main class="flow narrow">
      match @reply {
        none => <span class="spinner" aria-label="Loading"></span>
        some(none) => <div class="card invitation">
          <h1>"This link no longer works"</h1>
          <p>"It has been used or canceled. Ask the planner for a new one."</p>
          <a href="/">"Go to your weddings"</a>
        </div>
        some(some(offer)) => <div class="card invitation">
          <p>"{isolated(offer.planner_name)} invites you to the run sheet for"</p>
          <h1><bdi>{offer.details.couple}</bdi></h1>
          <p class="muted">
            {locale.date(offer.details.date, style: :full)}<br/><bdi>{offer.details.venue}</bdi>
          </p>
          <button
            class="primary"
            on.click={
              id = await Server.invitations.accept(router.fragment())
              router.replace("/weddings/{id}")
            }
          >
            "Join as {isolated(offer.seat_name)}"
          </button>
        </div>
      }
    </main>
  </div>
}
