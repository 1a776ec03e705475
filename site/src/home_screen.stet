// The first screen lists the weddings that a user plans or supplies.
import icons { Icon }
import locale
import router
import ../../src/account
import ../../src/sample
import ../../src/weddings { Summary }
import ./layout { Layout, TopBar }
import ./wedding_forms { NewWeddingDialog }

view HomeScreen() at "/" in Layout {
  live name = await Server.account.my_name()
  live summaries = await Server.weddings.mine()
  var is_adding = false

  <title>"Your weddings"</title>
  <div class="shell">
    <TopBar name={@name}/>
    <main class="flow">
      <header>
        <h1>"Your weddings"</h1>
        <button class="primary" on.click={@is_adding = true}>
          <Icon name={icons.plus}/>"Plan a wedding"
        </button>
      </header>
      if @summaries.is_empty() {
        <div class="empty">
          <Icon name={icons.calendar_heart}/>
          <h2>"No weddings yet"</h2>
          <p>
            "Planners start one here. If you're a supplier, open the link that the planner sent you."
          </p>
          <button
            on.click={
              id = await Server.sample.load()
              router.push("/weddings/{id}")
            }
          >
            "Explore a sample wedding"
          </button>
        </div>
      }
      <WeddingCards summaries={@summaries}/>
    </main>
  </div>
  if @is_adding { <NewWeddingDialog on.close={@is_adding = false}/> }
}

view WeddingCards(summaries: [Summary]) {
  <div class="wedding-cards">
    for summary in summaries {
      <a class="card wedding-card" href="/weddings/{summary.id}">
        <h3>{summary.details.couple}</h3>
        <p class="muted">{locale.date(summary.details.date)}</p>
      </a>
    }
  </div>
}
