// The first screen lists the weddings that a user plans or supplies.
import icons { Icon }
import locale
import router
import time
import ../../src/account
import ../../src/sample
import ../../src/weddings { Summary }
import ./layout { Layout, TopBar }
import ./wedding_forms { NewWeddingDialog }

view HomeScreen() at "/" in Layout {
  live name = await Server.account.my_name()
  live summaries = await Server.weddings.mine()
  var today = locale.local_date(Clock.now()) else time.date(Clock.now())
  var is_adding = false

  <title>"Your weddings"</title>
  <div class="shell">
    <TopBar name={@name}/>
    <main class="flow">
      <header>
        <h1>"Your weddings"</h1>
        <button class="primary" on.click={@is_adding = true}>
          <Icon name={icons.plus}/>"Plan a wedding"
        </button>
      </header>
      if @summaries.is_empty() { <NoWeddings/> }
      <WeddingCards
        title="Coming up"
        summaries={@summaries.filter(it => it.details.date >= @today)}
      />
      <WeddingCards
        title="Past"
        summaries={@summaries.filter(it => it.details.date < @today).reversed()}
      />
    </main>
  </div>
  if @is_adding { <NewWeddingDialog on.close={@is_adding = false}/> }
}

view NoWeddings() {
  <div class="card empty">
    <Icon name={icons.calendar_heart}/>
    <h2>"No weddings yet"</h2>
    <p>"Planners start one here. If you're a supplier, open the link that the planner sent you."</p>
    <button
      on.click={
        id = await Server.sample.load()
        router.push("/weddings/{id}")
      }
    >
      "Explore a sample wedding"
    </button>
  </div>
}

view WeddingCards(title: Str, summaries: [Summary]) {
  if not summaries.is_empty() {
    <h2>{title}</h2>
    <div class="cards" role="group" aria-label={title}>
      for summary in summaries { <WeddingCard summary={summary}/> }
    </div>
  }
}

view WeddingCard(summary: Summary) {
  live date = summary.details.date

  <a class="card wedding-card" href="/weddings/{summary.id}">
    <span class="date">
      <small>{locale.month_name(@date.month, short: true)}</small>
      <b>"{@date.day}"</b>
      <small>"{@date.year}"</small>
    </span>
    <div>
      <h3><bdi>{summary.details.couple}</bdi></h3>
      <p class="muted"><bdi>{summary.details.venue}</bdi></p>
      <p class="row">
        <span class="badge"><bdi>{summary.seat_name}</bdi></span>
        if summary.missed_count > 0 {
          <span class="badge danger">
            "{summary.missed_count.with_noun("moment", "moments")} missed"
          </span>
        } else {
          <span class="badge">{summary.task_count.with_noun("task", "tasks")}</span>
        }
      </p>
    </div>
  </a>
}
