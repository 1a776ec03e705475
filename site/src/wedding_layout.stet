// What goes around the screens of one wedding.
import drafts
import icons { Icon }
import locale
import router
import ../../share/direction { isolated }
import ../../src/account
import ../../src/weddings { Day }
import ./layout { Layout, TopBar }
import ./wedding_forms { EditWeddingDialog }

pub view WeddingLayout(wedding_id: Text, children: view()) at "/weddings/{wedding_id}" in Layout {
  live name = await Server.account.my_name()
  live section = router.segments().get(2) else ""

  task live { await Server.follow_changes() }

  <div class="shell">
    <TopBar name={@name}>
      <nav>
        <a href="/weddings/{wedding_id}" aria-current={if @section == "" { "page" }}>
          <Icon name={icons.chart_gantt}/>"Timeline"
        </a>
        <a href="/weddings/{wedding_id}/day" aria-current={if @section == "day" { "page" }}>
          <Icon name={icons.list_checks}/>"On the day"
        </a>
        <a href="/weddings/{wedding_id}/sheet" aria-current={if @section == "sheet" { "page" }}>
          <Icon name={icons.scroll_text}/>"Run sheet"
        </a>
        <a href="/weddings/{wedding_id}/changes" aria-current={if @section == "changes" { "page" }}>
          <Icon name={icons.history}/>"Changes"
        </a>
        <a href="/weddings/{wedding_id}/team" aria-current={if @section == "team" { "page" }}>
          <Icon name={icons.users}/>"Team"
        </a>
      </nav>
    </TopBar>
    <main class="flow wedding">
      <drafts.UnsavedDrafts/>
      children()
    </main>
  </div>
}

// `children` is the screen's buttons.
pub view WeddingHeader(day: Day, children: view()) {
  var is_editing = false

  <header>
    <hgroup>
      <h1><bdi>{day.details.couple}</bdi></h1>
      <p class="row">
        <span>
          {locale.date(day.details.date, style: :full)}
          if not day.details.venue.is_blank() { " · {isolated(day.details.venue)}" }
        </span>
        if day.is_planner {
          <button class="link screen-only" on.click={@is_editing = true}>"Edit details"</button>
        }
      </p>
    </hgroup>
    <div class="row screen-only">children()</div>
  </header>
  if @is_editing {
    <EditWeddingDialog wedding_id={day.id} details={day.details} on.close={@is_editing = false}/>
  }
}
