// What goes around the screens of one wedding.
import icons { Icon }
import locale
import router
import ../../share/wedding { Details }
import ../../src/account
import ./layout { Layout, TopBar }

pub view WeddingLayout(wedding_id: Text, children: view()) at "/weddings/{wedding_id}" in Layout {
  live name = await Server.account.my_name()
  live section = router.segments().get(2) else ""

  task live { await Server.follow_changes() }

  <div class="shell">
    <TopBar name={@name}>
      <nav>
        <a href="/weddings/{wedding_id}" aria-current={if @section == "" { "page" }}>
          <Icon name={icons.chart_gantt}/>"Timeline"
        </a>
        <a href="/weddings/{wedding_id}/sheet" aria-current={if @section == "sheet" { "page" }}>
          <Icon name={icons.scroll_text}/>"Run sheet"
        </a>
        <a href="/weddings/{wedding_id}/team" aria-current={if @section == "team" { "page" }}>
          <Icon name={icons.users}/>"Team"
        </a>
      </nav>
    </TopBar>
    <main class="flow wedding">children()</main>
  </div>
}

// `children` is the screen's buttons.
pub view WeddingHeader(details: Details, children: view()) {
  <header>
    <hgroup>
      <h1>{details.couple}</h1>
      <p>
        {locale.date(details.date, style: :full)}
        if not details.venue.is_blank() { " · {details.venue}" }
      </p>
    </hgroup>
    <div class="row screen-only">children()</div>
  </header>
}
