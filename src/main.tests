// Scenes run the real main on a simulated network, disk and clock.
import tasks
import server/scenarios { Reply }
import ./account { joined }  // so that stet eval has it

// Starts the server and runs a scene. `stet eval` only uses this if the scene is all that it takes.
pub fn play(scene: fn()) { play_with_files([], scene) }

// Put any settings that the server needs here, as in "LIMIT=5".
pub fn play_with_files(files: [(Str, [u8])], scene: fn()) {
  settings: [Str] = [
    "ADMIN_EMAIL=admin@example.com",
    "ADMIN_PASSWORD=a-password",
    "SMTP={scenarios.mail_relay_address("smtp")}",
    "MAIL_FROM=app@example.com",
    "SITE_URL=https://app.example",
  ]

  scenarios.run(main, settings: settings, files: files, scene)
}

// Sends calls at about the same time. A scene is long, so `simulate` tries only some ten orders of
// it. This has it do that for each gap between the calls, in either direction, from none to about
// as long as a call takes.
pub fn race(count: Size, send: concurrent fn(Size) -> Reply) -> List<Reply> {
  gap = each(-5..=5)
  simulate(only: [], () => tasks.map_index(count, i => {
    place = if gap < 0 { count - 1 - i } else { i }
    _ = tasks.sleep(1ms * (place * gap.abs()))
    send(i)
  }))
}
