import calls { Edit, Seen }
import time
import server/access_test { Customer }
import server/scenarios { TestClient, anonymous }
import server/two_worlds
import ../share/item { FixedMoment, Item, parse_time }
import ../share/wedding { Details }
import ./account { joined, signed_in }
import ./helpers/item_calls { editing, moment_edit, new_task, reporting, sheet_of, taking_back }
import ./helpers/planned_day { first_added, opening, planned_day, tables }
import ./invitations { link_for }
import ./items { Standing }
import ./main { play }
import ./people { invited }
import ./reset
import ./team { Crew, caterer, hire, photographer, seen_seat, start_wedding }
import ./weddings

// This fails if a user can see or change what's another's, or use what's only for staff. It finds
// each export by itself.
test "each route keeps users apart" with scenarios {
  set_time_limit(5m)
  access_test.run(play, set_up_users, [
    :shared("/_calls/account/join"),
    :shared("/_calls/reset/*"),
    // A link works for whoever has it.
    :shared("/_calls/invitations/offer /_calls/invitations/accept"),
  ])
}

// The test above lets a `:shared` route send anything. These play a scene twice, changing only a
// secret, and fail if any route then sends an outsider something different.
test "nobody outside a wedding's team can tell what's on its sheet" with scenarios {
  set_time_limit(5m)
  two_worlds.run(play, worlds => {
    Crew { id, pia, cal, flo } = planned_day()
    pia.send(Server.team.vacate(id, seen_seat(pia, id, photographer)))
    (mal, _) = invited("mal")  // This shows two_worlds a call of set_password that works.
    _ = worlds.secretly(
      owner: cal,
      outsiders: [mal, flo, anonymous()],
      () => cal.post_call(Server.items.add_task(id, caterer, new_task("Surprise", 5, [opening]))),
    )

    // An exact guess at the secret gets the same answer whether or not it's right.
    guess = new_task("Surprise", 5, [opening])
    for outsider in [mal, flo, anonymous()] {
      _ = outsider.post_call(Server.items.edit_task(id, first_added, Edit.of(guess, guess)))
      _ = outsider.post_call(Server.items.remove(id, Seen.of(Item {
        id: first_added,
        owner: caterer,
        plan: :task(guess),
      })))

      try_other_writes(outsider, id)
    }
  })
}

// two_worlds can't make up arguments for these. They fit the wedding in `planned_day`.
fn try_other_writes(outsider: TestClient, id: Str) {
  opens = FixedMoment { title: "Venue opens", at: parse_time("11:00") }
  _ = outsider.post_call(Server.items.add_moment(id, opens))
  _ = outsider.post_call(Server.items.edit_moment(id, opening, moment_edit(opens, FixedMoment {
    ..opens,
    minutes: 5,
  })))

  laying = new_task("Lay tables", 120, [opening])
  _ = outsider.post_call(Server.items.edit_task(id, tables, Edit.of(laying, laying)))

  unreported = Seen.of(Standing { id: tables, report: none })
  _ = outsider.post_call(Server.items.report(id, unreported, :late(5)))
  _ = outsider.post_call(Server.items.take_back(id, unreported))

  date = time.Date.parse("2027-06-12") else never
  details = Details { couple: "Ada & Sam", date, venue: "The barn" }
  _ = outsider.post_call(Server.weddings.delete(id, Seen.of(details)))
  _ = outsider.post_call(Server.reset.set_password("a-guess", "another-password"))
}

test "only staff can tell what a member's email address is" with scenarios {
  set_time_limit(5m)
  two_worlds.run(play, worlds => {
    (admin, (bo, _)) = (signed_in("admin"), invited("bo"))
    id = start_wedding(bo)
    _ = worlds.secretly_either(
      owner: admin,
      outsiders: [bo, anonymous()],
      () => admin.post_call(Server.people.invite("Ann", "ann@example.com", :member)),
      () => admin.post_call(Server.people.invite("Ann", "amy@example.com", :member)),
    )

    for outsider in [anonymous(), bo] { try_other_writes(outsider, id) }
  })
}

// List what a lower role may use after `except`, so that a route that's added later is refused too.
const only_for_admins = """
  /_calls/people/* except /_calls/people/list /_calls/people/invite /_calls/people/withdraw
  /_calls/people/set_disabled
  """

// This is called for each of two users, on one server. If the test can't make an export work, it
// prints a line to add here, and a release waits for that.
fn set_up_users(name: Str) -> Customer {
  (user, signed_out, admin) = (joined(name), joined("old-{name}"), signed_in("admin"))
  expect signed_out.post("/_calls/sign_out", "").status() == 204
  ((clerk, _), (leaver, leaver_id)) =
    (invited("clerk-{name}", :staff), invited("left-{name}", :staff))
  id = start_wedding(user, "{name} & Sam")
  (supplier, fired) =
    (hire(user, id, "Cook for {name}", "cook-{name}"), hire(user, id, "DJ", "dj-{name}"))
  change_the_team(user, id, name)
  change_the_sheet(user, id, name)
  Customer {
    people: [copy user, copy supplier],
    staff: [copy admin, copy clerk],  // Another test shows that they can't see a wedding either.
    staff_only: ["/_calls/people/*"],
    refused: [(signed_out, "/_calls/account/my_name"), (clerk, only_for_admins)],
    leavers: [
      (leaver, admin.new_call(Server.people.set_disabled(leaver_id, true))),
      (fired, user.new_call(Server.team.vacate(id, seen_seat(user, id, 2)))),
    ],
  }
}

fn change_the_team(planner: TestClient, id: Str, name: Str) {
  _ = hire(planner, id, "Band", "band-{name}")
  planner.send(Server.team.vacate(id, seen_seat(planner, id, 3)))
  _ = planner.send(Server.team.rename_seat(id, 3, Edit.of("Band", "Band for {name}")))
  _ = link_for(planner, id, 3)
}

fn change_the_sheet(planner: TestClient, id: Str, name: Str) {
  vows = FixedMoment { title: "Vows of {name}", at: parse_time("14:00") }
  moment_id = planner.send(Server.items.add_moment(id, vows))
  longer = moment_edit(vows, FixedMoment { ..vows, minutes: 30 })
  _ = planner.send(Server.items.edit_moment(id, moment_id, longer))
  dance = planner.send(Server.items.add_moment(id, FixedMoment {
    title: "Dance",
    at: parse_time("20:00"),
  }))

  adding = Server.items.add_task(id, 0, new_task("Toast to {name}", 10, [moment_id], dance))
  (kept, removed) = (planner.send(adding), planner.send(adding))
  _ = planner.send(editing(planner, id, kept, task => { task.minutes = 20 }))
  _ = planner.send(editing(planner, id, removed, task => { task.follows = [moment_id, kept] }))
  planner.send(Server.items.remove(id, Seen.of(sheet_of(planner, id).get(removed) else never)))

  planner.send(reporting(planner, id, moment_id, :done(900)))
  planner.send(taking_back(planner, id, moment_id))
  planner.send(reporting(planner, id, kept, :late(5)))
}
