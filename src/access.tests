import calls { Edit, Seen }
import server/access_test { Customer }
import server/scenarios { TestClient, anonymous }
import server/two_worlds
import ../share/round { Round, RoundChange }
import ../share/village { Village }
import ./account { joined, signed_in }
import ./exceptions
import ./fjord { Fjord, fjord, march, on, pause_from, weekly }
import ./handover
import ./homes
import ./main { play }
import ./people { invited }
import ./rounds
import ./villages

// This fails if a user can see or change what's another's, or use what's only for staff. It finds
// each export by itself.
test "each route keeps users apart" with scenarios {
  set_time_limit(5m)
  access_test.run(play_in_the_fjord, set_up_users, [
    :shared("/_calls/account/join"),
    :shared("/_calls/reset/*"),
    :shared("/_calls/timetable/*"),
    :shared_input("POST /_calls/homes/choose", "village_id"),  // Anyone may choose any village.
    :untested("/_calls/sample/load"),  // It needs an empty draft, so sample.tests tries each role.
  ])
}

// The test above lets a `:shared` route send anything. This one plays a scene twice, changing only
// a secret, and fails if any route then sends an outsider something different.
test "only an admin can tell what a member's email address is" with scenarios {
  set_time_limit(5m)
  two_worlds.run(play, worlds => {
    (admin, (bo, _)) = (signed_in("admin"), invited("bo"))
    _ = worlds.secretly_either(
      owner: admin,
      outsiders: [bo, anonymous()],
      () => admin.post_call(Server.people.invite("Ann", "ann@example.com", :resident)),
      () => admin.post_call(Server.people.invite("Ann", "amy@example.com", :resident)),
    )
  })
}

test "a resident can't tell that the librarian has edited the draft" with scenarios {
  set_time_limit(5m)
  two_worlds.run(play, worlds => {
    (f, ragna) = (fjord(), joined("ragna"))
    _ = f.add_tuesdays()
    f.publish()
    ragna.send(Server.homes.choose(f.vik, true))
    renaming = Edit.of(Village { name: "Vik", quay: "Ferry quay" }, Village { name: "Vika" })
    moving = Server.exceptions.move(Seen.of(f.standing(f.vik, 2)), on(3, "10:00"))
    _ = worlds.secretly(owner: f.liv, outsiders: [ragna, anonymous()], () => {
      f.liv.send(moving)
      _ = f.liv.send(Server.villages.update(f.vik, renaming))
      _ = f.liv.send(Server.villages.add(Village { name: "Øyra" }))
      f.add_change(pause_from(22, "Boat in the yard"))
      f.liv.post_call(Server.exceptions.close(march(9), march(16), "Repairs"))
    })
  })
}

test "not even an admin can tell which village a resident has chosen" with scenarios {
  set_time_limit(5m)
  two_worlds.run(play, worlds => {
    (f, ragna) = (fjord(), joined("ragna"))
    _ = f.add_tuesdays()
    f.publish()
    _ = worlds.secretly_either(
      owner: ragna,
      outsiders: [joined("bo"), signed_in("admin"), anonymous()],
      () => ragna.post_call(Server.homes.choose(f.vik, true)),
      () => ragna.post_call(Server.homes.choose(f.nes, true)),
    )
  })
}

// What a role may use is listed after `except`, so that a route that's added later is refused too.
const not_for_the_skipper = """
  /_calls/* except /_calls/account/* /_calls/reset/* /_calls/session /_calls/sign_out
  /_calls/villages/list /_calls/sailing_times/list /_calls/rounds/pattern /_calls/rounds/one
  /_calls/exception_log/* /_calls/plan/* /_calls/problems/* /_calls/publishing/*
  /_calls/review/* /_calls/timetable/* /_calls/homes/* /_calls/handover/status
  /_calls/handover/send_back
  """

const not_for_the_librarian =
  "/_calls/people/* /_calls/publishing/publish /_calls/handover/send_back"

fn play_in_the_fjord(scene: fn()) {
  play(() => {
    f = fjord()
    _ = f.add_round(weekly(:friday, [(f.nes, "10:00")]))
    f.publish()
    scene()
  })
}

// This is called for each of two users, on one server. If the test can't make an export work, it
// prints a line to add here, and a release waits for that.
fn set_up_users(name: Str) -> Customer {
  (user, signed_out, admin) = (joined(name), joined("old-{name}"), signed_in("admin"))
  expect signed_out.post("/_calls/sign_out", "").status() == 204
  (librarian, _) = invited("librarian-{name}", :librarian)
  (skipper, _) = invited("skipper-{name}", :skipper)
  (leaver, leaver_id) = invited("left-{name}", :librarian)
  user.send(Server.homes.choose(plan_a_village(librarian, skipper, name), true))
  Customer {
    people: [user],
    staff: [copy admin, copy librarian, copy skipper],
    staff_only: [
      "/_calls/people/*", "/_calls/villages/*", "/_calls/sailing_times/*", "/_calls/rounds/*",
      "/_calls/handover/*", "/_calls/review/*", "/_calls/exception_log/*", "/_calls/problems/*",
      "/_calls/sample/*", "/_calls/plan/*", "/_calls/exceptions/*", "/_calls/publishing/*",
      "/_calls/days/*",
    ],
    refused: [
      (signed_out, "/_calls/account/me"),
      (librarian, not_for_the_librarian),
      (skipper, not_for_the_skipper),
    ],
    leavers: [(leaver, admin.new_call(Server.people.set_disabled(leaver_id, true)))],
  }
}

// The test can't make up a time of day or a visit, so it copies these requests. They leave an
// extra visit to withdraw, and a draft that can be published.
fn plan_a_village(librarian: TestClient, skipper: TestClient, name: Str) -> Text {
  // Each customer has a village of the fjord, and an hour of the day, to themselves.
  turn = if name == access_test.names[0] { 0 } else { 1 }
  id = copy librarian.send(Server.villages.list())[turn].id
  f = Fjord { liv: copy librarian, sverre: copy skipper, vik: id, nes: id, dal: id }
  arrives: Text = "{10 + 2 * turn}:00"
  round = weekly(:tuesday, [(id, arrives)])
  round_id = librarian.send(Server.rounds.add(round))
  stops = librarian.send(Server.villages.list())[..2].map(it => (copy it.id, copy arrives))
  first = RoundChange { week: march(36), trip: weekly(:friday, stops).trip() }
  second = RoundChange { ..first, week: march(43) }
  librarian.send(Server.rounds.add_change(round_id, first))
  _ = librarian.send(Server.rounds.update_change(round_id, first.week, Edit.of(first, second)))
  librarian.send(Server.rounds.withdraw_change(round_id, Seen.of(second)))
  librarian.send(Server.rounds.add_change(round_id, first))
  f.move_day(9, 10, arrives)
  f.put_day_back(id, 10)
  f.move_day(9, 8 + 3 * turn, arrives)
  f.cancel(id, 16)
  f.move(id, 23, on(24, arrives))
  f.edit_round(round_id, Round { ..round, ends_on: march(16) })
  f.keep_as_extra(f.verdicts().last() else panic("none"))
  f.add_visit(id, on(20, arrives))
  f.withdraw_last()

  // The crew share one draft, and this is rightly refused if the test's own writes have left that
  // with problems since the first customer was set up.
  _ = librarian.post_call(Server.handover.ask_to_publish(""))
  id
}
