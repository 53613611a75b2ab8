import server/access_test { Customer }
import server/scenarios { TestClient, anonymous }
import server/two_worlds
import ../share/village { Village, VillageName }
import ./account { joined, signed_in }
import ./fjord { weekly }
import ./main { play }
import ./people { invited }
import ./villages
import ./rounds

// This fails if a user can see or change what's another's, or use what's only for staff. It finds
// each export by itself.
test "each route keeps users apart" with scenarios {
  set_time_limit(5m)
  access_test.run(play, set_up_users, [
    :shared("/_calls/account/join"),
    :shared("/_calls/reset/*"),
    :shared("/_calls/timetable/*"),
  ])
}

// The test above lets a `:shared` route send anything. This one plays a scene twice, changing only
// a secret, and fails if any route then sends an outsider something different.
test "only an admin can tell what a member's email address is" with scenarios {
  set_time_limit(5m)
  two_worlds.run(play, worlds => {
    (admin, (bo, _)) = (signed_in("admin"), invited("bo"))
    _ = worlds.secretly_either(
      owner: admin,
      outsiders: [bo, anonymous()],
      () => admin.post_call(Server.people.invite("Ann", "ann@example.com", :resident)),
      () => admin.post_call(Server.people.invite("Ann", "amy@example.com", :resident)),
    )
  })
}

// What a role may use is listed after `except`, so that a route that's added later is refused too.
const not_for_the_skipper = """
  /_calls/* except /_calls/account/* /_calls/reset/* /_calls/session /_calls/sign_out
  /_calls/villages/list /_calls/sailing_times/list /_calls/rounds/pattern /_calls/rounds/one
  /_calls/exception_log/* /_calls/plan/* /_calls/problems/* /_calls/publishing/*
  /_calls/review/* /_calls/timetable/* /_calls/homes/* /_calls/handover/status
  /_calls/handover/send_back
  """

const not_for_the_librarian =
  "/_calls/people/* /_calls/publishing/publish /_calls/handover/send_back"

// This is called for each of two users, on one server. If the test can't make an export work, it
// prints a line to add here, and a release waits for that.
fn set_up_users(name: Str) -> Customer {
  (user, signed_out, admin) = (joined(name), joined("old-{name}"), signed_in("admin"))
  expect signed_out.post("/_calls/sign_out", "").status() == 204
  (librarian, _) = invited("librarian-{name}", :librarian)
  (skipper, _) = invited("skipper-{name}", :skipper)
  (leaver, leaver_id) = invited("left-{name}", :librarian)
  draft_a_round(librarian, name)
  Customer {
    people: [user],
    staff: [copy admin, copy librarian, copy skipper],
    staff_only: [
      "/_calls/people/*", "/_calls/villages/*", "/_calls/sailing_times/*", "/_calls/rounds/*",
      "/_calls/handover/*", "/_calls/review/*", "/_calls/exception_log/*", "/_calls/problems/*",
      "/_calls/sample/*", "/_calls/plan/*", "/_calls/exceptions/*", "/_calls/publishing/*",
    ],
    refused: [
      (signed_out, "/_calls/account/me"),
      (librarian, not_for_the_librarian),
      (skipper, not_for_the_skipper),
    ],
    leavers: [(leaver, admin.new_call(Server.people.set_disabled(leaver_id, true)))],
  }
}

// The test can't make up a time of day, so it copies these requests.
fn draft_a_round(librarian: TestClient, name: Str) {
  village = Village { name: VillageName.of(name) else panic("it's short") }
  village_id = librarian.send(Server.villages.add(village))
  round = weekly(:tuesday, [(village_id, "10:00")])
  id = librarian.send(Server.rounds.add(round))
  _ = librarian.send(Server.rounds.update(id, calls.Edit.of(round, round)))
}
