// These tests break each rule in `State.rules` on purpose. The mutations never do, so nothing else
// would notice if a rule were weakened or removed.
import ../share/notice { Notice }
import ../share/reach { call_at }
import ../share/sailing { Crossing, SailingMinutes }
import ../share/village { Village }
import ../share/visit { Call }
import ./draft { NewException, SavedRound, SavedVillage }
import ./fjord { at, march, weekly }
import ./published { Bulletin, Edition, Errata, PublishedCall }

fn edition(minutes: SailingMinutes) -> Edition {
  Edition {
    at: at(1, "10:00"),
    skipper_id: "sverre",
    draft_revision: 0,
    through: march(14),
    villages: [],
    crossings: [Crossing { from: "nes", to: "vik", minutes }],
  }
}

fn by(user_id: Str) -> Stamp { Stamp { by: user_id, at: at(2, "10:00") } }

fn put_call(edit db: State, call: Call) {
  db.published.calls.put(call.slot.starts, PublishedCall { call })
}

// Returns the rule that Ann, in that role, would break by this edit. It's 10:00 on March 2, so the
// call in Vik has just begun, and the one in Nes is at noon.
fn broken_by(role: Role, make_edit: fn(edit State)) -> Text? { broken_at("10:00", role, make_edit) }

fn broken_at(time: Str, role: Role, make_edit: fn(edit State)) -> Text? {
  var before = State {}
  for id in ["vik", "nes", "dal"] {
    before.draft.villages.insert(id, SavedVillage { village: Village { name: "A village" } })
  }

  easter = NewException { exception: :closure(march(25), march(29)), reason: "Easter" }
  before.draft.add_exception("easter", easter, by("liv"))
  before.published.editions.insert(1, edition(30))
  before.published.errata.insert(("vik", 1), Errata { corrections: [] })
  put_call(edit before, call_at("vik", 2, "10:00"))
  put_call(edit before, call_at("nes", 2, "12:00"))

  var after = copy before, tx = saved_state.fake_tx("ann", at(2, time), role.rank())
  make_edit(edit after)
  saved_state.run_rules(before, after, edit tx)
  tx.broken_rule.map(error => "{error.text()}")
}

fn is_allowed(role: Role, make_edit: fn(edit State)) -> Bool { broken_by(role, make_edit) is none }

// Publishes a new time for Nes, and gives the notice to whichever village is named.
fn move_nes(edit db: State, arrives: Str, tell: Str?) {
  (was, now) = (call_at("nes", 2, "12:00"), call_at("nes", 2, arrives))
  db.published.editions.insert(2, edition(30))
  db.published.calls.remove(was.slot.starts)
  put_call(edit db, now)
  village_id = tell else return
  db.published.bulletins.insert((village_id, 2), Bulletin {
    notices: [Notice { was: was.slot, now: now.slot }],
  })
}

test "only an admin can set someone else's name" (role: Role) {
  expect is_allowed(role, db => db.names.put("ann", "Ann"))
  expect is_allowed(role, db => db.names.put("bo", "Bo")) == (role is :admin)
}

test "nobody chooses someone else's village" (role: Role) {
  home = Home { village_id: "vik", wants_mail: true }
  expect is_allowed(role, db => db.homes.put("ann", Private("ann", home)))
  expect not is_allowed(role, db => db.homes.put("bo", Private("bo", home)))
}

test "only the librarian changes the draft" (role: Role) {
  may_draft = role is :librarian | :admin
  round = SavedRound { round: weekly(:friday, []) }
  expect is_allowed(role, db => db.draft.villages.remove("dal")) == may_draft
  expect is_allowed(role, db => db.draft.sailing_times.put(("nes", "vik"), 40)) == may_draft
  expect is_allowed(role, db => db.draft.rounds.put("outer", round)) == may_draft
  expect is_allowed(role, db => db.draft.withdraw("easter", by("ann"))) == may_draft
}

test "the revision goes up with each edit, and only then" {
  rule = "the revision goes up with each edit, and only then"
  expect broken_by(:librarian, db => { db.draft.revision += each(1, -1) }) == rule
  expect broken_by(:librarian, db => {
    db.draft.sailing_times.put(("nes", "vik"), 40)
    db.draft.revision -= 1  // This undoes the counting.
  }) == rule
}

test "only the crew pass the draft on" (role: Role) {
  handover = Handover { kind: :ready, message: "", revision: 0, made: by("ann") }
  expect is_allowed(role, db => { db.handover = handover }) == (role is not :resident)
}

test "only the skipper changes what residents see" (role: Role) {
  expect is_allowed(role, db => move_nes(edit db, "13:00", "nes")) == (role is :skipper)
  expect is_allowed(role, db => db.published.editions.put(2, edition(20))) == (role is :skipper)
  expect is_allowed(role, db => put_call(edit db, call_at("nes", 16, "12:00")))
    == (role is :skipper)
  expect is_allowed(role, db => db.published.errata.put(("nes", 1), Errata { corrections: [] }))
    == (role is :skipper)
}

test "past visits never change" {
  rule = "past visits never change"
  expect broken_by(:skipper, db => db.published.calls.remove(at(2, "10:00"))) == rule
  expect broken_by(:skipper, db => put_call(edit db, call_at("nes", 2, "10:00"))) == rule
  expect broken_by(:skipper, db => put_call(edit db, call_at("vik", 1, "10:00"))) == rule
}

test "an edition is never rewritten" {
  rule = "an edition and its notices are never rewritten"
  expect broken_by(:skipper, db => db.published.editions.put(1, edition(20))) == rule
  expect broken_by(:skipper, db => db.published.errata.remove(("vik", 1))) == rule
}

test "published calls leave enough sailing time" {
  rule = "published calls leave enough sailing time"
  expect is_allowed(:skipper, db => move_nes(edit db, "11:30", "nes"))
  expect broken_by(:skipper, db => move_nes(edit db, "11:29", "nes")) == rule
  expect broken_by(:skipper, db => db.published.editions.put(2, edition(61))) == rule
  expect broken_by(:skipper, db => put_call(edit db, call_at("dal", 16, "12:00"))) == rule
}

test "the next call is published with time to sail there, unless it was expected by then" {
  expect broken_at("11:25", :skipper, db => move_nes(edit db, "11:55", "nes")) is none
  expect broken_at("11:50", :skipper, db => move_nes(edit db, "12:10", "nes")) is none
  expect broken_at("11:26", :skipper, db => move_nes(edit db, "11:55", "nes"))
    == "published calls leave enough sailing time"
}

test "a village gets a notice if its own times differ, and only then" {
  expect broken_by(:skipper, db => move_nes(edit db, "13:00", "vik"))
    == "a village gets a notice only if its times differ"

  rule = "a village is told whenever its times differ"
  expect broken_by(:skipper, db => move_nes(edit db, "13:00", none)) == rule
  expect broken_by(:skipper, db => db.published.calls.remove(at(2, "12:00"))) == rule
  expect broken_by(:skipper, db => put_call(edit db, call_at("nes", 14, "12:00"))) == rule
}

test "an exception never goes without a record" {
  rule = "an exception never goes without a record"
  expect broken_by(:librarian, db => db.draft.exceptions.remove("easter")) == rule
  expect broken_by(:librarian, db => db.draft.withdraw("easter", by("liv"))) == rule
  expect broken_by(:librarian, db => {
    _ = db.draft.exceptions.update("easter", row => {
      row.exception = :closure(march(25), march(25))
    })
  }) == rule
}

test "editing a round or a village withdraws no exception" {
  expect broken_by(:librarian, db => {
    db.draft.withdraw("easter", by("ann"))
    if each(true, false) {
      db.draft.villages.remove("dal")
    } else {
      db.draft.rounds.put("outer", SavedRound { round: weekly(:friday, []) })
    }
  }) == "editing a round or a village withdraws no exception"
}

test "a village isn't removed while its notices matter" {
  (was, is_past) = each((call_at("dal", 2, "09:00"), true), (call_at("dal", 2, "09:01"), false))
  var before = State {}
  before.draft.villages.insert("dal", SavedVillage { village: Village { name: "Dal" } })
  before.published.bulletins.insert(("dal", 1), Bulletin {
    notices: [Notice { was: was.slot, now: none }],
  })

  var after = copy before, tx = saved_state.fake_tx("ann", at(2, "10:00"), Role.librarian.rank())
  after.draft.villages.remove("dal")
  saved_state.run_rules(before, after, edit tx)
  expect (tx.broken_rule is none) == is_past
}

fn send_to(edit db: State, village_id: Str, by_round: Bool) {
  if by_round {
    db.draft.rounds.put("outer", SavedRound { round: weekly(:friday, [(village_id, "10:00")]) })
  } else {
    call = call_at(village_id, 5, "10:00")
    extra = NewException { exception: :extra(call.visit, call.slot), reason: "" }
    db.draft.add_exception("extra", extra, by("ann"))
  }
}

test "the boat only calls at the draft's villages" (by_round: Bool) {
  rule = "the boat only calls at the draft's villages"
  expect is_allowed(:librarian, db => send_to(edit db, "dal", by_round))
  expect broken_by(:librarian, db => send_to(edit db, "øyra", by_round)) == rule
  expect broken_by(:librarian, db => db.draft.villages.remove("vik"))
    == "a village that's needed isn't removed"

  var db = State {}
  send_to(edit db, "dal", by_round)
  expect db.needs_village("dal") and not db.needs_village("vik")
}
