import server/scenarios { anonymous, stored_rows, wait }
import ../share/notice { Correction, Notice }
import ../share/reach { call_at }
import ../share/village { Village }
import ./account { signed_in }
import ./draft { NewException, SavedRound, SavedVillage, Stamp }
import ./fjord { at, fjord, weekly }
import ./main { play }
import ./people { invited }
import ./published { Bulletin }
import ./villages

test "the fingerprint changes with every part of a notice" {
  (first, second) = (call_at("vik", 2, "10:00").slot, call_at("vik", 3, "10:00").slot)
  notices = [
    Notice { was: first, now: none },
    Notice { was: none, now: first },
    Notice { was: first, now: second },
    Notice { was: first, now: Slot { ..second, ends: second.ends + 1m } },
    Notice { was: first, now: Slot { ..second, starts: second.starts + 1m } },
    Notice { was: first, now: none, reason: "Gale" },
  ]

  prints = ["vik", "nes"].flat_map(id => notices.map(notice => fingerprint([
    VillageNews { id, name: "", notices: [notice] },
  ])))
  expect Set.of(prints).size == 12
}

test "the fingerprint changes with every part of a correction, and tells it from a notice" {
  (first, second) = (call_at("vik", 2, "10:00").slot, call_at("vik", 3, "10:00").slot)
  corrections = [
    Correction { slot: first, reason: "" },
    Correction { slot: second, reason: "" },
    Correction { slot: first, reason: "Gale" },
  ]

  prints = ["vik", "nes"].flat_map(id => corrections.map(correction => fingerprint([
    VillageNews { id, name: "", notices: [], corrections: [correction] },
  ])))
  canceled = VillageNews { id: "vik", name: "", notices: [Notice { was: first, now: none }] }
  expect Set.of(prints + [fingerprint([]), fingerprint([canceled])]).size == 8
}

test "a reason that an earlier release left stuck is corrected, with no further edit" {
  (lost, now) = (call_at("vik", 16, "10:00"), at(1, "10:00"))
  var db = State {}
  db.draft.villages.insert("vik", SavedVillage { village: Village { name: "Vik" } })
  db.draft.rounds.insert("round", SavedRound { round: weekly(:tuesday, [("vik", "10:00")]) })
  corrected = NewException { exception: :cancel(lost.visit), reason: "No crew" }
  db.draft.add_exception("second", corrected, Stamp { by: "liv", at: now })
  planned = db.draft.forecast(db.published, now)
  first = propose(db.draft, planned, news(db.draft, planned, db.published, now))
  _ = put_out(edit db.published, db.draft, Seen.of(first), "sverre", now)

  // Its notices didn't name their visits.
  db.published.bulletins.insert(("vik", 1), Bulletin {
    notices: [Notice { was: lost.slot, now: none, reason: "Librarian in hospital" }],
  })

  all_news = news(db.draft, planned, db.published, now)
  expect all_news[0].corrections == [Correction { slot: lost.slot, reason: "No crew" }]
  second = Seen.of(propose(db.draft, planned, all_news))
  _ = put_out(edit db.published, db.draft, second, "sverre", now)
  expect put_out(edit db.published, db.draft, second, "sverre", now) fails e
    and e.message == "Everything in the draft is already published."
}

test "only the skipper publishes, and only once" with scenarios {
  play(() => {
    f = fjord()
    expect f.publish() fails e and e.message == "There are no calls to publish yet."
    _ = f.add_tuesdays()
    publishing = Server.publishing.publish(Seen.of(f.proposal()))
    for other in [copy f.liv, signed_in("admin"), invited("bo").0] {
      expect other.send(publishing) fails e and e.message == "Only the skipper can do that."
    }

    expect anonymous().send(publishing) fails e and e.kind is :signed_out
    f.sverre.send(publishing)
    expect stored_rows("published.calls").size == 26 * 2
    expect f.sverre.send(publishing) fails e
      and e.message == "Everything in the draft is already published."
  })
}

test "a draft isn't published while a call is out of reach or a leg has no time" with scenarios {
  play(() => {
    f = fjord()
    _ = f.add_round(weekly(:tuesday, [(f.vik, "10:00"), (f.dal, "12:00")]))
    expect f.publish() fails e and e.message.contains("has problems")
    f.time(f.vik, f.dal, none, 61)
    expect f.publish() fails e and e.message.contains("has problems")
    f.time(f.vik, f.dal, 61, 60)
    f.publish()
  })
}

test "the first new call has to be in reach of the one that the boat is making" with scenarios {
  play(() => {
    f = fjord()
    id = f.add_tuesdays()
    f.publish()
    wait(24h + 30m)  // The boat is in Vik until 11:00.
    f.edit_round(id, weekly(:tuesday, [(f.nes, "11:15")]))
    expect f.publish() fails e and e.message.contains("has problems")
    f.edit_round(id, weekly(:tuesday, [(f.nes, "11:30")]))
    f.publish()
  })
}

test "the skipper can't publish an edit that they haven't seen" with scenarios {
  play(() => {
    f = fjord()
    _ = f.add_tuesdays()
    seen = f.proposal()
    f.time(f.vik, f.nes, 30, 5)
    expect f.sverre.send(Server.publishing.publish(Seen.of(seen))) fails e
      and e.message.contains("The draft has changed since you looked.")
  })
}

test "a week later there's another week to publish, and it brings no notices" with scenarios {
  play(() => {
    f = fjord()
    _ = f.add_tuesdays()
    f.publish()
    wait(24h * 7)
    f.publish()
    expect stored_rows("published.calls").size == 27 * 2
    expect stored_rows("published.bulletins").is_empty()
  })
}

test "a village that has had a published call stays on record" with scenarios {
  play(() => {
    f = fjord()
    id = f.add_tuesdays()
    f.publish()
    f.edit_round(id, weekly(:tuesday, [(f.nes, "12:00")]))
    vik = copy f.liv.send(Server.villages.list())[0]
    expect f.liv.send(Server.villages.remove(Seen.of(vik))) fails e
      and e.message == "Vik has published visits, so it stays on record."
  })
}
