// The reason that a round's change gives its lines, and correcting it.
import calls
import test_tabs { css, open_tab }
import server/scenarios { checkpoint, wait }
import ../../share/exception { Reason }
import ../../share/round { Round, RoundChange }
import ../account { joined }
import ../fjord {
  canceled_reason_on, changes_at, coming_at, day_in, Fjord, fjord, lines_at, lines_in, mails_to,
  march, on, pause_from, published_fjord, reason_counts_at, skip_to, weekly,
}
import ../homes
import ../main { play }
import ../rounds

const april_5 = 36

fn school_hours(f: Fjord) { f.add_change(f.from(april_5, :thursday, "New school hours")) }

const to_thursdays = "Moved | Thursdays 10:00–11:00 | Was Tuesdays 10:00–11:00"

test "a new weekday is one line with its reason, in the review, on the page and in the mail"
    with scenarios, test_tabs {
  play(() => {
    f = published_fjord()
    joined("ragna").send(Server.homes.choose(f.vik, true))
    school_hours(f)
    rest = "every week from 8 April to 26 August | New school hours"
    skippers = f.sverre.open_tab("/publish")
    expect skippers.texts(css(".stats dd")) == ["52", "42", "0", "0"]
    expect lines_in(skippers, ".news:nth-child(1) .notices") == ["{to_thursdays} | {rest}"]
    expect lines_in(skippers, ".news:nth-child(2) .notices")
      == ["Moved | Thursdays 12:00–13:00 | Was Tuesdays 12:00–13:00 | {rest}"]
    expect skippers.count(css(".other-edits")) == 0

    since = checkpoint()
    f.publish()
    wait(1m)
    expect coming_at(f.vik)[..5] == [2, 9, 16, 23, 30].map(day => "Tue {day} Mar, 10:00–11:00")
    tab = open_tab("/villages/{f.vik}")
    expect lines_in(tab) == ["{to_thursdays} | {rest}"]
    tab.click("All 21 calls")
    expect tab.texts(css(".call-change strong")) == coming_at(f.vik)[5..]
    expect mails_to("ragna", since)[0].lines()[..2] == [
      "Moved: Thursdays 10:00–11:00 (was Tuesdays 10:00–11:00), every week from 8 April to 26 August. New school hours",
      "",
    ]

    expect since.outgoing_calls("MAIL")[0].text.contains("1 change for Vik")
  })
}

test "exceptions stay with their visits, and keep their own lines" with scenarios, test_tabs {
  play(() => {
    f = published_fjord()
    f.move(f.vik, day_in(4, 20), on(day_in(4, 23), "10:00"))
    f.cancel(f.vik, day_in(4, 13))
    f.publish()
    school_hours(f)
    expect f.liv.open_tab("/plan").count(css(".problems")) == 0
    f.publish()
    expect coming_at(f.vik)[5..8]
      == ["Thu 8 Apr, 10:00–11:00", "Fri 23 Apr, 10:00–11:00", "Thu 29 Apr, 10:00–11:00"]
    expect lines_at(f.vik) == [
      "{to_thursdays} | every week from 8 April to 26 August, except 15 and 22 April | New school hours",
      "Canceled | Tue 13 Apr, 10:00–11:00",
      "Moved | Fri 23 Apr, 10:00–11:00 | Was Tue 20 Apr, 10:00–11:00",
    ]

    f.withdraw_last()
    standing = f.standing(f.vik, day_in(4, 15))
    expect not standing.is_off and standing.call.slot.date() == march(day_in(4, 15))

    // It's the withdrawal that brings this notice.
    f.publish()
    expect lines_at(f.vik).has("Added | Thu 15 Apr, 10:00–11:00")
  })
}

test "an earlier stop on a fortnightly round is one line, for that village alone"
    with scenarios, test_tabs {
  play(() => {
    f = fjord()
    round = weekly(:tuesday, [(f.vik, "10:00"), (f.nes, "12:00")])
    _ = f.add_round(Round { ..round, rhythm: :fortnightly, starts_on: march(2) })
    f.publish()
    earlier = Round {
      ..weekly(:tuesday, [(f.vik, "09:45"), (f.nes, "12:00")]),
      rhythm: :fortnightly,
    }

    f.add_change(RoundChange { week: march(8), trip: earlier.trip() })
    f.publish()
    expect coming_at(f.vik)[..2] == ["Tue 2 Mar, 10:00–11:00", "Tue 16 Mar, 09:45–10:45"]
    expect lines_at(f.nes).is_empty()
      and lines_at(f.vik) == [
        "Moved | Tuesdays 09:45–10:45 | Was Tuesdays 10:00–11:00 | every other week from 16 March to 17 August",
      ]
  })
}

test "the notices of withdrawing a published change have no reason" with scenarios, test_tabs {
  has_earlier_change = each(false, true)
  play(() => {
    f = published_fjord()
    if has_earlier_change { f.add_change(f.from(8, :tuesday, "Spring timetable")) }
    school_hours(f)
    f.publish()
    f.withdraw_change(april_5)
    f.publish()
    expect lines_at(f.vik) == [
      "Moved | Tuesdays 10:00–11:00 | Was Thursdays 10:00–11:00 | every week from 6 April to 24 August",
    ]
  })
}

test "an exception, a closure or a last date accounts for its own notices"
    with scenarios, test_tabs {
  play(() => {
    f = published_fjord()
    school_hours(f)
    f.cancel(f.vik, day_in(4, 15))
    f.move(f.vik, day_in(4, 22), on(day_in(4, 23), "10:00", "School trip"))
    f.close(day_in(4, 29))
    id = f.round_id()
    f.edit_round(id, Round { ..f.liv.send(Server.rounds.one(id)), ends_on: march(day_in(8, 22)) })
    f.publish()
    expect lines_at(f.vik)[1..] == [
      "Canceled | Tue 13 Apr, 10:00–11:00",
      "Moved | Fri 23 Apr, 10:00–11:00 | Was Tue 20 Apr, 10:00–11:00 | School trip",
      "Canceled | Tue 27 Apr, 10:00–11:00 | Repairs",
    ]

    expect changes_at(f.vik).last()?.reason == "" and changes_at(f.vik).last()?.kind() == :canceled
  })
}

// ## Correcting it

const june_21 = 113

fn summer_break(f: Fjord) {
  f.add_change(pause_from(june_21, "Summer break"))
  f.add_change(f.from(day_in(8, 9), :tuesday))
}

test "a break is one canceled line, and its reason is corrected with no notice and no mail"
    with scenarios, test_tabs {
  play(() => {
    f = published_fjord()
    joined("ragna").send(Server.homes.choose(f.vik, true))
    summer_break(f)
    f.publish()
    dates = "every week from 22 June to 3 August"
    expect lines_at(f.vik) == ["Canceled | Tuesdays 10:00–11:00 | {dates} | Summer break"]
    expect lines_at(f.nes) == ["Canceled | Tuesdays 12:00–13:00 | {dates} | Summer break"]
    expect coming_at(f.vik)[15..17] == ["Tue 15 Jun, 10:00–11:00", "Tue 10 Aug, 10:00–11:00"]

    wait(1m)
    since = checkpoint()
    f.update_change(june_21, pause_from(june_21, "Boat in the yard"))
    expect reason_counts_at(f.vik) == ["7 Summer break"]
    skippers = f.sverre.open_tab("/publish")
    expect skippers.texts(css(".other-edits li > span")) == [
      "Vik's canceled visits on Tuesdays 10:00–11:00, {dates}, get the reason “Boat in the yard”.",
      "Nes's canceled visits on Tuesdays 12:00–13:00, {dates}, get the reason “Boat in the yard”.",
    ]

    expect skippers.texts(css(".other-edits summary")) == ["All 7 calls", "All 7 calls"]
    skippers.click(css(".other-edits li:first-child summary"))
    expect skippers.texts(css(".other-edits li:first-child details div"))
      == ["22 Jun", "29 Jun", "6 Jul", "13 Jul", "20 Jul", "27 Jul", "3 Aug"].map(
        day => "Tue {day}, 10:00–11:00"
      )
    expect skippers.is_visible("The boat can reach every call. No village gets a notice.")
    f.publish()
    wait(1m)
    expect lines_at(f.vik) == ["Canceled | Tuesdays 10:00–11:00 | {dates} | Boat in the yard"]
    expect lines_at(f.nes) == ["Canceled | Tuesdays 12:00–13:00 | {dates} | Boat in the yard"]
    expect since.outgoing_calls("MAIL").is_empty()
  })
}

test "a moved line's reason can be given, corrected and taken back" with scenarios {
  (first, second) = each(
    (Reason("School"), Reason("Ferry")),
    (Reason(""), Reason("Ferry")),
    (Reason("School"), Reason("")),
  )

  how = each("edited", "made again", "made again a week earlier")
  play(() => {
    f = published_fjord()
    f.add_change(f.from(april_5, :thursday, first))
    f.publish()
    if how == "edited" {
      f.update_change(april_5, f.from(april_5, :thursday, second))
    } else {
      f.withdraw_change(april_5)
      f.add_change(f.from(if how == "made again" { april_5 } else { 29 }, :thursday, second))
    }

    corrected = f.review().corrected
    effect = if second.is_empty() { "no longer have a reason" } else { "get the reason “Ferry”" }
    expect corrected.map(line => Int(line.calls.size)) == [21, 21]
    expect corrected[0].text
      == "Vik's visits on Thursdays 10:00–11:00, every week from 8 April to 26 August, {effect}."
    f.publish()
    expect changes_at(f.vik).all(line => line.reason == second)
    expect f.publish() fails e and e.message.contains("already published")
  })
}

test "a line keeps its own change's reason through later changes that leave it alone"
    with scenarios {
  play(() => {
    f = published_fjord()
    school_hours(f)
    f.publish()
    later = weekly(:thursday, [(f.vik, "10:00"), (f.nes, "13:00")]).trip()
    f.add_change(RoundChange { week: march(day_in(5, 3)), trip: later, reason: "Quay works" })
    f.add_change(pause_from(june_21, "Summer break"))
    f.add_change(f.from(day_in(8, 9), :thursday))
    f.publish()
    expect reason_counts_at(f.vik) == ["14 New school hours", "7 Summer break"]
    expect reason_counts_at(f.nes) == ["7 New school hours", "7 Quay works", "7 Summer break"]
    f.update_change(april_5, f.from(april_5, :thursday, "New term"))
    f.publish()
    expect reason_counts_at(f.vik) == ["14 New term", "7 Summer break"]
  })
}

test "a change that's put off keeps its lines, though another takes its first week" with scenarios {
  play(() => {
    f = published_fjord()
    school_hours(f)
    f.publish()
    f.update_change(april_5, f.from(april_5 + 7, :thursday, "New school hours"))
    f.publish()
    f.add_change(pause_from(april_5, "Repairs"))
    f.publish()
    expect reason_counts_at(f.vik) == ["1 Repairs", "20 New school hours"]
  })
}

test "after its first week, a change that repeats it corrects the reason" with scenarios {
  is_break = each(false, true)
  play(() => {
    f = published_fjord()
    change = if is_break { pause_from(1) } else { f.from(1, :thursday) }
    f.add_change(RoundChange { ..change, reason: "Librarian in hospital" })
    f.publish()
    skip_to(8, "09:00")
    f.add_change(RoundChange { ..change, week: march(8), reason: "No crew" })
    f.publish()
    expect reason_counts_at(f.vik) == ["25 No crew"]
  })
}

test "a call that has begun is corrected with the rest of its line" with scenarios {
  play(() => {
    f = published_fjord()
    f.add_change(f.from(8, :monday, "School"))
    f.publish()
    skip_to(8, "15:00")
    f.update_change(8, f.from(8, :monday, "Ferry"))
    expect f.review().corrected[0].text
      == "Vik's visits on Mondays 10:00–11:00, every week from 8 March to 23 August, get the reason “Ferry”."
    f.publish()
    expect reason_counts_at(f.vik) == ["25 Ferry"]
  })
}

test "a break takes over from a closure that's withdrawn, unless it has no reason" with scenarios {
  reason = each(Reason("Summer break"), Reason(""))
  play(() => {
    f = published_fjord()
    f.close_from(june_21, june_21 + 6, "Repairs")
    f.add_change(pause_from(june_21, reason))
    f.publish()
    expect reason_counts_at(f.vik) == ["1 Repairs", "9 {reason}"]
    f.withdraw_last()
    f.publish()
    expect reason_counts_at(f.vik)
      == if reason.is_empty() { ["1 Repairs", "9 "] } else { ["10 {reason}"] }
  })
}

test "neither a break nor a closure is blamed for a call that was gone already" with scenarios {
  play(() => {
    f = published_fjord()
    only_nes = weekly(:tuesday, [(f.nes, "12:00")]).trip()
    f.add_change(RoundChange { week: march(april_5), trip: only_nes, reason: "Quay closed" })
    f.publish()
    f.add_change(pause_from(june_21, "Summer break"))
    f.close_from(april_5, april_5 + 6, "Repairs")
    f.publish()
    expect reason_counts_at(f.vik) == ["21 Quay closed"]
  })
}

test "calls that a change adds have its reason, until an exception has them" with scenarios {
  play(() => {
    f = published_fjord()
    f.time(f.vik, f.dal, none, 60)
    trip = weekly(:tuesday, [(f.vik, "10:00"), (f.nes, "12:00"), (f.dal, "14:00")]).trip()
    f.add_change(RoundChange { week: march(8), trip, reason: "New stop" })
    f.publish()
    expect reason_counts_at(f.dal) == ["25 New stop"] and changes_at(f.vik).is_empty()
    f.move(f.dal, 9, on(10, "14:00"))
    f.move(f.dal, 10, on(9, "14:00"))
    f.publish()
    expect reason_counts_at(f.dal) == ["1 ", "24 New stop"]
  })
}

test "a line is corrected at once if a canceled visit's round is given that line's time"
    with scenarios {
  play(() => {
    f = published_fjord()
    other = f.add_round(weekly(:friday, [(f.vik, "10:00")]))
    f.add_change(pause_from(8, "Yard"))
    f.publish()
    f.cancel(f.vik, 12, "Gale")
    tuesdays = weekly(:tuesday, [(f.vik, "10:00")]).trip()
    f.liv.send(Server.rounds.add_change(other, RoundChange { week: march(8), trip: tuesdays }))
    f.publish()
    expect canceled_reason_on(f.vik, 9) == "Gale"
    expect f.publish() fails e and e.message.contains("already published")
  })
}
