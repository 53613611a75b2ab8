// The reason that a round's change gives its notices.
import calls { Seen }
import test_tabs { css, open_tab }
import server/scenarios { checkpoint, last_as_reply, wait }
import ../share/round { Round, RoundChange }
import ./account { joined }
import ./exceptions
import ./fjord {
  changes_at, coming_at, day_in, Fjord, fjord, march, on, pause_from, published_fjord, weekly,
}
import ./homes
import ./joining_lines { lines_at, lines_in }
import ./main { play }
import ./notice_mail { mails_to }
import ./rounds

const april_5 = 36

fn school_hours(f: Fjord) { f.add_change(f.from(april_5, :thursday, "New school hours")) }

const to_thursdays = "Moved | Thursdays 10:00–11:00 | Was Tuesdays 10:00–11:00"

test "a new weekday is one line with its reason, in the review, on the page and in the mail"
    with scenarios, test_tabs {
  play(() => {
    f = published_fjord()
    joined("ragna").send(Server.homes.choose(f.vik, true))
    school_hours(f)
    rest = "every week from 8 April to 26 August | New school hours"
    skippers = f.sverre.open_tab("/publish")
    expect skippers.texts(css(".stats dd")) == ["52", "42", "0", "0"]
    expect lines_in(skippers, ".news:nth-child(1) .notices") == ["{to_thursdays} | {rest}"]
    expect lines_in(skippers, ".news:nth-child(2) .notices")
      == ["Moved | Thursdays 12:00–13:00 | Was Tuesdays 12:00–13:00 | {rest}"]
    expect skippers.count(css(".other-edits")) == 0

    since = checkpoint()
    f.publish()
    wait(1m)
    expect coming_at(f.vik)[..5] == [2, 9, 16, 23, 30].map(day => "Tue {day} Mar, 10:00–11:00")
    tab = open_tab("/villages/{f.vik}")
    expect lines_in(tab) == ["{to_thursdays} | {rest}"]
    tab.click("All 21 calls")
    expect tab.texts(css(".call-change strong")) == coming_at(f.vik)[5..]
    expect mails_to("ragna", since)[0].lines()[..2] == [
      "Moved: Thursdays 10:00–11:00 (was Tuesdays 10:00–11:00), every week from 8 April to 26 August. New school hours",
      "",
    ]

    expect since.outgoing_calls("MAIL")[0].text.contains("1 change for Vik")
  })
}

test "exceptions stay with their visits, and keep their own lines" with scenarios, test_tabs {
  play(() => {
    f = published_fjord()
    f.move(f.vik, day_in(4, 20), on(day_in(4, 23), "10:00"))
    f.cancel(f.vik, day_in(4, 13))
    f.publish()
    school_hours(f)
    expect f.liv.open_tab("/plan").count(css(".problems")) == 0
    f.publish()
    expect coming_at(f.vik)[5..8]
      == ["Thu 8 Apr, 10:00–11:00", "Fri 23 Apr, 10:00–11:00", "Thu 29 Apr, 10:00–11:00"]
    expect lines_at(f.vik) == [
      "{to_thursdays} | every week from 8 April to 26 August, except 15 and 22 April | New school hours",
      "Canceled | Tue 13 Apr, 10:00–11:00",
      "Moved | Fri 23 Apr, 10:00–11:00 | Was Tue 20 Apr, 10:00–11:00",
    ]

    f.withdraw_last()
    standing = f.standing(f.vik, day_in(4, 15))
    expect not standing.is_off and standing.call.slot.date() == march(day_in(4, 15))

    // It's the withdrawal that brings this notice.
    f.publish()
    expect lines_at(f.vik).has("Added | Thu 15 Apr, 10:00–11:00")
  })
}

test "an earlier stop on a fortnightly round is one line, for that village alone"
    with scenarios, test_tabs {
  play(() => {
    f = fjord()
    round = weekly(:tuesday, [(f.vik, "10:00"), (f.nes, "12:00")])
    _ = f.liv.send(Server.rounds.add(Round { ..round, rhythm: :fortnightly, starts_on: march(2) }))
    f.publish()
    earlier = Round {
      ..weekly(:tuesday, [(f.vik, "09:45"), (f.nes, "12:00")]),
      rhythm: :fortnightly,
    }

    f.add_change(RoundChange { week: march(8), trip: earlier.trip() })
    f.publish()
    expect coming_at(f.vik)[..2] == ["Tue 2 Mar, 10:00–11:00", "Tue 16 Mar, 09:45–10:45"]
    expect lines_at(f.nes).is_empty()
      and lines_at(f.vik) == [
        "Moved | Tuesdays 09:45–10:45 | Was Tuesdays 10:00–11:00 | every other week from 16 March to 17 August",
      ]
  })
}

test "the notices of withdrawing a published change have no reason" with scenarios, test_tabs {
  has_earlier_change = each(false, true)
  play(() => {
    f = published_fjord()
    if has_earlier_change { f.add_change(f.from(8, :tuesday, "Spring timetable")) }
    school_hours(f)
    f.publish()
    f.withdraw_change(april_5)
    f.publish()
    expect lines_at(f.vik) == [
      "Moved | Tuesdays 10:00–11:00 | Was Thursdays 10:00–11:00 | every week from 6 April to 24 August",
    ]
  })
}

test "an exception, a closure or a last date accounts for its own notices"
    with scenarios, test_tabs {
  play(() => {
    f = published_fjord()
    school_hours(f)
    f.cancel(f.vik, day_in(4, 15))
    f.move(f.vik, day_in(4, 22), on(day_in(4, 23), "10:00", "School trip"))
    f.liv.send(Server.exceptions.close(march(day_in(4, 29)), march(day_in(4, 29)), "Repairs"))
    id = f.round_id()
    f.edit_round(id, Round { ..f.liv.send(Server.rounds.one(id)), ends_on: march(day_in(8, 22)) })
    f.publish()
    expect lines_at(f.vik)[1..] == [
      "Canceled | Tue 13 Apr, 10:00–11:00",
      "Moved | Fri 23 Apr, 10:00–11:00 | Was Tue 20 Apr, 10:00–11:00 | School trip",
      "Canceled | Tue 27 Apr, 10:00–11:00 | Repairs",
    ]

    expect changes_at(f.vik).last()?.reason == "" and changes_at(f.vik).last()?.kind() == :canceled
  })
}
