// A new weekday or time never gives a village a second visit that week, or silently costs it one.
import test_tabs { css }
import server/scenarios
import ../share/round { Round, Weekday }
import ./fjord { changes_at, coming_at, Fjord, fjord, march, on, published_fjord, skip_to, weekly }
import ./main { play }

fn sail_on(f: Fjord, weekday: Weekday, at_vik: Str = "10:00") {
  round = weekly(weekday, [(f.vik, at_vik), (f.nes, "12:00")])
  f.edit_round(f.round_id(), Round { ..round, name: "Inner fjord" })
}

fn is_flagged(f: Fjord) -> Bool { not f.problems().overdue.is_empty() }

test "a visit that has been made isn't made again on a later weekday" with scenarios {
  play(() => {
    f = published_fjord()
    skip_to(3, "10:00")
    sail_on(f, :thursday)
    f.publish()
    expect coming_at(f.vik)[0] == "Thu 11 Mar, 10:00–11:00"
    expect coming_at(f.nes)[0] == "Thu 11 Mar, 12:00–13:00"
  })
}

test "a visit whose new time has passed is flagged, and stays at the time that residents know"
    with scenarios, test_tabs {
  play(() => {
    f = published_fjord()
    sail_on(f, :monday, at_vik: "09:00")
    expect f.publish() fails e and e.message.contains("has problems")
    tab = f.liv.open_tab("/plan")
    expect tab.texts(css(".problems li div > *")) == [
      "Vik's new time wasn't published before it passed",
      "The village still expects the boat on Tue 2 Mar, 10:00–11:00. Cancel the visit, or move it, even to that same time, or undo the round's change.",
    ]

    tab.click("Change Vik, Tue 2 Mar, 10:00–11:00")
    tab.click("Move visit")
    expect tab.count(css(".problems")) == 0
    f.publish()
    expect coming_at(f.nes)[0] == "Mon 1 Mar, 12:00–13:00"
    expect coming_at(f.vik)[..2] == ["Tue 2 Mar, 10:00–11:00", "Mon 8 Mar, 09:00–10:00"]
    expect changes_at(f.vik).all(change => change.was[0].date() >= march(8))
  })
}

test "so is a visit that has been put back" with scenarios, test_tabs {
  play(() => {
    f = published_fjord()
    f.move(f.vik, 2, on(5, "10:00"))
    f.publish()
    f.withdraw_last()
    sail_on(f, :monday, at_vik: "09:00")
    expect f.publish() fails e and e.message.contains("has problems")
    tab = f.liv.open_tab("/plan")
    expect tab.texts(css(".problems strong")) == ["Vik wasn't put back to Mon 1 Mar in time"]
    expect tab.is_visible("Change Vik, Fri 5 Mar, 10:00–11:00")
  })
}

test "the flag goes if the change is undone, or the boat calls, but not if the round is deleted"
    with scenarios {
  play(() => {
    f = published_fjord()
    sail_on(f, :monday, at_vik: "10:30")
    expect not is_flagged(f)
    skip_to(1, "10:30")
    expect is_flagged(f)
    match each("undone", "called", "deleted") {
      "undone" => sail_on(f, :tuesday)
      "called" => skip_to(2, "12:00")
      else => {
        f.remove_round(f.round_id())
        expect is_flagged(f)
        return
      }
    }

    expect not is_flagged(f)
    f.publish()
  })
}

test "a new weekday that's after the round's last date doesn't silently lose that visit"
    with scenarios, test_tabs {
  play(() => {
    f = fjord()
    round = Round { ..weekly(:tuesday, [(f.vik, "10:00")]), ends_on: march(16) }
    id = f.add_round(round)
    f.publish()
    f.edit_round(id, Round { ..round, weekday: :thursday })
    expect f.liv.open_tab("/plan").texts(css(".problems strong"))
      == ["Vik's new day, Thu 18 Mar, is outside its round's dates"]

    way_out = each("move", "cancel", "longer", "shorter")
    match way_out {
      "move" => f.move(f.vik, 16, on(16, "10:00"))
      "cancel" => f.cancel(f.vik, 16)
      "longer" => f.edit_round(id, Round { ..round, weekday: :thursday, ends_on: march(18) })
      else => f.edit_round(id, Round { ..round, weekday: :thursday, ends_on: march(11) })
    }

    f.publish()
    expect coming_at(f.vik).size == if way_out is "move" | "longer" { 3 } else { 2 }
  })
}

test "the crew are shown a visit's new weekday, and not the one that it first had"
    with scenarios, test_tabs {
  play(() => {
    f = published_fjord()
    sail_on(f, :thursday)
    f.publish()
    f.move(f.vik, 11, on(12, "10:00"))
    f.cancel(f.nes, 18)
    tab = f.liv.open_tab("/plan?week=2027-03-08")
    expect tab.texts(css(".call small")) == ["Moved to Fri 12 Mar", "Moved from Thu 11 Mar"]
    f.remove_round(f.round_id())
    tab.reload()
    expect tab.texts(css(".problems strong"))
      == ["Move Vik from Thu 11 Mar to Fri 12 Mar, 10:00–11:00", "Cancel Nes on Thu 18 Mar"]
  })
}

test "a cancellation's reason can still be corrected on the round's new weekday" with scenarios {
  play(() => {
    f = published_fjord()
    f.cancel(f.vik, 9, "Librarian in hospital")
    sail_on(f, :thursday)
    f.publish()
    f.withdraw_last()
    f.cancel(f.vik, 11, "No crew")
    f.publish()
    expect changes_at(f.vik).filter(it => it.now is none).map(it => copy it.reason) == ["No crew"]
  })
}
