// Moves whose rounds are stopped or deleted, seen after their usual days have passed.
import test_tabs { css }
import server/scenarios
import ./fjord {
  calls_on, check_nothing_to_read, coming_at, Fjord, in_the_gale, moves_at, on, pause_from,
  published_fjord, skip_to, weekly,
}
import ./main { play }
import ./problems

fn put_off_to_the_12th(day: Int) -> Fjord {
  f = published_fjord()
  f.move_day(day, 12, "10:00", "Gale")
  f.publish()
  f
}

fn in_the_yard() -> Fjord {
  f = put_off_to_the_12th(9)
  f.add_change(pause_from(8, "Boat in the yard"))
  skip_to(10, "09:00")
  f
}

test "a move that its round has lost stops publishing after its usual day too" with scenarios {
  how = each("stopped before", "stopped after", "deleted after")
  play(() => {
    f = put_off_to_the_12th(9)
    if how == "stopped before" { f.add_change(pause_from(8, "Boat in the yard")) }
    skip_to(10, "09:00")
    if how == "stopped after" { f.add_change(pause_from(8, "Boat in the yard")) }
    if how == "deleted after" { f.remove_round(f.round_id()) }
    expect f.flags() == [:lost, :lost]
    expect f.publish() fails e and e.message.contains("has problems")
  })
}

test "a break that begins after a visit's usual week leaves its move alone" with scenarios {
  play(() => {
    f = put_off_to_the_12th(2)
    f.add_change(pause_from(8, "Boat in the yard"))
    expect f.flags().is_empty()
    skip_to(10, "09:00")
    expect f.flags().is_empty() and calls_on(f, 12) == in_the_gale
    f.publish()
  })
}

test "a lost move is kept as an extra visit, or withdrawn with the break's reason" with scenarios {
  play(() => {
    f = in_the_yard()
    f.withdraw_last()
    f.keep_as_extra(f.verdicts()[0])
    f.publish()
    expect coming_at(f.vik) == ["Fri 12 Mar, 10:00–11:00"] and coming_at(f.nes).is_empty()
    expect moves_at(f.nes)[0]
      == "Tue 9 Mar, 12:00–13:00 and Fri 12 Mar, 12:00–13:00 → canceled Boat in the yard"
  })
}

test "withdrawing the break gives the moves their round back" with scenarios {
  play(() => {
    f = in_the_yard()
    f.withdraw_change(8)
    expect f.flags().is_empty() and calls_on(f, 12) == in_the_gale
    check_nothing_to_read(f)
  })
}

test "a deleted round's move that was never published stays flagged in later weeks" with scenarios {
  play(() => {
    f = published_fjord()
    id = f.add_round(weekly(:thursday, [(f.nes, "10:00")]))
    f.move(f.nes, 4, on(19, "10:00"))
    f.remove_round(id)
    for day in [5, 8] {
      skip_to(day, "09:00")
      expect f.flags() == [:lost]
      expect f.publish() fails e and e.message.contains("has problems")
    }

    f.withdraw_last()
    check_nothing_to_read(f)
  })
}

test "a lost cancellation is flagged until its usual day is over, and a lost move after that"
    with scenarios {
  play(() => {
    f = published_fjord()
    f.cancel(f.vik, 9)
    f.move(f.nes, 9, on(12, "12:00"))
    f.publish()
    f.add_change(pause_from(8))
    skip_to(9, "23:30")
    expect f.flags() == [:lost, :lost]
    expect f.problems().exceptions.map(it => it.may_keep_as_extra) == [false, true]
    skip_to(10, "00:30")
    expect f.problems().exceptions.map(it => it.verdict.entry.exception.visit()?.village_id)
      == [some(f.nes)]
  })
}

test "a late move is flagged as lost until its usual day is over, and then as late"
    with scenarios, test_tabs {
  play(() => {
    f = published_fjord()
    f.move(f.vik, 9, on(12, "10:00", "Quay repairs"))
    f.publish()
    f.move(f.vik, 12, on(3, "10:00"))
    f.add_change(pause_from(8))
    skip_to(3, "10:30")
    tab = f.liv.open_tab("/plan")
    expect tab.texts(css(".problems small")) == ["Its round no longer makes that visit."]
    expect tab.texts(css(".problems button")) == ["Withdraw"] and calls_on(f, 12).is_empty()

    skip_to(10, "09:00")
    tab.reload()
    expect tab.texts(css(".problems small"))
      == ["That time passed before it was published, and the village is still waiting."]
    expect tab.count(css(".problems button")) == 0
    expect calls_on(f, 12) == ["Vik 10:00–11:00 Quay repairs"]
    expect f.publish() fails e and e.message.contains("has problems")
  })
}

test "open tabs and scripts are sent a lost move's flag by its old name" with scenarios {
  play(() => {
    expect in_the_yard().liv.post_call(Server.problems.list()).body.contains(`"fate":"stranded"`)
  })
}
