// What README.md lists as known limits. If you lift one, take it off that list too. The others are
// with the tests of their subjects, such as late_moves.tests.
import server/scenarios
import ../share/round { Round }
import ./fjord {
  as_usual, calls_on, changes_at, coming_at, day_in, fjord, march, moves_at, on, pause_from,
  published_fjord, skip_to, weekly,
}
import ./main { play }

test "a day's move that's published just after its first call has begun splits the day"
    with scenarios {
  play(() => {
    f = published_fjord()
    f.move_day(9, 11, "10:00", "Gale")
    skip_to(9, "10:05")
    f.publish()
    expect f.flags() == [:too_late] and changes_at(f.vik).is_empty()
    expect calls_on(f, 11) == ["Nes 12:00–13:00 Gale"]
  })
}

test "the boat is taken to be at its last call, even if it has set out for a canceled one"
    with scenarios {
  play(() => {
    f = published_fjord()
    f.time(f.nes, f.dal, 45, 200)
    f.time(f.vik, f.dal, none, 200)
    f.add_visit(f.dal, on(4, "14:00"))
    f.publish()
    skip_to(4, "13:50")
    f.cancel(f.dal, 4)
    f.add_visit(f.nes, on(4, "13:55"))
    f.publish()
    expect coming_at(f.nes)[0] == "Thu 4 Mar, 13:55–14:55"
  })
}

test "a closure's days count as sailing time" with scenarios {
  play(() => {
    f = published_fjord()
    f.time(f.nes, f.dal, 45, 180)
    f.time(f.vik, f.dal, none, 180)
    f.move(f.nes, 2, on(2, "22:30"))
    f.close_from(3, 4, "Repairs")
    f.add_visit(f.dal, on(5, "00:10"))
    f.publish()
    expect coming_at(f.dal) == ["Fri 5 Mar, 00:10–01:10"]
  })
}

test "a village that's taken off a round comes back with a later change" with scenarios {
  play(() => {
    f = published_fjord()
    f.add_change(pause_from(day_in(6, 21)))
    f.add_change(f.from(day_in(8, 9), :tuesday))
    f.edit_round(f.round_id(), weekly(:tuesday, [(f.vik, "10:00")]))
    f.publish()
    expect coming_at(f.nes)[0] == "Tue 10 Aug, 12:00–13:00"
  })
}

test "a new rhythm counts from this week, even for a round that hasn't begun" with scenarios {
  play(() => {
    f = fjord()
    round = Round { ..weekly(:tuesday, [(f.vik, "10:00")]), starts_on: march(day_in(4, 6)) }
    f.edit_round(f.add_round(round), Round { ..round, rhythm: :four_weeks })
    f.publish()
    expect coming_at(f.vik)[0] == "Tue 27 Apr, 10:00–11:00"
  })
}

test "a move that's published late is a second visit, if its round has replaced another"
    with scenarios {
  play(() => {
    f = published_fjord()
    f.remove_round(f.round_id())
    _ = f.add_tuesdays()
    f.move(f.vik, 2, on(4, "10:00"))
    skip_to(3, "10:00")
    expect f.flags().is_empty()
    f.publish()
    expect calls_on(f, 2) == as_usual and calls_on(f, 4) == ["Vik 10:00–11:00"]
  })
}

test "a line forgets a twice-moved call's first time, once its second has passed" with scenarios {
  play(() => {
    f = published_fjord()
    f.move(f.vik, 9, on(10, "10:00"))
    f.publish()
    f.move(f.vik, 10, on(12, "10:00"))
    f.publish()
    later = "Wed 10 Mar, 10:00–11:00 → Fri 12 Mar, 10:00–11:00"
    skip_to(10, "10:30")
    expect moves_at(f.vik) == ["Tue 9 Mar, 10:00–11:00 and {later}"]
    skip_to(10, "11:30")
    expect moves_at(f.vik) == [later]
  })
}
