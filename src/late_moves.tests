// Withdrawing a move whose time passed before it was published.
import test_tabs
import server/scenarios
import ../share/exception { Standing }
import ../share/round { RoundChange }
import ../share/visit
import ../share/visit { Call }
import ./fjord {
  as_usual, calls_on, check_nothing_to_read, clock, Fjord, in_the_gale, lines_at, march, on,
  pause_from, published_fjord, skip_to, weekly,
}
import ./main { play }

// Vik's extra visit is published for Friday the 5th, and has missed its move to Wednesday.
fn late_extra_visit() -> Fjord {
  f = published_fjord()
  f.add_visit(f.vik, on(5, "10:00", "Author visit"))
  f.publish()
  f.move(f.vik, 5, on(3, "10:00", "Gale"))
  skip_to(3, "10:30")
  f
}

// Vik's visit on the 9th is published as moved to the 12th, and has missed its move to the 3rd.
fn late_second_move(is_usual_day_closed: Bool = false) -> Fjord {
  f = published_fjord()
  f.move(f.vik, 9, on(12, "10:00", "Quay repairs"))
  if is_usual_day_closed { f.close(9) }
  f.publish()
  f.move(f.vik, 12, on(3, "10:00", "Gale"))
  skip_to(3, "10:30")
  f
}

test "a published extra visit stays when its late move is withdrawn" with scenarios, test_tabs {
  play(() => {
    f = late_extra_visit()
    f.liv.open_tab("/plan").click("Withdraw: Extra visit to Vik on Wed 3 Mar, 10:00–11:00")
    expect calls_on(f, 5) == ["Vik 10:00–11:00 Author visit"] and f.flags().is_empty()
    check_nothing_to_read(f)

    // Now that it has missed nothing, withdrawing it removes it.
    f.withdraw_last()
    expect calls_on(f, 5).is_empty() and f.proposal().canceled == 1
  })
}

test "so does one whose whole day was moved" with scenarios {
  play(() => {
    f = published_fjord()
    f.time(f.vik, f.dal, none, 45)
    f.add_visit(f.dal, on(9, "14:00"))
    f.publish()
    f.move_day(9, 5, "10:00")
    skip_to(5, "16:00")
    for verdict in f.verdicts() { f.withdraw(verdict) }
    expect calls_on(f, 9) == as_usual + ["Dal 14:00–15:00"] and f.flags().is_empty()
    check_nothing_to_read(f)
  })
}

test "a late second move leaves the published one, both flagged and withdrawn" with scenarios {
  is_usual_day_closed = each(false, true)
  play(() => {
    f = late_second_move(is_usual_day_closed)
    expect f.flags() == [:missed] and calls_on(f, 12) == ["Vik 10:00–11:00 Quay repairs"]
    f.withdraw_last()
    expect f.flags().is_empty() and calls_on(f, 12) == ["Vik 10:00–11:00 Quay repairs"]
    check_nothing_to_read(f)
  })
}

test "the visit's dialog doesn't offer a usual time that withdrawing wouldn't give"
    with scenarios, test_tabs {
  play(() => {
    f = late_second_move()
    tab = f.liv.open_tab("/plan?week=2027-03-08")
    tab.click("Change Vik, Fri 12 Mar, 10:00–11:00")
    expect not tab.screen().contains("as usual")
    tab.click("Withdraw the late move")
    expect tab.is_visible("The late move is withdrawn from the draft.")
    expect f.flags().is_empty() and calls_on(f, 12) == ["Vik 10:00–11:00 Quay repairs"]
  })
}

test "a late move's withdrawal doesn't keep a visit that its round has lost" with scenarios {
  play(() => {
    f = late_second_move()
    f.add_change(pause_from(8))
    expect f.flags() == [:lost]
    f.withdraw_last()
    expect f.verdicts().is_empty() and calls_on(f, 12).is_empty()
  })
}

test "a day that's moved and put back gives a flagged visit its published reason again"
    with scenarios {
  play(() => {
    f = published_fjord()
    f.move(f.vik, publish_as(f, :only_a_note), on(3, "10:00", "Gale"))
    skip_to(3, "10:30")
    f.move_day(9, 11, "10:00")
    f.put_day_back(f.vik, 11)
    expect calls_on(f, 9) == ["Vik 10:00–11:00 Other quay", "Nes 12:00–13:00"]
    check_nothing_to_read(f)
  })
}

test "a closure that has since covered the published time then flags the visit" with scenarios {
  day = each(5, 12)
  play(() => {
    f = if day == 5 { late_extra_visit() } else { late_second_move() }
    f.close(day)
    f.withdraw(f.verdicts()[0])
    expect f.flags() == [:closed] and calls_on(f, day).size == 1
    expect f.publish() fails e and e.message.contains("has problems")
  })
}

test "a day's late second move leaves the first, whether it's withdrawn or put back"
    with scenarios, test_tabs {
  is_put_back = each(false, true)
  play(() => {
    f = published_fjord()
    f.move_day(9, 12, "10:00", "Gale")
    f.publish()
    f.move_day(12, 3, "10:00", "Ice")
    skip_to(3, "14:30")
    expect f.flags() == [:missed, :missed]
    if is_put_back {
      f.put_day_back(f.vik, 12)
    } else {
      for verdict in f.verdicts() { f.withdraw(verdict) }
    }

    expect calls_on(f, 12) == in_the_gale and f.flags().is_empty()
    check_nothing_to_read(f)
    tab = f.liv.open_tab("/plan?week=2027-03-08")
    tab.click("Change Vik, Fri 12 Mar, 10:00–11:00")
    expect tab.is_visible("Put it back as usual")
    expect tab.is_visible("Put the day back") == is_put_back
    if is_put_back {
      tab.click("Put the day back")
      expect calls_on(f, 9) == as_usual and calls_on(f, 12).is_empty()
    }
  })
}

test "withdrawing a canceled visit's late move puts it back as usual" with scenarios, test_tabs {
  play(() => {
    f = published_fjord()
    f.cancel(f.vik, 9, "Quay closed")
    f.publish()
    f.move(f.vik, 9, on(3, "10:00"))
    skip_to(3, "10:30")
    expect f.flags() == [:missed]
    f.withdraw_last()
    expect (f.proposal().moved, f.proposal().added, f.proposal().canceled) == (0, 1, 0)
    f.publish()
    expect lines_at(f.vik) == ["Added | Tue 9 Mar, 10:00–11:00"]
  })
}

// ## Any history

type Known = as_usual | put_back | extra | moved | moved_with_its_day | only_a_note

type Since = nothing | moved_on | moved_and_back | canceled | withdrawn | new_time | missed_before

// Publishes a visit to Vik in the week of the 8th, and returns its day.
fn publish_as(f: Fjord, known: Known) -> Int {
  match known {
    :as_usual => return 9
    :extra => f.add_visit(f.vik, on(12, "10:00", "Author visit"))
    :moved_with_its_day => f.move_day(9, 12, "10:00")
    else => f.move(f.vik, 9, on(12, "10:00", "Quay repairs"))
  }

  if known is :only_a_note | :put_back { f.move(f.vik, 12, on(9, "10:00", "Other quay")) }
  f.publish()
  if known is :put_back {
    f.withdraw_last()
    f.publish()
  }

  if known is :only_a_note | :put_back { 9 } else { 12 }
}

fn withdraw_for_vik(f: Fjord) {
  f.withdraw(
    f.verdicts().first_where(it => it.entry.exception.visit()?.village_id == f.vik) else return
  )
}

// Edits the draft, and returns the day on which the plan then shows the visit.
fn edit_since(f: Fjord, day: Int, since: Since) -> Int {
  match since {
    :nothing => {}
    :moved_on | :moved_and_back => f.move(f.vik, day, on(13, "10:00", "Funeral"))
    :canceled => f.cancel(f.vik, day, "No crew")
    :withdrawn => withdraw_for_vik(f)
    :new_time => f.add_change(RoundChange {
      week: march(8),
      trip: weekly(:tuesday, [(f.vik, "08:00"), (f.nes, "12:00")]).trip(),
    })
    :missed_before => {
      f.move(f.vik, day, on(1, "15:00", "Fog"))
      skip_to(1, "16:00")
      withdraw_for_vik(f)
    }
  }

  if since is :moved_and_back { f.move(f.vik, 13, on(day, "10:00")) }
  match since {
    :moved_on => 13
    :withdrawn => 9
    else => day
  }
}

test "a late move falls back on a published move or extra visit, and otherwise on the round"
    with scenarios {
  set_time_limit(5m)
  (known, since, is_whole_day) = (each(Known.all), each(Since.all), each(false, true))

  // These leave no call to move.
  if (known is :extra and since is :withdrawn) or (is_whole_day and since is :canceled) { return }
  play(() => {
    f = published_fjord()
    day = publish_as(f, known)
    published = f.standing(f.vik, day).call
    drafted = edit_since(f, day, since)
    if is_whole_day {
      f.move_day(drafted, 3, "10:00", "Gale")
    } else {
      f.move(f.vik, drafted, on(3, "10:00", "Gale"))
    }

    skip_to(3, "15:00")
    follows_round = known is :as_usual | :put_back
    expected = if follows_round and since is :new_time {
      Call { ..published, slot: visit.slot_on(march(9), clock("08:00"), 60) }
    } else {
      published
    }

    expect f.flags()[0] is :missed and f.standing(f.vik, day).call == expected
    withdraw_for_vik(f)
    Standing { call, is_off, exception_id } = f.standing(f.vik, day)
    expect call == expected and not is_off and (exception_id is none) == follows_round
  })
}
