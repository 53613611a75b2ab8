// Withdrawing a move whose time passed before it was published.
import test_tabs
import server/scenarios
import ./day_back { check_nothing_to_read }
import ./days { as_usual, calls_on }
import ./exceptions
import ./fjord { Fjord, march, on, published_fjord, skip_to }
import ./main { play }

// Vik's extra visit is published for Friday the 5th, and has missed its move to Wednesday.
fn late_extra_visit() -> Fjord {
  f = published_fjord()
  f.liv.send(Server.exceptions.add_visit(f.vik, on(5, "10:00", "Author visit")))
  f.publish()
  f.move(f.vik, 5, on(3, "10:00", "Gale"))
  skip_to(3, "10:30")
  f
}

// Vik's visit on the 9th is published as moved to the 12th, and has missed its move to the 3rd.
fn late_second_move(is_usual_day_closed: Bool = false) -> Fjord {
  f = published_fjord()
  f.move(f.vik, 9, on(12, "10:00", "Quay repairs"))
  if is_usual_day_closed { f.close(9) }
  f.publish()
  f.move(f.vik, 12, on(3, "10:00", "Gale"))
  skip_to(3, "10:30")
  f
}

test "a published extra visit stays when its late move is withdrawn" with scenarios, test_tabs {
  play(() => {
    f = late_extra_visit()
    f.liv.open_tab("/plan").click("Withdraw: Extra visit to Vik on Wed 3 Mar, 10:00–11:00")
    expect calls_on(f, 5) == ["Vik 10:00–11:00 Author visit"] and f.flags().is_empty()
    check_nothing_to_read(f)

    // Now that it has missed nothing, withdrawing it removes it.
    f.withdraw_last()
    expect calls_on(f, 5).is_empty() and f.proposal().canceled == 1
  })
}

test "so does one whose whole day was moved" with scenarios {
  play(() => {
    f = published_fjord()
    f.time(f.vik, f.dal, none, 45)
    f.liv.send(Server.exceptions.add_visit(f.dal, on(9, "14:00")))
    f.publish()
    f.move_day(9, 5, "10:00")
    skip_to(5, "16:00")
    for verdict in f.verdicts() { f.withdraw(verdict) }
    expect calls_on(f, 9) == as_usual + ["Dal 14:00–15:00"] and f.flags().is_empty()
    check_nothing_to_read(f)
  })
}

test "a late second move leaves the published one, both flagged and withdrawn" with scenarios {
  is_usual_day_closed = each(false, true)
  play(() => {
    f = late_second_move(is_usual_day_closed)
    expect f.flags() == [:missed] and calls_on(f, 12) == ["Vik 10:00–11:00 Quay repairs"]
    f.withdraw_last()
    expect f.flags().is_empty() and calls_on(f, 12) == ["Vik 10:00–11:00 Quay repairs"]
    check_nothing_to_read(f)
  })
}

test "a closure that has since covered the published time then flags the visit" with scenarios {
  day = each(5, 12)
  play(() => {
    f = if day == 5 { late_extra_visit() } else { late_second_move() }
    f.close(day)
    f.withdraw(f.verdicts()[0])
    expect f.flags() == [:closed] and calls_on(f, day).size == 1
    expect f.publish() fails e and e.message.contains("has problems")
  })
}
