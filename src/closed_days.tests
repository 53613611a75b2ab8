// Withdrawing an exception to a visit whose usual day is closed.
import test_tabs { BrowserTab, css }
import server/scenarios { wait }
import ./fjord { calls_on, Fjord, on, published_fjord, skip_to, weekly }
import ./main { play }

type Place = visit_dialog | exception_list | flag

// Presses whatever withdraws Vik's exception there.
fn press_withdraw(f: Fjord, place: Place) -> BrowserTab {
  tab = f.liv.open_tab(
    if place is :exception_list { "/exceptions" } else { "/plan?week=2027-03-08" }
  )
  if place is :visit_dialog {
    tab.click(css(`[aria-label^="Change Vik, Tue 9 Mar"]`))
    tab.click(css("dialog .alert.row button"))
  } else {
    tab.click(css(`[aria-label^="Withdraw: "][aria-label*="Vik"]`))
  }

  tab
}

fn warning(day: Int) -> Text {
  "The boat is out of service on {day} March, so the visit will be canceled."
}

test "putting a visit back on a closed day says so first, and can be backed out of"
    with scenarios, test_tabs {
  (place, goes_on) = (each(Place.visit_dialog, Place.exception_list), each(false, true))
  play(() => {
    f = published_fjord()
    f.close(9)
    f.move(f.vik, 9, on(11, "10:00"))
    f.publish()
    tab = press_withdraw(f, place)
    expect tab.screen().contains(warning(9))
    tab.click(if goes_on { "Withdraw it" } else { "Keep the move" })
    expect calls_on(f, 11) == if goes_on { [] } else { ["Vik 10:00–11:00"] }
    expect f.standing(f.vik, 9).is_off == goes_on and not tab.screen().contains("is back")
  })
}

type Plight =
  | drafted
  | published
  | caught_in_a_closure
  | missed
  | missed_after_publishing
  | canceled

test "wherever a move is withdrawn, the page warns just if a closure then cancels the visit"
    with scenarios, test_tabs {
  set_time_limit(5m)

  // Vik's usual call runs past midnight, so the 10th closes it too, and the 8th doesn't.
  (place, plight, closed_day) = (each(Place.all), each(Plight.all), each(8, 9, 10))
  if place is :flag and plight is :drafted | :published | :canceled { return }
  play(() => {
    f = published_fjord()
    f.edit_round(f.round_id(), weekly(:tuesday, [(f.vik, "23:30")]))
    f.publish()
    if plight is :canceled { f.cancel(f.vik, 9) } else { f.move(f.vik, 9, on(12, "10:00")) }
    if plight is :published | :missed_after_publishing { f.publish() }
    if plight is :caught_in_a_closure { f.close(12) }
    if plight is :missed | :missed_after_publishing { f.move(f.vik, 12, on(3, "10:00")) }
    f.close(closed_day)
    skip_to(3, "10:30")

    tab = press_withdraw(f, place)
    asked = tab.screen()
    has_warned = asked.contains("will be canceled")
    expect has_warned == asked.contains(warning(closed_day))
    expect tab.is_visible("Withdraw it") == (has_warned or place is :exception_list)
    if tab.is_visible("Withdraw it") { tab.click("Withdraw it") }

    after = f.standing(f.vik, 9)
    expect f.flags().is_empty()
      and (after.exception_id is none) == (plight is not :missed_after_publishing)
    expect has_warned == (after.is_off and plight is not :canceled)
    expect tab.screen().contains("is back")
      == (place is :visit_dialog and not after.is_off and after.exception_id is none)
  })
}

test "a screen from before the closure can't withdraw the move unwarned" with scenarios {
  play(() => {
    f = published_fjord()
    f.move(f.vik, 9, on(11, "10:00"))
    seen = copy f.verdicts()[0]
    f.close(9)
    expect f.withdraw(seen) fails e and e.message.contains("changed")
    expect calls_on(f, 11) == ["Vik 10:00–11:00"]
  })
}

test "nor can a question that was asked before it" with scenarios, test_tabs {
  play(() => {
    f = published_fjord()
    f.move(f.vik, 9, on(11, "10:00"))
    tab = press_withdraw(f, :exception_list)
    f.close(9)
    wait(5s)
    tab.click("Withdraw it")
    expect calls_on(f, 11) == ["Vik 10:00–11:00"]
    tab.click("Withdraw: Move Vik from Tue 9 Mar to Thu 11 Mar, 10:00–11:00")
    expect tab.screen().contains(warning(9))
  })
}
