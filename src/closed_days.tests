// Withdrawing an exception to a visit whose usual day is closed.
import test_tabs { BrowserTab, css }
import server/scenarios { becomes_true, wait }
import ./days { calls_on }
import ./fjord { Fjord, on, published_fjord, skip_to, weekly }
import ./main { play }

type Place = visit_dialog | exception_list | flag

// Presses whatever withdraws Vik's exception there.
fn press_withdraw(f: Fjord, place: Place) -> BrowserTab {
  tab = f.liv.open_tab(
    if place is :exception_list { "/exceptions" } else { "/plan?week=2027-03-08" }
  )
  if place is :visit_dialog {
    tab.click(css(`[aria-label^="Change Vik, Tue 9 Mar"]`))
    tab.click(css("dialog .alert.row button"))
  } else {
    tab.click(css(`[aria-label^="Withdraw: "][aria-label*="Vik"]`))
  }

  tab
}

fn warning(day: Int) -> Text {
  "The boat is out of service on {day} March, so the visit will be canceled."
}

test "putting a visit back on a closed day says so first, and can be backed out of"
    with scenarios, test_tabs {
  (place, goes_on) = (each(Place.visit_dialog, Place.exception_list), each(false, true))
  play(() => {
    f = published_fjord()
    f.close(9)
    f.move(f.vik, 9, on(11, "10:00"))
    f.publish()
    tab = press_withdraw(f, place)
    expect tab.screen().contains(warning(9))
    tab.click(if goes_on { "Withdraw it" } else { "Keep the move" })
    expect calls_on(f, 11) == if goes_on { [] } else { ["Vik 10:00–11:00"] }
    expect f.standing(f.vik, 9).is_off == goes_on and not tab.screen().contains("is back")
  })
}
