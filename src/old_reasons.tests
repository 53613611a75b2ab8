// Cancellations that were published while Vik's call on the 16th stayed on.
import calls { Seen }
import server/scenarios
import ../share/exception { Reason }
import ../share/joined
import ./exceptions
import ./fjord { changes_at, day_in, Fjord, march, on, pause_from, published_fjord }
import ./main { play }
import ./review

// Cancels the call that Vik has on the 16th beside the first round's.
fn cancel_the_other(f: Fjord, reason: Reason) {
  round_id = f.round_id()
  other = f.day(16).standings.first_where(it => it.call.visit.series_id != round_id)
    else panic("there's none")
  f.liv.send(Server.exceptions.cancel(Seen.of(other), reason))
}

fn add_and_cancel(f: Fjord, reason: Reason) {
  f.liv.send(Server.exceptions.add_visit(f.vik, on(16, "10:00")))
  cancel_the_other(f, reason)
}

fn reason_for_the_16th(f: Fjord) -> Text? {
  changes_at(f.vik)
    .first_where(it => it.now is none and it.was.any(slot => slot.date() == march(16)))?.reason
}

test "a break's line has the break's reason, and can still be corrected" with scenarios {
  play(() => {
    f = published_fjord()
    add_and_cancel(f, "Entered by mistake")
    f.publish()
    f.add_change(pause_from(8, "Boat in the yard"))
    expect f.sverre.send(Server.review.of_draft()).corrected.is_empty()
    f.publish()
    changes = changes_at(f.vik)
    expect joined.lines(changes).size == 1 and changes.all(it => it.reason == "Boat in the yard")
    expect changes.map(it => it.date())
      == march(9).through(march(day_in(8, 24))).filter(date => date.weekday() == 2)

    add_and_cancel(f, "Engine parts")
    f.publish()
    expect reason_for_the_16th(f) == "Engine parts"
  })
}
