// A line takes no reason from a cancellation that was published while its call stayed on. Here
// that's Vik's call on the 16th.
import calls { Seen }
import server/scenarios
import ../../share/exception { Reason }
import ../../share/joined
import ../../share/round { Round }
import ../exceptions
import ../fjord {
  canceled_reason_on, changes_at, coming_at, day_in, Fjord, march, on, pause_from, published_fjord,
  weekly,
}
import ../main { play }

// Cancels the call that Vik has on the 16th beside the first round's.
fn cancel_the_other(f: Fjord, reason: Reason) {
  round_id = f.round_id()
  other = f.day(16).standings.first_where(it => it.call.visit.series_id != round_id)
    else panic("there's none")
  f.liv.send(Server.exceptions.cancel(Seen.of(other), reason))
}

fn add_and_cancel(f: Fjord, reason: Reason) {
  f.add_visit(f.vik, on(16, "10:00"))
  cancel_the_other(f, reason)
}

test "a break's line has the break's reason, and can still be corrected" with scenarios {
  play(() => {
    f = published_fjord()
    add_and_cancel(f, "Entered by mistake")
    f.publish()
    f.add_change(pause_from(8, "Boat in the yard"))
    expect f.review().corrected.is_empty()
    f.publish()
    changes = changes_at(f.vik)
    expect joined.lines(changes).size == 1 and changes.all(it => it.reason == "Boat in the yard")
    expect changes.map(it => it.date())
      == march(9).through(march(day_in(8, 24))).filter(date => date.weekday() == 2)

    add_and_cancel(f, "Engine parts")
    f.publish()
    expect canceled_reason_on(f.vik, 16) == "Engine parts"
  })
}

// ## Any such cancellation, and any way to lose the call

type Old = of_an_extra | of_another_round | of_a_stand_in | an_earlier_correction

type Loss = paused | closed | canceled | round_removed | moved_and_paused

fn cancel_in_vain(f: Fjord, how: Old, reason: Reason) {
  match how {
    :of_an_extra => add_and_cancel(f, reason)
    :of_another_round => {
      once = Round {
        ..weekly(:tuesday, [(f.vik, "10:00")]),
        starts_on: march(16),
        ends_on: march(16),
      }

      _ = f.add_round(once)
      cancel_the_other(f, reason)
    }
    :of_a_stand_in | :an_earlier_correction => {
      f.add_change(pause_from(15, "Easter"))
      if how is :an_earlier_correction { f.publish() }
      add_and_cancel(f, reason)
      if how is :an_earlier_correction { f.publish() }
      f.withdraw_change(15)
    }
  }

  f.publish()
  expect coming_at(f.vik).has("Tue 16 Mar, 10:00–11:00")
}

// Takes the call away, and returns the reason that residents should get.
fn lose(f: Fjord, loss: Loss) -> Text {
  match loss {
    :paused => f.add_change(pause_from(8, "Repairs"))
    :closed => f.close(16)
    :canceled => f.cancel(f.vik, 16, "Repairs")
    :round_removed => f.remove_round(f.round_id())
    :moved_and_paused => {
      f.move(f.vik, 16, on(18, "10:00"))
      f.publish()
      f.add_change(pause_from(8, "Repairs"))
      f.withdraw_last()
    }
  }

  if loss is :round_removed { "" } else { "Repairs" }
}

test "a line has the reason of what took its call away, until a later cancellation corrects it"
    with scenarios {
  set_time_limit(5m)
  (how, loss, old_reason) = (each(Old.all), each(Loss.all), each(Reason("Mistake"), Reason("")))
  play(() => {
    f = published_fjord()
    cancel_in_vain(f, how, old_reason)
    reason = lose(f, loss)
    expect f.review().corrected.is_empty()
    f.publish()
    expect canceled_reason_on(f.vik, 16) == reason
    expect f.review().corrected.is_empty()

    // These two are corrected by withdrawing them, which from_exceptions.tests does.
    if loss is :closed | :canceled { return }
    f.add_visit(f.vik, on(16, "10:00"))
    f.cancel(f.vik, 16, "Engine parts")
    f.publish()
    expect canceled_reason_on(f.vik, 16) == "Engine parts"
  })
}

test "a call stays on while it's moved, even if its line later loses that time" with scenarios {
  play(() => {
    f = published_fjord()
    f.move(f.vik, 16, on(18, "10:00"))
    f.publish()
    add_and_cancel(f, "Entered by mistake")
    f.publish()
    f.add_change(pause_from(8, "Boat in the yard"))
    f.withdraw_last()
    f.publish()
    f.add_visit(f.vik, on(18, "10:00"))
    f.publish()
    expect canceled_reason_on(f.vik, 16) == "Boat in the yard"
  })
}
