import server/scenarios { stored_rows, wait }
import ./fjord { fjord, march, on, weekly }
import ./main { play }

test "moving a visit again replaces its exception, and the old one stays on record" with scenarios {
  play(() => {
    f = fjord()
    _ = f.add_tuesdays()
    f.move(f.vik, 2, on(3, "10:00"))
    f.move(f.vik, 3, on(4, "10:00"))
    f.cancel(f.vik, 4)
    expect f.cancel(f.vik, 2) fails e and e.message == "That visit is already canceled."
    expect f.verdicts().size == 1 and stored_rows("draft.exceptions").size == 3

    f.withdraw(f.verdicts()[0])
    expect not f.standing(f.vik, 2).is_off and stored_rows("draft.exceptions").size == 3
  })
}

test "an old screen can't replace or withdraw a newer exception" with scenarios {
  play(() => {
    f = fjord()
    _ = f.add_tuesdays()
    before_moving = f.standing(f.vik, 2)
    f.move(f.vik, 2, on(3, "10:00"))
    expect f.liv.send(Server.exceptions.cancel(Seen.of(before_moving), "")) fails e
      and e.message.contains("has changed since you opened it")

    first_move = copy f.verdicts()[0]
    f.move(f.vik, 3, on(4, "10:00"))
    expect f.withdraw(first_move) fails e
      and e.message == "That exception has already been withdrawn or replaced."
  })
}

test "a new time has to be ahead, in the timetable, and not in a closure" with scenarios {
  play(() => {
    f = fjord()
    _ = f.add_tuesdays()
    f.close_from(4, 5, "Repairs")
    refused = [
      (on(1, "09:59"), "That time has passed."),
      (NewTime { ..on(1, "12:00"), date: oslo.days_after(march(1), -1) }, "That day has passed."),
      (
        NewTime { ..on(1, "12:00"), date: oslo.days_after(march(1), 182) },
        "The timetable only runs to 29 August 2027.",
      ),
      (on(5, "23:30"), "The boat is out of service that day."),
      (on(3, "23:30"), "The boat is out of service that day."),
    ]

    for (time, message) in refused {
      expect f.move(f.vik, 2, time) fails e and e.message == message
      expect f.add_visit(f.dal, time) fails e and e.message == message
    }

    expect f.move(f.vik, 2, on(2, "10:00")) fails e and e.message.contains("when it is already")
    f.move(f.vik, 2, on(3, "23:00"))
  })
}

test "a closure can't begin in the past, or end before it begins" with scenarios {
  play(() => {
    f = fjord()
    wait(24h)
    expect f.close_from(1, 5, "") fails e and e.field == "first"
    expect f.close_from(5, 4, "") fails e and e.field == "last"
  })
}

test "a visit can't be moved or canceled once it has begun" with scenarios {
  play(() => {
    f = fjord()
    _ = f.add_tuesdays()
    f.publish()
    seen = Seen.of(f.standing(f.vik, 2))
    wait(24h + 5m)
    message = "That visit has already begun, or is no longer in the draft."
    expect f.liv.send(Server.exceptions.cancel(seen, "")) fails e and e.message == message
    expect f.liv.send(Server.exceptions.move(seen, on(3, "10:00"))) fails e and e.message == message
  })
}

test "a move can't be withdrawn once its usual time has passed, or once it's been made"
    with scenarios {
  play(() => {
    f = fjord()
    _ = f.add_tuesdays()
    f.move(f.vik, 2, on(4, "12:00"))
    f.publish()
    withdrawing = Server.exceptions.withdraw(Seen.of(f.verdicts()[0]))
    made = Verdict { ..f.verdicts()[0], fate: :over }
    wait(48h)
    expect f.liv.send(withdrawing) fails e and e.message.starts_with("Its usual time has passed.")
    wait(48h)
    expect f.withdraw(made) fails e and e.message == "That's in the past, which doesn't change."
  })
}

test "a move that loses its round stops publishing, until it's kept as an extra visit"
    with scenarios {
  play(() => {
    f = fjord()
    id = f.add_tuesdays()
    f.move(f.vik, 9, on(11, "10:00", "School trip"))
    f.publish()
    expect f.keep_as_extra(f.verdicts()[0]) fails _

    f.edit_round(id, weekly(:tuesday, [(f.nes, "12:00")]))
    expect f.verdicts().map(verdict => verdict.fate) == [:lost]
    expect f.publish() fails e and e.message.contains("has problems")

    f.keep_as_extra(f.verdicts()[0])
    kept = f.standing(f.vik, 11).call
    expect kept.visit.is_extra and kept.note == "School trip"

    // Vik loses its other 25 Tuesdays, and hears nothing about the 11th.
    expect (f.proposal().moved, f.proposal().added, f.proposal().canceled) == (0, 0, 25)
    f.publish()
  })
}

test "a canceled extra visit is put back by giving it a time, and not by withdrawing"
    with scenarios {
  play(() => {
    f = fjord()
    f.add_visit(f.dal, on(5, "10:00"))
    f.publish()
    f.cancel(f.dal, 5, "Author ill")
    expect f.withdraw(f.verdicts()[0]) fails e
      and e.message.starts_with("It has no usual time to go back to.")
    f.move(f.dal, 5, on(5, "10:00"))
    expect (f.proposal().moved, f.proposal().added, f.proposal().canceled) == (0, 0, 0)
  })
}

test "a village can be removed once its only exception has come to nothing" with scenarios {
  play(() => {
    f = fjord()
    f.add_visit(f.dal, on(5, "10:00"))
    removing = Server.villages.remove(Seen.of(f.liv.send(Server.villages.list())[2]))
    expect f.liv.send(removing) fails e
      and e.message == "Dal has an exception. Withdraw that first."
    f.cancel(f.dal, 5)
    f.liv.send(removing)
  })
}
