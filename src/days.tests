import server/scenarios { stored_rows }
import ./account { joined, signed_in }
import ./exceptions { NewTime }
import ./fjord {
  as_usual, calls_on, changes_at, check_refused, clock, day_in, Fjord, fjord_with_thursdays,
  in_the_gale, march, moves_at, on, published_fjord, skip_to,
}
import ./main { play }

test "a day moves in one step, and each village gets one moved line with the reason"
    with scenarios {
  play(() => {
    f = published_fjord()
    f.move_day(9, 11, "10:00", "Gale")
    expect calls_on(f, 9).is_empty() and calls_on(f, 11) == in_the_gale
    expect (f.proposal().moved, f.proposal().added, f.proposal().canceled) == (2, 0, 0)
    expect changes_at(f.vik).is_empty()

    f.publish()
    expect moves_at(f.vik) == ["Tue 9 Mar, 10:00–11:00 → Thu 11 Mar, 10:00–11:00 Gale"]
    expect moves_at(f.nes) == ["Tue 9 Mar, 12:00–13:00 → Thu 11 Mar, 12:00–13:00 Gale"]
    expect calls_on(f, 2) == as_usual and calls_on(f, 16) == as_usual
  })
}

test "a day can move to another time on the same date" with scenarios {
  play(() => {
    f = published_fjord()
    f.move_day(2, 2, "11:30")
    expect calls_on(f, 2) == ["Vik 11:30–12:30", "Nes 13:30–14:30"]
  })
}

test "a call may pass midnight, and then belongs to the next day" with scenarios {
  play(() => {
    f = published_fjord()
    f.move_day(9, 11, "22:30")
    expect calls_on(f, 11) == ["Vik 22:30–23:30"] and calls_on(f, 12) == ["Nes 00:30–01:30"]

    // Vik now ends on the 12th, but doesn't move with it.
    f.move_day(11, 11, "23:30")
    f.move_day(12, 13, "09:00")
    expect calls_on(f, 11) == ["Vik 23:30–00:30"] and calls_on(f, 13) == ["Nes 09:00–10:00"]
  })
}

test "if one call is refused, the message names its village, and none moves" with scenarios {
  play(() => {
    f = published_fjord()
    f.close(12)
    too_late = "can't move to Mon 30 Aug. The timetable only runs to 29 August 2027."
    refused: List<(Int, Text, Text)> = [
      (11, "22:30", "Nes can't move to Fri 12 Mar. The boat is out of service that day."),
      (day_in(8, 30), "10:00", "Vik {too_late}"),
      (day_in(8, 29), "22:00", "Nes {too_late}"),
      (1, "09:59", "Vik can't move to Mon 1 Mar. That time has passed."),
      (0, "23:00", "Vik can't move to Sun 28 Feb. That day has passed."),
      (9, "10:00", "That's when it is already. Choose another date or time."),
    ]

    for (day, arrives, message) in refused {
      check_refused(f, message, () => f.move_day(9, day, arrives, "Gale"))
    }

    check_refused(f, "That day has no calls.", () => f.move_day(10, 11, "10:00"))
    far = NewDay { date: Date { year: 9999, month: 12, day: 31 }, arrives: clock("23:59") }
    expect f.liv.send(Server.days.move(Seen.of(f.day(9)), far)) fails e
      and e.message.contains("only runs to")
    expect calls_on(f, 9) == as_usual
  })
}

test "neither the skipper nor a resident can move a day" with scenarios {
  play(() => {
    f = published_fjord()
    moving =
      Server.days.move(Seen.of(f.day(9)), NewDay { date: march(11), arrives: clock("10:00") })
    for client in [f.sverre, joined("ragna")] {
      check_refused(f, "Only the librarian can change the draft.", () => client.send(moving))
    }
  })
}

test "a call that the moved day puts out of reach is unchanged, but flagged" with scenarios {
  (arrives, is_flagged) = each(("10:00", true), ("09:45", false))
  play(() => {
    f = fjord_with_thursdays()
    before = f.standing(f.dal, 11)
    f.move_day(9, 11, arrives, "Gale")
    expect f.standing(f.dal, 11) == before
    flagged = f.problems().legs.map(it => copy it.first.to)
    if is_flagged {
      expect flagged == [before.call]
      expect f.publish() fails e and e.message.contains("has problems")
    } else {
      expect flagged.is_empty()
      f.publish()
    }
  })
}

test "the calls keep their distance in real minutes when the clocks go forward" with scenarios {
  play(() => {
    f = published_fjord()
    f.move_day(23, 28, "00:30")
    expect calls_on(f, 28) == ["Vik 00:30–01:30", "Nes 03:30–04:30"]

    // That night, 02:30 means 03:30.
    f.move_day(28, 28, "03:30")
    expect f.move_day(28, 28, "02:30") fails e and e.message.contains("when it is already")
  })
}

test "and when they go back, where a call may fall in the hour that comes twice" with scenarios {
  play(() => {
    f = published_fjord()
    skip_to(day_in(6, 1), "08:00")
    later = Fjord { ..f, liv: signed_in("liv") }
    sunday = day_in(10, 31)
    later.move_day(sunday - 5, sunday, "01:30")
    expect calls_on(later, sunday) == ["Vik 01:30–02:30", "Nes 02:30–03:30"]
    slots = later.day(sunday).standings.map(it => it.call.slot)
    expect slots[1].starts - slots[0].starts == 2h and slots[1].minutes() == 60

    later.cancel(f.vik, sunday)
    expect later.move_day(sunday, sunday, "02:30") fails e
      and e.message.contains("when it is already")
  })
}

test "a day's extra and moved calls go with it, and its canceled ones stay canceled"
    with scenarios {
  play(() => {
    f = published_fjord()
    f.cancel(f.vik, 9)
    f.move(f.nes, 16, NewTime { ..on(9, "15:00", "School trip"), stay: 20 })
    f.add_visit(f.dal, on(9, "08:00", "Author"))
    f.move_day(9, 10, "09:00", "Gale")
    expect calls_on(f, 10)
      == ["Dal 09:00–10:00 Gale", "Nes 13:00–14:00 Gale", "Nes 16:00–16:20 Gale"]
    expect f.standing(f.dal, 10).call.visit.is_extra and f.standing(f.vik, 9).is_off
    expect f.verdicts().size == 4 and stored_rows("draft.exceptions").size == 6
  })
}

test "a day can't move once one of its calls has begun" with scenarios {
  play(() => {
    f = published_fjord()
    skip_to(2, "10:05")
    check_refused(f, "Vik's call has begun, so the whole day can't move.", () => {
      f.move_day(2, 3, "10:00")
    })
  })
}

test "an old screen can't move a day that has gained, lost or changed a call" with scenarios {
  how = each("gained", "lost", "changed")
  play(() => {
    f = published_fjord()
    moving =
      Server.days.move(Seen.of(f.day(9)), NewDay { date: march(11), arrives: clock("10:00") })
    match how {
      "gained" => f.move(f.vik, 16, on(9, "16:00"))
      "lost" => f.cancel(f.nes, 9)
      else => f.move(f.nes, 9, on(9, "12:30"))
    }

    check_refused(f, "That day has changed since you opened it. Look at it again.", () => {
      f.liv.send(moving)
    })
  })
}
