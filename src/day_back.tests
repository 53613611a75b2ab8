// Putting a moved day back.
import calls { Seen }
import server/scenarios { kill, start, stored_rows }
import ./account { joined }
import ./days
import ./fjord {
  as_usual, calls_on, check_nothing_to_read, check_refused, Fjord, fjord_with_thursdays,
  in_the_gale, moves_at, on, published_fjord, skip_to, weekly,
}
import ./main { play }

fn gale() -> Fjord {
  f = published_fjord()
  f.move_day(9, 11, "10:00", "Gale")
  f
}

test "a day that's put back before it's published brings no notice" with scenarios {
  play(() => {
    f = gale()
    kill()
    start([])
    f.put_day_back(f.nes, 11)
    expect calls_on(f, 9) == as_usual and calls_on(f, 11).is_empty()
    check_nothing_to_read(f)
    expect f.verdicts().is_empty() and stored_rows("draft.exceptions").size == 2
  })
}

test "one that's put back afterwards gives each village one line, with no reason" with scenarios {
  play(() => {
    f = gale()
    f.publish()
    f.put_day_back(f.nes, 11)
    f.publish()
    expect moves_at(f.vik) == ["Thu 11 Mar, 10:00–11:00 → Tue 9 Mar, 10:00–11:00"]
    expect moves_at(f.nes) == ["Thu 11 Mar, 12:00–13:00 → Tue 9 Mar, 12:00–13:00"]
  })
}

test "neither the skipper nor a resident can put a day back" with scenarios {
  play(() => {
    f = gale()
    putting_back = Server.days.put_back(Seen.of(f.moved_day(f.vik, 11)))
    for client in [f.sverre, joined("ragna")] {
      check_refused(f, "Only the librarian can change the draft.", () => client.send(putting_back))
    }
  })
}

test "it takes a call that passed midnight, and leaves the others on the new day" with scenarios {
  play(() => {
    f = fjord_with_thursdays()
    f.move_day(16, 11, "06:00", "Funeral")
    f.move_day(9, 11, "22:30", "Gale")
    f.put_day_back(f.vik, 9)
    expect calls_on(f, 9) == as_usual and calls_on(f, 12).is_empty()
    expect calls_on(f, 11)
      == ["Vik 06:00–07:00 Funeral", "Nes 08:00–09:00 Funeral", "Dal 13:30–14:30"]
  })
}

test "a moved call and an extra one get back their own times and reasons" with scenarios {
  play(() => {
    f = published_fjord()
    f.time(f.vik, f.dal, none, 45)
    f.move(f.nes, 9, on(9, "12:30", "School trip"))
    f.add_visit(f.dal, on(9, "15:00", "Author"))
    f.publish()
    f.move_day(9, 11, "10:00", "Gale")
    f.put_day_back(f.dal, 11)
    expect calls_on(f, 9)
      == ["Vik 10:00–11:00", "Nes 12:30–13:30 School trip", "Dal 15:00–16:00 Author"]
    expect f.verdicts().size == 2 and f.verdicts().all(it => it.entry.day_move is none)
    check_nothing_to_read(f)
  })
}

test "a day that was moved twice goes back one move at a time" with scenarios {
  play(() => {
    f = fjord_with_thursdays()
    f.move_day(9, 11, "10:00", "Gale")
    f.move_day(11, 12, "08:00", "Storm")
    f.put_day_back(f.dal, 12)
    expect calls_on(f, 11) == in_the_gale + ["Dal 13:30–14:30"] and calls_on(f, 12).is_empty()
    f.put_day_back(f.vik, 11)
    expect calls_on(f, 9) == as_usual and calls_on(f, 11) == ["Dal 13:30–14:30"]
    expect f.verdicts().is_empty()
  })
}

test "a call that has been changed since stays as it is, and stops an old screen" with scenarios {
  is_canceled = each(false, true)
  play(() => {
    f = gale()
    putting_back = Server.days.put_back(Seen.of(f.moved_day(f.vik, 11)))
    if is_canceled { f.cancel(f.nes, 11) } else { f.move(f.nes, 11, on(12, "12:00")) }
    check_refused(
      f,
      "That day has changed since you opened it. Look at it again.",
      () => f.liv.send(putting_back),
    )

    before = f.standing(f.nes, 9)
    f.put_day_back(f.vik, 11)
    expect calls_on(f, 9) == ["Vik 10:00–11:00"] and f.standing(f.nes, 9) == before
    check_refused(f, "That day has already been put back, or moved again.", () => {
      f.liv.send(putting_back)
    })
  })
}

test "the calls get the times that they had, though their round has new ones" with scenarios {
  play(() => {
    f = gale()
    f.edit_round(f.round_id(), weekly(:tuesday, [(f.vik, "10:00"), (f.nes, "14:00")]))
    f.put_day_back(f.vik, 11)
    expect calls_on(f, 9) == as_usual and f.verdicts().size == 1
    f.withdraw_last()
    expect calls_on(f, 9) == ["Vik 10:00–11:00", "Nes 14:00–15:00"]
  })
}

test "if one call can't go back, the message names its village, and none does" with scenarios {
  how = each("closed", "passed", "lost", "begun")
  play(() => {
    f = published_fjord()
    day = if how == "begun" { 8 } else { 11 }
    f.move_day(9, day, "10:00", "Gale")
    f.publish()
    match how {
      "closed" => f.close_from(9, 9, "Gale")
      "passed" => skip_to(9, "10:30")
      "lost" => f.edit_round(f.round_id(), weekly(:tuesday, [(f.vik, "10:00")]))
      else => skip_to(8, "10:30")
    }

    is_gone = "call has begun, or is no longer in the draft, so the whole day can't go back."
    message: Text = match how {
      "closed" => "Vik can't move to Tue 9 Mar. The boat is out of service that day."
      "passed" => "Vik can't move to Tue 9 Mar. That time has passed."
      "lost" => "Nes's {is_gone}"
      else => "Vik's {is_gone}"
    }

    check_refused(f, message, () => f.put_day_back(if how == "lost" { f.vik } else { f.nes }, day))
  })
}

test "a day that's put back, and published too late, costs no village its visit" with scenarios {
  play(() => {
    f = gale()
    f.publish()
    f.put_day_back(f.vik, 11)
    skip_to(9, "14:00")
    expect f.problems().overdue.map(it => it.lapse) == [:put_back, :put_back]
    expect f.publish() fails e and e.message.contains("has problems")

    // They have no usual time left, so they go back to the times that residents know.
    f.move_day(11, 12, "10:00")
    f.put_day_back(f.vik, 12)
    expect calls_on(f, 11) == in_the_gale
    check_nothing_to_read(f)
    f.publish()
  })
}

test "a move that missed its time can be put back, and isn't brought back itself" with scenarios {
  play(() => {
    f = published_fjord()
    f.move_day(9, 2, "15:00")
    skip_to(3, "09:00")
    expect f.verdicts().map(it => it.fate) == [:missed, :missed] and calls_on(f, 9) == as_usual
    f.put_day_back(f.vik, 9)
    expect f.verdicts().is_empty()

    f.move(f.vik, 9, on(3, "10:00"))
    skip_to(4, "09:00")
    f.move_day(9, 11, "10:00")
    f.put_day_back(f.vik, 11)
    expect f.verdicts().is_empty() and calls_on(f, 9) == as_usual
  })
}
