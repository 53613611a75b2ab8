// What happens between people, and when the network or the server fails.
import calls { Seen }
import tasks
import test_tabs { css }
import server/scenarios { anonymous, becomes_true, kill, start, stored_rows, wait }
import ./account { signed_in }
import ./days
import ./days { NewDay }
import ./exceptions
import ./fjord { as_usual, calls_on, clock, march, on, published_fjord, skip_to }
import ./main { play }
import ./people { invited }
import ./publishing
import ./timetable

fn changes_in(village_id: Str) -> Int {
  anonymous().send(Server.timetable.village(village_id)).changes.size
}

test "when two librarians change one visit at once, one is saved and the other is told"
    with scenarios {
  play(() => {
    f = published_fjord()
    (admin, seen) = (signed_in("admin"), Seen.of(f.standing(f.vik, 2)))
    simulate(only: [], () => {
      replies = tasks.map_index(2, i => {
        if i == 0 {
          f.liv.post_call(Server.exceptions.cancel(seen, ""))
        } else {
          admin.post_call(Server.exceptions.move(seen, on(3, "10:00")))
        }
      })

      expect replies.count(reply => reply.contains("has changed since you opened it")) == 1
    })

    expect f.verdicts().size == 1 and stored_rows("draft.exceptions").size == 1
  })
}

test "when a day is moved as one of its calls is canceled, just one of those is saved"
    with scenarios {
  play(() => {
    f = published_fjord()
    (admin, to) = (signed_in("admin"), NewDay { date: march(11), arrives: clock("10:00") })
    moving = Server.days.move(Seen.of(f.day(9)), to)
    canceling = Server.exceptions.cancel(Seen.of(f.standing(f.nes, 9)), "")
    simulate(only: [], () => {
      replies = tasks.map_index(2, i => {
        if i == 0 { f.liv.post_call(moving) } else { admin.post_call(canceling) }
      })

      expect replies.count(reply => reply.contains("has changed since you opened it")) == 1
    })

    is_moved = calls_on(f, 9).is_empty() and calls_on(f, 11) == as_usual
    is_canceled = calls_on(f, 9) == ["Vik 10:00–11:00"] and calls_on(f, 11).is_empty()
    expect is_moved or is_canceled
  })
}

test "when two librarians put a day back at once, it goes back by one move" with scenarios {
  play(() => {
    f = published_fjord()
    f.move_day(9, 11, "10:00")
    f.move_day(11, 12, "10:00")
    (admin, putting_back) =
      (signed_in("admin"), Server.days.put_back(Seen.of(f.moved_day(f.vik, 12))))
    simulate(only: [], () => {
      replies = tasks.map_index(2, i => {
        if i == 0 { f.liv.post_call(putting_back) } else { admin.post_call(putting_back) }
      })

      expect replies.count(reply => reply.contains("has already been put back")) == 1
    })

    expect calls_on(f, 11) == as_usual and calls_on(f, 12).is_empty()
  })
}

test "when two librarians withdraw a late move at once, the published visit stays" with scenarios {
  play(() => {
    f = published_fjord()
    f.add_visit(f.vik, on(5, "10:00"))
    f.publish()
    f.move(f.vik, 5, on(3, "10:00"))
    skip_to(3, "10:30")
    (admin, withdrawing) =
      (signed_in("admin"), Server.exceptions.withdraw(Seen.of(f.verdicts()[0])))
    simulate(only: [], () => {
      replies = tasks.map_index(2, i => {
        if i == 0 { f.liv.post_call(withdrawing) } else { admin.post_call(withdrawing) }
      })

      expect replies.count(reply => reply.contains("has already been withdrawn")) == 1
    })

    expect calls_on(f, 5) == ["Vik 10:00–11:00"] and f.flags().is_empty()
  })
}

test "whatever fails as a day is moved or put back, all of its calls go or none does"
    with scenarios {
  set_time_limit(5m)
  is_going_back = each(false, true)
  play(() => {
    f = published_fjord()
    if is_going_back { f.move_day(9, 11, "10:00") }
    step = if is_going_back {
      Server.days.put_back(Seen.of(f.moved_day(f.vik, 11)))
    } else {
      Server.days.move(Seen.of(f.day(9)), NewDay { date: march(11), arrives: clock("10:00") })
    }

    liv = f.liv.with_header("idempotency-key", "once")
    simulate(() => { _ = liv.post_call(step) })

    expect calls_on(f, 9) + calls_on(f, 11) == as_usual and calls_on(f, 9).size != 1
    liv.send(step)
    expect calls_on(f, if is_going_back { 9 } else { 11 }) == as_usual
    expect stored_rows("draft.exceptions").size == 2
  })
}

test "when two skippers publish as the librarian edits, only what they saw goes out, once"
    with scenarios {
  play(() => {
    f = published_fjord()
    relief = invited("relief", :skipper).0
    f.cancel(f.vik, 2)
    publishing = Server.publishing.publish(Seen.of(f.proposal()))
    canceling = Server.exceptions.cancel(Seen.of(f.standing(f.nes, 2)), "")
    var accepted = 0
    simulate(only: [], () => {
      replies = tasks.map_index(3, i => match i {
        0 => f.sverre.post_call(publishing)
        1 => relief.post_call(publishing)
        else => f.liv.post_call(canceling)
      })

      accepted = replies[..2].count(reply => reply.status() == 200)
    })

    expect accepted <= 1 and stored_rows("published.editions").size == 1 + accepted
    expect changes_in(f.vik) == accepted and changes_in(f.nes) == 0
  })
}

test "whatever fails during publishing, residents get all of it or none" with scenarios {
  set_time_limit(5m)
  play(() => {
    f = published_fjord()
    f.cancel(f.vik, 2)
    f.move(f.nes, 9, on(10, "12:00"))
    publishing = Server.publishing.publish(Seen.of(f.proposal()))
    sverre = f.sverre.with_header("idempotency-key", "once")
    simulate(() => { _ = sverre.post_call(publishing) })

    vik = anonymous().send(Server.timetable.village(f.vik))
    expect vik.coming.size + vik.changes.size == 26 and changes_in(f.nes) == vik.changes.size
    sverre.send(publishing)
    expect changes_in(f.vik) == 1 and stored_rows("published.editions").size == 2
  })
}

test "the draft is still only a draft after a restart" with scenarios {
  play(() => {
    f = published_fjord()
    f.cancel(f.vik, 2)
    before = f.proposal()
    kill()
    start([])
    expect f.proposal() == before and before.canceled == 1 and changes_in(f.vik) == 0
  })
}

test "an extra visit is added once, though its reply is lost" with scenarios, test_tabs {
  play(() => {
    f = published_fjord()
    tab = f.liv.open_tab("/plan")
    tab.click("Extra visit")
    tab.type("Village", "Nes")
    tab.type("Arrives", "15:00")
    tab.set_network(:lost_reply(1))
    tab.click("Add visit")
    expect becomes_true(1m, () => tab.texts(css(".call small")) == ["Extra visit"])
    expect f.verdicts().size == 1
  })
}

test "a dialog that's out of date is stopped once, and then shows what's true"
    with scenarios, test_tabs {
  play(() => {
    f = published_fjord()
    tab = signed_in("admin").open_tab("/plan")
    tab.click("Change Vik, Tue 2 Mar, 10:00–11:00")
    tab.click("Cancel it")
    f.move(f.vik, 2, on(2, "09:00"))
    expect becomes_true(5s, () => tab.is_visible("Tue 2 Mar, 09:00–10:00"))
    wait(1s)
    tab.click("Cancel visit")
    expect tab.has_text(css("dialog"), "has changed since") and not f.standing(f.vik, 2).is_off
    tab.click("Cancel visit")
    expect f.standing(f.vik, 2).is_off
  })
}

test "a visit that begins while the skipper hesitates stays as it was" with scenarios {
  play(() => {
    f = published_fjord()
    f.move(f.vik, 2, on(4, "10:00"))
    seen = f.proposal()
    wait(24h + 1m)
    expect f.sverre.send(Server.publishing.publish(Seen.of(seen))) fails e
      and e.message.contains("has changed since you looked")
    expect anonymous().send(Server.timetable.village(f.vik)).is_here
  })
}

test "the skipper can't send a notice that they haven't read, though the counts are the same"
    with scenarios {
  play(() => {
    f = published_fjord()
    f.cancel(f.vik, 9)
    f.move(f.vik, 2, on(9, "10:00"))
    seen = f.proposal()  // Vik would lose the 2nd, and keep the 9th.
    wait(24h + 1m)       // Now the boat has called on the 2nd, so it's the 9th that would go.
    expect seen.canceled == 1 and f.proposal().canceled == 1
    expect f.sverre.send(Server.publishing.publish(Seen.of(seen))) fails e
      and e.message.contains("has changed since you looked")
    expect changes_in(f.vik) == 0

    // Time alone doesn't stop them, while the notices stay the same.
    read_again = f.proposal()
    wait(24h)
    f.sverre.send(Server.publishing.publish(Seen.of(read_again)))
    expect changes_in(f.vik) == 1
  })
}

test "a resident who follows a link to the draft is told why they can't see it"
    with scenarios, test_tabs {
  play(() => {
    tab = invited("ragna").0
      .open_tab(each("/plan", "/rounds", "/exceptions", "/sailing", "/publish"))
    expect tab.is_visible("Only the boat's crew can see the draft.") and not tab.is_visible("Plan")
  })
}
