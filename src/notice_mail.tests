import server/scenarios { checkpoint, kill, move_clock, PeerResponse, set_peer, start, wait }
import ./account { joined, signed_in }
import ./fjord { fjord, mails_to, on }
import ./main { play }
import ./people { invited }
import ./handover
import ./homes

test "only those who follow a village with changes are mailed, and only its own" with scenarios {
  play(() => {
    f = fjord()
    _ = f.add_tuesdays()
    f.publish()
    joined("ragna").send(Server.homes.choose(f.vik, true))
    joined("quiet").send(Server.homes.choose(f.vik, false))
    joined("nils").send(Server.homes.choose(f.nes, true))
    since = checkpoint()
    f.move(f.vik, 2, on(3, "10:00", "School trip"))
    f.cancel(f.vik, 9)
    wait(1m)
    expect since.outgoing_calls("MAIL").is_empty()

    f.publish()
    wait(1m)
    expect since.outgoing_calls("MAIL").size == 1
    expect mails_to("ragna", since)[0].lines()[..2] == [
      "Moved: Wed 3 Mar, 10:00–11:00 (was Tue 2 Mar, 10:00–11:00). School trip",
      "Canceled: Tue 9 Mar, 10:00–11:00.",
    ]

    // The next mail doesn't repeat those.
    f.cancel(f.vik, 16, "Gale")
    f.publish()
    wait(1m)
    expect mails_to("ragna", since)[1].lines()[..2]
      == ["Canceled: Tue 16 Mar, 10:00–11:00. Gale", ""]
  })
}

test "a mail that's held up outlasts a restart, and never gives a time that's out of date"
    with scenarios {
  play(() => {
    f = fjord()
    _ = f.add_tuesdays()
    f.publish()
    (ragna, nils, (left, left_id)) = (joined("ragna"), joined("nils"), invited("left"))
    for resident in [copy ragna, copy nils, left] {
      resident.send(Server.homes.choose(f.vik, true))
    }

    set_peer("smtp", :down)
    f.move(f.vik, 2, on(3, "10:00"))
    f.publish()
    f.move(f.vik, 3, on(4, "10:00"))
    f.publish()
    nils.send(Server.homes.forget())
    signed_in("admin").send(Server.people.set_disabled(left_id, true))
    kill()
    start([])
    since = checkpoint()
    set_peer("smtp", :ok)
    wait(20m)

    mails = mails_to("ragna", since)
    expect mails.size == 2 and since.outgoing_calls("MAIL").size == 2
    expect mails.all(
      body => body.starts_with(
        "Moved: Thu 4 Mar, 10:00–11:00 (was Tue 2 Mar, 10:00–11:00, then Wed 3 Mar"
      )
    )
  })
}

test "a mail outlasts any trouble at the relay, for as long as its call is still to come"
    with scenarios {
  set_time_limit(2m)
  trouble = each(PeerResponse.status(550), PeerResponse.down)
  play(() => {
    f = fjord()
    _ = f.add_tuesdays()
    f.publish()
    joined("ragna").send(Server.homes.choose(f.vik, true))
    joined("nils").send(Server.homes.choose(f.nes, true))
    set_peer("smtp", trouble)
    f.cancel(f.vik, 23)
    f.cancel(f.nes, 2)
    f.publish()
    f.cancel(f.vik, 30)
    f.liv.send(Server.handover.ask_to_publish(""))
    for _ in 0..4 {
      wait(20m)
      move_clock(48h)
    }

    wait(20m)
    since = checkpoint()
    set_peer("smtp", :ok)
    wait(1h)
    expect mails_to("ragna", since).map(body => Text(body.lines()[0]))
      == ["Canceled: Tue 23 Mar, 10:00–11:00."]
    expect mails_to("sverre", since).size == 1 and mails_to("nils", since).is_empty()
  })
}
