// Changing a round from a chosen week.
import calls { Edit, Seen }
import tasks
import server/scenarios
import ../share/round { RoundChange, Trip }
import ./account { signed_in }
import ./fjord {
  changes_at, coming_at, day_in, fjord, march, pause_from, published_fjord, skip_to, weekly,
}
import ./main { play }
import ./rounds
import ./villages

test "a change reaches residents when it's published, and leaves the earlier weeks" with scenarios {
  play(() => {
    f = published_fjord()
    before = coming_at(f.vik)
    f.add_change(f.from(day_in(4, 7), :thursday))
    expect coming_at(f.vik) == before
    expect f.listed(f.round_id()).changes == [f.from(day_in(4, 5), :thursday)]
    expect (f.proposal().moved, f.proposal().added, f.proposal().canceled) == (42, 0, 0)
    f.publish()
    expect coming_at(f.vik)[..6] == before[..5] + ["Thu 8 Apr, 10:00–11:00"]
  })
}

test "a change from this week doesn't make this week's visits again" with scenarios {
  play(() => {
    f = published_fjord()
    skip_to(3, "10:00")
    f.add_change(f.from(1, :thursday))
    f.publish()
    expect coming_at(f.vik)[0] == "Thu 11 Mar, 10:00–11:00"
    expect coming_at(f.nes)[0] == "Thu 11 Mar, 12:00–13:00"
  })
}

test "a change is refused from the skipper, for a past week or a taken one, or with bad stops"
    with scenarios {
  play(() => {
    f = published_fjord()
    (id, change) = (f.round_id(), f.from(8, :thursday))
    f.add_change(change)
    f.add_change(pause_from(15))
    expect f.sverre.send(Server.rounds.add_change(id, pause_from(22))) fails e
      and e.kind is :forbidden
    editing = Server.rounds.update_change(id, march(8), Edit.of(change, pause_from(8)))
    expect f.sverre.send(editing) fails e and e.kind is :forbidden
    expect f.sverre.send(Server.rounds.withdraw_change(id, Seen.of(change))) fails e
      and e.kind is :forbidden

    for (bad, message) in [
      (pause_from(day_in(2, 22)), "That week has passed."),
      (pause_from(day_in(2, 28)), "That week has passed."),
      (pause_from(21), "It already has a change from the week of 15 March. Edit that one."),
      (RoundChange { week: march(22), trip: Trip { stops: [] } }, "Add at least one stop."),
      (
        RoundChange { week: march(22), trip: weekly(:friday, [("atlantis", "10:00")]).trip() },
        "That village has been removed.",
      ),
    ] {
      expect f.add_change(bad) fails e and e.message == message
      expect f.update_change(8, bad) fails e and e.message == message
    }

    expect f.listed(id).changes == [change, pause_from(15)]
  })
}

test "a change that the boat couldn't sail is saved, but flagged from its own week" with scenarios {
  play(() => {
    f = published_fjord()
    trip = weekly(:tuesday, [(f.nes, "11:15"), (f.vik, "10:00")]).trip()
    f.add_change(RoundChange { week: march(day_in(4, 5)), trip })
    legs = f.problems().legs
    expect legs.map(it => (it.first.to.slot.date(), it.count)) == [(march(day_in(4, 6)), 21)]
    expect f.publish() fails e and e.message.contains("has problems")
  })
}

test "a change can be edited or withdrawn until its first week ends, and the others stay"
    with scenarios {
  play(() => {
    f = published_fjord()
    for day in [1, 8, 15] { f.add_change(f.from(day, :friday)) }
    skip_to(7, "23:59")
    f.update_change(1, f.from(1, :sunday))
    f.update_change(8, pause_from(22))
    skip_to(8, "00:00")
    ended = "Its first week has ended. Make a new change from this week."
    expect f.update_change(1, f.from(8, :monday)) fails e and e.message == ended
    expect f.withdraw_change(1) fails e and e.message == ended
    f.withdraw_change(15)
    expect f.listed(f.round_id()).changes == [f.from(1, :sunday), pause_from(22)]
  })
}

test "a change that's withdrawn before it's published brings no notice" with scenarios {
  play(() => {
    f = published_fjord()
    f.add_change(f.from(day_in(4, 5), :thursday, "New school hours"))
    f.withdraw_change(day_in(4, 5))
    f.publish()
    expect changes_at(f.vik).is_empty() and changes_at(f.nes).is_empty()
  })
}

test "an old screen doesn't undo a newer change" with scenarios {
  play(() => {
    f = published_fjord()
    (id, first) = (f.round_id(), f.from(8, :thursday))
    unchanged = f.listed(id)
    f.add_change(first)
    f.update_change(8, f.from(8, :friday))
    editing = Server.rounds.update_change(id, march(8), Edit.of(first, pause_from(8)))
    expect f.liv.send(editing) fails e and e.message.contains("changed")
    expect f.liv.send(Server.rounds.withdraw_change(id, Seen.of(first))) fails e
      and e.message.contains("changed")
    expect f.liv.send(Server.rounds.remove(Seen.of(unchanged))) fails e
      and e.message.contains("changed")
    expect f.listed(id).changes == [f.from(8, :friday)]
  })
}

test "when two librarians change one week at once, one is saved and the other is told"
    with scenarios {
  play(() => {
    f = published_fjord()
    (id, admin) = (f.round_id(), signed_in("admin"))
    simulate(only: [], () => {
      replies = tasks.map_index(2, i => {
        if i == 0 {
          f.liv.post_call(Server.rounds.add_change(id, f.from(8, :friday)))
        } else {
          admin.post_call(Server.rounds.add_change(id, pause_from(10)))
        }
      })

      expect replies.count(reply => reply.contains("already has a change")) == 1
    })

    expect f.listed(id).changes.size == 1
  })
}

test "a village isn't removed while a change needs it, and withdrawing one doesn't bring it back"
    with scenarios {
  play(() => {
    f = fjord()
    id = f.add_tuesdays()
    removing = Server.villages.remove(Seen.of(f.liv.send(Server.villages.list())[0]))
    f.add_change(RoundChange { week: march(1), trip: weekly(:friday, [(f.nes, "10:00")]).trip() })
    f.add_change(f.from(day_in(12, 6), :tuesday))
    expect f.liv.send(removing) fails e and e.message == "Take Vik off the round Inner fjord first."
    f.withdraw_change(day_in(12, 6))
    f.liv.send(removing)
    f.withdraw_change(1)
    expect f.liv.send(Server.rounds.one(id)).stops.map(stop => copy stop.village_id) == [f.nes]
  })
}
