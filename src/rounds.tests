import server/scenarios
import ./fjord { fjord, march, weekly }
import ./main { play }

test "a round's stops are saved in the order of their times" with scenarios {
  play(() => {
    f = fjord()
    id = f.liv.send(Server.rounds.add(weekly(:tuesday, [(f.nes, "12:00"), (f.vik, "10:00")])))
    expect f.sverre.send(Server.rounds.one(id)).stops.map(stop => copy stop.village_id)
      == [f.vik, f.nes]
  })
}

test "a round needs stops, real villages and at least one date" with scenarios {
  play(() => {
    f = fjord()
    expect f.liv.send(Server.rounds.add(weekly(:tuesday, []))) fails e
      and e.message == "Add at least one stop."
    expect f.liv.send(Server.rounds.add(weekly(:tuesday, [("atlantis", "10:00")]))) fails e
      and e.message == "That village has been removed."
    too_short = Round { ..weekly(:tuesday, [(f.vik, "10:00")]), ends_on: march(1) }
    expect f.liv.send(Server.rounds.add(too_short)) fails e
      and e.message == "It would end before its first Tuesday."
  })
}

test "an edit or a deletion from an old screen doesn't undo a newer edit" with scenarios {
  play(() => {
    f = fjord()
    round = weekly(:tuesday, [(f.vik, "10:00")])
    id = f.liv.send(Server.rounds.add(round))
    _ = f.liv.send(Server.rounds.update(id, Edit.of(round, Round { ..round, weekday: :friday })))
    renaming = Edit.of(round, Round { ..round, name: "Islands" })
    expect f.liv.send(Server.rounds.update(id, renaming)) fails e and e.message.contains("changed")
    expect f.liv.send(Server.rounds.remove(Seen.of(ListedRound { id, round }))) fails e
      and e.message.contains("changed")
    expect f.liv.send(Server.rounds.one(id)).weekday is :friday
  })
}

test "a village isn't removed while a round calls there" with scenarios {
  play(() => {
    f = fjord()
    _ = f.liv.send(Server.rounds.add(weekly(:tuesday, [(f.vik, "10:00")])))
    vik = copy f.liv.send(Server.villages.list())[0]
    expect f.liv.send(Server.villages.remove(Seen.of(vik))) fails e
      and e.message == "Take Vik off the round Inner fjord first."
  })
}
