import test_tabs { css }
import server/scenarios
import ../share/round { Weekday }
import ./fjord { fjord, march, pause_from, skip_to, weekly }
import ./main { play }

test "a round's stops are saved in the order of their times" with scenarios {
  play(() => {
    f = fjord()
    id = f.add_round(weekly(:tuesday, [(f.nes, "12:00"), (f.vik, "10:00")]))
    expect f.sverre.send(Server.rounds.one(id)).stops.map(stop => copy stop.village_id)
      == [f.vik, f.nes]
  })
}

test "a round needs stops, real villages and at least one date" with scenarios {
  play(() => {
    f = fjord()
    expect f.add_round(weekly(:tuesday, [])) fails e and e.message == "Add at least one stop."
    expect f.add_round(weekly(:tuesday, [("atlantis", "10:00")])) fails e
      and e.message == "That village has been removed."
    too_short = Round { ..weekly(:tuesday, [(f.vik, "10:00")]), ends_on: march(1) }
    expect f.add_round(too_short) fails e and e.message == "It would end before its first Tuesday."
  })
}

test "an edit or a deletion from an old screen doesn't undo a newer edit" with scenarios {
  play(() => {
    f = fjord()
    round = weekly(:tuesday, [(f.vik, "10:00")])
    id = f.add_round(round)
    _ = f.liv.send(Server.rounds.update(id, Edit.of(round, Round { ..round, weekday: :friday })))
    renaming = Edit.of(round, Round { ..round, name: "Islands" })
    expect f.liv.send(Server.rounds.update(id, renaming)) fails e and e.message.contains("changed")
    expect f.liv.send(Server.rounds.remove(Seen.of(ListedRound { id, round }))) fails e
      and e.message.contains("changed")
    expect f.liv.send(Server.rounds.one(id)).weekday is :friday
  })
}

test "a village isn't removed while a round calls there" with scenarios {
  play(() => {
    f = fjord()
    _ = f.add_round(weekly(:tuesday, [(f.vik, "10:00")]))
    vik = copy f.liv.send(Server.villages.list())[0]
    expect f.liv.send(Server.villages.remove(Seen.of(vik))) fails e
      and e.message == "Take Vik off the round Inner fjord first."
  })
}

test "a village can be removed as soon as it's taken off its round" with scenarios {
  play(() => {
    f = fjord()
    id = f.add_tuesdays()
    f.edit_round(id, weekly(:tuesday, [(f.nes, "12:00")]))
    f.liv.send(Server.villages.remove(Seen.of(f.liv.send(Server.villages.list())[0])))
    expect not f.listed(id).ever_calls_at(f.vik) and f.listed(id).ever_calls_at(f.nes)
  })
}

// ## Through the page

test "the librarian drafts a round, and is told about each leg as they type"
    with scenarios, test_tabs {
  play(() => {
    tab = fjord().liv.open_tab("/rounds")
    tab.click("New round")
    tab.type("Name", "Islands")
    tab.type("How often", "Every other week")
    tab.type("Day", "Thursday")
    tab.type("Village 1", "Vik")
    tab.type("Arrival 1", "10:10")
    tab.click("Add a stop")
    tab.type("Village 2", "Nes")

    // It leaves Vik at 10:55, and can be in Nes at 11:25.
    expect tab.value("Arrival 2") == "11:30"
    expect tab.texts(css(".leg-hint")) == ["In time, with 5 min to spare"]
    tab.type("Stay 1", "60")
    expect tab.texts(css(".leg-hint")) == ["The boat can't be there before 11:40"]
    tab.type("Village 2", "Dal")
    expect tab.texts(css(".leg-hint")) == ["This leg has no sailing time yet"]

    tab.click("Save to the draft")
    expect tab.is_visible("Every other week on Thursday")
    expect tab.texts(css(".route li > *")) == ["10:10", "Vik", "1 h", "11:30", "Dal", "45 min"]
    expect tab.texts(css(".next-dates")) == ["Usual dates: 4 Mar, 18 Mar, 1 Apr."]
  })
}

test "the librarian edits a round, can't call anywhere twice, and deletes it"
    with scenarios, test_tabs {
  play(() => {
    f = fjord()
    _ = f.add_round(weekly(:tuesday, [(f.vik, "10:00"), (f.nes, "12:00")]))
    expect not f.sverre.open_tab("/rounds").is_visible("Edit Inner fjord")

    tab = f.liv.open_tab("/rounds")
    tab.click("Edit Inner fjord")
    tab.type("Village 2", "Vik")
    tab.click("Save to the draft")
    expect tab.has_text(css("form"), "A round calls at each village once.")
    tab.click("Remove stop 1")
    tab.type("Until (optional)", "2027-03-09")
    tab.click("Save to the draft")
    expect tab.texts(css(".route li > *")) == ["12:00", "Vik", "1 h"]
    expect tab.texts(css(".next-dates")) == ["Usual dates: 2 Mar, 9 Mar. Ends 9 March 2027."]

    tab.click("Delete Inner fjord")
    tab.click("Delete")
    expect tab.is_visible("There are no rounds yet.")
  })
}

test "the rounds are listed from Monday to Sunday" with scenarios, test_tabs {
  play(() => {
    f = fjord()
    for weekday in [Weekday.friday, Weekday.monday, Weekday.sunday] {
      _ = f.add_round(weekly(weekday, [(f.vik, "10:00")]))
    }

    expect f.sverre.open_tab("/rounds").texts(css(".round hgroup p"))
      == ["Every week on Monday", "Every week on Friday", "Every week on Sunday"]
  })
}

// ## Changes from a chosen week

const april_5 = "Inner fjord's change from 5 April 2027"

test "the librarian changes a round from a chosen week, and the crew see that listed with it"
    with scenarios, test_tabs {
  play(() => {
    f = fjord()
    _ = f.add_tuesdays()
    tab = f.liv.open_tab("/rounds")
    tab.click("Change Inner fjord from a week")
    tab.type("From the week of", "2027-02-22")
    tab.type("Day", "Thursday")
    tab.type("Reason", "New school hours")
    tab.click("Save to the draft")
    expect tab.has_text(css("form"), "That week has passed.")
    tab.type("From the week of", "2027-04-07")
    expect tab.is_visible("It holds from Monday 5 April 2027.")
    expect tab.texts(css(".next-dates")) == ["Usual dates: 8 Apr, 15 Apr, 22 Apr."]
    tab.click("Save to the draft")

    skippers = f.sverre.open_tab("/rounds")
    expect skippers.is_visible("Every week on Tuesday") and skippers.count(css(".round a")) == 0
    expect skippers.texts(css(".changes li > div > *")) == [
      "From the week of 5 April 2027",
      "Every week on Thursday",
      "Vik 10:00 (1 h), Nes 12:00 (1 h)",
      "New school hours",
    ]

    tab.click("Edit {april_5}")
    tab.type("From the week of", "2027-03-08")
    tab.type("Arrival 1", "09:45")
    tab.click("Save to the draft")
    expect tab.texts(css(".next-dates")) == ["Usual dates: 2 Mar, 11 Mar, 18 Mar."]
    expect tab.is_visible("Vik 09:45 (1 h), Nes 12:00 (1 h)")
    tab.click("Withdraw Inner fjord's change from 8 March 2027")
    tab.click("Withdraw it")
    expect tab.count(css(".changes")) == 0
  })
}

test "a round takes a break, and then sails as it did before that" with scenarios, test_tabs {
  play(() => {
    f = fjord()
    id = f.add_tuesdays()
    f.add_change(f.from(8, :thursday))
    tab = f.liv.open_tab("/rounds")
    tab.click("Change Inner fjord from a week")
    tab.type("From the week of", "2027-03-15")
    tab.click("The round sails")
    expect not tab.is_visible("Add a stop")
    tab.click("Save to the draft")
    tab.click("Change Inner fjord from a week")
    tab.type("From the week of", "2027-04-05")
    tab.click("Save to the draft")
    expect f.listed(id).changes == [f.from(8, :thursday), pause_from(15), f.from(36, :thursday)]

    // A break stays one when its reason is edited, and can be turned back into sailing.
    for sails in [false, true] {
      tab.click("Edit Inner fjord's change from 15 March 2027")
      expect tab.is_visible(
        "It holds from Monday 15 March 2027, until the change from 5 April 2027."
      )
      tab.type("Reason", "Yard")
      if sails { tab.click("The round sails") }
      tab.click("Save to the draft")
      expect f.listed(id).changes[1]
        == if sails { f.from(15, :thursday, "Yard") } else { pause_from(15, "Yard") }
    }
  })
}

test "a change whose first week has ended is listed, with no way to edit it"
    with scenarios, test_tabs {
  play(() => {
    f = fjord()
    _ = f.add_tuesdays()
    f.add_change(pause_from(1))
    f.add_change(f.from(36, :thursday))
    skip_to(8, "10:00")
    tab = f.liv.open_tab("/rounds")
    expect tab.is_visible("Doesn't sail at present") and tab.count(css(".changes li")) == 2
    expect tab.texts(css(".next-dates")) == ["Usual dates: 8 Apr, 15 Apr, 22 Apr."]
    expect tab.count(css(".changes a")) == 1 and tab.is_visible("Withdraw {april_5}")
  })
}
