import calls { Edit }
import test_tabs { css }
import server/scenarios { becomes_true }
import ../share/exception { Reason }
import ../share/round { RoundChange, Trip }
import ../share/village { Village }
import ./fjord { fjord, march, on, pause_from, published_fjord, weekly }
import ./main { play }
import ./villages

test "the skipper reads what each village will be told, and publishes" with scenarios, test_tabs {
  play(() => {
    f = fjord()
    _ = f.add_tuesdays()
    f.publish()
    f.move(f.vik, 2, on(3, "14:00", "School trip"))
    f.close_from(22, 31, "Easter")

    tab = f.sverre.open_tab("/publish")
    expect tab.texts(css(".stats dd")) == ["48", "1", "0", "4"]
    expect tab.texts(css(".news h3")) == ["Vik", "Nes"]
      and tab.is_visible("Nothing changes for Dal.")
    expect tab.texts(css(".notices .badge"))
      == ["Moved", "Canceled", "Canceled", "Canceled", "Canceled"]
    expect tab.texts(css(".notices strong")) == ["Wed 3 Mar, 14:00–15:00"]
    expect tab.texts(css(".notices del"))[..2]
      == ["Tue 2 Mar, 10:00–11:00", "Tue 23 Mar, 10:00–11:00"]
    expect tab.texts(css(".notices small"))[..2] == ["School trip", "Easter"]
    expect not f.liv.open_tab("/publish").is_visible("Publish the timetable")

    tab.click("Publish the timetable")
    expect tab.is_visible("Notices go to 2 villages.")
    tab.click("Publish")
    expect tab.is_visible("Everything in the draft is already published.")
    expect tab.is_disabled("Publish the timetable")
    expect tab.texts(css(".history small")) == ["Notices to Vik and Nes", "No notices"]
  })
}

test "edits that bring no notice are shown to the skipper too" with scenarios, test_tabs {
  play(() => {
    f = fjord()
    id = f.add_tuesdays()
    f.publish()
    f.time(f.vik, f.nes, 30, 20)
    renaming = Edit.of(Village { name: "Nes" }, Village { name: "Neset", quay: "Shop" })
    _ = f.liv.send(Server.villages.update(f.nes, renaming))

    // The same calls, from a new round.
    f.remove_round(f.round_id())
    expect f.add_tuesdays() != id
    f.move(f.vik, 9, on(9, "14:00"))
    f.move(f.vik, 9, on(9, "10:00", "Book sale"))

    tab = f.sverre.open_tab("/publish")
    expect tab.is_visible("The boat can reach every call. No village gets a notice.")
    expect tab.texts(css(".other-edits li")) == [
      "Nes is renamed Neset.",
      "The quay at Neset changes from “” to “Shop”.",
      "Vik to Neset takes 20 min, and not 30 min.",
      "Vik on Tue 9 Mar has the note “Book sale”.",
    ]
  })
}

test "a long list of changes begins short" with scenarios, test_tabs {
  play(() => {
    f = fjord()
    _ = f.add_tuesdays()
    f.publish()

    // Each has its own reason, so none are joined.
    for week in 0..26 { f.cancel(f.nes, 2 + 7 * week, Reason("Reason {week}")) }
    tab = f.sverre.open_tab("/publish")
    expect tab.count(css(".notices li")) == 4
    tab.click("Show 22 more")
    expect tab.count(css(".notices li")) == 26
  })
}

test "an edit that arrives while the skipper is confirming isn't published"
    with scenarios, test_tabs {
  play(() => {
    f = fjord()
    _ = f.add_tuesdays()
    tab = f.sverre.open_tab("/publish")
    tab.click("Publish the timetable")
    f.cancel(f.vik, 2)
    expect becomes_true(10s, () => tab.texts(css(".stats dd"))[0] == "51")
    tab.click("Publish")
    expect tab.has_text(css("body"), "has changed since")
    expect tab.is_visible("Residents can't see a timetable yet.")
  })
}

test "corrections are joined only if three or more are alike, and name just their own dates"
    with scenarios {
  play(() => {
    f = published_fjord()
    cancellations = [(f.vik, 2), (f.vik, 9), (f.vik, 16), (f.vik, 23), (f.nes, 9), (f.nes, 16)]
    for (village_id, day) in cancellations { f.cancel(village_id, day, "Gale") }
    f.publish()
    for verdict in f.verdicts() { f.withdraw(verdict) }

    for (village_id, day) in cancellations {
      f.cancel(village_id, day, if village_id == f.vik and day == 16 { "" } else { "No crew" })
    }

    expect f.review().corrected.map(line => copy line.text) == [
      "Vik's canceled visits on Tuesdays 10:00–11:00, on 2, 9 and 23 March, get the reason “No crew”.",
      "Vik's canceled visit on Tue 16 Mar, 10:00–11:00 no longer has a reason.",
      "Nes's canceled visit on Tue 9 Mar, 12:00–13:00 gets the reason “No crew”.",
      "Nes's canceled visit on Tue 16 Mar, 12:00–13:00 gets the reason “No crew”.",
    ]
  })
}

test "a correction to a call that's on isn't joined with those to canceled ones" with scenarios {
  play(() => {
    f = fjord()
    _ = f.add_tuesdays()
    f.add_change(pause_from(8))
    f.add_change(f.from(29, :tuesday))
    f.publish()

    // A fortnightly rhythm adds the 9th and the 23rd, and takes every other later Tuesday away.
    f.withdraw_change(29)
    trip = Trip {
      ..weekly(:tuesday, [(f.vik, "10:00"), (f.nes, "12:00")]).trip(),
      rhythm: :fortnightly,
    }

    f.update_change(8, RoundChange { week: march(8), trip, reason: "School" })
    f.publish()
    f.update_change(8, RoundChange { week: march(8), trip, reason: "Ferry" })
    expect f.review().corrected[..3].map(line => copy line.text) == [
      "Vik's visit on Tue 9 Mar, 10:00–11:00 gets the reason “Ferry”.",
      "Vik's visit on Tue 23 Mar, 10:00–11:00 gets the reason “Ferry”.",
      "Vik's canceled visits on Tuesdays 10:00–11:00, every other week from 30 March to 17 August, get the reason “Ferry”.",
    ]
  })
}
