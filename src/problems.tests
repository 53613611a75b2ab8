import test_tabs { css }
import server/scenarios { anonymous, becomes_true, wait }
import ./fjord { fjord, on, weekly }
import ./main { play }
import ./timetable

test "a round's fault is listed once, and a missing time can be entered on the spot"
    with scenarios, test_tabs {
  play(() => {
    f = fjord()
    _ = f.add_round(weekly(:tuesday, [(f.vik, "10:00"), (f.dal, "12:00")]))
    tab = f.liv.open_tab("/plan")

    // It sails there on 26 Tuesdays, and back before 25 of them.
    expect tab.texts(css(".problems li div > *")) == [
      "There's no sailing time between Vik and Dal",
      "Tue 2 Mar, 12:00–13:00, and 50 later calls",
    ]

    tab.click("Enter the time from Vik to Dal")
    tab.type("Minutes", "75")
    tab.click("Save")
    expect tab.texts(css(".problems li div > *")) == [
      "The boat would reach Dal 15 min late from Vik",
      "Tue 2 Mar, 12:00–13:00, and 25 later calls",
    ]

    f.time(f.vik, f.dal, 75, 60)
    expect becomes_true(10s, () => tab.count(css(".problems")) == 0)
  })
}

test "exceptions that lose their visits wait for the librarian to settle them"
    with scenarios, test_tabs {
  play(() => {
    f = fjord()
    id = f.add_tuesdays()
    f.cancel(f.nes, 9)
    f.move(f.vik, 9, on(12, "15:00"))
    f.remove_round(id)
    _ = f.add_round(weekly(:wednesday, [(f.vik, "10:00"), (f.nes, "12:00")]))
    listed: List<Text> = [
      "Cancel Nes on Tue 9 Mar",
      "Move Vik from Tue 9 Mar to Fri 12 Mar, 15:00–16:00",
    ]
    skippers = f.sverre.open_tab("/plan")
    expect skippers.texts(css(".problems strong")) == listed
      and skippers.count(css(".problems button")) == 0

    tab = f.liv.open_tab("/plan?week=2027-03-08")
    expect tab.is_visible("2 things to settle")
    tab.click("Keep as an extra visit")
    tab.click("Withdraw: Cancel Nes on Tue 9 Mar")
    expect tab.count(css(".problems")) == 0
    expect tab.texts(css(".call strong")) == ["Vik", "Nes", "Vik"]
  })
}

test "a cancellation that nobody published in time is flagged, and publishing goes on"
    with scenarios, test_tabs {
  play(() => {
    f = fjord()
    _ = f.add_tuesdays()
    f.publish()
    f.cancel(f.vik, 2)
    f.cancel(f.vik, 9)
    wait(25h)
    expect f.proposal().canceled == 1
    f.publish()
    tab = f.liv.open_tab("/plan")
    expect tab.texts(css(".problems strong")) == ["Cancel Vik on Tue 2 Mar"]
    expect tab.has_text(css(".problems"), "It wasn't published in time")
    expect tab.texts(css(".call.begun strong")) == ["Vik"]
  })
}

test "a cancellation that nobody published is flagged, though its round has replaced another"
    with scenarios {
  play(() => {
    f = fjord()
    _ = f.add_tuesdays()
    f.publish()
    f.remove_round(f.round_id())
    _ = f.add_tuesdays()
    f.cancel(f.vik, 2)
    wait(48h)
    expect f.flags() == [:too_late]
  })
}

test "a closure that's published late is only blamed for the days that it missed"
    with scenarios, test_tabs {
  (days_late, calls_made) = each((0, 0), (2, 1), (10, 2))
  play(() => {
    f = fjord()
    _ = f.add_tuesdays()
    f.publish()
    f.close_from(2, 10, "Repairs")
    wait(24h * days_late)
    f.publish()
    wait(24h * (10 - days_late))
    expect anonymous().send(Server.timetable.village(f.vik)).recent.size == calls_made
    expect f.liv.open_tab("/plan").texts(css(".problems small"))
      == if calls_made == 0 {
        []
      } else {
        [
          "It wasn't published in time to stop every call on those days. This doesn't hold up publishing.",
        ]
      }
  })
}

test "a visit that was put off, and then missed a newer time, can still be given one"
    with scenarios, test_tabs {
  play(() => {
    f = fjord()
    _ = f.add_tuesdays()
    f.move(f.vik, 2, on(12, "10:00"))
    f.publish()
    wait(48h)
    f.move(f.vik, 12, on(3, "15:00"))
    wait(6h)

    // Vik still expects the boat on the 12th, and Tuesday the 2nd has passed.
    expect f.withdraw(f.verdicts()[0]) fails e
      and e.message == "Its usual time has passed. Move it again, or cancel it."

    tab = f.liv.open_tab("/plan")
    expect tab.count(css(".problems li")) == 1 and tab.count(css(".problems button")) == 0
    tab.click("Show the week")
    tab.click("Change Vik, Fri 12 Mar, 10:00–11:00")
    if each(true, false) {
      tab.click("Move visit")
      expect f.proposal().canceled == 0
    } else {
      tab.click("Cancel it")
      tab.click("Cancel visit")
      expect f.proposal().canceled == 1
    }

    f.publish()
  })
}

test "calls that are late by different amounts are listed apart, as is an overlap"
    with scenarios, test_tabs {
  play(() => {
    f = fjord()
    _ = f.add_tuesdays()
    f.move(f.nes, 2, on(2, "11:20"))
    f.move(f.nes, 9, on(9, "11:05"))
    f.move(f.nes, 16, on(23, "12:30"))
    expect f.liv.open_tab("/publish").texts(css(".problems strong")) == [
      "The boat would reach Nes 10 min late from Vik",
      "The boat would reach Nes 25 min late from Vik",
      "Two calls at Nes overlap",
    ]
  })
}
