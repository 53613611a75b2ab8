import test_tabs { BrowserTab, css }
import server/scenarios { wait }
import ./fjord { fjord, on, published_fjord, weekly }
import ./main { play }

// What the plan shows for a day of the week, from 1 for Monday.
pub fn day(tab: BrowserTab, weekday: Int) -> Text {
  rows = tab.texts(css(".day .voyage"))
  expect rows.size == 7
  rows[weekday - 1].words().list().map(word => word.utf8_lossy()).join(" ")
}

test "the plan shows each call, its leg, and what has become of the rest"
    with scenarios, test_tabs {
  play(() => {
    f = fjord()
    stops: List<(Text, Text)> = [(f.vik, "10:00"), (f.nes, "11:40"), (f.dal, "13:15")]
    _ = f.add_round(weekly(:tuesday, stops))
    tab = f.sverre.open_tab("/plan")
    expect tab.is_visible("Week 9") and tab.is_visible("1 Mar to 7 Mar 2027")
    expect day(tab, 1) == "No calls"
    expect tab.texts(css(".leg > *")) == ["30 min", "10 min spare", "45 min", "10 min short"]
    expect tab.texts(css(".call.late strong")) == ["Dal"]
      and tab.count(css(".weeks .flagged")) == 26

    f.cancel(f.dal, 9)
    f.move(f.vik, 9, on(11, "08:00"))
    f.close_from(12, 13, "Engine service")
    tab.click("Week after")
    expect tab.texts(css(".call strong")) == ["Nes", "Vik", "Dal", "Vik"]
    expect tab.texts(css(".call time"))
      == ["11:40–12:40", "10:00–11:00", "13:15–14:15", "08:00–09:00"]
    expect tab.texts(css(".call small"))
      == ["Moved to Thu 11 Mar", "Canceled", "Moved from Tue 9 Mar"]
    expect day(tab, 6) == "Out of service: Engine service" and day(tab, 7) == "No calls"
    expect tab.texts(css(".weeks .changed")) == ["10"] and tab.count(css(".weeks .flagged")) == 25
  })
}

test "a past week shows what was published, whatever the round has become"
    with scenarios, test_tabs {
  play(() => {
    f = fjord()
    id = f.add_tuesdays()
    f.publish()
    wait(24h * 7)
    f.edit_round(id, weekly(:tuesday, [(f.vik, "09:00"), (f.nes, "12:00")]))
    tab = f.liv.open_tab("/plan")
    expect tab.texts(css(".call time")) == ["09:00–10:00", "12:00–13:00"]
    expect tab.texts(css(".call.unpublished strong")) == ["Vik"]
    tab.click("Week before")
    expect tab.texts(css(".call.begun time")) == ["10:00–11:00", "12:00–13:00"]
  })
}

test "a week beyond the timetable's end gives its last week" with scenarios {
  play(() => {
    far = Date { year: 9999, month: 12, day: 31 }
    expect "{fjord().liv.send(Server.plan.week(far)).monday}" == "2027-08-23"
  })
}

test "the librarian moves a visit, sees whether it fits, and puts it back"
    with scenarios, test_tabs {
  play(() => {
    f = fjord()
    _ = f.add_tuesdays()
    tab = f.liv.open_tab("/plan")
    tab.click("Change Nes, Tue 2 Mar, 12:00–13:00")
    tab.type("Arrives", "11:10")
    expect tab.texts(css(".fit p")) == ["From Vik: 20 min short", "On to Vik: plenty of time"]
    tab.type("Arrives", "08:15")
    expect tab.texts(css(".fit p")) == ["On to Vik: 15 min to spare"]
    tab.type("Date", "2027-03-01")
    tab.click("Move visit")
    expect tab.is_visible("That time has passed.")
    tab.type("Date", "2027-03-02")
    tab.click("Move visit")
    expect tab.texts(css(".call time")) == ["08:15–09:15", "10:00–11:00"]
    expect tab.texts(css(".call small")) == ["Changed time"]

    tab.click("Change Nes, Tue 2 Mar, 08:15–09:15")
    tab.click("Put it back as usual")
    expect tab.texts(css(".call time")) == ["10:00–11:00", "12:00–13:00"]
  })
}

test "the librarian cancels a visit, adds one, and closes some days" with scenarios, test_tabs {
  play(() => {
    f = fjord()
    _ = f.add_tuesdays()
    tab = f.liv.open_tab("/plan?week=2027-03-10")
    tab.click("Change Vik, Tue 9 Mar, 10:00–11:00")
    tab.click("Cancel it")
    tab.click("Cancel visit")
    expect tab.texts(css(".call.gone strong")) == ["Vik"]

    tab.click("Extra visit")
    tab.type("Village", "Dal")
    tab.type("Arrives", "15:00")
    expect tab.texts(css(".fit p")) == ["From Nes: plenty of time", "On to Nes: plenty of time"]
    tab.click("Add visit")
    expect tab.texts(css(".call small")) == ["Extra visit", "Canceled"]

    tab.click("Holiday or repair")
    tab.type("First day", "2027-03-09")
    tab.type("Last day", "2027-03-10")
    tab.type("Reason", "New propeller")
    tab.click("Take out of service")
    expect tab.texts(css(".call.gone strong")) == ["Vik", "Nes"]
    expect tab.count(css(".day.closed")) == 2
  })
}

test "the skipper can't open a visit, and nobody can open one that has begun"
    with scenarios, test_tabs {
  play(() => {
    f = fjord()
    _ = f.add_tuesdays()
    f.publish()
    wait(24h + 5m)
    skippers = f.sverre.open_tab("/plan")
    expect skippers.count(css("button.call:enabled")) == 0
      and not skippers.is_visible("Extra visit")
    expect f.liv.open_tab("/plan").texts(css("button.call:enabled strong")) == ["Nes"]
  })
}

test "the librarian moves a day, and puts it back from any of its calls" with scenarios, test_tabs {
  play(() => {
    f = published_fjord()
    f.close(12)
    expect f.sverre.open_tab("/plan?week=2027-03-09").count(css(".move-day")) == 0
    tab = f.liv.open_tab("/plan?week=2027-03-09")
    expect tab.count(css(".move-day")) == 1
    tab.click("Move the day, Tue 9 Mar")
    expect tab.texts(css(".day-calls li")) == ["Vik, 10:00–11:00", "Nes, 12:00–13:00"]
    tab.click(css("dialog .primary"))
    expect tab.is_visible("That's when it is already. Choose another date or time.")
    tab.type("Date", "2027-03-11")
    tab.type("First call arrives", "22:30")
    tab.type("Reason", "Gale")
    tab.click(css("dialog .primary"))
    expect tab.is_visible("Nes can't move to Fri 12 Mar. The boat is out of service that day.")
    tab.type("First call arrives", "10:00")
    tab.click(css("dialog .primary"))
    expect tab.count(css("dialog")) == 0 and f.standing(f.nes, 11).call.note == "Gale"
    expect tab.texts(css(".call small")) == [
      "Moved to Thu 11 Mar",
      "Moved to Thu 11 Mar",
      "Moved from Tue 9 Mar",
      "Moved from Tue 9 Mar",
    ]
    expect f.sverre.open_tab("/publish").texts(css(".stats dd"))[1..] == ["2", "0", "0"]

    // Moving it again begins with the reason that it has.
    tab.click("Move the day, Thu 11 Mar")
    expect (tab.value("Date"), tab.value("Reason")) == ("2027-03-11", "Gale")
    tab.type("First call arrives", "11:30")
    tab.click(css("dialog .primary"))
    expect tab.count(css("dialog")) == 0

    for (call, earlier) in [
      ("Vik, Thu 11 Mar, 11:30–12:30", "Thu 11"),
      ("Nes, Thu 11 Mar, 12:00–13:00", "Tue 9"),
    ] {
      tab.click("Change {call}")
      expect tab.texts(css(".day-calls li"))
        == ["Vik, {earlier} Mar, 10:00–11:00", "Nes, {earlier} Mar, 12:00–13:00"]
      tab.click("Put the day back")
      expect tab.count(css("dialog")) == 0
    }

    expect tab.texts(css(".call time")) == ["10:00–11:00", "12:00–13:00"]
    expect tab.count(css(".call small")) == 0 and day(tab, 4) == "No calls"
  })
}

test "only a call that was moved with its day offers to put that back, even an extra one"
    with scenarios, test_tabs {
  play(() => {
    f = published_fjord()
    f.add_visit(f.dal, on(2, "15:00"))
    f.move_day(2, 3, "10:00")
    f.move(f.nes, 3, on(3, "12:15"))
    tab = f.liv.open_tab("/plan")
    tab.click("Change Nes, Wed 3 Mar, 12:15–13:15")
    expect not tab.is_visible("Put the day back")
    tab.click("Close")
    tab.click("Change Dal, Wed 3 Mar, 15:00–16:00")
    expect tab.texts(css(".day-calls li"))
      == ["Vik, Tue 2 Mar, 10:00–11:00", "Dal, Tue 2 Mar, 15:00–16:00"]
    tab.click("Put the day back")
    expect tab.texts(css(".call:not(.gone) strong")) == ["Vik", "Dal", "Nes"]
  })
}

test "a day that has begun says which call stops it, and a past one offers nothing"
    with scenarios, test_tabs {
  play(() => {
    f = published_fjord()
    f.move_day(2, 1, "11:00")
    f.publish()
    wait(65m)
    tab = f.liv.open_tab("/plan")
    tab.click("Change Nes, Mon 1 Mar, 13:00–14:00")
    tab.click("Put the day back")
    expect tab.has_text(css("body"), "Vik's call has begun, or is no longer in the draft")
    tab.click("Close")
    tab.click("Move the day, Mon 1 Mar")
    tab.type("Date", "2027-03-03")
    tab.click(css("dialog .primary"))
    expect tab.is_visible("Vik's call has begun, so the whole day can't move.")
    wait(2h)
    tab.reload()
    expect tab.count(css(".move-day")) == 0
  })
}
