import test_tabs { css, open_tab }
import server/scenarios { anonymous, becomes_true, move_clock, wait }
import ./fjord { fjord, on }
import ./main { play }

test "a visitor sees nothing until it's published, and then each village's next visit"
    with scenarios, test_tabs {
  play(() => {
    f = fjord()
    _ = f.add_tuesdays()
    tab = open_tab("/")
    expect tab.is_visible("The skipper hasn't published a timetable yet.")
    expect anonymous().send(Server.timetable.village(f.vik)) fails e and e.kind is :not_found

    f.publish()
    expect becomes_true(10s, () => tab.is_visible("Its next call is Vik, tomorrow, 10:00–11:00."))
    expect tab.texts(css(".card > p:first-of-type"))
      == ["Tue 2 Mar, 10:00–11:00", "Tue 2 Mar, 12:00–13:00", "No visits planned"]

    wait(26h + 30m)
    tab.reload()
    expect tab.is_visible("It's at Nes now, 12:00–13:00.") and tab.is_visible("in 7 days")
  })
}

test "each village sees its own changes, and only once they're published"
    with scenarios, test_tabs {
  play(() => {
    f = fjord()
    _ = f.add_tuesdays()
    f.publish()
    f.move(f.vik, 2, on(4, "15:00", "School trip"))
    f.cancel(f.vik, 16, "Gale")
    f.add_visit(f.vik, on(13, "11:00", "Author's talk"))
    tab = open_tab("/villages/{f.vik}")
    expect tab.is_visible("Nothing has changed.")
    expect tab.texts(css(".next-visit p"))
      == ["Next visit, tomorrow", "Tuesday 2 March, 10:00–11:00", "Ferry quay"]

    f.publish()
    tab.reload()
    expect tab.texts(css(".next-visit p"))[..2]
      == ["Next visit, in 3 days", "Thursday 4 March, 15:00–16:00"]
    expect tab.texts(css(".notices .badge")) == ["Moved", "Added", "Canceled"]
    expect tab.texts(css(".notices strong"))
      == ["Thu 4 Mar, 15:00–16:00", "Sat 13 Mar, 11:00–12:00"]
    expect tab.texts(css(".notices del")) == ["Tue 2 Mar, 10:00–11:00", "Tue 16 Mar, 10:00–11:00"]
    expect tab.texts(css(".notices small")) == ["School trip", "Author's talk", "Gale"]
    expect tab.texts(css(".coming strong"))[..4]
      == ["Thursday 4 March", "Tuesday 9 March", "Saturday 13 March", "Tuesday 23 March"]
    tab.click("Show all 26")
    expect tab.count(css(".coming li")) == 26

    tab.visit("/villages/{f.nes}")
    expect tab.is_visible("Nothing has changed.")
    tab.click("All villages")
    expect tab.texts(css(".card .badge")) == ["3 changes"]
  })
}

test "a visit shows until the boat leaves, and its notice goes with it" with scenarios, test_tabs {
  play(() => {
    f = fjord()
    _ = f.add_tuesdays()
    f.publish()
    f.move(f.vik, 2, on(2, "14:00"))
    f.publish()
    wait(28h + 30m)
    tab = open_tab("/villages/{f.vik}")
    expect tab.is_visible("The boat is here now") and tab.count(css(".notices li")) == 1
    wait(31m)
    expect tab.is_visible("Next visit, in 7 days") and tab.is_visible("Nothing has changed.")
    tab.click("Recent visits")
    expect tab.texts(css(".recent time")) == ["14:00–15:00"]
  })
}

test "a moved visit is marked in the list, and shows its reason as it was last published"
    with scenarios, test_tabs {
  play(() => {
    f = fjord()
    _ = f.add_tuesdays()
    f.publish()
    f.move(f.vik, 9, on(10, "10:00", "Shool trip"))
    f.publish()
    f.move(f.vik, 10, on(10, "10:00", "School trip"))
    f.publish()
    tab = open_tab("/villages/{f.vik}")
    expect tab.texts(css(".notices small")) == ["School trip"]
    expect tab.texts(css(".coming li > *:not(time)"))[..4].map(text => text.first_bytes(12))
      == ["Tuesday 2 Ma", "Wednesday 10", "Moved", "Tuesday 16 M"]
  })
}

test "the recent visits are the last three, with the latest first" with scenarios, test_tabs {
  play(() => {
    f = fjord()
    _ = f.add_tuesdays()
    f.publish()
    move_clock(24h * 23)
    tab = open_tab("/villages/{f.nes}")
    tab.click("Recent visits")
    expect tab.texts(css(".recent strong"))
      == ["Tuesday 23 March", "Tuesday 16 March", "Tuesday 9 March"]
  })
}
