// Alike lines are shown as one, wherever a village's changes are listed.
import test_tabs { css, open_tab }
import server/scenarios { checkpoint, wait }
import ./account { joined }
import ./fjord { day_in, lines_at, lines_in, mails_to, on, published_fjord }
import ./homes
import ./main { play }

test "cancellations with one reason are joined, until fewer than three are left"
    with scenarios, test_tabs {
  play(() => {
    f = published_fjord()
    for day in [9, day_in(5, 4), day_in(8, 17)] { f.cancel(f.vik, day, "No crew") }
    f.cancel(f.vik, day_in(5, 11), "Quay repairs")
    both: List<Text> = [
      "Canceled | Tuesdays 10:00–11:00 | on 9 March, 4 May and 17 August | No crew",
      "Canceled | Tue 11 May, 10:00–11:00 | Quay repairs",
    ]

    expect lines_in(f.sverre.open_tab("/publish")) == both and f.proposal().canceled == 4
    f.publish()
    expect lines_at(f.vik) == both
    expect open_tab("/villages").texts(css(".card .badge")) == ["2 changes"]

    wait(24h * 9)
    expect lines_at(f.vik) == [
      "Canceled | Tue 4 May, 10:00–11:00 | No crew",
      "Canceled | Tue 11 May, 10:00–11:00 | Quay repairs",
      "Canceled | Tue 17 Aug, 10:00–11:00 | No crew",
    ]

    expect open_tab("/villages").texts(css(".card .badge")) == ["3 changes"]
  })
}

test "a joined line opens to show each call" with scenarios, test_tabs {
  play(() => {
    f = published_fjord()
    for day in [9, 23, day_in(4, 6)] { f.move(f.vik, day, on(day + 1, "14:00")) }
    f.publish()
    tab = open_tab("/villages/{f.vik}")
    expect lines_in(tab) == [
      "Moved | Wednesdays 14:00–15:00 | Was Tuesdays 10:00–11:00 | every other week from 10 March to 7 April",
    ]

    expect not tab.is_visible("Was Tue 9 Mar, 10:00–11:00")
    tab.click("All 3 calls")
    expect tab.texts(css(".call-change > *")) == [
      "Wed 10 Mar, 14:00–15:00", "Was Tue 9 Mar, 10:00–11:00", "Wed 24 Mar, 14:00–15:00",
      "Was Tue 23 Mar, 10:00–11:00", "Wed 7 Apr, 14:00–15:00", "Was Tue 6 Apr, 10:00–11:00",
    ]
  })
}

test "a mail joins its own lines, and its subject counts them" with scenarios {
  play(() => {
    f = published_fjord()
    f.close_from(22, 23, "Easter")
    f.publish()
    joined("ragna").send(Server.homes.choose(f.vik, true))
    since = checkpoint()
    f.close_from(24, day_in(4, 13), "Easter")
    for day in [4, 11, 18] { f.add_visit(f.vik, on(day, "10:00")) }

    f.publish()
    wait(1m)
    expect mails_to("ragna", since)[0].lines()[..3] == [
      "Added: Thursdays 10:00–11:00, every week from 4 March to 18 March.",
      "Canceled: Tuesdays 10:00–11:00, every week from 30 March to 13 April. Easter",
      "",
    ]

    expect since.outgoing_calls("MAIL")[0].text.contains("2 changes for Vik")
  })
}
