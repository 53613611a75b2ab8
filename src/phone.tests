// The screens on a phone that's 390 px wide.
import calls { Edit }
import test_tabs { BrowserTab, css }
import server/scenarios { move_clock }
import ../share/exception { Reason }
import ../share/village { Village, VillageName }
import ./account { signed_in }
import ./fjord { on, pause_from, published_fjord, skip_to }
import ./main { play }
import ./villages

const width = 390

fn is_whole(tab: BrowserTab, target: Str) -> Bool {
  tab.bounding_boxes(target).all(box => box.x >= 0.0 and box.x + box.width <= F64(width))
}

test "the plan's two reminders can be read whole, with their links" with scenarios, test_tabs {
  play(() => {
    f = published_fjord()
    f.cancel(f.vik, 9)
    move_clock(24h * 125)
    tab = signed_in("liv").open_tab("/plan")
    tab.resize(width, 800)
    expect tab.texts(css("main > .status")) == [
      "The published timetable only runs to 29 August 2027. Extend it",
      "The draft has edits that residents can't see yet. Review them",
    ]

    expect is_whole(tab, css("main > .status *")) and not tab.overflows_horizontally(css(".status"))
    expect not tab.overflows_horizontally(css("html"))
    tab.click("Review them")
    expect tab.address() == "/publish"
  })
}

test "a joined line reads whole, open or closed, and so do a round's changes"
    with scenarios, test_tabs {
  set_time_limit(2m)
  play(() => {
    f = published_fjord()
    for day in [9, 30, 51, 72, 114] { f.cancel(f.vik, day, "No crew") }
    f.add_change(
      f.from(8, :wednesday, Reason("New school hours in Ytre Langevågsbotnen ".repeat(4)))
    )
    tab = f.liv.open_tab("/")
    tab.resize(width, 800)
    for screen in ["/rounds", "/rounds/{f.round_id()}/changes/2027-03-08"] {
      tab.visit(screen)
      expect is_whole(tab, css("main *:not(option)"))
        and not tab.overflows_horizontally(css("html"))
    }

    for screen in ["/publish", "/villages/{f.vik}"] {
      if screen != "/publish" { f.publish() }
      tab.visit(screen)
      for is_open in [false, true] {
        if is_open { tab.click("All 20 calls") }
        expect is_whole(tab, css(".joined *")) and not tab.overflows_horizontally(css(".joined"))
        expect not tab.overflows_horizontally(css("html"))
      }
    }
  })
}

fn check_fit(tab: BrowserTab) {
  expect not tab.overflows_horizontally(css("html"))
  if tab.count(css(".status")) == 0 { return }
  expect is_whole(tab, css(".status")) and not tab.overflows_horizontally(css(".status"))
}

test "no screen scrolls sideways, or cuts off what it says of the draft" with scenarios, test_tabs {
  set_time_limit(2m)
  play(() => {
    f = published_fjord()
    longest = Village { name: VillageName("Ytre Langevågsbotnen ".repeat(3).first_bytes(59)) }
    _ = f.liv.send(Server.villages.update(f.nes, Edit.of(Village { name: "Nes" }, longest)))
    f.move(f.vik, 2, on(5, "10:00"))
    f.publish()
    f.cancel(f.nes, 9, "Gale")
    tab = f.liv.open_tab("/")
    tab.resize(width, 800)
    for screen in [
      "/",
      "/villages/{f.vik}",
      "/rounds",
      "/exceptions",
      "/sailing",
      "/publish",
      "/plan",
    ] {
      tab.visit(screen)
      check_fit(tab)
    }

    // A visit that's put back too late, and then another at too short notice.
    f.withdraw(f.verdicts()[0])
    skip_to(2, "14:00")
    f.add_visit(f.vik, on(2, "14:05"))
    tab.reload()
    expect tab.is_visible("2 things to settle")
    check_fit(tab)
    tab.click("Change Vik, Tue 2 Mar, 14:05–15:05")
    expect tab.count(css(".fit .status")) == 2
    check_fit(tab)
  })
}

fn check_dialog(tab: BrowserTab) {
  expect is_whole(tab, css("dialog *")) and not tab.overflows_horizontally(css("dialog"))
  expect not tab.overflows_horizontally(css("html"))
}

test "moving a day and putting it back read whole, and so does a joined correction"
    with scenarios, test_tabs {
  set_time_limit(2m)
  play(() => {
    f = published_fjord()
    longest = Village { name: VillageName("Langevågsbotnen".repeat(4).first_bytes(59)) }
    _ = f.liv.send(Server.villages.update(f.nes, Edit.of(Village { name: "Nes" }, longest)))
    f.add_change(pause_from(22, "Repairs"))
    f.publish()
    f.update_change(22, pause_from(22, Reason("Slipway".repeat(28))))
    f.close_from(12, 12, "")
    tab = f.liv.open_tab("/publish")
    tab.resize(width, 800)
    tab.click(css(".other-edits li:first-child summary"))
    expect is_whole(tab, css(".other-edits *")) and not tab.overflows_horizontally(css("html"))

    tab.visit("/plan?week=2027-03-09")
    expect is_whole(tab, css(".move-day *"))
    tab.click("Move the day, Tue 9 Mar")
    tab.type("Date", "2027-03-11")
    tab.type("First call arrives", "22:30")
    tab.click(css("dialog .primary"))
    expect tab.has_text(css("dialog"), "can't move to Fri 12 Mar")
    check_dialog(tab)
    tab.type("First call arrives", "10:00")
    tab.click(css("dialog .primary"))
    tab.click("Change Vik, Thu 11 Mar, 10:00–11:00")
    expect tab.is_visible("Put the day back")
    check_dialog(tab)
  })
}
