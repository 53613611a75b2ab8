import test_tabs { css, open_tab }
import server/scenarios { anonymous }
import ./account { join_by_form, joined }
import ./fjord { fjord }
import ./main { play }

test "a resident joins, chooses their village, and then begins there" with scenarios, test_tabs {
  play(() => {
    f = fjord()
    _ = f.add_tuesdays()
    f.publish()
    tab = open_tab("/sign-in")
    join_by_form(tab, "ragna")
    expect tab.is_visible("When is the library boat coming?")
    tab.click(css("a.card h2", text: "Nes"))
    tab.click("Make this my village")
    expect tab.is_checked("Email me when its dates or times change")
    tab.click("Email me when its dates or times change")

    tab.visit("/")
    expect tab.texts(css("h1")) == ["Nes"]
      and not tab.is_checked("Email me when its dates or times change")
    tab.click("Forget it")
    expect tab.is_visible("When is the library boat coming?")
  })
}

test "a village can't be chosen until it's published, or by a visitor" with scenarios {
  play(() => {
    f = fjord()
    _ = f.add_tuesdays()
    (ragna, choosing) = (joined("ragna"), Server.homes.choose(f.vik, true))
    expect ragna.send(choosing) fails e and e.message == "That village isn't in the timetable."
    f.publish()
    expect anonymous().send(choosing) fails e and e.kind is :signed_out
    ragna.send(choosing)
    expect joined("bo").send(Server.homes.mine()) is none
  })
}
