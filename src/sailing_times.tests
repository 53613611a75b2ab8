import test_tabs { css }
import server/scenarios
import ../share/village { Village }
import ./main { play }
import ./people { invited }

test "a sailing time shows in both directions, and can be cleared" with scenarios, test_tabs {
  play(() => {
    (liv, _) = invited("liv", :librarian)
    for village in [Village { name: "Vik" }, Village { name: "Nes" }, Village { name: "Dal" }] {
      _ = liv.send(Server.villages.add(village))
    }

    tab = liv.open_tab("/sailing")
    tab.click("Nes to Vik")
    tab.type("Minutes", "0")
    tab.click("Save")
    expect tab.is_visible("Enter from 1 to 2,880 minutes.")
    tab.type("Minutes", "75")
    tab.click("Save")
    expect tab.texts(css(".chart td button"))
      == ["1 h 15 min", "Not set", "1 h 15 min", "Not set", "Not set", "Not set"]

    tab.click("Vik to Nes")
    tab.type("Minutes", "")
    tab.click("Save")
    expect liv.send(Server.sailing_times.list()).is_empty()
  })
}

test "a sailing time needs two villages, and goes when one is removed" with scenarios {
  play(() => {
    (liv, _) = invited("liv", :librarian)
    vik = liv.send(Server.villages.add(Village { name: "Vik" }))
    nes = liv.send(Server.villages.add(Village { name: "Nes" }))
    entering = Edit<SailingMinutes?>.of(none, 40)
    expect liv.send(Server.sailing_times.set(vik, vik, entering)) fails e and e.kind is :invalid
    _ = liv.send(Server.sailing_times.set(vik, nes, entering))

    // Someone who still sees no time can't overwrite this one.
    expect liv.send(Server.sailing_times.set(nes, vik, Edit.of(none, 5))) fails _

    liv.send(Server.villages.remove(calls.Seen.of(liv.send(Server.villages.list())[1])))
    expect liv.send(Server.sailing_times.list()).is_empty()
    expect liv.send(Server.sailing_times.set(vik, nes, entering)) fails e
      and e.message == "That village has been removed."
  })
}
