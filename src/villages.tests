import test_tabs { css }
import server/scenarios { anonymous, wait }
import ../share/village { VillageName }
import ./fjord { canceled_reasons_at, fjord, on, published_fjord }
import ./main { play }
import ./people { invited }
import ./timetable

test "the librarian adds, renames and removes villages" with scenarios, test_tabs {
  play(() => {
    tab = invited("liv", :librarian).0.open_tab("/sailing")
    expect tab.is_visible("There are no villages yet.")
    for name in ["Vik", "Åsen"] {
      tab.type("New village", name)
      tab.click("Add village")
    }

    tab.click("Edit Vik")
    tab.type("Name", "Vika")
    tab.type("Quay", "Ferry quay")
    tab.click("Save")
    expect tab.texts(css(".villages strong")) == ["Vika", "Åsen"] and tab.is_visible("Ferry quay")
    tab.click("Remove Åsen")
    tab.click("Remove")
    expect tab.texts(css(".villages strong")) == ["Vika"]
  })
}

test "two villages can't have the same name, however it's spelled" with scenarios {
  play(() => {
    (liv, _) = invited("liv", :librarian)
    _ = liv.send(Server.villages.add(Village { name: "Åsen" }))
    vik = liv.send(Server.villages.add(Village { name: "Vik" }))
    expect liv.send(Server.villages.add(Village { name: " åSEN" })) fails e
      and e.message == "There's already a village called Åsen."
    renaming = Edit.of(Village { name: "Vik" }, Village { name: "Åsen" })
    expect liv.send(Server.villages.update(vik, renaming)) fails e and e.kind is :invalid
  })
}

test "the skipper sees the villages, but can't change them" with scenarios, test_tabs {
  play(() => {
    _ = invited("liv", :librarian).0.send(Server.villages.add(Village { name: "Vik" }))
    (sverre, _) = invited("sverre", :skipper)
    tab = sverre.open_tab("/sailing")
    expect tab.is_visible("Vik") and not tab.is_visible("Add village")
    expect sverre.send(Server.villages.add(Village { name: "Nes" })) fails e
      and e.message == "Only the librarian can change the draft."
  })
}

test "a village stays until the visits that it was told are canceled have passed" with scenarios {
  play(() => {
    f = fjord()
    f.add_visit(f.dal, on(5, "10:00"))
    f.publish()
    f.cancel(f.dal, 5, "The quay is closed")
    f.publish()
    removing = Server.villages.remove(Seen.of(f.liv.send(Server.villages.list())[2]))
    wait(96h + 59m)
    expect f.liv.send(removing) fails e
      and e.message == "Dal has notices of canceled visits, so it stays until those have passed."

    wait(1m)
    expect anonymous().send(Server.timetable.village(f.dal)).changes.is_empty()
    f.liv.send(removing)
  })
}

test "a new or changed name can't have a control character" with scenarios {
  play(() => {
    f = fjord()
    renaming = Edit.of(Village { name: "Dal" }, Village { name: "Søndre Ålvik" })
    names: List<VillageName> = [
      "Vik\u{0}",
      "Ytre\tDal",
      "Ytre\nDal",
      "Ytre\rDal",
      "\u{7f}Dal",
      "Da\u{85}l",
    ]
    for name in names {
      expect f.liv.send(Server.villages.add(Village { name })) fails e
        and e.message == "A name can't have a tab, a line break or another control character."
      expect f.liv.send(
        Server.villages.update(f.dal, Edit.of(Village { name: "Dal" }, Village { name }))
      ) fails e
        and e.message.contains("control character")
        and e.field == "name"
    }

    expect f.liv.send(Server.villages.update(f.dal, renaming)).name == "Søndre Ålvik"
  })
}

test "a quay or a reason may have one" with scenarios {
  play(() => {
    f = published_fjord()
    os = Village { name: "Os", quay: "Old\tquay" }
    id = f.liv.send(Server.villages.add(os))
    f.cancel(f.vik, 9, "No\tcrew")
    f.publish()
    expect anonymous().send(Server.timetable.village(id)).village == os
    expect canceled_reasons_at(f.vik) == ["No\tcrew"]
  })
}

test "a name that was saved with one may stay as it is, so its quay can be edited" {
  var draft = Draft {}
  draft.villages.insert("vik", SavedVillage { village: Village { name: "Vik\u{0}" } })
  expect check_name(draft, "vik", each("Vik\u{0}", "Vik")) succeeds
  expect check_name(draft, "vik", "Vika\u{0}") fails _
}
