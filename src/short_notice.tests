// The boat can't set out for a call before that call is published. On Tuesday the 2nd it's in Vik
// from 10:00 to 11:00, and in Nes, 30 minutes away, from 12:00 to 13:00.
import calls { Seen }
import test_tabs { BrowserTab, css }
import server/scenarios { stored_rows }
import ./fjord { changes_at, fjord, on, published_fjord, skip_to }
import ./main { play }
import ./publishing

fn flags(tab: BrowserTab) -> List<Text> { tab.texts(css(".problems strong")) }

test "a visit that's too soon to sail to is flagged, and isn't published"
    with scenarios, test_tabs {
  play(() => {
    f = published_fjord()
    skip_to(2, "14:00")
    f.add_visit(f.vik, on(2, "14:05"))
    expect f.publish() fails e and e.message.contains("has problems")
    tab = f.liv.open_tab("/plan")
    expect flags(tab) == ["The notice is too short to reach Vik, which is 30 min from Nes"]
    expect tab.texts(css(".call.late time")) == ["14:05–15:05"]
    expect tab.texts(css(".leg.late > *")) == ["30 min", "Notice too short"]
    expect tab.texts(css(".weeks .flagged")) == ["9"]
  })
}

test "a visit where the boat last called needs no notice" with scenarios {
  play(() => {
    f = published_fjord()
    skip_to(2, "14:00")
    f.add_visit(f.nes, on(2, "14:05"))
    f.publish()
    expect changes_at(f.nes).map(change => change.kind()) == [:added]
  })
}

test "the notice is counted when the skipper presses Publish" with scenarios, test_tabs {
  is_in_time = each(true, false)
  play(() => {
    f = published_fjord()
    skip_to(2, "14:00")
    f.add_visit(f.vik, on(2, "14:35"))
    skip_to(2, "14:04")
    publishing = Server.publishing.publish(Seen.of(f.proposal()))
    if is_in_time { return f.sverre.send(publishing) }

    skip_to(2, "14:06")
    expect f.sverre.send(publishing) fails e and e.message.contains("has problems")
    expect stored_rows("published.editions").size == 1 and changes_at(f.vik).is_empty()
    expect flags(f.sverre.open_tab("/publish"))
      == ["The notice is too short to reach Vik, which is 30 min from Nes"]
  })
}

test "a skipper who confirms too late sees the flag on the same screen" with scenarios, test_tabs {
  play(() => {
    f = published_fjord()
    skip_to(2, "14:04")
    f.add_visit(f.vik, on(2, "14:35"))
    tab = f.sverre.open_tab("/publish")
    tab.click("Publish the timetable")
    skip_to(2, "14:06")
    tab.click("Publish")
    expect flags(tab) == ["The notice is too short to reach Vik, which is 30 min from Nes"]
    expect tab.is_disabled("Publish the timetable") and changes_at(f.vik).is_empty()
  })
}

test "the boat may be on its way to a village that expects it by then" with scenarios, test_tabs {
  play(() => {
    f = published_fjord()
    skip_to(2, "11:50")
    match each("another visit", "later", "earlier") {
      "another visit" => f.cancel(f.vik, 9)
      "later" => f.move(f.nes, 2, on(2, "12:10"))
      else => {
        f.move(f.nes, 2, on(2, "11:55"))
        expect flags(f.liv.open_tab("/plan"))
          == ["The notice is too short to reach Nes, which is 30 min from Vik"]
        expect f.publish() fails e and e.message.contains("has problems")
        return
      }
    }

    f.publish()
  })
}

test "before the boat's first call, any notice will do" with scenarios {
  play(() => {
    f = if each(true, false) { published_fjord() } else { fjord() }
    f.add_visit(f.nes, on(1, "10:05"))
    f.publish()
  })
}

test "the librarian sees that the notice is too short while choosing a time"
    with scenarios, test_tabs {
  play(() => {
    f = published_fjord()
    skip_to(2, "11:50")
    tab = f.liv.open_tab("/plan")
    tab.click("Change Nes, Tue 2 Mar, 12:00–13:00")
    tab.type("Arrives", "11:55")
    expect tab.texts(css(".fit p"))[0] == "From Vik: the notice is too short"
    tab.type("Arrives", "12:10")
    expect tab.texts(css(".fit p"))[0] == "From Vik: 40 min to spare"
  })
}
