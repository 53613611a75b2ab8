// Vik's visit on Tuesday the 2nd is put off to Friday the 5th, and that's published. On Monday the
// librarian puts it back.
import test_tabs { css }
import server/scenarios { anonymous }
import ../share/wording
import ./exception_log
import ./fjord { Fjord, on, published_fjord, skip_to }
import ./main { play }
import ./review
import ./timetable

fn put_off() -> Fjord {
  f = published_fjord()
  f.move(f.vik, 2, on(5, "10:00"))
  f.publish()
  f
}

fn put_back() -> Fjord {
  f = put_off()
  f.withdraw_last()
  f
}

// The notices that publishing would bring Vik.
fn notices(f: Fjord) -> List<Text> {
  f.sverre.send(Server.review.of_draft()).news[0].notices.map(notice => {
    days = [notice.was, notice.now].filter_map(slot => wording.day(try slot?.date()))
    Text("{notice.as_change().kind().title} {days.join(" to ")} {notice.reason}".trim())
  })
}

test "a visit that's put back too late stays on the day that residents know, until it's settled"
    with scenarios, test_tabs {
  play(() => {
    f = put_back()
    skip_to(3, "10:00")
    expect f.publish() fails e and e.message.contains("has problems")
    tab = f.liv.open_tab("/plan?week=2027-03-08")
    expect tab.texts(css(".problems li div > *")) == [
      "Vik wasn't put back to Tue 2 Mar in time",
      "That time passed before it was published, and the village still expects the boat on Fri 5 Mar, 10:00–11:00. Cancel the visit, or move it, even to that same time.",
    ]

    expect tab.texts(css(".weeks .flagged")) == ["9"]
    tab.click("Show the week")
    tab.click("Change Vik, Fri 5 Mar, 10:00–11:00")
    if each(true, false) {
      tab.click("Move visit")
      expect notices(f).is_empty()
    } else {
      tab.click("Cancel it")
      tab.type("Reason", "No crew")
      tab.click("Cancel visit")
      expect notices(f) == ["Canceled Fri 5 Mar No crew"]
    }

    expect tab.count(css(".problems")) == 0
    f.publish()
    log = f.liv.send(Server.exception_log.list())
    expect log.map(logged => copy logged.withdrawn_by) == [some("liv"), none]
  })
}

test "a visit that's put back and published in time is just moved" with scenarios, test_tabs {
  play(() => {
    f = put_back()
    if each(false, true) { skip_to(2, "09:59") }
    expect f.liv.open_tab("/plan").count(css(".problems")) == 0
    expect notices(f) == ["Moved Fri 5 Mar to Tue 2 Mar"]
    f.publish()
    skip_to(3, "10:00")
    expect f.liv.open_tab("/plan").count(css(".problems")) == 0
  })
}

test "the flag goes if the boat makes the published call" with scenarios, test_tabs {
  play(() => {
    f = put_back()
    skip_to(5, "10:01")
    tab = f.liv.open_tab("/plan")
    expect tab.count(css(".problems")) == 0
      and tab.texts(css(".call.begun strong")) == ["Nes", "Vik"]
    expect notices(f).is_empty()
    f.publish()
    expect anonymous().send(Server.timetable.village(f.vik)).is_here
  })
}
