// Correcting the reason that a village has been given for a canceled call.
import test_tabs { css, open_tab }
import server/scenarios { checkpoint, set_peer, stored_rows, wait }
import ../share/exception { Reason }
import ./account { joined }
import ./exceptions
import ./fjord { changes_at, Fjord, march, published_fjord }
import ./homes
import ./main { play }
import ./notice_mail { mails_to }

fn reasons_at(village_id: Str) -> List<Text> {
  changes_at(village_id).filter(it => it.kind() is :canceled).map(it => copy it.reason)
}

fn close(f: Fjord, reason: Reason) {
  f.liv.send(Server.exceptions.close(march(15), march(21), reason))
}

test "a cancellation's reason is corrected through the skipper, with no notice and no mail"
    with scenarios, test_tabs {
  (reason, for_the_skipper) = each(
    (
      Reason("No crew"),
      "Vik's canceled visit on Tue 16 Mar, 10:00–11:00 gets the reason “No crew”.",
    ),
    (Reason(""), "Vik's canceled visit on Tue 16 Mar, 10:00–11:00 no longer has a reason."),
  )

  play(() => {
    f = published_fjord()
    joined("ragna").send(Server.homes.choose(f.vik, true))
    f.cancel(f.vik, 16, "Librarian in hospital")
    f.publish()
    wait(1m)
    since = checkpoint()
    f.withdraw_last()
    f.cancel(f.vik, 16, reason)
    expect reasons_at(f.vik) == ["Librarian in hospital"]

    skippers = f.sverre.open_tab("/publish")
    expect skippers.texts(css(".other-edits li")) == [for_the_skipper]
    expect skippers.is_visible("The boat can reach every call. No village gets a notice.")
    skippers.click("Publish the timetable")
    skippers.click("Publish")
    expect skippers.count(css(".other-edits li")) == 0
    expect skippers.texts(css(".history small")) == ["No notices", "Notices to Vik", "No notices"]

    wait(1m)
    tab = open_tab("/villages/{f.vik}")
    expect tab.texts(css(".notices .badge")) == ["Canceled"]
    expect tab.texts(css(".notices small")) == if reason.is_empty() { [] } else { [reason] }
    expect not tab.received_text().contains("hospital") and since.outgoing_calls("MAIL").is_empty()
  })
}

test "a closure's reason is corrected in each village" with scenarios {
  play(() => {
    f = published_fjord()
    close(f, "Easter")
    f.publish()
    f.withdraw_last()
    close(f, "Engine repair")
    f.publish()
    for id in [copy f.vik, copy f.nes] {
      expect reasons_at(id) == ["Engine repair"]
      expect changes_at(id).map(change => change.was.map(slot => slot.date())) == [[march(16)]]
    }

    expect stored_rows("published.bulletins").size == 2
  })
}

test "a mail that's still waiting gives the corrected reason" with scenarios {
  play(() => {
    f = published_fjord()
    joined("ragna").send(Server.homes.choose(f.vik, true))
    set_peer("smtp", :down)
    f.cancel(f.vik, 16, "Librarian in hospital")
    f.publish()
    f.withdraw_last()
    f.cancel(f.vik, 16, "No crew")
    f.publish()
    since = checkpoint()
    set_peer("smtp", :ok)
    wait(20m)
    expect mails_to("ragna", since).map(body => Text(body.lines()[0]))
      == ["Canceled: Tue 16 Mar, 10:00–11:00. No crew"]
  })
}
