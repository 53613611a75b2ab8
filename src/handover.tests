import test_tabs { css }
import server/scenarios { becomes_true, checkpoint, move_clock }
import ./account { signed_in }
import ./fjord { fjord, weekly }
import ./main { play }
import ./sample

test "the draft goes to the skipper, comes back, and is then published" with scenarios, test_tabs {
  play(() => {
    f = fjord()
    _ = f.add_tuesdays()
    (librarians, since) = (f.liv.open_tab("/plan"), checkpoint())
    librarians.click("Review them")
    librarians.type("A word to the skipper (optional)", "For the spring")
    librarians.click("Ask the skipper to publish")
    expect not librarians.is_visible("Ask the skipper to publish")
    expect becomes_true(20s, () => since.outgoing_calls("MAIL sverre@example.com").size == 1)

    skippers = f.sverre.open_tab("/publish")
    expect skippers.is_visible("liv has asked the skipper to publish.")
      and skippers.is_visible("“For the spring”")
    skippers.click("Send it back")
    expect skippers.is_visible("Say what needs changing.")
    skippers.type("Or say what needs changing", "Nes takes longer")
    skippers.click("Send it back")
    expect becomes_true(20s, () => since.outgoing_calls("MAIL liv@example.com").size == 1)
    expect becomes_true(5s, () => librarians.is_visible("“Nes takes longer”"))

    f.time(f.vik, f.nes, 30, 50)
    expect becomes_true(5s, () => librarians.is_visible("It has been edited since."))
    f.publish()
    librarians.visit("/plan")
    expect librarians.count(css(".handover")) == 0 and not librarians.is_visible("Review them")
  })
}

test "each can only take their own turn, and a draft with problems isn't handed over"
    with scenarios {
  play(() => {
    f = fjord()
    id = f.add_round(weekly(:tuesday, [(f.vik, "10:00"), (f.nes, "11:00")]))
    asking = Server.handover.ask_to_publish("")
    expect f.liv.send(asking) fails e and e.message.contains("has problems")

    f.edit_round(id, weekly(:tuesday, [(f.vik, "10:00")]))
    sending_back = Server.handover.send_back(Seen.of(f.proposal().revision), "No")
    expect f.sverre.send(sending_back) fails e
      and e.message == "Nobody is waiting for you to publish."
    expect f.sverre.send(asking) fails e and e.kind is :forbidden
    f.liv.send(asking)
    expect f.liv.send(sending_back) fails e and e.kind is :forbidden
    f.time(f.vik, f.nes, 30, 50)
    expect f.sverre.send(sending_back) fails e
      and e.message.contains("has changed since you looked")
  })
}

test "the librarian is told if there's no skipper to ask" with scenarios {
  play(() => {
    admin = signed_in("admin")
    admin.send(Server.sample.load())
    expect admin.send(Server.handover.ask_to_publish("")) fails e
      and e.message.starts_with("There's no skipper yet.")
  })
}

test "the crew are reminded eight weeks before the timetable runs out" with scenarios, test_tabs {
  play(() => {
    f = fjord()
    _ = f.add_tuesdays()
    f.publish()
    move_clock(24h * 124)
    expect signed_in("liv").send(Server.handover.status()).ends_soon is none
    move_clock(24h)
    tab = signed_in("sverre").open_tab("/plan")
    expect tab.has_text(css("main"), "The published timetable only runs to 29 August 2027.")
  })
}
