import test_tabs { BrowserTab, css, open_tab }
import server/scenarios { checkpoint }
import ./account { mailed_code, sign_in_by_form }
import ./fjord { lines_in }
import ./main { play }
import ./people { invited }
import ./publishing
import ./review

test "the sample fjord loads once, into the draft, and can be published" with scenarios, test_tabs {
  play(() => {
    ((liv, _), (sverre, _)) = (invited("liv", :librarian), invited("sverre", :skipper))
    tab = liv.open_tab("/sailing")
    tab.click("Try it with a sample fjord")
    expect tab.count(css(".villages li")) == 8 and not tab.is_visible("Not set")
    expect liv.send(Server.sample.load()) fails e
      and e.message == "The sample only goes into an empty draft."
    sverre.send(
      Server.publishing.publish(calls.Seen.of(sverre.send(Server.review.of_draft()).proposal))
    )
  })
}

// A scene can't use the example's command, address or links. test/readme_example.py does.
test "the steps of README.md's example work as it says" with scenarios, test_tabs {
  play(() => {
    tab = open_tab("/")
    tab.click("Sign in or join")
    sign_in_by_form(tab, "admin", "a-password")
    tab.click("Villages")
    tab.click("Try it with a sample fjord")

    since = checkpoint()
    tab.click("Your account")
    tab.click("People")
    tab.type("Their name", "Sverre")
    tab.type("Their email", "sverre@example.com")
    tab.type("Their role", "skipper")
    tab.click("Invite")
    skippers = open_tab("/reset#{mailed_code("sverre", since)}", browser: "private")
    skippers.type("Password", "a-password")
    skippers.click("Set password")
    skippers.click("Sign in with it")
    sign_in_by_form(skippers, "sverre", "a-password")

    skippers.click("Publish")
    publish_in(skippers, "No village gets a notice.")

    tab.click("Plan")
    tab.click("Week after")
    tab.click("Change Balestrand, Wed 10 Mar, 09:30–11:30")
    tab.type("Date", "2027-03-12")
    tab.type("Reason", "Gale")
    tab.click("Move visit")
    skippers.reload()
    publish_in(skippers, "Notices go to 1 village.")

    tab.click("Timetable")
    tab.click(css(".card h2", text: "Balestrand"))
    expect tab.is_visible("Changes for Balestrand")
    expect lines_in(tab) == ["Moved | Fri 12 Mar, 09:30–11:30 | Was Wed 10 Mar, 09:30–11:30 | Gale"]
    tab.click("All villages")
    tab.click(css(".card h2", text: "Fjærland"))
    expect tab.is_visible("Nothing has changed.")
  })
}

fn publish_in(tab: BrowserTab, effect: Str) {
  expect tab.is_visible("The boat can reach every call. {effect}")
  tab.click("Publish the timetable")
  tab.click(css("dialog button", text: "Publish"))
  expect tab.screen().contains("The timetable is published.")
}

test "neither a resident nor the skipper can load the sample" with scenarios {
  play(() => {
    (other, _) = invited("bo", each(:resident, :skipper))
    expect other.send(Server.sample.load()) fails e and e.kind is :forbidden
  })
}
