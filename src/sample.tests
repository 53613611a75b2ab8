import test_tabs { css }
import server/scenarios
import ./main { play }
import ./people { invited }
import ./publishing
import ./review

test "the sample fjord loads once, into the draft, and can be published" with scenarios, test_tabs {
  play(() => {
    ((liv, _), (sverre, _)) = (invited("liv", :librarian), invited("sverre", :skipper))
    tab = liv.open_tab("/sailing")
    tab.click("Try it with a sample fjord")
    expect tab.count(css(".villages li")) == 8 and not tab.is_visible("Not set")
    expect liv.send(Server.sample.load()) fails e
      and e.message == "The sample only goes into an empty draft."
    sverre.send(
      Server.publishing.publish(calls.Seen.of(sverre.send(Server.review.of_draft()).proposal))
    )
  })
}

test "neither a resident nor the skipper can load the sample" with scenarios {
  play(() => {
    (other, _) = invited("bo", each(:resident, :skipper))
    expect other.send(Server.sample.load()) fails e and e.kind is :forbidden
  })
}
