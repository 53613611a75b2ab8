// The screens on a phone that's 390 px wide.
import test_tabs { BrowserTab, css }
import server/scenarios { move_clock }
import ./account { signed_in }
import ./fjord { published_fjord }
import ./main { play }

const width = 390

fn is_whole(tab: BrowserTab, target: Str) -> Bool {
  tab.bounding_boxes(target).all(box => box.x >= 0.0 and box.x + box.width <= F64(width))
}

test "the plan's two reminders can be read whole, with their links" with scenarios, test_tabs {
  play(() => {
    f = published_fjord()
    f.cancel(f.vik, 9)
    move_clock(24h * 125)
    tab = signed_in("liv").open_tab("/plan")
    tab.resize(width, 800)
    expect tab.texts(css("main > .status")) == [
      "The published timetable only runs to 29 August 2027. Extend it",
      "The draft has edits that residents can't see yet. Review them",
    ]

    expect is_whole(tab, css("main > .status *")) and not tab.overflows_horizontally(css(".status"))
    expect not tab.overflows_horizontally(css("html"))
    tab.click("Review them")
    expect tab.address() == "/publish"
  })
}
