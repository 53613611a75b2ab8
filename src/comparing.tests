import ../share/oslo
import ../share/reach { call_at }
import ../share/visit { Visit }
import ../share/wording
import ./fjord { at }

fn vik(day: Int, arrives: Str = "10:00") -> Call { call_at("vik", day, arrives) }

fn moved(call: Call, to: Call) -> Call { Call { ..call, slot: to.slot } }

fn brief(slot: Slot?) -> Text {
  known = slot else return "none"
  "{known.date().day} {wording.clock(oslo.clock(known.starts))}"
}

// The village has been told about the time up to Sunday 14 March.
fn told_about(told: [Call], planned: [Call]) -> List<Text> {
  notices(told, planned, at(15, "00:00")).map(it => "{brief(it.was)} > {brief(it.now)}")
}

expect told_about([], []).is_empty()
expect told_about([vik(2), vik(9)], [vik(9), vik(2)]).is_empty()
expect told_about([vik(2), vik(9)], [vik(9)]) == ["2 10:00 > none"]
expect told_about([vik(2)], [vik(2), vik(14, "23:59")]) == ["none > 14 23:59"]

test "a call at the same time is no news, whatever its round or its note" {
  other = Visit { ..vik(2).visit, series_id: "another round" }
  expect told_about([vik(2)], [Call { visit: other, slot: vik(2).slot, note: "New books" }])
    .is_empty()
  expect told_about([vik(2), vik(9)], [moved(vik(9), vik(2)), moved(vik(2), vik(9))]).is_empty()
}

test "a shorter stay is a different time" {
  shorter = Slot { starts: at(2, "10:00"), ends: at(2, "10:30") }
  expect told_about([vik(2)], [Call { ..vik(2), slot: shorter }]) == ["2 10:00 > 2 10:00"]
}

test "newly published weeks aren't news, unless a known visit has moved into them" {
  expect told_about([vik(9)], [vik(9), vik(15, "00:00"), vik(16)]).is_empty()
  expect told_about([vik(9)], [moved(vik(9), vik(17)), vik(16)]) == ["9 10:00 > 17 10:00"]
}

test "a round's new weekday reads as a move in each week" {
  expect told_about([vik(2), vik(9)], [vik(4), vik(11)])
    == ["2 10:00 > 4 10:00", "9 10:00 > 11 10:00"]
}

test "a move isn't guessed between weeks, or when it could be either of two calls" {
  expect told_about([vik(7)], [vik(8)]) == ["7 10:00 > none", "none > 8 10:00"]
  expect told_about([vik(2), vik(3)], [vik(4)])
    == ["2 10:00 > none", "3 10:00 > none", "none > 4 10:00"]
  expect told_about([vik(2), vik(3)], [moved(vik(3), vik(4))])
    == ["2 10:00 > none", "3 10:00 > 4 10:00"]
}
