import ../share/round { Round }
import ./fjord { at, brief, calls_in, later, march, two_weeks, weekly }

expect calls_in(two_weeks()) == "vik 2 10:00, nes 2 12:00, vik 9 10:00, nes 9 12:00"
expect calls_in(Facts { ..two_weeks(), rounds: [] }) == ""
expect "{last_day(at(each(1, 7), "23:30"))}" == "2027-08-29"

test "a call is left out from the moment that it begins" {
  expect calls_in(Facts { ..two_weeks(), now: at(9, "09:59") }) == "vik 9 10:00, nes 9 12:00"
  expect calls_in(Facts { ..two_weeks(), now: at(9, "10:00") }) == "nes 9 12:00"
}

test "a round keeps its local times when the clocks change" {
  facts = Facts { ..two_weeks(), now: at(22, "10:00"), through: march(30) }
  expect calls_in(facts) == "vik 23 10:00, nes 23 12:00, vik 30 10:00, nes 30 12:00"
}

test "two rounds that clash are flagged in just the weeks when both sail" {
  var facts = two_weeks()
  second = Round {
    ..weekly(:tuesday, [("vik", "13:15")]),
    rhythm: :fortnightly,
    starts_on: march(8),
  }

  facts.rounds.insert(0, ListedRound { id: "back", round: second })
  flagged = of(facts).bad_legs
  expect flagged.map(bad => (brief(bad.from), brief(bad.to), bad.leg))
    == [("nes 9 12:00", "vik 9 13:15", :timed(30, -15))]
}

test "a visit that has been made isn't made again when its round gets a later time" {
  var facts = later(two_weeks(), at(2, "11:00"))
  facts.rounds[0].round = weekly(:tuesday, [("vik", "14:00"), ("nes", "16:00")])
  expect calls_in(facts) == "nes 2 16:00, vik 9 14:00, nes 9 16:00"
}
