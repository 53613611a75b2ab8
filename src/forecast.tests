import ../share/round { Round }
import ../share/wording
import ./fjord { clock, march, weekly }

pub fn at(day: Int, time: Str) -> Moment { oslo.moment(march(day), clock(time)) }

// Tuesdays in Vik at 10:00 and Nes at 12:00, from Monday 1 March to Sunday the 14th.
pub fn two_weeks() -> Facts {
  Facts {
    rounds: [
      ListedRound { id: "inner", round: weekly(:tuesday, [("vik", "10:00"), ("nes", "12:00")]) },
    ],
    crossings: [Crossing { from: "nes", to: "vik", minutes: 30 }],
    now: at(1, "10:00"),
    through: march(14),
  }
}

// As in "vik 2 10:00", for Vik on March 2.
pub fn brief(call: Call) -> Text {
  "{call.visit.village_id} {call.slot.date().day} {wording.clock(oslo.clock(call.slot.starts))}"
}

pub fn timetable(facts: Facts) -> Text { of(facts).calls.map(brief).join(", ") }

expect timetable(two_weeks()) == "vik 2 10:00, nes 2 12:00, vik 9 10:00, nes 9 12:00"
expect timetable(Facts { ..two_weeks(), rounds: [] }) == ""
expect "{last_day(at(each(1, 7), "23:30"))}" == "2027-08-29"

test "a call is left out from the moment that it begins" {
  expect timetable(Facts { ..two_weeks(), now: at(9, "09:59") }) == "vik 9 10:00, nes 9 12:00"
  expect timetable(Facts { ..two_weeks(), now: at(9, "10:00") }) == "nes 9 12:00"
}

test "a round keeps its local times when the clocks change" {
  facts = Facts { ..two_weeks(), now: at(22, "10:00"), through: march(30) }
  expect timetable(facts) == "vik 23 10:00, nes 23 12:00, vik 30 10:00, nes 30 12:00"
}

test "two rounds that clash are flagged in just the weeks when both sail" {
  var facts = two_weeks()
  second = Round {
    ..weekly(:tuesday, [("vik", "13:15")]),
    rhythm: :fortnightly,
    starts_on: march(8),
  }

  facts.rounds.insert(0, ListedRound { id: "back", round: second })
  flagged = of(facts).bad_legs
  expect flagged.map(bad => (brief(bad.from), brief(bad.to), bad.leg))
    == [("nes 9 12:00", "vik 9 13:15", :timed(30, -15))]
}

// Those facts once they've been published, and time has passed.
pub fn later(facts: Facts, now: Moment) -> Facts {
  begun = facts.published.filter(call => call.slot.starts <= facts.now)
  Facts { ..facts, published: begun + of(facts).calls, now }
}

test "a visit that has been made isn't made again when its round gets a later time" {
  var facts = later(two_weeks(), at(2, "11:00"))
  facts.rounds[0].round = weekly(:tuesday, [("vik", "14:00"), ("nes", "16:00")])
  expect timetable(facts) == "nes 2 16:00, vik 9 14:00, nes 9 16:00"
}
