import time { Date, TimeOfDay }
import ./round { ClockTime }
import ./visit
import ./visit { Visit }

// An hour's call on a day in March 2027.
pub fn call_at(village_id: Str, day: Int, arrives: Str) -> Call {
  date = Date.of(2027, 3, day) else panic("no such day")
  clock = ClockTime.of(TimeOfDay.parse(arrives) else panic("not a time")) else panic("seconds")
  Call {
    visit: Visit { village_id, series_id: "round", usual_date: date },
    slot: visit.slot_on(date, clock, 60),
  }
}

const chart: List<Crossing> = [
  Crossing { from: "nes", to: "vik", minutes: 30 },
  Crossing { from: "vik", to: "øy", minutes: 600 },
]

test "the boat may arrive on the minute, but not a minute late" {
  vik = call_at("vik", 2, "10:00")
  expect leg(vik, call_at("nes", 2, "11:30"), chart) == :timed(30, 0)
  expect bad_legs([vik, call_at("nes", 2, "11:30")], chart).is_empty()
  expect bad_legs([vik, call_at("nes", 2, "11:29")], chart).map(bad => bad.leg) == [:timed(30, -1)]
}

test "a leg with no sailing time is flagged, however long there is for it" {
  expect leg(call_at("nes", 2, "10:00"), call_at("øy", 30, "10:00"), chart) is :untimed
}

test "two calls at one village need no sailing, but can't overlap" {
  expect leg(call_at("vik", 2, "10:00"), call_at("vik", 2, "11:00"), []).is_possible()
  expect not leg(call_at("vik", 2, "10:00"), call_at("vik", 2, each("10:00", "10:59")), [])
    .is_possible()
}

test "the night when the clocks go forward is an hour short" {
  expect leg(call_at("vik", 20, "21:00"), call_at("øy", 21, "08:00"), chart) == :timed(600, 0)
  expect leg(call_at("vik", 27, "21:00"), call_at("øy", 28, "08:00"), chart) == :timed(600, -60)
}

expect bad_legs([], chart).is_empty() and bad_legs([call_at("vik", 2, "10:00")], chart).is_empty()
