import time { Date, TimeOfDay }
import ./round { ClockTime }
import ./visit
import ./visit { Visit }

// An hour's call on a day in March 2027.
pub fn call_at(village_id: Str, day: Int, arrives: Str) -> Call {
  date = Date.of(2027, 3, day) else panic("no such day")
  clock = ClockTime.of(TimeOfDay.parse(arrives) else panic("not a time")) else panic("seconds")
  Call {
    visit: Visit { village_id, series_id: "round", known_as: date },
    slot: visit.slot_on(date, clock, 60),
  }
}

const chart: List<Crossing> = [
  Crossing { from: "nes", to: "vik", minutes: 30 },
  Crossing { from: "vik", to: "øy", minutes: 600 },
]

const early = Moment.epoch()  // before any of the calls

test "the boat may arrive on the minute, but not a minute late" {
  vik = call_at("vik", 2, "10:00")
  expect leg(vik, call_at("nes", 2, "11:30"), chart, [], early) == :timed(30, 0)
  expect bad_legs([vik, call_at("nes", 2, "11:30")], chart, [], early).is_empty()
  expect bad_legs([vik, call_at("nes", 2, "11:29")], chart, [], early).map(bad => bad.leg)
    == [:timed(30, -1)]
}

test "a leg with no sailing time is flagged, however long there is for it" {
  expect leg(call_at("nes", 2, "10:00"), call_at("øy", 30, "10:00"), chart, [], early) is :untimed
}

test "two calls at one village need no sailing, but can't overlap" {
  expect leg(call_at("vik", 2, "10:00"), call_at("vik", 2, "11:00"), [], [], early).is_possible()
  expect not leg(
    call_at("vik", 2, "10:00"),
    call_at("vik", 2, each("10:00", "10:59")),
    [],
    [],
    early,
  ).is_possible()
}

test "the night when the clocks go forward is an hour short" {
  expect leg(call_at("vik", 20, "21:00"), call_at("øy", 21, "08:00"), chart, [], early)
    == :timed(600, 0)
  expect leg(call_at("vik", 27, "21:00"), call_at("øy", 28, "08:00"), chart, [], early)
    == :timed(600, -60)
}

expect bad_legs([], chart, [], early).is_empty()
  and bad_legs([call_at("vik", 2, "10:00")], chart, [], early).is_empty()

test "once its call has ended, the boat sets out now, and may arrive just on time" {
  (vik, nes) = (call_at("vik", 2, "10:00"), call_at("nes", 2, "12:00"))
  expect leg(vik, nes, chart, [], nes.slot.starts - 61m) == :timed(30, 30)
  expect leg(vik, nes, chart, [], nes.slot.starts - 40m) == :timed(30, 10)
  expect leg(vik, nes, chart, [], nes.slot.starts - 30m) == :timed(30, 0)
  expect leg(vik, nes, chart, [], nes.slot.starts - 30m + 1ms) == :short_notice(30)
}

test "only a coming call in that village, and no later, may have the boat on its way" {
  (vik, nes) = (call_at("vik", 2, "10:00"), call_at("nes", 2, "12:00"))
  now = nes.slot.starts - 10m
  expect leg(vik, nes, chart, [call_at("nes", 2, each("11:51", "12:00"))], now) == :timed(30, 30)
  others = [call_at("nes", 2, "11:50"), call_at("øy", 2, "11:55"), call_at("nes", 2, "12:01")]
  expect leg(vik, nes, chart, others, now) == :short_notice(30)
}
