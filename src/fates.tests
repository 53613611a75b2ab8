// The rounds here call at Vik at 10:00 and Nes at 12:00, on Tuesdays 2 and 9 March.
import ../share/exception { Exception }
import ../share/round { RoundChange, Trip, Weekday }
import ../share/visit
import ./fjord { at, brief, calls_in, clock, later, march, two_weeks, weekly }
import ./forecast
import ./forecast { Facts }

fn vik(day: Int) -> Visit {
  Visit { village_id: "vik", series_id: "inner", known_as: march(day) }
}

fn extra(day: Int) -> Exception {
  :extra(Visit { ..vik(day), series_id: "extra", is_extra: true }, slot(day))
}

fn slot(day: Int) -> Slot { visit.slot_on(march(day), clock("15:00"), 60) }

fn given(facts: Facts, exceptions: [Exception]) -> Facts {
  entries =
    exceptions.map(exception => Entry { id: "", exception, reason: "Gale", made_at: facts.now })
  Facts { ..facts, exceptions: entries }
}

fn fates_in(facts: Facts) -> List<Fate> { forecast.of(facts).verdicts.map(verdict => verdict.fate) }

// The rounds have been published, but these exceptions still haven't been by `now`.
fn unpublished(exceptions: [Exception], now: Moment) -> Facts {
  Facts { ..given(later(two_weeks(), at(1, "11:00")), exceptions), now }
}

test "canceling, moving and adding each change one call" {
  facts = given(two_weeks(), [:cancel(vik(2)), :move(vik(9), slot(3)), extra(12)])
  expect calls_in(facts) == "nes 2 12:00, vik 3 15:00, nes 9 12:00, vik 12 15:00"
  expect fates_in(facts) == [:in_effect, :in_effect, :in_effect]
  expect forecast.of(facts).called_off.map(call => (brief(call), copy call.note))
    == [("vik 2 10:00", "Gale")]
}

test "a closure cancels the calls on its days, from the first to the last" {
  expect calls_in(given(two_weeks(), [:closure(march(2), march(9))])) == ""
  expect calls_in(given(two_weeks(), [:closure(march(3), march(8))])) == calls_in(two_weeks())
}

test "a visit can be moved out of a closure, and one that's inside is flagged and not dropped" {
  closure = Exception.closure(march(8), march(10))
  rescued = given(two_weeks(), [closure, :move(vik(9), slot(11))])
  expect calls_in(rescued) == "vik 2 10:00, nes 2 12:00, vik 11 15:00"
  expect not forecast.of(rescued).has_problems()

  caught = given(two_weeks(), [each(:move(vik(2), slot(10)), extra(10)), closure])
  expect fates_in(caught) == [:closed, :in_effect] and forecast.of(caught).has_problems()
  expect calls_in(caught).contains("vik 10 15:00")
}

test "an exception is flagged if its round no longer makes the visit" {
  var facts = given(two_weeks(), [each(:cancel(vik(9)), :move(vik(9), slot(11)))])
  match each("rhythm", "break", "stop", "end", "round") {
    "rhythm" => facts.rounds[0].round.rhythm = :fortnightly
    "break" => facts.rounds[0].changes = [RoundChange { week: march(8), trip: none }]
    "stop" => facts.rounds[0].round.stops = []
    "end" => facts.rounds[0].round.ends_on = march(8)
    else => facts.rounds.clear()
  }

  expect fates_in(facts) == [:lost] and forecast.of(facts).has_problems()
}

test "an exception stays with its visit when the round only gets new times" {
  var facts = given(two_weeks(), [:cancel(vik(2)), :move(vik(9), slot(11))])
  facts.rounds[0].round = weekly(:tuesday, [("vik", "09:00")])
  expect calls_in(facts) == "vik 11 15:00"
}

// The round has that weekday from the week of 1 March.
fn on_weekday(facts: Facts, weekday: Weekday) -> Facts {
  change = RoundChange { week: march(1), trip: Trip { ..facts.rounds[0].round.trip(), weekday } }
  Facts { ..facts, rounds: [facts.rounds[0].with_change(change)] }
}

test "an exception stays with its visit on any weekday, even one that has passed" (day: Weekday) {
  published = later(given(two_weeks(), [:move(vik(2), slot(5)), :cancel(vik(9))]), at(2, "09:00"))
  planned = forecast.of(on_weekday(published, day))
  expect planned.verdicts.map(verdict => verdict.fate) == [:in_effect, :in_effect]
  expect planned.calls.filter(it => it.visit.village_id == "vik").map(brief) == ["vik 5 15:00"]
}

test "a visit that has been made, or was canceled, isn't made on a later weekday" {
  facts = later(given(two_weeks(), [:cancel(vik(2))]), at(3, "10:00"))
  expect calls_in(on_weekday(facts, :thursday)) == "vik 11 10:00, nes 11 12:00"
}

test "a lost visit's cancellation is flagged until its new weekday, and its move after that too" {
  move = Exception.move(vik(2), slot(6))
  (exception, today, fate) = each(
    (move, 4, Fate.lost),
    (move, 5, Fate.lost),
    (Exception.cancel(vik(2)), 4, Fate.lost),
    (Exception.cancel(vik(2)), 5, Fate.over),
  )

  facts = on_weekday(given(two_weeks(), [exception]), :thursday)
  var ended = later(facts, at(today, "09:00"))
  ended.rounds[0].round.starts_on = march(8)
  expect fates_in(ended) == [fate]
}

test "a visit that was put off is flagged if its round is deleted after its usual day" {
  var facts = later(given(two_weeks(), [:move(vik(2), slot(5))]), at(3, "10:00"))
  facts.rounds.clear()
  expect calls_in(facts) == "" and fates_in(facts) == [:lost]
}

test "a published exception is over once its time has passed" {
  exceptions = [
    :cancel(vik(2)), :move(vik(9), slot(4)), extra(5), Exception.closure(march(2), march(3)),
  ]
  facts = later(given(two_weeks(), exceptions), at(6, "10:00"))
  expect fates_in(facts) == [:over, :over, :over, :over]

  // The visit that was brought forward isn't made again on its usual day.
  expect calls_in(facts) == "nes 9 12:00"
}

test "a cancellation or a closure is in effect until its last minute" {
  facts = given(two_weeks(), [:cancel(vik(2)), :closure(march(2), march(3))])
  expect fates_in(later(facts, at(2, "09:59"))) == [:in_effect, :in_effect]
  expect fates_in(later(facts, at(2, "10:00"))) == [:over, :in_effect]
  expect fates_in(later(facts, at(3, "23:59"))) == [:over, :in_effect]
  expect fates_in(later(facts, at(4, "00:00"))) == [:over, :over]
}

test "a cancellation takes effect again if its round gets a later time that day" {
  var facts = later(given(two_weeks(), [:cancel(vik(2))]), at(2, "11:00"))
  facts.rounds[0].round = weekly(:tuesday, [("vik", "14:00")])
  expect fates_in(facts) == [:in_effect] and calls_in(facts) == "vik 9 14:00"
}

test "an exception that wasn't published in time is flagged, but doesn't stop other changes" {
  late =
    each(:cancel(vik(2)), :move(vik(2), slot(5)), extra(2), Exception.closure(march(2), march(2)))
  facts = unpublished([late], at(3, "00:00"))
  expect fates_in(facts) == [:too_late] and not forecast.of(facts).has_problems()
  expect calls_in(facts) == "vik 9 10:00, nes 9 12:00"
}

test "a village doesn't lose a visit that was to be brought forward to a time that has passed" {
  facts = unpublished([:move(vik(9), slot(3))], at(3, "15:00"))
  expect fates_in(facts) == [:missed] and forecast.of(facts).has_problems()
  expect calls_in(facts) == "vik 9 10:00, nes 9 12:00"

  // If its round has lost it too, withdrawing the move is the way out.
  planned = forecast.of(Facts { ..facts, rounds: [] })
  expect planned.verdicts[0].fate is :lost
  expect planned.why_not_withdraw(planned.verdicts[0]) is none
}

test "a visit with no usual time that misses its new one stays where residents expect it" {
  (first, second) = each(
    (Exception.move(vik(2), slot(5)), Exception.move(vik(2), slot(3))),
    (extra(5), Exception.extra(extra(5).visit() else panic("it has one"), slot(3))),
  )

  facts = given(later(given(two_weeks(), [first]), at(3, "16:00")), [second])
  expect fates_in(facts) == [:missed] and forecast.of(facts).has_problems()
  expect calls_in(facts) == "vik 5 15:00, vik 9 10:00, nes 9 12:00"
}
