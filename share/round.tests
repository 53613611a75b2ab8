fn march(day: Int) -> Date { Date.of(2027, 3, day) else panic("no such day") }

const stops: Stops = [
  Stop { id: 0, village_id: "vik", arrives: TimeOfDay { hour: 10, minute: 0, second: 0, ms: 0 } },
]

fn days(listed: ListedRound) -> List<Int> {
  sailed = march(1).through(march(31)).filter(date => not listed.stops_on(date).is_empty())
  sailed.map(date => Int(date.day))
}

// March 1, 2027 is a Monday.
fn tuesdays(rhythm: Rhythm, from: Int, until: Date? = none) -> List<Int> {
  round = Round {
    name: "Inner",
    weekday: :tuesday,
    rhythm,
    starts_on: march(from),
    ends_on: until,
    stops,
  }

  days(ListedRound { id: "", round })
}

expect tuesdays(:weekly, 1) == [2, 9, 16, 23, 30]
expect tuesdays(:fortnightly, 2) == [2, 16, 30]
expect tuesdays(:fortnightly, 3) == [9, 23]
expect tuesdays(:three_weeks, 1) == [2, 23]
expect tuesdays(:four_weeks, 1) == [2, 30]
expect tuesdays(:weekly, 9, until: march(23)) == [9, 16, 23]

test "a round that has no end always has next dates, a rhythm apart" (
  rhythm: Rhythm,
  weekday: Weekday,
  days_later: u8,
) {
  round = Round { name: "Inner", weekday, rhythm, starts_on: march(20), stops }
  dates = ListedRound { id: "", round }.next_dates(march(1).plus_days(days_later) else march(1), 3)
  expect dates.size == 3 and time.days_between(dates[0], dates[2]) == 14 * rhythm.weeks
}

// ## Changes

fn on_tuesdays(rhythm: Rhythm, from: Int = 1) -> ListedRound {
  ListedRound {
    id: "",
    round: Round { name: "Inner", weekday: :tuesday, rhythm, starts_on: march(from), stops },
  }
}

fn sailing(week: Int, weekday: Weekday, rhythm: Rhythm) -> RoundChange {
  RoundChange { week: march(week), trip: Trip { weekday, rhythm, stops } }
}

fn pause(week: Int) -> RoundChange { RoundChange { week: march(week), trip: none } }

test "a change holds from its week until the next, in whichever order they're made" {
  listed = on_tuesdays(:weekly).with_change(sailing(22, :monday, :weekly))
  expect days(listed.with_change(sailing(8, :sunday, :weekly))) == [2, 14, 21, 22, 29]
  expect days(listed.with_change(pause(8))) == [2, 22, 29]
  expect days(listed.with_change(pause(22))) == [2, 9, 16]
  expect days(listed.with_change(pause(8)).without_change(march(22))) == [2]
}

test "a round keeps to its weeks on a new weekday" {
  expect days(on_tuesdays(:fortnightly).with_change(sailing(8, :friday, :fortnightly))) == [2, 19]

  // Its first Tuesday is the 9th, though there's a Friday before that.
  expect days(on_tuesdays(:fortnightly, from: 3).with_change(sailing(1, :friday, :fortnightly)))
    == [12, 26]
}

test "a new rhythm, or sailing again, counts from the chosen week" {
  expect days(on_tuesdays(:weekly).with_change(sailing(8, :tuesday, :fortnightly))) == [2, 9, 23]
  again = on_tuesdays(:fortnightly).with_change(sailing(22, :tuesday, :fortnightly))
  expect days(again) == [2, 16, 30] and days(again.with_change(pause(15))) == [2, 23]
}

test "an edit with no week chosen is a change from this week, unless it's of the name or dates" {
  (listed, today) = (on_tuesdays(:weekly), march(10))
  renamed = listed.edited(Round { ..listed.round, name: "Islands", ends_on: march(23) }, today)
  expect renamed.changes.is_empty() and renamed.round.name == "Islands"
  expect days(renamed) == [2, 9, 16, 23]

  fridays = listed.edited(Round { ..listed.round, weekday: :friday }, today)
  expect fridays.changes == [sailing(8, :friday, :weekly)]
  expect fridays.edited(listed.round, march(14)) == listed
  expect days(fridays.edited(listed.round, march(15))) == [2, 12, 16, 23, 30]
}

test "such an edit keeps this week's reason, and only ends a break if it gives a new trip" {
  (listed, today) = (on_tuesdays(:weekly), march(10))
  mondays = Round { ..listed.round, weekday: :monday }
  fridays = listed.with_change(RoundChange { ..sailing(8, :friday, :weekly), reason: "School" })
  expect fridays.edited(mondays, today).changes.map(it => copy it.reason) == ["School"]

  paused = listed.with_change(RoundChange { ..pause(8), reason: "Yard" })
  expect days(paused.edited(Round { ..paused.as_of(today), name: "Islands" }, today)) == [2]
  expect paused.edited(mondays, today).changes == [sailing(8, :monday, :weekly)]
}

test "a new first date has it count from the first of its weekdays from there" {
  change = sailing(1, :friday, :fortnightly)
  listed = on_tuesdays(each(:weekly, :fortnightly)).with_change(change)
  later = listed.edited(Round { ..listed.as_of(march(1)), starts_on: march(11) }, march(1))
  expect days(listed) == [5, 19] and days(later) == [12, 26]
}

test "its next dates are found beyond a break of any length" {
  far = RoundChange { ..sailing(1, :monday, :weekly), week: Date { year: 9000, month: 1, day: 6 } }
  listed = on_tuesdays(:weekly).with_change(pause(8)).with_change(far)
  expect listed.next_dates(march(1), 3).map(date => "{date}")
    == ["2027-03-02", "9000-01-06", "9000-01-13"]
}
