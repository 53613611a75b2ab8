fn march(day: Int) -> Date { Date.of(2027, 3, day) else panic("no such day") }

// March 1, 2027 is a Monday.
fn tuesdays(rhythm: Rhythm, from: Int, until: Date? = none) -> List<Int> {
  round = Round {
    name: "Inner",
    weekday: :tuesday,
    rhythm,
    starts_on: march(from),
    ends_on: until,
    stops: [],
  }

  march(1).through(march(31)).filter(date => round.sails_on(date)).map(date => Int(date.day))
}

expect tuesdays(:weekly, 1) == [2, 9, 16, 23, 30]
expect tuesdays(:fortnightly, 2) == [2, 16, 30]
expect tuesdays(:fortnightly, 3) == [9, 23]
expect tuesdays(:three_weeks, 1) == [2, 23]
expect tuesdays(:four_weeks, 1) == [2, 30]
expect tuesdays(:weekly, 9, until: march(23)) == [9, 16, 23]

test "a round that has no end always has next dates, a rhythm apart" (
  rhythm: Rhythm,
  weekday: Weekday,
  days_later: u8,
) {
  round = Round { name: "Inner", weekday, rhythm, starts_on: march(20), stops: [] }
  dates = round.next_dates(march(1).plus_days(days_later) else march(1), 3)
  expect dates.size == 3 and time.days_between(dates[0], dates[2]) == 14 * rhythm.weeks
}
