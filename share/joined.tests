import ./round { ClockTime, StayMinutes }
import ./visit

// A day is counted from Monday 1 March 2027, so the clocks go forward on day 27.
fn day(number: Int) -> Date {
  Date { year: 2027, month: 3, day: 1 }.plus_days(number) else panic("too far off")
}

fn slot(number: Int, hour: Int = 10, stay: StayMinutes = 60) -> Slot {
  arrives = ClockTime.of(TimeOfDay.from_ms_since_midnight(hour * 3_600_000)) else panic("no time")
  visit.slot_on(day(number), arrives, stay)
}

fn canceled(week: Int, reason: Str = "") -> Change {
  Change { was: [slot(7 * week + 1)], now: none, reason }
}

fn moved(week: Int, days_later: Int = 2) -> Change {
  Change { ..canceled(week), now: slot(7 * week + 1 + days_later) }
}

fn sizes(changes: [Change]) -> List<Int> { lines(changes).map(line => Int(line.changes.size)) }

fn dates_for(weeks: [Int]) -> Text { lines(weeks.map(week => canceled(week)))[0].dates().text() }

expect sizes([]).is_empty() and sizes([canceled(0), canceled(1)]) == [1, 1]

test "three alike lines are joined, across a change of clocks, where the soonest was" {
  changes = [moved(0), canceled(2), moved(3), canceled(4), canceled(5)]
  expect lines(changes).map(line => copy line.changes)
    == [[moved(0)], [canceled(2), canceled(4), canceled(5)], [moved(3)]]
}

test "lines aren't alike if they differ by anything but whole weeks" {
  odd = each(
    Change { ..moved(2), reason: "Gale" },
    Change { ..moved(2), now: none },
    Change { ..moved(2), was: [] },
    Change { ..moved(2), was: [slot(15), slot(16)] },
    Change { ..moved(2), was: [slot(15, hour: 9)] },
    Change { ..moved(2), now: slot(17, stay: 61) },
    Change { ..moved(2), now: slot(17, hour: 9, stay: 120) },
    moved(2, days_later: 3),
    moved(2, days_later: 9),
  )

  expect sizes([moved(0), moved(1), odd]) == [1, 1, 1]
}

test "a call that ends at another time on the night when the clocks change has its own line" {
  nights = [13, 20, 27, 34].map(n => Change { was: [], now: slot(n, 1, 120), reason: "" })
  expect sizes(nights) == [3, 1]
}

test "the dates are given in whichever way names fewer, and are listed on a tie" {
  expect dates_for([0, 1, 2]) == "every week from 2 March to 16 March"
  expect dates_for([0, 1, 3]) == "on 2, 9 and 23 March"
  expect dates_for([0, 1, 3, 4]) == "every week from 2 March to 30 March, except 16 March"
  expect dates_for([0, 1, 4, 5]) == "on 2, 9, 30 March and 6 April"
  expect dates_for([0, 2, 6, 8]) == "every other week from 2 March to 27 April, except 30 March"
  expect dates_for([1, 5, 9]) == "every fourth week from 9 March to 4 May"
  expect dates_for([1, 9, 17]) == "every 8 weeks from 9 March to 29 June"
}

test "a moved call goes by its new date, and says if its old time was in another week" {
  [line] = lines([0, 1, 2].map(week => moved(week, days_later: 6))) else panic("not joined")
  first = copy line.changes[0]
  expect line.dates().text() == "every week from 8 March to 22 March"
  expect weekly_time(first, slot(7)) == "Mondays 10:00–11:00"
  expect weekly_time(first, first.was[0]) == "Tuesdays 10:00–11:00, 1 week earlier"
}

test "each change is in one line, which names just its calls' dates" (picks: List<(u8, u8)>) {
  changes = Set.of(picks.map(((week, kind)) => (Int(week) % 26, Int(kind) % 3)))
    .map(((week, kind)) => if kind == 0 { canceled(week) } else { moved(week, 4 * kind) })

  found = lines(changes)
  shown = found.flat_map(line => copy line.changes)
  expect shown.size == changes.size and changes.all(change => shown.has(change))
  for line in found {
    expect line.changes.size != 2
    expect named(line.dates()) == line.changes.map(it => (it.now else it.was[0]).date())
  }
}

// What a resident would count off on a calendar.
fn named(dates: Dates) -> List<Date> {
  match dates {
    :listed(all) => all
    :repeating(run) => {
      var all = List<Date>(), date = run.first
      while date <= run.last {
        if not run.skipped.has(date) { all.push(date) }
        date = oslo.days_after(date, 7 * run.weeks)
      }

      all
    }
  }
}
