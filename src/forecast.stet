// Expands the draft into dated calls: what the timetable would be if it were published now.
import time { Date }
import ../share/oslo
import ../share/reach
import ../share/reach { BadLeg }
import ../share/round { ListedRound }
import ../share/sailing { Crossing }
import ../share/visit
import ../share/visit { Call, Visit }

// A timetable covers this week and the 25 after it.
const weeks_ahead = 26

pub fn last_day(now: Moment) -> Date {
  oslo.days_after(oslo.date(now).monday(), 7 * weeks_ahead - 1)
}

// All that a forecast goes by.
pub data Facts {
  rounds: List<ListedRound>,
  crossings: List<Crossing>,
  published: List<Call> = [],  // past ones too, in order
  now: Moment,
  through: Date,
}

// `calls` are those still to begin, in order.
pub data Forecast { calls: List<Call>, bad_legs: List<BadLeg>, through: Date }

pub fn Forecast.has_problems(self) -> Bool { not @bad_legs.is_empty() }

pub fn of(facts: Facts) -> Forecast {
  begun = facts.published.filter(call => call.slot.starts <= facts.now)
  made = Set.of(begun.map(call => copy call.visit))

  // If a round gets a later time on the day that it sailed, its visits aren't made again.
  var calls = usual_calls(facts.rounds, oslo.date(facts.now), facts.through)
  calls.retain(call => call.slot.starts > facts.now and not made.has(call.visit))
  calls.sort_by(call => call.slot.starts)

  // The boat sets out from the last call that has begun.
  voyage = begun[max(begun.size - 1, 0)..] + calls
  Forecast { bad_legs: reach.bad_legs(voyage, facts.crossings), calls, through: facts.through }
}

// The calls that the rounds alone would make on these days.
pub fn usual_calls(rounds: [ListedRound], first: Date, last: Date) -> List<Call> {
  var calls = List<Call>()
  for date in first.through(last) {
    for listed in rounds {
      if not listed.round.sails_on(date) { continue }
      for stop in listed.round.stops {
        calls.push(Call {
          visit: Visit { village_id: stop.village_id, series_id: listed.id, usual_date: date },
          slot: visit.slot_on(date, stop.arrives, stop.stay),
        })
      }
    }
  }

  calls
}
