// Expands the rounds into the calls that they alone would make.
part of forecast

// From the start of today, so some of them may have passed.
fn scheduled_calls(facts: Facts) -> List<Call> {
  claim every call in result {
    is_usual(call, facts.rounds, oslo.date(facts.now), facts.through)
      and facts.is_on_the_map(call.visit.village_id)
      and facts.is_no_second(call.visit)
  }

  claim every date in oslo.date(facts.now).through(facts.through) {
    every listed in facts.rounds { has_trip(result, listed, date) }
  }

  calls_between(facts.rounds, known_visits(facts), oslo.date(facts.now), facts.through)
}

// The usual calls. If a round gets a later time in the week that it sailed, its visits aren't made
// again.
fn still_to_make(scheduled: [Call], setting: Setting) -> List<Call> {
  scheduled.filter(call => call.slot.starts > setting.now and not setting.has_begun(call.visit))
}

fn calls_between(rounds: [ListedRound], known: Set<Visit>, first: Date, last: Date) -> List<Call> {
  claim every call in result {
    is_usual(call, rounds, first, last) and is_named(call.visit, known)
  }

  claim every date in first.through(last) {
    every listed in rounds { has_trip(result, listed, date) }
  }

  var calls = List<Call>()
  dates = first.through(last)
  for days_done, date in dates {
    invariant every call in calls {
      is_usual(call, rounds, first, last) and is_named(call.visit, known)
    }

    invariant every day in dates[..days_done] {
      every listed in rounds { has_trip(calls, listed, day) }
    }

    spec before_today = calls
    for rounds_done, listed in rounds {
      invariant every call in calls {
        is_usual(call, rounds, first, last) and is_named(call.visit, known)
      }

      invariant every call in before_today { calls.has(call) }
      invariant every earlier in rounds[..rounds_done] { has_trip(calls, earlier, date) }

      calls += trip_calls(listed, date, known)
    }
  }

  calls
}

fn trip_calls(listed: ListedRound, date: Date, known: Set<Visit>) -> List<Call> {
  claim has_trip(result, listed, date)
  claim every call in result {
    is_named(call.visit, known)
      and any stop in listed.stops_on(date) { is_call_for(call, listed.id, stop, date) }
  }

  listed.stops_on(date).map(stop => stop_call(listed.id, stop, date, known))
}

fn stop_call(round_id: Text, stop: Stop, date: Date, known: Set<Visit>) -> Call {
  claim is_call_for(result, round_id, stop, date) and is_named(result.visit, known)

  which = Visit { village_id: stop.village_id, series_id: round_id, known_as: date }.among(known)
  Call {
    shifted_to: if which.known_as == date { none } else { date },
    visit: which,
    slot: visit.slot_on(date, stop.arrives, stop.stay),
  }
}

fn known_visits(facts: Facts) -> Set<Visit> {
  claim every visit: Visit { result.has(visit) == facts.knows(visit) }

  Set.of(
    facts.published.map(call => copy call.visit)
      + facts.exceptions.filter_map(entry => entry.exception.visit())
  )
}
