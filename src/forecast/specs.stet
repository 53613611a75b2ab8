// The terms that the forecast's claims are written in. None of this runs, and it's kept apart from
// the code that it checks, even where the two look alike.
part of forecast

pub spec fn is_in_order(calls: [Call]) -> Bool {
  every j in 0..calls.size {
    every i in 0..j { calls[i].slot.starts <= calls[j].slot.starts }
  }
}

// Whether the call is still to come, and its visit hasn't been made.
pub spec fn Facts.is_open(self, call: Call) -> Bool {
  call.slot.starts > @now
    and every known in @published { known.visit != call.visit or known.slot.starts > @now }
}

// Whether a stop's time on that date has passed, or its round has called there that week.
pub spec fn Facts.is_spent(self, round_id: Text, stop: Stop, date: Date) -> Bool {
  visit.slot_on(date, stop.arrives, stop.stay).starts <= @now or any made in @published {
    made.slot.starts <= @now and made.visit.shares_week_with(visit_on(round_id, stop, date))
  }
}

// Whether it has been published, or has an exception.
pub spec fn Facts.knows(self, visit: Visit) -> Bool {
  (any call in @published { call.visit == visit })
    or any entry in @exceptions { entry.exception.visit() == visit }
}

// Whether it's known already, or else its round has no known visit there that week.
pub spec fn Facts.is_no_second(self, visit: Visit) -> Bool {
  @knows(visit) or every other: Visit { not (other.shares_week_with(visit) and @knows(other)) }
}

// Whether a round stops there, or a call there has been published.
pub spec fn Facts.is_on_the_map(self, village_id: Text) -> Bool {
  (any call in @published { call.visit.village_id == village_id })
    or any listed in @rounds { listed.ever_calls_at(village_id) }
}

// Whether a move or an extra visit asks for that call.
pub spec fn Facts.is_one_time(self, call: Call) -> Bool {
  any entry in @exceptions {
    entry.exception.visit() == call.visit and entry.exception.slot() == call.slot
  }
}

// Whether any of it is in a closure that hasn't ended.
pub spec fn Facts.is_closed(self, slot: Slot) -> Bool {
  any entry in @exceptions {
    entry.exception is :closure(first, last)
      and oslo.date(@now) <= last
      and slot.touches(first, last)
  }
}

pub spec fn is_usual(call: Call, rounds: [ListedRound], first: Date, last: Date) -> Bool {
  date = call.usual_date()
  first <= date <= last and any listed in rounds {
    any stop in listed.stops_on(date) { is_call_for(call, listed.id, stop, date) }
  }
}

// Whether it's the call that a round's stop makes on that date.
pub spec fn is_call_for(call: Call, round_id: Text, stop: Stop, date: Date) -> Bool {
  call.visit.shares_week_with(visit_on(round_id, stop, date))
    and call.usual_date() == date
    and call.slot == visit.slot_on(date, stop.arrives, stop.stay)
    and call.note.is_empty()
}

pub spec fn visit_on(round_id: Text, stop: Stop, date: Date) -> Visit {
  Visit { village_id: stop.village_id, series_id: round_id, known_as: date }
}

// Whether the exception has nothing left to do.
pub spec fn Facts.is_done(self, entry: Entry, usual: [Call]) -> Bool {
  match entry.exception {
    :cancel(visit) => (every call in @published {
      call.visit != visit and call != entry.stands_for
    }) and (every call in usual { call.visit != visit })
    :move(visit, slot) | :extra(visit, slot) => slot.starts <= @now
      and any call in @published { call.visit == visit and call.slot == slot }
    :closure(first, last) => last < oslo.date(@now) and every call in @published {
      call.slot.starts <= entry.made_at or not call.slot.touches(first, last)
    }
  }
}

// Whether it falls back on its visit's published call just if it has missed its time, and that call
// is a move or an extra visit.
pub spec fn Facts.keeps_what_is_published(self, verdict: Verdict) -> Bool {
  which = verdict.entry.exception.visit()
  if verdict.fallback is some(:published(known)) {
    verdict.fate is :missed
      and @published.has(known)
      and known.visit == which
      and @was_one_time(known)
  } else {
    verdict.fate is not :missed
      or every known in @published { known.visit != which or not @was_one_time(known) }
  }
}

spec fn is_named(visit: Visit, known: Set<Visit>) -> Bool {
  known.has(visit) or every other in known { not other.shares_week_with(visit) }
}

// Whether they include each of the round's stops, if it sails that day.
spec fn has_trip(calls: [Call], listed: ListedRound, date: Date) -> Bool {
  every stop in listed.stops_on(date) {
    any call in calls { is_call_for(call, listed.id, stop, date) }
  }
}
