// What `forecast.of` claims of its lists is true of the rows, once it's published.
part of guarantees

pub proof fn draft_is_followed(
  before: Published,
  after: Published,
  draft: Draft,
  facts: Facts,
  planned: Forecast,
) {
  require before.is_listed_by(facts.published) and draft.is_listed_by(facts)
  require identical(planned, forecast.of(facts)) and not planned.has_problems()
  require after.has_same_past(before, facts.now) and after.has_just_coming(planned.calls, facts.now)
  require after.latest()?.through == facts.through
  claim follows_exceptions(after, draft, facts.now) and follows_rounds(after, draft, facts.now)
  claim gives_no_second_visit(before, after, draft, facts.now)

  prove every visit: Visit {
    was_made(after, visit, facts.now)
      == any call in facts.published { call.visit == visit and call.slot.starts <= facts.now }
  }

  prove every call: Call { is_one_time(draft, call) == facts.is_one_time(call) }
  prove every slot: Slot { is_closed(draft, slot, facts.now) == facts.is_closed(slot) }
  prove every visit: Visit {
    has_exception(draft, visit)
      == any entry in facts.exceptions { entry.exception.visit() == visit }
  }

  prove every call in planned.calls {
    has_exception(draft, call.visit) == false or facts.is_one_time(call)
  }

  prove every call in planned.calls { is_usual(draft, call) or facts.is_one_time(call) }
  prove follows_exceptions(after, draft, facts.now)
  prove every visit: Visit { is_known(before, draft, visit) == facts.knows(visit) }
  prove every call in planned.usual {
    after.call_at(call.slot.starts) == call
      or is_closed(draft, call.slot, facts.now)
      or has_exception(draft, call.visit)
  }

  prove every listed in facts.rounds {
    every date: Date {
      every stop in listed.stops_on(date) {
        if oslo.date(facts.now) <= date <= facts.through {
          is_made_or_excused(after, draft, listed.id, stop, date, facts.now)
        }
      }
    }
  } by {
    if oslo.date(facts.now) <= date <= facts.through {
      prove oslo.date(facts.now).through(facts.through).has(date)
      prove facts.is_spent(listed.id, stop, date)
        or planned.usual.any(call => forecast.is_call_for(call, listed.id, stop, date))
    }
  }
}

pub proof fn visits_are_kept(
  before: Published,
  after: Published,
  draft: Draft,
  facts: Facts,
  planned: Forecast,
) {
  require before.is_listed_by(facts.published) and draft.is_listed_by(facts)
  require every saved in draft.overdue { facts.was_overdue.has(saved.visit) }
  require identical(planned, forecast.of(facts)) and not planned.has_problems()
  require after.has_same_past(before, facts.now) and after.has_just_coming(planned.calls, facts.now)
  claim keeps_visits(before, after, draft, facts.now)

  prove every known in facts.published {
    not is_in_its_round(draft, known) or fates.is_owed(known, facts.rounds, facts.was_overdue)
  }

  prove every call in planned.usual {
    after.call_at(call.slot.starts) == call
      or is_closed(draft, call.slot, facts.now)
      or has_exception(draft, call.visit)
  } by {
    prove is_closed(draft, call.slot, facts.now) == facts.is_closed(call.slot)
  }

  prove every call in planned.usual { is_usual(draft, call) and call.slot.starts > facts.now }
  prove every known in facts.published {
    if known.slot.starts > facts.now and not was_made(after, known.visit, facts.now) {
      facts.is_open(known)
    }
  }
}

pub proof fn lost_visits_are_held_back(
  after: Published,
  draft: Draft,
  facts: Facts,
  planned: Forecast,
) {
  require draft.is_listed_by(facts) and after.has_just_coming(planned.calls, facts.now)
  require identical(planned, forecast.of(facts)) and not planned.has_problems()
  claim has_no_lost_visit(after, draft, facts.now)

  prove every call in planned.usual { is_usual(draft, call) }
  prove every call in planned.calls {
    planned.usual.has(call) or call.visit.is_extra or round_calls_that_week(draft, call)
  }
}
