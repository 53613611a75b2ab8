// Expands the draft into dated calls: what the timetable would be if it were published now.
// `of` expands the rounds, judges each exception, holds the calls that publishing late would lose,
// and applies the exceptions. In every part, `usual` is the list that a Forecast has by that name.
part forecast/applying
part forecast/expanding
part forecast/holding
part forecast/specs
part forecast/withdrawing
part proofs/forecast

import time { Date }
import ../share/exception { Entry, Exception, Fallback, Fate, Standing, Verdict }
import ../share/oslo
import ../share/reach
import ../share/reach { BadLeg }
import ../share/round { ListedRound, Stop }
import ../share/sailing { Crossing }
import ../share/visit
import ../share/visit { Call, Slot, Visit }
import ./fates
import ./fates { Setting }

// A timetable covers this week and the 25 after it.
const weeks_ahead = 26

pub fn last_day(now: Moment) -> Date {
  oslo.days_after(oslo.date(now).monday(), 7 * weeks_ahead - 1)
}

// All that a forecast goes by.
pub data Facts {
  rounds: List<ListedRound>,
  crossings: List<Crossing>,
  exceptions: List<Entry> = [],   // at most one for each visit
  undone: List<Exception> = [],   // published, and withdrawn or replaced since
  was_overdue: List<Visit> = [],  // when a round was last edited
  published: List<Call> = [],     // past ones too, in order
  now: Moment,
  through: Date,
}

pub data Forecast {
  calls: List<Call>,       // those still to begin, in order
  called_off: List<Call>,  // the calls that won't be made, each with the reason as its note
  usual: List<Call>,       // the coming calls that the rounds alone would make
  overdue: List<Call>,     // the published calls whose visits have no exception and no usual time
  verdicts: List<Verdict>,
  bad_legs: List<BadLeg>,
  through: Date,
}

pub fn Forecast.has_problems(self) -> Bool {
  not @bad_legs.is_empty()
    or not @overdue.is_empty()
    or @verdicts.any(verdict => verdict.fate.stops_publishing)
}

// Returns none if the visit has begun, or isn't in the draft.
pub fn Forecast.standing(self, visit: Visit) -> Standing? {
  claim if result is some(found) { @calls.has(found.call) or @called_off.has(found.call) }

  exception_id = @exception_id(visit)
  if @calls.first_where(it => it.visit == visit) is some(call) {
    return Standing { call, exception_id }
  }

  Standing {
    call: try @called_off.first_where(it => it.visit == visit),
    is_off: true,
    exception_id,
  }
}

pub fn Forecast.exception_id(self, visit: Visit) -> Text? {
  @verdicts.first_where(verdict => verdict.entry.exception.visit() == visit)?.entry.id
}

pub fn of(facts: Facts) -> Forecast {
  // Every exception gets a verdict, and one that's in effect shows in the calls.
  claim result.verdicts.map(verdict => verdict.entry) == facts.exceptions
  claim every verdict in result.verdicts {
    if verdict.fate is :in_effect and verdict.entry.exception.slot() is some(slot) {
      result.calls.any(call => call.visit == verdict.entry.exception.visit() and call.slot == slot)
    }
  }

  // None is put away as over while it still has work to do, or if it never did its work.
  claim every verdict in result.verdicts {
    if verdict.fate is :over { facts.is_done(verdict.entry, result.usual) }
  }

  // A visit that's canceled or moved gets no call from its round, unless that's flagged.
  claim every verdict in result.verdicts {
    if not verdict.fate.stops_publishing and verdict.entry.exception.visit() is some(changed) {
      every call in result.calls { call.visit != changed or facts.is_one_time(call) }
    }
  }

  // A new time that's still to come gets its call, unless the visit has been made already.
  claim if not result.has_problems() {
    every entry in facts.exceptions {
      if entry.exception.visit() is some(visit)
          and entry.exception.slot() is some(slot)
          and facts.is_open(Call { visit, slot }) {
        any call in result.calls { call.visit == visit and call.slot == slot }
      }
    }
  }

  // A visit that its round has lost gets no call, unless that's flagged.
  claim if not result.has_problems() {
    every call in result.calls {
      result.usual.has(call) or not fates.is_lost(call.visit, call.usual_date(), facts.rounds)
    }
  }

  // Nobody is sent out during a closure, unless that's flagged.
  claim if not result.has_problems() {
    every call in result.calls { not facts.is_closed(call.slot) }
  }

  // No village loses a visit without a reason.
  claim every date in oslo.date(facts.now).through(facts.through) {
    every listed in facts.rounds {
      every stop in listed.stops_on(date) {
        facts.is_spent(listed.id, stop, date)
          or result.usual.any(call => is_call_for(call, listed.id, stop, date))
      }
    }
  }

  claim every call in result.usual {
    call.slot.starts > facts.now
      and is_usual(call, facts.rounds, oslo.date(facts.now), facts.through)
  }

  // Nor does it get a second in one week.
  claim every call in result.calls { facts.is_no_second(call.visit) }

  claim every call in result.usual {
    result.calls.has(call)
      or facts.is_closed(call.slot)
      or any entry in facts.exceptions { entry.exception.visit() == call.visit }
  }

  // Nor does an exception hide a visit that a village is waiting for. It stays in the plan, where
  // it can be moved or canceled, unless its round has lost it.
  claim every verdict in result.verdicts {
    every known in facts.published {
      if verdict.entry.exception.visit() == known.visit and facts.is_open(known) {
        verdict.fate is :lost
          or result.calls.any(call => call.visit == known.visit)
          or result.called_off.any(call => call.visit == known.visit)
      }
    }
  }

  claim every verdict in result.verdicts { facts.keeps_what_is_published(verdict) }

  // A published visit that its round still has, and that has no exception, has a usual time to go
  // to. If not, it's flagged, and stays at the time that residents know.
  claim every known in facts.published {
    if fates.is_owed(known, facts.rounds, facts.was_overdue)
        and facts.is_open(known)
        and (every entry in facts.exceptions { entry.exception.visit() != known.visit }) {
      result.usual.any(call => call.visit.shares_week_with(known.visit))
        or (result.overdue.has(known) and result.calls.has(known))
    }
  }

  // No call is made up, is in the past, or repeats a visit that has been made. One that's only
  // there because residents expect it has to be settled before anything is published.
  claim every call in result.calls {
    facts.is_open(call)
      and (facts.is_one_time(call)
        or is_usual(call, facts.rounds, oslo.date(facts.now), facts.through)
        or (facts.published.has(call) and result.has_problems()))
  }

  claim is_in_order(result.calls) and result.through == facts.through

  // A call that's off can be given a new time, so its village has to be a real one.
  claim every call in result.called_off { facts.is_on_the_map(call.visit.village_id) }

  // Nothing is flagged just if the boat can sail every leg, beginning at its last call, and has
  // the notice that it needs.
  claim voyage(facts, result.calls) returns _
  claim result.bad_legs.is_empty()
    == (reach.can_sail(voyage(facts, result.calls), facts.crossings)
      and reach.all_have_notice(
        voyage(facts, result.calls),
        facts.crossings,
        facts.published,
        facts.now,
      ))

  scheduled = scheduled_calls(facts)
  setting = Setting(facts.now, scheduled, facts.published, facts.rounds, facts.exceptions)
  usual = still_to_make(scheduled, setting)
  verdicts = facts.exceptions.map(entry => judge(entry, facts, setting, usual))
  applied = to_apply(verdicts)
  held = held_calls(facts, setting, usual, verdicts)
  untouched = untouched_calls(usual, applied, held)
  calls = on_calls(untouched, applied, held)
  called_off = off_calls(untouched, applied, setting)

  proof rounds_are_followed(facts, usual, verdicts, held, calls)
  proof visits_stay_in_view(setting, usual, applied, held, calls, called_off)
  Forecast {
    called_off,
    bad_legs: reach.bad_legs(voyage(facts, calls), facts.crossings, facts.published, facts.now),
    calls,
    usual,
    overdue: held.filter(call => not has_exception(call, facts.exceptions)),
    verdicts,
    through: facts.through,
  }
}

fn judge(entry: Entry, facts: Facts, setting: Setting, usual: [Call]) -> Verdict {
  fate = fates.fate(entry, setting)
  Verdict { entry, fate, fallback: fallback(entry, fate, facts, usual) }
}

// The boat sets out from the last call that has begun.
pub fn voyage(facts: Facts, coming: [Call]) -> List<Call> {
  claim if every call in facts.published { call.slot.starts > facts.now } { result == coming }
  claim every i, call in facts.published {
    if call.slot.starts <= facts.now
        and (every later in facts.published[i + 1..] { later.slot.starts > facts.now }) {
      result == [call] + coming
    }
  }

  start = facts.published.last_where(call => call.slot.starts <= facts.now) else return coming
  [start] + coming
}
