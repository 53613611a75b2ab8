// Expands the draft into dated calls: what the timetable would be if it were published now.
import time { Date }
import ../share/exception { Entry, Exception, Fallback, Fate, Standing, Verdict }
import ../share/oslo
import ../share/reach
import ../share/reach { BadLeg }
import ../share/round { ListedRound, Stop }
import ../share/sailing { Crossing }
import ../share/visit
import ../share/visit { Call, Slot, Visit }
import ./fates
import ./fates { Setting }

// A timetable covers this week and the 25 after it.
const weeks_ahead = 26

pub fn last_day(now: Moment) -> Date {
  oslo.days_after(oslo.date(now).monday(), 7 * weeks_ahead - 1)
}

// All that a forecast goes by.
pub data Facts {
  rounds: List<ListedRound>,
  crossings: List<Crossing>,
  exceptions: List<Entry> = [],   // at most one for each visit
  undone: List<Exception> = [],   // published, and withdrawn or replaced since
  was_overdue: List<Visit> = [],  // when a round was last edited
  published: List<Call> = [],     // past ones too, in order
  now: Moment,
  through: Date,
}

pub data Forecast {
  calls: List<Call>,       // those still to begin, in order
  called_off: List<Call>,  // the calls that won't be made, each with the reason as its note
  usual: List<Call>,       // the coming calls that the rounds alone would make
  overdue: List<Call>,     // the published calls whose visits have no usual time to come
  verdicts: List<Verdict>,
  bad_legs: List<BadLeg>,
  through: Date,
}

pub fn Forecast.has_problems(self) -> Bool {
  not @bad_legs.is_empty()
    or not @overdue.is_empty()
    or @verdicts.any(verdict => verdict.fate.stops_publishing)
}

// Returns none if the visit has begun, or isn't in the draft.
pub fn Forecast.standing(self, visit: Visit) -> Standing? {
  claim if result is some(found) { @calls.has(found.call) or @called_off.has(found.call) }

  exception_id = @exception_id(visit)
  if @calls.first_where(it => it.visit == visit) is some(call) {
    return Standing { call, exception_id }
  }

  Standing {
    call: try @called_off.first_where(it => it.visit == visit),
    is_off: true,
    exception_id,
  }
}

pub fn Forecast.exception_id(self, visit: Visit) -> Text? {
  @verdicts.first_where(verdict => verdict.entry.exception.visit() == visit)?.entry.id
}

// The calls that are off, and those of `told` that an exception takes away under another visit's
// name. Each has the reason as its note. `told` was published from that `revision` of the draft, so
// a cancellation that it had didn't take them away.
pub fn Forecast.with_reasons(self, told: [Call], revision: Int) -> List<Call> {
  applied = to_apply(@verdicts)
  @called_off + told.filter_map(call => {
    cancellation = applied.first_where(
      it => it.exception is :cancel(_) and it.stands_for == call and it.revision >= revision
    )
    cause = cancellation else try fates.closure_during(applied, call.slot)
    Call { ..call, note: cause.reason }
  })
}

pub fn Forecast.why_not_withdraw(self, verdict: Verdict) -> Str? {
  // Withdrawing puts a visit back as usual, unless its round has lost it or it's too late to
  // matter.
  claim if result is none and verdict.entry.exception is :move(visit, _) | :cancel(visit) {
    verdict.fate is :stranded | :too_late or @usual.any(call => call.visit == visit)
  }

  if verdict.fate is :over { return "That's in the past, which doesn't change." }
  if verdict.fate is :stranded | :too_late { return none }
  has_usual_time = @usual.any(call => call.visit == verdict.entry.exception.visit())
  match verdict.entry.exception {
    :move(_, _) if not has_usual_time => "Its usual time has passed. Move it again, or cancel it."
    :cancel(_) if not has_usual_time => "It has no usual time to go back to. Give it a new one."
    else => none
  }
}

pub fn of(facts: Facts) -> Forecast {
  // Every exception gets a verdict, and one that's in effect shows in the calls.
  claim result.verdicts.map(verdict => verdict.entry) == facts.exceptions
  claim every verdict in result.verdicts {
    if verdict.fate is :in_effect and verdict.entry.exception.slot() is some(slot) {
      result.calls.any(call => call.visit == verdict.entry.exception.visit() and call.slot == slot)
    }
  }

  // None is put away as over while it still has work to do, or if it never did its work.
  claim every verdict in result.verdicts {
    if verdict.fate is :over { facts.is_done(verdict.entry, result.usual) }
  }

  // A visit that's canceled or moved gets no call from its round, unless that's flagged.
  claim every verdict in result.verdicts {
    if not verdict.fate.stops_publishing and verdict.entry.exception.visit() is some(changed) {
      every call in result.calls { call.visit != changed or facts.is_one_time(call) }
    }
  }

  // A new time that's still to come gets its call, unless the visit has been made already.
  claim if not result.has_problems() {
    every entry in facts.exceptions {
      if entry.exception.visit() is some(visit)
          and entry.exception.slot() is some(slot)
          and facts.is_open(Call { visit, slot }) {
        any call in result.calls { call.visit == visit and call.slot == slot }
      }
    }
  }

  // A visit that its round has lost gets no call, unless that's flagged.
  claim if not result.has_problems() {
    every call in result.calls {
      result.usual.has(call) or not fates.is_lost(call.visit, call.usual_date(), facts.rounds)
    }
  }

  // Nobody is sent out during a closure, unless that's flagged.
  claim if not result.has_problems() {
    every call in result.calls { not facts.is_closed(call.slot) }
  }

  // No village loses a visit without a reason.
  claim every date in oslo.date(facts.now).through(facts.through) {
    every listed in facts.rounds {
      every stop in listed.stops_on(date) {
        facts.is_spent(listed.id, stop, date)
          or result.usual.any(call => is_call_for(call, listed.id, stop, date))
      }
    }
  }

  claim every call in result.usual {
    call.slot.starts > facts.now
      and is_usual(call, facts.rounds, oslo.date(facts.now), facts.through)
  }

  // Nor does it get a second in one week.
  claim every call in result.calls { facts.is_no_second(call.visit) }

  claim every call in result.usual {
    result.calls.has(call)
      or facts.is_closed(call.slot)
      or any entry in facts.exceptions { entry.exception.visit() == call.visit }
  }

  // Nor does an exception hide a visit that a village is waiting for. It stays in the plan, where
  // it can be moved or canceled, unless its round has lost it.
  claim every verdict in result.verdicts {
    every known in facts.published {
      if verdict.entry.exception.visit() == known.visit and facts.is_open(known) {
        verdict.fate is :stranded
          or result.calls.any(call => call.visit == known.visit)
          or result.called_off.any(call => call.visit == known.visit)
      }
    }
  }

  claim every verdict in result.verdicts { facts.keeps_what_is_published(verdict) }

  // A published visit that its round still has, and that has no exception, has a usual time to go
  // to. If not, it's flagged, and stays at the time that residents know.
  claim every known in facts.published {
    if facts.still_has(known)
        and facts.is_open(known)
        and (every entry in facts.exceptions { entry.exception.visit() != known.visit }) {
      result.usual.any(call => call.visit.shares_week_with(known.visit))
        or (result.overdue.has(known) and result.calls.has(known))
    }
  }

  // No call is made up, is in the past, or repeats a visit that has been made. One that's only
  // there because residents expect it has to be settled before anything is published.
  claim every call in result.calls {
    facts.is_open(call)
      and (facts.is_one_time(call)
        or is_usual(call, facts.rounds, oslo.date(facts.now), facts.through)
        or (facts.published.has(call) and result.has_problems()))
  }

  claim is_in_order(result.calls) and result.through == facts.through

  // A call that's off can be given a new time, so its village has to be a real one.
  claim every call in result.called_off { facts.is_on_the_map(call.visit.village_id) }

  // Nothing is flagged just if the boat can sail every leg, beginning at its last call, and has
  // the notice that it needs.
  claim voyage(facts, result.calls) returns _
  claim result.bad_legs.is_empty()
    == (reach.can_sail(voyage(facts, result.calls), facts.crossings)
      and reach.all_have_notice(
        voyage(facts, result.calls),
        facts.crossings,
        facts.published,
        facts.now,
      ))

  usual = usual_calls(facts.rounds, known_visits(facts), oslo.date(facts.now), facts.through)
  prove every call in usual { facts.is_on_the_map(call.visit.village_id) }
  prove every call in usual { facts.is_no_second(call.visit) }
  setting = Setting(facts.now, usual, facts.published, facts.rounds, facts.exceptions)

  // If a round gets a later time in the week that it sailed, its visits aren't made again.
  coming = usual.filter(call => call.slot.starts > facts.now and not setting.has_begun(call.visit))
  prove every call in usual {
    if facts.is_open(call) { coming.has(call) }
  }

  verdicts = facts.exceptions.map(entry => judge(entry, facts, setting, coming))
  prove every verdict in verdicts {
    facts.exceptions.has(verdict.entry) and verdict.fate == fates.fate(verdict.entry, setting)
  }

  applied = to_apply(verdicts)
  prove every entry in applied {
    if one_time_call(entry) is some(call) {
      not fates.is_lost(call.visit, call.usual_date(), facts.rounds)
    }
  }

  overdue = overdue_calls(facts, setting, coming)
  regular = without_kept(coming, verdicts)
  prove every call in coming { regular.has(call) or has_exception(call, facts.exceptions) }
  waiting = left_waiting(facts.published, verdicts, regular) + overdue
  prove every call in waiting { facts.is_open(call) }
  prove waiting.is_empty()
    or not overdue.is_empty()
    or verdicts.any(verdict => verdict.fate.stops_publishing)
  calls = apply(applied, regular, waiting)
  prove every entry in applied { facts.exceptions.has(entry) }
  prove every call in regular {
    calls.has(call) or has_exception(call, facts.exceptions) or facts.is_closed(call.slot)
  }

  prove every call in calls { usual.has(call) or facts.knows(call.visit) }
  prove every entry in applied {
    if entry.exception.slot() is some(slot) { slot.starts > facts.now }
  }

  prove every call in coming { call.slot.starts > facts.now }
  called_off = off_calls(applied, regular, setting)
  prove every visit, _ in setting.awaited { facts.is_on_the_map(visit.village_id) }
  prove every known in facts.published {
    if facts.is_open(known) {
      setting.awaited.has(known.visit) and not setting.begun.has(known.visit)
    }
  }

  prove every entry in applied {
    if entry.exception.visit() is some(visit) and setting.awaited.has(visit) {
      calls.any(call => call.visit == visit) or called_off.any(call => call.visit == visit)
    }
  }

  prove every verdict in verdicts {
    every known in facts.published {
      if verdict.entry.exception.visit() == known.visit and facts.is_open(known) {
        verdict.fate is :stranded | :in_effect | :closed | :missed
      }
    }
  }

  prove every verdict in verdicts {
    every known in facts.published {
      if verdict.entry.exception.visit() == known.visit and verdict.fate is :missed {
        waiting.has(known) or regular.any(call => call.visit == known.visit)
      }
    }
  }

  prove every known in waiting {
    calls.any(call => call.visit == known.visit)
      or called_off.any(call => call.visit == known.visit)
  }

  prove every wanted in regular {
    calls.any(call => call.visit == wanted.visit)
      or called_off.any(call => call.visit == wanted.visit)
  }

  Forecast {
    called_off,
    bad_legs: reach.bad_legs(voyage(facts, calls), facts.crossings, facts.published, facts.now),
    calls,
    usual: coming,
    overdue,
    verdicts,
    through: facts.through,
  }
}

pub spec fn is_in_order(calls: [Call]) -> Bool {
  every j in 0..calls.size {
    every i in 0..j { calls[i].slot.starts <= calls[j].slot.starts }
  }
}

// Whether the call is still to come, and its visit hasn't been made.
pub spec fn Facts.is_open(self, call: Call) -> Bool {
  call.slot.starts > @now
    and every known in @published { known.visit != call.visit or known.slot.starts > @now }
}

// Whether a stop's time on that date has passed, or its round has called there that week.
pub spec fn Facts.is_spent(self, round_id: Text, stop: Stop, date: Date) -> Bool {
  visit.slot_on(date, stop.arrives, stop.stay).starts <= @now or any made in @published {
    made.slot.starts <= @now and made.visit.shares_week_with(visit_on(round_id, stop, date))
  }
}

// Whether it has been published, or has an exception.
pub spec fn Facts.knows(self, visit: Visit) -> Bool {
  (any call in @published { call.visit == visit })
    or any entry in @exceptions { entry.exception.visit() == visit }
}

// Whether it's known already, or else its round has no known visit there that week.
pub spec fn Facts.is_no_second(self, visit: Visit) -> Bool {
  @knows(visit) or every other: Visit { not (other.shares_week_with(visit) and @knows(other)) }
}

// Whether a round stops there, or a call there has been published.
pub spec fn Facts.is_on_the_map(self, village_id: Text) -> Bool {
  (any call in @published { call.visit.village_id == village_id })
    or any listed in @rounds { listed.ever_calls_at(village_id) }
}

// Whether a move or an extra visit asks for that call.
pub spec fn Facts.is_one_time(self, call: Call) -> Bool {
  any entry in @exceptions {
    entry.exception.visit() == call.visit and entry.exception.slot() == call.slot
  }
}

// Whether any of it is in a closure that hasn't ended.
pub spec fn Facts.is_closed(self, slot: Slot) -> Bool {
  any entry in @exceptions {
    entry.exception is :closure(first, last)
      and oslo.date(@now) <= last
      and slot.touches(first, last)
  }
}

pub spec fn is_usual(call: Call, rounds: [ListedRound], first: Date, last: Date) -> Bool {
  date = call.usual_date()
  first <= date <= last and any listed in rounds {
    any stop in listed.stops_on(date) { is_call_for(call, listed.id, stop, date) }
  }
}

// Whether it's the call that a round's stop makes on that date.
pub spec fn is_call_for(call: Call, round_id: Text, stop: Stop, date: Date) -> Bool {
  call.visit.shares_week_with(visit_on(round_id, stop, date))
    and call.usual_date() == date
    and call.slot == visit.slot_on(date, stop.arrives, stop.stay)
    and call.note.is_empty()
}

pub spec fn visit_on(round_id: Text, stop: Stop, date: Date) -> Visit {
  Visit { village_id: stop.village_id, series_id: round_id, known_as: date }
}

// `usual` has the calls that the rounds would still make.
pub spec fn Facts.is_done(self, entry: Entry, usual: [Call]) -> Bool {
  match entry.exception {
    :cancel(visit) => (every call in @published {
      call.visit != visit and call != entry.stands_for
    }) and (every call in usual { call.visit != visit })
    :move(visit, slot) | :extra(visit, slot) => slot.starts <= @now
      and any call in @published { call.visit == visit and call.slot == slot }
    :closure(first, last) => last < oslo.date(@now) and every call in @published {
      call.slot.starts <= entry.made_at or not call.slot.touches(first, last)
    }
  }
}

// Whether it falls back on its visit's published call just if it has missed its time, and that call
// is a move or an extra visit.
pub spec fn Facts.keeps_what_is_published(self, verdict: Verdict) -> Bool {
  which = verdict.entry.exception.visit()
  if verdict.fallback is some(:published(known)) {
    verdict.fate is :missed
      and @published.has(known)
      and known.visit == which
      and @was_one_time(known)
  } else {
    verdict.fate is not :missed
      or every known in @published { known.visit != which or not @was_one_time(known) }
  }
}

// `usual` has the calls that the rounds would still make.
fn judge(entry: Entry, facts: Facts, setting: Setting, usual: [Call]) -> Verdict {
  fate = fates.fate(entry, setting)
  Verdict { entry, fate, fallback: fallback(entry, fate, facts, usual) }
}

fn fallback(entry: Entry, fate: Fate, facts: Facts, usual: [Call]) -> Fallback? {
  claim facts.keeps_what_is_published(Verdict { entry, fate, fallback: result })

  if fate is :over { return none }
  which = try entry.exception.visit()

  // A move that has missed its time has no effect, so it mustn't undo one that's published.
  if fate is :missed
      and facts.published.first_where(it => it.visit == which and facts.was_one_time(it))
        is some(known) {
    return :published(known)
  }

  slot = try usual.first_where(call => call.visit == which)?.slot
  some(:closure(first, _)) =
    fates.closure_during(facts.exceptions, slot)?.exception else return none
  :closed(max(first, slot.date()))
}

// Whether a published call is an extra visit, or was moved there.
pub fn Facts.was_one_time(self, known: Call) -> Bool {
  known.visit.is_extra or @undone.has(:move(known.visit, known.slot))
}

// Leaves out the visits that keep their published calls.
fn without_kept(usual: [Call], verdicts: [Verdict]) -> List<Call> {
  claim every call in result { usual.has(call) }
  claim every call in usual {
    result.has(call) or verdicts.any(verdict => verdict.entry.exception.visit() == call.visit)
  }

  keeping = verdicts.filter(verdict => verdict.fallback is some(:published(_)))
  usual.filter(call => not keeping.any(verdict => verdict.entry.exception.visit() == call.visit))
}

// A call that's caught in a closure stays in view, so that the librarian can move it.
fn to_apply(verdicts: [Verdict]) -> List<Entry> {
  claim every verdict in verdicts {
    if verdict.fate is :in_effect | :closed { result.has(verdict.entry) }
  }

  claim every entry in result {
    verdicts.any(it => it.entry == entry and it.fate is :in_effect | :closed)
  }

  verdicts.filter(it => it.fate is :in_effect | :closed).map(it => copy it.entry)
}

// A visit that has missed its new time falls back on its call in `usual`. If it has none there, it
// stays in view at the time that residents know, so that the librarian can move or cancel it.
fn left_waiting(published: [Call], verdicts: [Verdict], usual: [Call]) -> List<Call> {
  claim every call in result {
    published.has(call)
      and verdicts.any(it => it.fate is :missed and it.entry.exception.visit() == call.visit)
  }

  claim every verdict in verdicts {
    every known in published {
      if verdict.fate is :missed and verdict.entry.exception.visit() == known.visit {
        result.has(known) or usual.any(call => call.visit == known.visit)
      }
    }
  }

  missed = verdicts.filter(verdict => verdict.fate is :missed)
  published.filter(known => {
    missed.any(verdict => verdict.entry.exception.visit() == known.visit)
      and not usual.any(call => call.visit == known.visit)
  })
}

// A visit is overdue if it's put back, or its round is changed, and its usual time passes before
// that's published. It too stays at the time that residents know, until it's settled.
fn overdue_calls(facts: Facts, setting: Setting, usual: [Call]) -> List<Call> {
  claim every call in result {
    facts.published.has(call) and not setting.has_begun(call.visit)
  }

  claim every known in facts.published {
    result.has(known)
      or setting.has_begun(known.visit)
      or has_exception(known, facts.exceptions)
      or not facts.still_has(known)
      or usual.any(call => call.visit.shares_week_with(known.visit))
  }

  coming = Set.of(usual.map(call => copy call.visit))
  facts.published.filter(known => {
    not setting.has_begun(known.visit)
      and not coming.has(known.visit)
      and not has_exception(known, facts.exceptions)
      and facts.still_has(known)
      and not usual.any(call => call.visit.shares_week_with(known.visit))
  })
}

// Whether its round has the call's visit, or had it when its usual time passed.
pub fn Facts.still_has(self, call: Call) -> Bool {
  @was_overdue.has(call.visit) or @rounds.any(listed => {
    listed.id == call.visit.series_id and listed.has_visit(call.visit.village_id, call.usual_date())
  })
}

// The calls that are left once these exceptions are applied to the usual ones, in order. A closure
// doesn't take away those that are `waiting`.
fn apply(applied: [Entry], usual: [Call], waiting: [Call]) -> List<Call> {
  claim is_in_order(result)
  claim every call in waiting { result.has(call) or has_exception(call, applied) }
  claim every entry in applied {
    if one_time_call(entry) is some(call) { result.has(call) }
  }

  claim every call in result {
    (usual.has(call)
        and not has_exception(call, applied)
        and fates.closure_during(applied, call.slot) is none)
      or applied.any(entry => one_time_call(entry) == call)
      or (waiting.has(call) and not has_exception(call, applied))
  }

  claim every call in usual {
    result.has(call)
      or has_exception(call, applied)
      or fates.closure_during(applied, call.slot) is not none
  }

  regular = usual.filter(call => {
    not has_exception(call, applied) and fates.closure_during(applied, call.slot) is none
  })

  kept = waiting.filter(call => not has_exception(call, applied))
  (regular + applied.filter_map(one_time_call) + kept).sorted_by(call => call.slot.starts)
}

fn has_exception(call: Call, applied: [Entry]) -> Bool {
  applied.any(entry => entry.exception.visit() == call.visit)
}

// The boat sets out from the last call that has begun.
pub fn voyage(facts: Facts, coming: [Call]) -> List<Call> {
  claim if every call in facts.published { call.slot.starts > facts.now } { result == coming }
  claim every i, call in facts.published {
    if call.slot.starts <= facts.now
        and (every later in facts.published[i + 1..] { later.slot.starts > facts.now }) {
      result == [call] + coming
    }
  }

  start = facts.published.last_where(call => call.slot.starts <= facts.now) else return coming
  [start] + coming
}

fn one_time_call(entry: Entry) -> Call? {
  call_by(entry, try entry.exception.visit(), try entry.exception.slot())
}

fn call_by(entry: Entry, visit: Visit, slot: Slot) -> Call {
  Call { visit, slot, note: entry.reason, shifted_to: entry.shifted_to }
}

// The visits that a closure or a cancellation takes away.
fn off_calls(applied: [Entry], usual: [Call], setting: Setting) -> List<Call> {
  claim every off in result {
    usual.any(call => call.visit == off.visit)
      or setting.awaited.has(off.visit)
      or setting.published.any(call => call.visit.village_id == off.visit.village_id)
  }

  claim every call in usual {
    if not has_exception(call, applied) and fates.closure_during(applied, call.slot) is not none {
      result.any(off => off.visit == call.visit)
    }
  }

  claim every entry in applied {
    if entry.exception is :cancel(visit) and setting.awaited.has(visit) {
      result.any(off => off.visit == visit)
    }
  }

  usual.filter_map(call => closed_call(call, applied))
    + applied.filter_map(entry => canceled_call(entry, setting))
}

// An exception that's about this very visit comes before a closure.
fn closed_call(call: Call, applied: [Entry]) -> Call? {
  if has_exception(call, applied) { return none }
  closure = try fates.closure_during(applied, call.slot)
  Call { ..call, note: closure.reason }
}

// It's shown at the time that residents know, if they still expect it.
fn canceled_call(entry: Entry, setting: Setting) -> Call? {
  :cancel(visit) = entry.exception else return none
  if setting.awaited.get(visit) is some(slot) { return call_by(entry, visit, slot) }
  known = try setting.published.first_where(call => {
    call.visit.village_id == visit.village_id and call == entry.stands_for
  })

  call_by(entry, visit, known.slot)
}

fn known_visits(facts: Facts) -> Set<Visit> {
  claim every visit: Visit { result.has(visit) == facts.knows(visit) }

  Set.of(
    facts.published.map(call => copy call.visit)
      + facts.exceptions.filter_map(entry => entry.exception.visit())
  )
}

// The calls that the rounds alone would make on these days.
fn usual_calls(rounds: [ListedRound], known: Set<Visit>, first: Date, last: Date) -> List<Call> {
  claim every call in result {
    is_usual(call, rounds, first, last) and is_named(call.visit, known)
  }

  claim every date in first.through(last) {
    every listed in rounds { has_trip(result, listed, date) }
  }

  var calls = List<Call>()
  dates = first.through(last)
  for days_done, date in dates {
    invariant every call in calls {
      is_usual(call, rounds, first, last) and is_named(call.visit, known)
    }

    invariant every day in dates[..days_done] {
      every listed in rounds { has_trip(calls, listed, day) }
    }

    spec before_today = calls
    for rounds_done, listed in rounds {
      invariant every call in calls {
        is_usual(call, rounds, first, last) and is_named(call.visit, known)
      }

      invariant every call in before_today { calls.has(call) }
      invariant every earlier in rounds[..rounds_done] { has_trip(calls, earlier, date) }

      calls += trip_calls(listed, date, known)
    }
  }

  calls
}

fn trip_calls(listed: ListedRound, date: Date, known: Set<Visit>) -> List<Call> {
  claim has_trip(result, listed, date)
  claim every call in result {
    is_named(call.visit, known)
      and any stop in listed.stops_on(date) { is_call_for(call, listed.id, stop, date) }
  }

  listed.stops_on(date).map(stop => usual_call(listed.id, stop, date, known))
}

fn usual_call(round_id: Text, stop: Stop, date: Date, known: Set<Visit>) -> Call {
  claim is_call_for(result, round_id, stop, date) and is_named(result.visit, known)

  which = Visit { village_id: stop.village_id, series_id: round_id, known_as: date }.among(known)
  Call {
    shifted_to: if which.known_as == date { none } else { date },
    visit: which,
    slot: visit.slot_on(date, stop.arrives, stop.stay),
  }
}

spec fn is_named(visit: Visit, known: Set<Visit>) -> Bool {
  known.has(visit) or every other in known { not other.shares_week_with(visit) }
}

// Whether they include each of the round's stops, if it sails that day.
spec fn has_trip(calls: [Call], listed: ListedRound, date: Date) -> Bool {
  every stop in listed.stops_on(date) {
    any call in calls { is_call_for(call, listed.id, stop, date) }
  }
}
