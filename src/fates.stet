// Decides what becomes of each exception, as the rounds are edited and time passes.
import time { Date }
import ../share/exception { Entry, Fate }
import ../share/oslo
import ../share/round
import ../share/round { ListedRound }
import ../share/visit { Call, Slot, Visit }

// What an exception is judged against.
pub data Setting {
  now: Moment,
  scheduled: Set<Visit>,      // what the rounds alone would do, from the start of today
  begun: Map<Visit, Slot>,    // the published calls that have begun
  awaited: Map<Visit, Slot>,  // the coming time that residents know, or else the usual one
  published: [Call],
  rounds: [ListedRound],
  closures: List<Entry>,
}

pub fn Setting.new(
  now: Moment,
  scheduled: [Call],
  published: [Call],
  rounds: [ListedRound],
  entries: [Entry],
) -> Setting {
  from published, rounds

  claim result.now == now and result.published == published and result.rounds == rounds
  claim every call in published {
    if call.slot.starts <= now {
      result.begun.has(call.visit)
    } else {
      result.awaited.has(call.visit)
    }
  }

  claim every call in scheduled { call.slot.starts <= now or result.awaited.has(call.visit) }
  claim every visit, _ in result.awaited {
    scheduled.any(call => call.visit == visit) or published.any(call => call.visit == visit)
  }

  claim every visit, slot in result.begun {
    slot.starts <= now and published.any(call => call.visit == visit and call.slot == slot)
  }

  claim every entry in entries {
    if entry.exception is :closure(_, _) { result.closures.has(entry) }
  }

  var visits = Set<Visit>(), begun = Map<Visit, Slot>(), awaited = Map<Visit, Slot>()
  for call in scheduled {
    visits.add(call.visit)
    if call.slot.starts > now { awaited[call.visit] = call.slot }
  }

  for call in published {
    if call.slot.starts > now {
      awaited[call.visit] = call.slot
    } else {
      begun[call.visit] = call.slot
    }
  }

  Setting {
    now,
    scheduled: visits,
    begun,
    awaited,
    published,
    rounds,
    closures: entries.filter(entry => entry.exception is :closure(_, _)),
  }
}

pub fn fate(entry: Entry, setting: Setting) -> Fate {
  claim if result is :in_effect | :closed and entry.exception.slot() is some(slot) {
    slot.starts > setting.now
      and (result is :closed) == (closure_during(setting.closures, slot) is not none)
  }

  claim if result is :in_effect | :closed | :missed and entry.exception.visit() is some(visit) {
    not setting.begun.has(visit)
  }

  claim if result is :in_effect | :closed
      and entry.exception is :move(visit, _) | :extra(visit, _) {
    not is_lost(visit, visit.usual_date(entry.shifted_to), setting.rounds)
  }

  // A new time only counts as over if the boat really called then.
  claim if result is :over
      and entry.exception.slot() is some(slot)
      and entry.exception.visit() is some(visit) {
    setting.begun.get(visit) == slot
  }

  // A cancellation only counts as over if the visit wasn't made, and no longer could be.
  claim if result is :over and entry.exception is :cancel(visit) {
    not setting.begun.has(visit)
      and not setting.awaited.has(visit)
      and every call in setting.published { call != entry.stands_for }
  }

  claim if result is :missed and entry.exception.visit() is some(visit) {
    setting.awaited.has(visit)
  }

  // It's only too late if nothing is left to decide.
  claim if result is :too_late and entry.exception.visit() is some(visit) {
    setting.begun.has(visit) or not setting.awaited.has(visit)
  }

  claim if result is :too_late
      and entry.exception.slot() is some(slot)
      and entry.exception.visit() is some(visit) {
    setting.begun.has(visit) or slot.starts <= setting.now
  }

  // A closure holds until its last day has passed, and is only over if the boat kept to it.
  claim if entry.exception is :closure(first, last) {
    (result is :in_effect) == (oslo.date(setting.now) <= last)
      and if result is :over {
        every call in setting.published {
          call.slot.starts <= entry.made_at or not call.slot.touches(first, last)
        }
      }
  }

  match entry.exception {
    :cancel(visit) => setting.fate_of_cancel(visit, entry.date(), entry.stands_for)
    :move(visit, slot) | :extra(visit, slot) =>
      setting.fate_of_new_time(visit, visit.usual_date(entry.shifted_to), slot)
    :closure(first, last) => setting.fate_of_closure(first, last, entry.made_at)
  }
}

fn Setting.fate_of_cancel(self, visit: Visit, usual_date: Date, stands_for: Call?) -> Fate {
  if @has_begun(visit) { return :too_late }
  if @flags_as_lost(visit, usual_date, sends_the_boat: false) { return :lost }
  if @awaited.has(visit) { return :in_effect }
  call = stands_for else return :over
  if not @published.has(call) { return :over }
  if call.slot.starts > @now { :in_effect } else { :too_late }
}

fn Setting.fate_of_new_time(self, visit: Visit, usual_date: Date, slot: Slot) -> Fate {
  if @has_begun(visit) {
    return if @begun.get(visit) == slot { :over } else { :too_late }
  }

  has_passed = slot.starts <= @now
  if has_passed and not @awaited.has(visit) { return :too_late }

  // A missed move holds its visit in the plan, and a lost one doesn't, so this has to come first.
  if @flags_as_lost(visit, usual_date, sends_the_boat: not has_passed) { return :lost }
  if has_passed { return :missed }
  if closure_during(@closures, slot) is none { :in_effect } else { :closed }
}

fn Setting.fate_of_closure(self, first: Date, last: Date, made_at: Moment) -> Fate {
  if oslo.date(@now) <= last { return :in_effect }
  has_sailed_anyway =
    @published.any(call => call.slot.starts > made_at and call.slot.touches(first, last))
  if has_sailed_anyway { :too_late } else { :over }
}

pub fn Setting.has_begun(self, visit: Visit) -> Bool { @begun.has(visit) }

pub fn closure_during(entries: [Entry], slot: Slot) -> Entry? {
  claim (result is not none) == any entry in entries {
    entry.exception is :closure(first, last) and slot.touches(first, last)
  }

  entries.first_where(
    entry => entry.exception is :closure(first, last) and slot.touches(first, last)
  )
}

// ## Lost visits
// `is_in_round` is the one test of whether a round has a visit. Its three uses differ on purpose:
// - `is_lost` leaves out an extra visit, which has no round to lose it.
// - `is_owed` remembers an overdue visit, since a later edit of its round doesn't settle that.
// - `flags_as_lost` stops asking once the answer can make no difference to where the boat goes.

// Whether its round is still there, and calls at its village that week, even if that has passed.
fn is_in_round(visit: Visit, usual_date: Date, rounds: [ListedRound]) -> Bool {
  rounds.any(it => it.id == visit.series_id and it.has_visit(visit.village_id, usual_date))
}

pub fn is_lost(visit: Visit, usual_date: Date, rounds: [ListedRound]) -> Bool {
  not visit.is_extra and not is_in_round(visit, usual_date, rounds)
}

// Whether its round has the call's visit, or had it when its usual time passed.
pub fn is_owed(call: Call, rounds: [ListedRound], was_overdue: [Visit]) -> Bool {
  was_overdue.has(call.visit) or is_in_round(call.visit, call.usual_date(), rounds)
}

// A move whose time is still to come `sends_the_boat`, so it always needs its round. Any other
// exception only needs it until the visit's usual day is over.
fn Setting.flags_as_lost(self, visit: Visit, usual_date: Date, sends_the_boat: Bool) -> Bool {
  if sends_the_boat and is_lost(visit, usual_date, @rounds) { return true }
  if visit.is_extra or @scheduled.has(visit) or @is_day_over(visit, usual_date) { return false }

  // Saved data may have two of a round's visits in one week, and then it only has the scheduled
  // one.
  is_lost(visit, usual_date, @rounds) or @scheduled.any(other => other.shares_week_with(visit))
}

// A change may have given the visit a later weekday since `usual_date` was noted.
fn Setting.is_day_over(self, visit: Visit, usual_date: Date) -> Bool {
  today = oslo.date(@now)
  if usual_date >= today { return false }
  if usual_date < today.monday() { return true }
  listed = @rounds.first_where(it => it.id == visit.series_id) else return true
  trips = listed.changes_by(usual_date).filter_map(change => copy change.trip)
  trip = trips.last_where(it => it.calls_at(visit.village_id)) else return true
  round.first_day(usual_date.monday(), trip.weekday) is not some(day) or day < today
}
