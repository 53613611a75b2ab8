// Finds the lines whose reasons are out of date. A notice is never rewritten, so each of those gets
// a correction.
import ../share/exception { Entry }
import ../share/notice
import ../share/notice { Change, Correction, Notice, Word }
import ../share/visit { Slot, Visit }
import ./causes { Cause, Causes }
import ./fates
import ./forecast { Forecast }

// A notice, with the draft's revision in the edition before its own.
pub data Sent { notice: Notice, revision_before: Int }

// `told` is all that the village will have been told, `sent` has the notices among that, and
// `record` has every exception that was ever made.
pub fn corrections(
  village_id: Str,
  told: [Word],
  sent: [Sent],
  planned: Forecast,
  record: [Entry],
  causes: Causes,
  now: Moment,
) -> List<Correction> {
  notice.net_changes(told, now).filter_map(line => {
    if line.now is some(slot) { return of_new_time(village_id, line, slot, planned, causes) }
    (own, was) = (own_visit(line, told), try line.was.last())
    correction = match reason_for(village_id, line, own, last_on_in(was, sent), planned, record) {
      some(reason) => Correction { was, reason }
      none => from_change(was, try cause_of_loss(line, own, causes))
    }

    if correction.reason == line.reason { none } else { correction }
  })
}

fn from_change(slot: Slot, cause: Cause?) -> Correction {
  Correction { was: slot, reason: cause?.reason else "", origin: cause?.origin }
}

// An exception's reason is its call's note, so a moved or added line only has one of its own if it
// comes from a round's change.
fn of_new_time(
  village_id: Str,
  line: Change,
  slot: Slot,
  planned: Forecast,
  causes: Causes,
) -> Correction? {
  followed = if line.origin is some(origin)
      and causes.still_gives(origin, village_id, line.date()) {
    causes.behind(origin, line.date())
  } else {
    none
  }

  cause = match planned.calls.first_where(it => it.slot == slot) {
    none => some(try followed)  // It has begun.
    some(call) if not call.note.is_blank() => return none
    some(call) if planned.exception_id(call.visit) is not none => none
    some(call) if line.origin is none => causes.bringing(call.visit)
    some(call) => if followed is none { causes.holding(call.visit) } else { followed }
  }

  correction = from_change(slot, cause)
  shown = if line.origin is none { "" } else { line.reason }
  if correction.reason == shown { none } else { correction }
}

// The change that takes a canceled line's call away, or else the one that did.
fn cause_of_loss(line: Change, own: Visit?, causes: Causes) -> Cause? {
  cause = causes.taking_away(try own) else try causes.behind(try line.origin, line.date())
  if cause.reason.is_blank() and line.origin is none { none } else { cause }
}

fn own_visit(line: Change, told: [Word]) -> Visit? {
  for word in reverse told {
    if word is :notice(sent) and sent.was == line.was.last() { return sent.visit }
  }

  none
}

// The last revision that was published with the call that had that time, there or wherever it was
// moved to.
fn last_on_in(was: Slot, sent: [Sent]) -> Int {
  var revision = 0, moved_to: Slot? = none
  for it in sent {
    if it.notice.was is some(lost) and (lost == was or lost == moved_to) {
      (revision, moved_to) = (it.revision_before, it.notice.now)
    }
  }

  revision
}

// Whether that revision of the draft already had the cancellation that the visit has now.
fn was_canceled_in(revision: Int, visit: Visit, planned: Forecast) -> Bool {
  planned.verdicts.any(it => it.entry.revision < revision and it.entry.exception == :cancel(visit))
}

// The reason of the cancellation or the closure that takes the line's call away, if one does. The
// call was still on in the revision `last_on`, so no cancellation that's as old as that does.
fn reason_for(
  village_id: Str,
  line: Change,
  own: Visit?,
  last_on: Int,
  planned: Forecast,
  record: [Entry],
) -> Text? {
  own_call = planned.called_off.first_where(off => {
    is_own(off.visit, own, planned) and not was_canceled_in(last_on, off.visit, planned)
  })

  if own_call is some(off) { return off.note }

  // The call may have passed to another visit. And a cancellation that has nothing left to do, such
  // as an extra visit's, still says why the call is gone.
  visits = visits_at(village_id, line, planned, record)
    .filter(visit => not was_canceled_in(last_on, visit, planned))
  standing = planned.verdicts.filter(it => it.fate is not :too_late).map(it => copy it.entry)
  cancellation = standing.last_where(it => {
    it.exception is :cancel(visit)
      and it.revision >= last_on
      and (is_own(visit, own, planned) or visits.has(visit))
  })

  if cancellation is some(entry) { return entry.reason }
  if planned.called_off.first_where(off => visits.has(off.visit)) is some(off) { return off.note }

  // No round would make the call, so a closure only answers for it if one was blamed before.
  alike = record.filter(entry => entry.reason == line.reason)
  blamed = try line.was.first_where(slot => fates.closure_during(alike, slot) is not none)
  fates.closure_during(standing, blamed)?.reason
}

// A visit that loses both its call and its exception is known afresh, by its round's new weekday.
fn is_own(visit: Visit, own: Visit?, planned: Forecast) -> Bool {
  own is some(named)
    and (visit == named or (visit.shares_week_with(named) and planned.exception_id(named) is none))
}

// The village's visits that would be at one of the line's times, or had it through an exception.
fn visits_at(village_id: Str, line: Change, planned: Forecast, record: [Entry]) -> List<Visit> {
  // Until it's published, one that's off is at the time that residents know, and not its usual one.
  at_its_time = planned.called_off.filter(call => line.was.has(call.slot))
    + planned.usual.filter(call => line.was.has(call.slot))
  current = at_its_time.map(call => copy call.visit)
  earlier = record
    .filter(
      entry => line.was.any(
        slot => slot == entry.exception.slot() or slot == entry.stands_for?.slot
      )
    )
    .filter_map(entry => entry.exception.visit())

  (current + earlier).filter(visit => visit.village_id == village_id)
}
