// Moving, canceling and adding single visits, and taking the boat out of service.
import calls { Seen }
import time { Date }
import server/backend { Tx, User }
import ../share/exception { Exception, Reason, Standing, Verdict }
import ../share/oslo
import ../share/round { ClockTime, StayMinutes }
import ../share/visit
import ../share/visit { Call, Slot, Visit }
import ../share/wording
import ./access
import ./comparing
import ./draft { Draft, NewException, Stamp }
import ./fates
import ./forecast
import ./forecast { Forecast }
import ./state { State }
import ./villages

pub data NewTime { date: Date, arrives: ClockTime, stay: StayMinutes, reason: Reason = "" }

export mutation move(user: User, edit db: State, edit tx: Tx, seen: Seen<Standing>, to: NewTime) {
  access.permit(user, :edit_draft)
  planned = db.draft.forecast(db.published, tx.now)
  standing = check_standing(planned, seen)
  slot = open_slot(db, to, tx.now)
  if standing.exception_id is none
      and slot == standing.call.slot
      and not planned.overdue.has(standing.call) {
    fail calls.invalid("That's when it is already. Choose another date or time.")
  }

  new = for_visit(db, planned, standing, slot, to.reason, tx.now)
  save(edit db.draft, edit tx, standing.exception_id, new)
}

export mutation cancel(
  user: User,
  edit db: State,
  edit tx: Tx,
  seen: Seen<Standing>,
  reason: Reason,
) {
  access.permit(user, :edit_draft)
  planned = db.draft.forecast(db.published, tx.now)
  standing = check_standing(planned, seen)
  if standing.is_off { fail calls.invalid("That visit is already canceled.") }
  new = for_visit(db, planned, standing, none, reason, tx.now)
  save(edit db.draft, edit tx, standing.exception_id, new)
}

export mutation add_visit(user: User, edit db: State, edit tx: Tx, village_id: Text, at: NewTime) {
  access.permit(user, :edit_draft)
  _ = villages.find(db.draft, village_id)
  slot = open_slot(db, at, tx.now)
  extra = extra_visit(tx.new_id(), village_id, slot)
  save(edit db.draft, edit tx, none, NewException { exception: extra, reason: at.reason })
}

export mutation close(
  user: User,
  edit db: State,
  edit tx: Tx,
  first: Date,
  last: Date,
  reason: Reason,
) {
  access.permit(user, :edit_draft)
  if first < oslo.date(tx.now) { fail calls.invalid("That day has passed.", field: "first") }
  if last < first {
    fail calls.invalid("The last day can't be before the first.", field: "last")
  }

  save(edit db.draft, edit tx, none, NewException { exception: :closure(first, last), reason })
}

export mutation withdraw(user: User, edit db: State, edit tx: Tx, seen: Seen<Verdict>) {
  spec facts = (old db.draft).facts(old db.published, old tx.now)
  spec which = seen.value.entry.exception.visit()
  claim if (old db).is_valid() { db.is_valid() }

  // Withdrawing a move that missed its time doesn't undo a published move or extra visit.
  claim if succeeds
      and seen.value.fate is :missed
      and facts.published.any(known => known.visit == which and facts.was_one_time(known)) {
    any known in facts.published { known.visit == which and db.draft.asks_for(known) }
  }

  access.permit(user, :edit_draft)
  planned = db.draft.forecast(db.published, tx.now)
  verdict = check_verdict(planned, seen)
  if planned.why_not_withdraw(verdict) is some(reason) { fail calls.invalid(reason) }
  prove facts.keeps_what_is_published(verdict)
  save(edit db.draft, edit tx, verdict.entry.id, keeping_published(verdict))
  prove if seen.value.fallback is some(:published(known)) { db.draft.asks_for(known) }
}

// For a move that has lost its visit, when the boat should still call at the new time.
export mutation keep_as_extra(user: User, edit db: State, edit tx: Tx, seen: Seen<Verdict>) {
  access.permit(user, :edit_draft)
  verdict = check_verdict(db.draft.forecast(db.published, tx.now), seen)
  (lost, slot) = verdict.call_to_keep(tx.now)
    else fail calls.invalid("Only a move that has lost its visit can be kept as an extra one.")

  extra = extra_visit(tx.new_id(), lost.village_id, slot)
  new = NewException { exception: extra, reason: verdict.entry.reason }
  save(edit db.draft, edit tx, verdict.entry.id, new)
}

// ## Saving

// Withdraws the exception that the librarian was looking at, if there was one, and adds the `new`
// one, if there is one. Every change to the exceptions goes through here.
pub fn save(edit draft: Draft, edit tx: Tx, old_id: Text?, new: NewException?) {
  spec before = old draft
  claim identical(draft, Draft { ..before, exceptions: draft.exceptions, overdue: draft.overdue })
  claim if before.has_its_villages()
      and (new?.exception.visit() is not some(which) or before.has_village(which.village_id)) {
    draft.has_its_villages()
  }

  claim if new is some(added) {
    any id: Text {
      before.exceptions.row(id) is none
        and draft.current_exception(id) == added.exception
        and draft.exceptions.row(id)?.reason == added.reason
    }
  }

  stamp = Stamp { by: tx.user_id, at: tx.now }
  if old_id is some(id) { draft.withdraw(id, stamp) }
  if new is some(added) { draft.add_exception(tx.new_id(), added, stamp) }
}

// The exception that gives a visit that time, or cancels it if `slot` is none.
pub fn for_visit(
  db: State,
  planned: Forecast,
  standing: Standing,
  slot: Slot?,
  reason: Reason,
  now: Moment,
) -> NewException {
  claim result.exception.visit() == standing.call.visit
  claim result.exception.slot() == slot and result.reason == reason

  which = standing.call.visit
  NewException {
    exception: if slot is some(to) { moved(which, to) } else { :cancel(which) },
    reason,
    stands_for: taken_over(db, planned, standing, now),
    shifted_to: standing.call.shifted_to,
  }
}

// The exception behind a published call has been replaced, so keeping the call takes a new one.
fn keeping_published(verdict: Verdict) -> NewException? {
  claim if verdict.fallback is some(:published(known)) {
    result is some(new)
      and (new.exception.visit(), new.exception.slot()) == (some(known.visit), some(known.slot))
      and new.reason == known.note
  } else {
    result is none
  }

  some(:published(known)) = verdict.fallback else return none
  NewException {
    exception: moved(known.visit, known.slot),
    reason: known.note,
    shifted_to: known.shifted_to,
  }
}

fn moved(which: Visit, slot: Slot) -> Exception {
  if which.is_extra { :extra(which, slot) } else { :move(which, slot) }
}

fn extra_visit(id: Str, village_id: Str, slot: Slot) -> Exception {
  :extra(Visit { village_id, series_id: id, known_as: slot.date(), is_extra: true }, slot)
}

// The call that residents know this visit by, if it was published for one that has left the draft.
// It has the same time, or else a notice would show it as moved to this one.
fn taken_over(db: State, planned: Forecast, standing: Standing, now: Moment) -> Call? {
  call = standing.call
  village_id = call.visit.village_id
  told = db.published.calls_after(now).filter(it => it.visit.village_id == village_id)
  if standing.exception_id is some(id)
      and db.draft.exceptions.get(id)?.stands_for is some(earlier)
      and told.has(earlier) {
    return earlier
  }

  notices = comparing.notices_for(village_id, told, planned.calls, now)
  slot = notices.first_where(it => it.now == call.slot)?.was else call.slot
  told.first_where(it => it.slot == slot and planned.standing(it.visit) is none)
}

// ## Checking what's asked

// The visit as it stands in the draft, which has to be as the librarian saw it.
fn check_standing(planned: Forecast, seen: Seen<Standing>) -> Standing {
  claim if succeeds {
    planned.calls.has(result.call) or planned.called_off.has(result.call)
  }

  standing = planned.standing(seen.value.call.visit)
    else fail calls.invalid("That visit has already begun, or is no longer in the draft.")

  seen.check_unchanged(standing, "That visit has changed since you opened it. Look at it again.")
  standing
}

fn check_verdict(planned: Forecast, seen: Seen<Verdict>) -> Verdict {
  claim if succeeds { result == seen.value and planned.verdicts.has(result) }

  verdict = planned.verdicts.first_where(it => it.entry.id == seen.value.entry.id)
    else fail calls.invalid("That exception has already been withdrawn or replaced.")

  seen.check_unchanged(verdict)
  verdict
}

fn open_slot(db: State, at: NewTime, now: Moment) -> Slot {
  check_date(at.date, now)
  slot = visit.slot_on(at.date, at.arrives, at.stay)
  check_slot(db, slot, now)
  slot
}

// A date may be too far off to make a slot of, so it's checked by itself first.
pub fn check_date(date: Date, now: Moment) {
  last_day = forecast.last_day(now)
  if date > last_day {
    fail calls.invalid("The timetable only runs to {wording.full_date(last_day)}.", field: "date")
  }

  if date < oslo.date(now) { fail calls.invalid("That day has passed.", field: "date") }
}

// A call that's out of reach is let through, since moving the next one may put that right.
pub fn check_slot(db: State, slot: Slot, now: Moment) {
  check_date(slot.date(), now)
  if slot.starts <= now {
    fail calls.invalid("That time has passed.", field: "arrives")
  }

  if fates.closure_during(db.draft.entries(), slot) is not none {
    fail calls.invalid("The boat is out of service that day.", field: "date")
  }
}
