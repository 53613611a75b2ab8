// Moving all of a day's calls in one step, and putting them back.
import calls { CallError, Seen }
import time { Date }
import server/backend { Tx, User }
import ../share/exception
import ../share/exception { DayMove, Entry, MovedDay, Reason, Standing }
import ../share/oslo
import ../share/round { ClockTime }
import ../share/village
import ../share/visit { Call, Slot, Visit }
import ../share/wording
import ./access
import ./draft { Draft, NewException, SavedException, SavedVisit, Stamp }
import ./exceptions
import ./forecast { Forecast }
import ./state { State }

// The calls that start on a day, in order, as the plan shows them.
pub data DayCalls { date: Date, standings: List<Standing> }

// `arrives` is the first call's time.
pub data NewDay { date: Date, arrives: ClockTime, reason: Reason = "" }

// What's to be saved for one call. Its old exception is withdrawn, and if it gets no `new` one that
// leaves it as usual.
data Step { call: Call, old_id: Text?, new: NewException? }

const day_has_changed = "That day has changed since you opened it. Look at it again."

export mutation move(user: User, edit db: State, edit tx: Tx, seen: Seen<DayCalls>, to: NewDay) {
  spec before = old db.draft
  spec day = seen.value.standings.map(standing => standing.call)
  claim if fails { identical(db, old db) }
  claim if (old db).is_valid() { db.is_valid() }

  // It's about all the calls that start on that day, and no others.
  claim if succeeds {
    day == before.forecast(db.published, tx.now).calls
        .filter(it => it.slot.date() == seen.value.date)
      and differs_only_for(db.draft, before, day.map(call => call.visit), tx)
  }

  // Each keeps its distance from the first, and its stay, and gets the reason.
  claim if succeeds {
    shift = oslo.moment(to.date, to.arrives) - day[0].slot.starts
    every call in day {
      any slot: Slot {
        is_shifted(slot, call.slot, shift) and gives(db.draft, before, call.visit, slot, to.reason)
      }
    }
  }

  access.permit(user, :edit_draft)
  planned = db.draft.forecast(db.published, tx.now)
  standings = check_day(db, planned, seen, tx.now)
  first = standings.first() else fail calls.invalid("That day has no calls.")
  (shift, id, now) = (shift_for(db, first.call, to, tx.now), tx.new_id(), tx.now)
  steps = standings.map(standing => step_on(db, planned, standing, shift, to.reason, id, now))
  prove steps.map(step => step.call.visit) == day.map(call => call.visit)
  save_all(edit db.draft, edit tx, steps)
}

export mutation put_back(user: User, edit db: State, edit tx: Tx, seen: Seen<MovedDay>) {
  spec before = old db.draft
  spec entries = seen.value.entries
  claim if fails { identical(db, old db) }
  claim if (old db).is_valid() { db.is_valid() }

  // It's only about calls that were moved with that day.
  claim if succeeds {
    (every entry in entries {
      before.has_entry(entry) and entry.day_move?.id == seen.value.id
    }) and differs_only_for(db.draft, before, entries.filter_map(it => it.exception.visit()), tx)
  }

  // Each gets the time that it had, by a new exception or because that's its usual time.
  claim if succeeds {
    usual = before.forecast(db.published, tx.now).usual
    every entry in entries {
      db.draft.current_exception(entry.id) is none
        and entry.exception.visit() is some(which)
        and entry.day_move is some(earlier)
        and (gives(db.draft, before, which, earlier.was, earlier.note)
          or any call in usual { call.visit == which and call.slot == earlier.was })
    }
  }

  access.permit(user, :edit_draft)
  planned = db.draft.forecast(db.published, tx.now)
  moved = exception.moved_day(planned.verdicts, seen.value.id)
  if moved.entries.is_empty() {
    fail calls.invalid("That day has already been put back, or moved again.")
  }

  // These come first, since the page isn't sent a move that's over, and a refusal has to name it.
  steps = moved.entries.map(entry => step_back(db, planned, entry, tx.now))
  seen.check_unchanged(moved, day_has_changed)
  save_all(edit db.draft, edit tx, steps)
}

// The day's calls, which all have to be still to come, and as the librarian saw them.
fn check_day(db: State, planned: Forecast, seen: Seen<DayCalls>, now: Moment) -> List<Standing> {
  claim if succeeds {
    result == seen.value.standings
      and result.map(it => it.call) == planned.calls.filter(it => it.slot.date() == seen.value.date)
      and every standing in result {
        planned.calls.has(standing.call)
          and standing.exception_id == planned.exception_id(standing.call.visit)
      }
  }

  date = seen.value.date
  begun =
    db.published.all_calls().first_where(it => it.slot.starts <= now and it.slot.date() == date)
  if begun is some(call) {
    fail calls.invalid("{name_of(db, call.visit)}'s call has begun, so the whole day can't move.")
  }

  standings = planned.calls
    .filter(call => call.slot.date() == date)
    .map(call => Standing { call, exception_id: planned.exception_id(call.visit) })

  seen.check_unchanged(DayCalls { date, standings }, day_has_changed)
  standings
}

// How far the day moves, in real time.
fn shift_for(db: State, first: Call, to: NewDay, now: Moment) -> Duration {
  claim if succeeds {
    result == oslo.moment(to.date, to.arrives) - first.slot.starts
  }

  exceptions.check_date(to.date, now) catch why { fail refusal(db, first.visit, to.date, why) }
  (was, starts) = (first.slot.starts, oslo.moment(to.date, to.arrives))

  // When the clocks change, one time can stand for two moments, and two times for one.
  if starts == was or (to.date == oslo.date(was) and to.arrives == oslo.clock(was)) {
    fail calls.invalid("That's when it is already. Choose another date or time.")
  }

  starts - was
}

// Moves a call by `shift`, and keeps what it had for putting the day back.
fn step_on(
  db: State,
  planned: Forecast,
  standing: Standing,
  shift: Duration,
  reason: Reason,
  id: Str,
  now: Moment,
) -> Step {
  claim if succeeds {
    (result.call, result.old_id) == (standing.call, standing.exception_id)
      and result.new is some(new)
      and new.exception.visit() == standing.call.visit
      and new.reason == reason
      and new.exception.slot() is some(slot)
      and is_shifted(slot, standing.call.slot, shift)
  }

  Call { visit: which, slot: was, note, .. } = standing.call
  slot = Slot { starts: was.starts + shift, ends: was.ends + shift }
  exceptions.check_slot(db, slot, now) catch why { fail refusal(db, which, slot.date(), why) }
  var new = exceptions.for_visit(db, planned, standing, slot, reason, now)
  new.day_move = DayMove { id, was, note, replaced_id: standing.exception_id }
  Step { call: standing.call, old_id: standing.exception_id, new }
}

// Gives a call the time and the note that it had before its day was moved.
fn step_back(db: State, planned: Forecast, entry: Entry, now: Moment) -> Step {
  claim if succeeds {
    (planned.calls.has(result.call) or planned.called_off.has(result.call))
      and result.old_id == entry.id
      and entry.exception.visit() == result.call.visit
      and (if result.new is some(new) { new.exception.visit() == result.call.visit })
      and entry.day_move is some(earlier)
      and ((result.new?.exception.slot() == earlier.was and result.new?.reason == earlier.note)
        or any call in planned.usual {
          call.visit == result.call.visit and call.slot == earlier.was
        })
  }

  which = entry.exception.visit() else panic("a day's move is about visits")
  DayMove { was, note, replaced_id, .. } = entry.day_move else panic("it was found by this")
  standing = planned.standing(which) else fail calls.invalid(
    "{name_of(db, which)}'s call has begun, or is no longer in the draft, so the whole day can't go back."
  )

  exceptions.check_slot(db, was, now) catch why { fail refusal(db, which, was.date(), why) }

  // An exception that had missed its time wasn't why the call was there, so it isn't brought back.
  replaced = if replaced_id is some(id) { db.draft.exceptions.get(id) } else { none }
  had_exception = replaced?.exception.slot() == was
  was_usual = note.is_empty() and planned.usual.any(it => it.visit == which and it.slot == was)
  if was_usual and not had_exception {
    return Step { call: standing.call, old_id: entry.id, new: none }
  }

  var new = exceptions.for_visit(db, planned, standing, was, note, now)
  if had_exception { new.day_move = replaced?.day_move }
  Step { call: standing.call, old_id: entry.id, new }
}

fn refusal(db: State, which: Visit, date: Date, why: CallError) -> CallError {
  calls.invalid("{name_of(db, which)} can't move to {wording.day(date)}. {why.message}")
}

fn name_of(db: State, which: Visit) -> Text {
  village.name_in(db.draft.listed_villages(), which.village_id)
}

fn save_all(edit draft: Draft, edit tx: Tx, steps: [Step]) {
  spec before = old draft
  spec visits = steps.map(step => step.call.visit)
  spec stays_valid = before.has_its_villages()
    and every step in steps { before.has_village(step.call.visit.village_id) }
  proved require every step in steps { step.replaces_its_own(draft) }
  claim differs_only_for(draft, before, visits, tx)
  claim every step in steps { step.is_saved_in(draft, before) }
  claim if stays_valid { draft.has_its_villages() }

  for done, step in steps {
    invariant differs_only_for(draft, before, visits, tx)
    invariant every it in steps { it.replaces_its_own(draft) }

    invariant every it in steps[..done] { it.is_saved_in(draft, before) }
    invariant if stays_valid { draft.has_its_villages() }

    exceptions.save(edit draft, edit tx, step.old_id, step.new)
  }
}

spec fn Step.replaces_its_own(self, draft: Draft) -> Bool {
  (if @old_id is some(id) { draft.exceptions.row(id)?.exception.visit() == @call.visit })
    and if @new is some(new) { new.exception.visit() == @call.visit }
}

spec fn Step.is_saved_in(self, draft: Draft, before: Draft) -> Bool {
  (if @old_id is some(id) { draft.current_exception(id) is none })
    and if @new is some(new) and new.exception.slot() is some(slot) {
      gives(draft, before, @call.visit, slot, new.reason)
    }
}

// Whether a new exception gives the visit that time, with that reason.
spec fn gives(draft: Draft, before: Draft, which: Visit, slot: Slot, reason: Reason) -> Bool {
  any id: Text {
    before.exceptions.row(id) is none
      and draft.current_exception(id) is some(new)
      and new.visit() == which
      and new.slot() == slot
      and draft.exceptions.row(id)?.reason == reason
  }
}

spec fn is_shifted(slot: Slot, was: Slot, shift: Duration) -> Bool {
  slot.starts == was.starts + shift and slot.ends == was.ends + shift
}

// Whether all that differs is that these visits have exceptions added or withdrawn, and may no
// longer be overdue.
spec fn differs_only_for(after: Draft, before: Draft, visits: [Visit], tx: Tx) -> Bool {
  identical(after, Draft { ..before, exceptions: after.exceptions, overdue: after.overdue })
    and (every saved: SavedVisit {
      after.overdue.has(saved) == before.overdue.has(saved) or visits.has(saved.visit)
    })
    and every id: Text {
      (was, now) = (before.exceptions.row(id), after.exceptions.row(id))
      now == was
        or (now?.exception.visit() is some(which)
          and visits.has(which)
          and if was is some(saved) {
            saved.withdrawn is none
              and now == SavedException { ..saved, withdrawn: Stamp { by: tx.user_id, at: tx.now } }
          })
    }
}
