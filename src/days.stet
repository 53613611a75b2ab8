// Moving all of a day's calls in one step, and putting them back.
import calls { CallError, Seen }
import time { Date }
import server/backend { Tx, User }
import ../share/exception
import ../share/exception { DayMove, Entry, MovedDay, Reason, Standing }
import ../share/oslo
import ../share/round { ClockTime }
import ../share/village
import ../share/visit { Call, Slot, Visit }
import ../share/wording
import ./access
import ./draft { Draft, Stamp }
import ./exceptions
import ./forecast { Forecast }
import ./state { State }

// The calls that start on a day, in order, as the plan shows them.
pub data DayCalls { date: Date, standings: List<Standing> }

// `arrives` is the first call's time.
pub data NewDay { date: Date, arrives: ClockTime, reason: Reason = "" }

// What's to be saved for one visit. The exception that it has is withdrawn, and if it has no `slot`
// that leaves it as usual.
data Step {
  standing: Standing,
  slot: Slot?,
  reason: Reason = "",
  stands_for: Call? = none,
  day_move: DayMove? = none,
}

const day_has_changed = "That day has changed since you opened it. Look at it again."

export mutation move(user: User, edit db: State, edit tx: Tx, seen: Seen<DayCalls>, to: NewDay) {
  access.permit(user, :edit_draft)
  planned = db.draft.forecast(db.published, tx.now)
  standings = check_day(db, planned, seen, tx.now)
  first = standings.first() else fail calls.invalid("That day has no calls.")
  shift = shift_for(db, first.call, to, tx.now)
  id = tx.new_id()
  steps = standings.map(standing => {
    Call { visit: which, slot: was, note, .. } = standing.call
    slot = Slot { starts: was.starts + shift, ends: was.ends + shift }
    exceptions.check_slot(db, slot, tx.now) catch why { fail refusal(db, which, slot.date(), why) }
    Step {
      standing,
      slot,
      reason: to.reason,
      stands_for: exceptions.taken_over(db, planned, standing, tx.now),
      day_move: DayMove { id, was, note, replaced_id: standing.exception_id },
    }
  })

  save(edit db.draft, edit tx, steps)
}

export mutation put_back(user: User, edit db: State, edit tx: Tx, seen: Seen<MovedDay>) {
  access.permit(user, :edit_draft)
  planned = db.draft.forecast(db.published, tx.now)
  moved = exception.moved_day(planned.verdicts, seen.value.id)
  if moved.entries.is_empty() {
    fail calls.invalid("That day has already been put back, or moved again.")
  }

  // These come first, since the page isn't sent a move that's over, and a refusal has to name it.
  steps = moved.entries.map(entry => step_back(db, planned, entry, tx.now))
  seen.check_unchanged(moved, day_has_changed)
  save(edit db.draft, edit tx, steps)
}

// The day's calls, which all have to be still to come, and as the librarian saw them.
fn check_day(db: State, planned: Forecast, seen: Seen<DayCalls>, now: Moment) -> List<Standing> {
  date = seen.value.date
  begun =
    db.published.all_calls().first_where(it => it.slot.starts <= now and it.slot.date() == date)
  if begun is some(call) {
    fail calls.invalid("{name_of(db, call.visit)}'s call has begun, so the whole day can't move.")
  }

  standings = planned.calls
    .filter(call => call.slot.date() == date)
    .map(call => Standing { call, exception_id: planned.exception_id(call.visit) })

  seen.check_unchanged(DayCalls { date, standings }, day_has_changed)

  standings
}

// How far the day moves, in real time.
fn shift_for(db: State, first: Call, to: NewDay, now: Moment) -> Duration {
  exceptions.check_date(to.date, now) catch why { fail refusal(db, first.visit, to.date, why) }
  (was, starts) = (first.slot.starts, oslo.moment(to.date, to.arrives))

  // When the clocks change, one time can stand for two moments, and two times for one.
  if starts == was or (to.date == oslo.date(was) and to.arrives == oslo.clock(was)) {
    fail calls.invalid("That's when it is already. Choose another date or time.")
  }

  starts - was
}

// Gives a call the time and the note that it had before its day was moved.
fn step_back(db: State, planned: Forecast, entry: Entry, now: Moment) -> Step {
  which = entry.exception.visit() else panic("a day's move is about visits")
  DayMove { was, note, replaced_id, .. } = entry.day_move else panic("it was found by this")
  standing = planned.standing(which) else fail calls.invalid(
    "{name_of(db, which)}'s call has begun, or is no longer in the draft, so the whole day can't go back."
  )

  exceptions.check_slot(db, was, now) catch why { fail refusal(db, which, was.date(), why) }

  // An exception that had missed its time wasn't why the call was there, so it isn't brought back.
  replaced = if replaced_id is some(id) { db.draft.exceptions.get(id) } else { none }
  had_exception = replaced?.exception.slot() == was
  if not had_exception and planned.usual.any(call => call.visit == which and call.slot == was) {
    return Step { standing, slot: none }
  }

  Step {
    standing,
    slot: was,
    reason: note,
    stands_for: exceptions.taken_over(db, planned, standing, now),
    day_move: if had_exception { replaced?.day_move } else { none },
  }
}

fn refusal(db: State, which: Visit, date: Date, why: CallError) -> CallError {
  calls.invalid("{name_of(db, which)} can't move to {wording.day(date)}. {why.message}")
}

fn name_of(db: State, which: Visit) -> Text {
  village.name_in(db.draft.listed_villages(), which.village_id)
}

fn save(edit draft: Draft, edit tx: Tx, steps: [Step]) {
  stamp = Stamp { by: tx.user_id, at: tx.now }
  for step in steps {
    Standing { call, exception_id, .. } = step.standing
    if exception_id is some(id) { draft.withdraw(id, stamp) }
    slot = step.slot else continue
    moved = exceptions.moved(call.visit, slot)
    draft.add_exception(
      tx.new_id(),
      moved,
      step.reason,
      stamp,
      step.stands_for,
      call.shifted_to,
      step.day_move,
    )
  }
}
