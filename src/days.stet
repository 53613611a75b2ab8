// Moving all of a day's calls in one step.
import calls { CallError, Seen }
import time { Date }
import server/backend { Tx, User }
import ../share/exception { Reason, Standing }
import ../share/oslo
import ../share/round { ClockTime }
import ../share/village
import ../share/visit { Call, Slot, Visit }
import ../share/wording
import ./access
import ./draft { Draft, Stamp }
import ./exceptions
import ./forecast { Forecast }
import ./state { State }

// The calls that start on a day, in order, as the plan shows them.
pub data DayCalls { date: Date, standings: List<Standing> }

// `arrives` is the first call's time.
pub data NewDay { date: Date, arrives: ClockTime, reason: Reason = "" }

// What's to be saved for one visit.
data Step { standing: Standing, slot: Slot, reason: Reason, stands_for: Call? }

export mutation move(user: User, edit db: State, edit tx: Tx, seen: Seen<DayCalls>, to: NewDay) {
  access.permit(user, :edit_draft)
  planned = db.draft.forecast(db.published, tx.now)
  standings = check_day(db, planned, seen, tx.now)
  first = standings.first() else fail calls.invalid("That day has no calls.")
  shift = shift_for(db, first.call, to, tx.now)
  steps = standings.map(standing => {
    slot = Slot { starts: standing.call.slot.starts + shift, ends: standing.call.slot.ends + shift }
    exceptions.check_slot(db, slot, tx.now) catch why {
      fail refusal(db, standing.call.visit, slot.date(), why)
    }

    stands_for = exceptions.taken_over(db, planned, standing, tx.now)
    Step { standing, slot, reason: to.reason, stands_for }
  })

  save(edit db.draft, edit tx, steps)
}

// The day's calls, which all have to be still to come, and as the librarian saw them.
fn check_day(db: State, planned: Forecast, seen: Seen<DayCalls>, now: Moment) -> List<Standing> {
  date = seen.value.date
  begun =
    db.published.all_calls().first_where(it => it.slot.starts <= now and it.slot.date() == date)
  if begun is some(call) {
    fail calls.invalid("{name_of(db, call.visit)}'s call has begun, so the whole day can't move.")
  }

  standings = planned.calls
    .filter(call => call.slot.date() == date)
    .map(call => Standing { call, exception_id: planned.exception_id(call.visit) })

  seen.check_unchanged(
    DayCalls { date, standings },
    "That day has changed since you opened it. Look at it again.",
  )

  standings
}

// How far the day moves, in real time.
fn shift_for(db: State, first: Call, to: NewDay, now: Moment) -> Duration {
  exceptions.check_date(to.date, now) catch why { fail refusal(db, first.visit, to.date, why) }
  (was, starts) = (first.slot.starts, oslo.moment(to.date, to.arrives))

  // When the clocks change, one time can stand for two moments, and two times for one.
  if starts == was or (to.date == oslo.date(was) and to.arrives == oslo.clock(was)) {
    fail calls.invalid("That's when it is already. Choose another date or time.")
  }

  starts - was
}

fn refusal(db: State, which: Visit, date: Date, why: CallError) -> CallError {
  calls.invalid("{name_of(db, which)} can't move to {wording.day(date)}. {why.message}")
}

fn name_of(db: State, which: Visit) -> Text {
  village.name_in(db.draft.listed_villages(), which.village_id)
}

fn save(edit draft: Draft, edit tx: Tx, steps: [Step]) {
  stamp = Stamp { by: tx.user_id, at: tx.now }
  for step in steps {
    Standing { call, exception_id, .. } = step.standing
    if exception_id is some(id) { draft.withdraw(id, stamp) }
    exception = exceptions.moved(call.visit, step.slot)
    draft.add_exception(
      tx.new_id(),
      exception,
      step.reason,
      stamp,
      step.stands_for,
      call.shifted_to,
    )
  }
}
