// Finds the cancellation, or else the closure, that takes a published call away. reasons.stet says
// when its reason is the one to give.
import ../share/exception { Entry }
import ../share/notice { Change }
import ../share/visit { Call, Visit }
import ./fates
import ./forecast { Forecast }

pub type Cancellations {
  planned: read Forecast,
  applied: List<Entry>,  // the exceptions that shape the plan
  in_time: List<Entry>,  // all that stand and didn't come too late, even those that are over
  ever_made: List<Entry>,
}

pub fn Cancellations.new(planned: Forecast, take ever_made: List<Entry>) -> Cancellations {
  from planned

  Cancellations {
    planned,
    applied: forecast.to_apply(planned.verdicts),
    in_time: planned.verdicts.filter(it => it.fate is not :too_late).map(it => copy it.entry),
    ever_made,
  }
}

// `last_on` is the last revision of the draft that was published with a call still on. If that
// already had the cancellation, it isn't what took the call away.
fn is_too_old(entry: Entry, last_on: Int) -> Bool {
  entry.exception is :cancel(_) and entry.revision < last_on
}

// The reason for a call that residents still expect. Another visit may have taken it over.
pub fn Cancellations.of_call(self, call: Call, last_on: Int) -> Text? {
  if @planned.called_off.first_where(it => it.visit == call.visit) is some(off) { return off.note }
  cancellation = @applied.first_where(it => {
    it.exception is :cancel(_) and it.stands_for == call and not is_too_old(it, last_on)
  })

  cancellation?.reason else try fates.closure_during(@applied, call.slot)?.reason
}

// The reason for a line whose call is no longer published, so it has to be found by its times, or
// by its `own` visit.
pub fn Cancellations.of_line(
  self,
  village_id: Str,
  line: Change,
  own: Visit?,
  last_on: Int,
) -> Text? {
  own_call = @planned.called_off.first_where(off => {
    @is_own(off.visit, own) and not @has_old_cancellation(off.visit, last_on)
  })

  if own_call is some(off) { return off.note }

  // The call may have passed to another visit. And a cancellation that has nothing left to do, such
  // as an extra visit's, still says why the call is gone.
  visits = @visits_at(village_id, line).filter(visit => not @has_old_cancellation(visit, last_on))
  cancellation = @in_time.last_where(it => {
    it.exception is :cancel(visit)
      and not is_too_old(it, last_on)
      and (@is_own(visit, own) or visits.has(visit))
  })

  if cancellation is some(entry) { return entry.reason }
  if @planned.called_off.first_where(off => visits.has(off.visit)) is some(off) { return off.note }

  // No round would make the call, so a closure only answers for it if one was blamed before.
  alike = @ever_made.filter(entry => entry.reason == line.reason)
  blamed = try line.was.first_where(slot => fates.closure_during(alike, slot) is not none)
  fates.closure_during(@in_time, blamed)?.reason
}

fn Cancellations.has_old_cancellation(self, visit: Visit, last_on: Int) -> Bool {
  @planned.verdicts.any(
    it => is_too_old(it.entry, last_on) and it.entry.exception == :cancel(visit)
  )
}

// A visit that loses both its call and its exception is known afresh, by its round's new weekday.
fn Cancellations.is_own(self, visit: Visit, own: Visit?) -> Bool {
  own is some(named)
    and (visit == named or (visit.shares_week_with(named) and @planned.exception_id(named) is none))
}

// The village's visits that would be at one of the line's times, or had it through an exception.
fn Cancellations.visits_at(self, village_id: Str, line: Change) -> List<Visit> {
  // Until it's published, one that's off is at the time that residents know, and not its usual one.
  at_its_time = @planned.called_off.filter(call => line.was.has(call.slot))
    + @planned.usual.filter(call => line.was.has(call.slot))
  current = at_its_time.map(call => copy call.visit)
  earlier = @ever_made
    .filter(
      entry => line.was.any(
        slot => slot == entry.exception.slot() or slot == entry.stands_for?.slot
      )
    )
    .filter_map(entry => entry.exception.visit())

  (current + earlier).filter(visit => visit.village_id == village_id)
}
