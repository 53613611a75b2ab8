// Finds the canceled lines whose reasons are out of date. A notice is never rewritten, so each of
// those gets a correction.
import ../share/exception { Entry }
import ../share/notice
import ../share/notice { Change, Correction, Word }
import ../share/visit { Visit }
import ./fates
import ./forecast { Forecast }

// `told` is all that the village will have been told, and `record` has every exception that was
// ever made.
pub fn corrections(
  village_id: Str,
  told: [Word],
  planned: Forecast,
  record: [Entry],
  now: Moment,
) -> List<Correction> {
  canceled = notice.net_changes(told, now).filter(line => line.now is none)
  canceled.filter_map(line => {
    reason = try reason_for(village_id, line, own_visit(line, told), planned, record)
    if reason == line.reason { none } else { Correction { was: try line.was.last(), reason } }
  })
}

fn own_visit(line: Change, told: [Word]) -> Visit? {
  for word in reverse told {
    if word is :notice(sent) and sent.was == line.was.last() { return sent.visit }
  }

  none
}

// The reason of the cancellation or the closure that takes the line's call away, if one does.
fn reason_for(
  village_id: Str,
  line: Change,
  own: Visit?,
  planned: Forecast,
  record: [Entry],
) -> Text? {
  if planned.called_off.first_where(off => is_own(off.visit, own, planned)) is some(off) {
    return off.note
  }

  // The call may have passed to another visit. And a cancellation that has nothing left to do, such
  // as an extra visit's, still says why the call is gone.
  visits = visits_at(village_id, line, planned, record)
  standing = planned.verdicts.filter(it => it.fate is not :too_late).map(it => copy it.entry)
  cancellation = standing.last_where(
    it => it.exception is :cancel(visit) and (is_own(visit, own, planned) or visits.has(visit))
  )
  if cancellation is some(entry) { return entry.reason }
  if planned.called_off.first_where(off => visits.has(off.visit)) is some(off) { return off.note }

  // No round would make the call, so a closure only answers for it if one was blamed before.
  alike = record.filter(entry => entry.reason == line.reason)
  blamed = try line.was.first_where(slot => fates.closure_during(alike, slot) is not none)
  fates.closure_during(standing, blamed)?.reason
}

// A visit that loses both its call and its exception is known afresh, by its round's new weekday.
fn is_own(visit: Visit, own: Visit?, planned: Forecast) -> Bool {
  own is some(named)
    and (visit == named or (visit.shares_week_with(named) and planned.exception_id(named) is none))
}

// The village's visits that are off at one of the line's times, or had it through an exception.
fn visits_at(village_id: Str, line: Change, planned: Forecast, record: [Entry]) -> List<Visit> {
  off = planned.called_off.filter(call => line.was.has(call.slot)).map(call => copy call.visit)
  earlier = record
    .filter(
      entry => line.was.any(
        slot => slot == entry.exception.slot() or slot == entry.stands_for?.slot
      )
    )
    .filter_map(entry => entry.exception.visit())

  (off + earlier).filter(visit => visit.village_id == village_id)
}
