// Finds the change to a round that accounts for a notice, or for a line that's already shown.
// reasons.stet says when its reason is the one to give.
import time { Date }
import ../share/notice { Origin }
import ../share/round { ListedRound, RoundChange }
import ../share/visit
import ../share/visit { Slot, Visit }

// `origin` is none unless the reason is a round's change's.
pub data Cause { reason: Text, origin: Origin? = none }

// The rounds in the draft, and as they were last published.
pub data Causes { rounds: List<ListedRound>, published: List<ListedRound> }

// The change that holds in the visit's week.
pub fn Causes.holding(self, which: Visit) -> Cause? {
  listed = try @round(which.series_id)
  cause(listed, try listed.changes_by(which.known_as).last())
}

// The same, if that's new or edited since the last edition, and the visit is different for it.
pub fn Causes.bringing(self, which: Visit) -> Cause? {
  listed = try @round(which.series_id)
  change = try listed.changes_by(which.known_as).last()
  known = @published.first_where(it => it.id == listed.id)?.changes else []
  if known.has(change) { return none }
  was = usual_slot(ListedRound { ..listed, changes: known }, which)
  if was == usual_slot(listed, which) { none } else { cause(listed, change) }
}

// The same, if it's why the round doesn't make the visit.
pub fn Causes.taking_away(self, which: Visit) -> Cause? {
  listed = try @round(which.series_id)
  change = try listed.changes_by(which.known_as).last()
  would_call = if change.trip is none {
    listed.latest_trip(which.known_as).calls_at(which.village_id)
  } else {
    usual_slot(listed.without_change(change.week), which) is not none
  }

  if would_call and usual_slot(listed, which) is none { cause(listed, change) } else { none }
}

// The change that a line came from, if it's still there. One that repeats it with another reason
// takes over, since that's the only way to correct a reason once its first week has ended.
pub fn Causes.behind(self, origin: Origin, date: Date) -> Cause? {
  listed = try @round(origin.round_id)
  var found = try listed.change_for(origin.week)
  for later in listed.changes_by(date).filter(it => it.week > origin.week) {
    if later.trip != found.trip { break }
    if not later.reason.is_blank() { found = later }
  }

  cause(listed, found)
}

// Whether that change still gives the village the time that it has in that date's week. Another may
// have taken its place since.
pub fn Causes.still_gives(self, origin: Origin, village_id: Str, date: Date) -> Bool {
  listed = @round(origin.round_id) else return false
  which = Visit { village_id, series_id: listed.id, known_as: date }
  usual_slot(ListedRound { ..listed, changes: listed.changes_by(origin.week) }, which)
    == usual_slot(listed, which)
}

fn Causes.round(self, id: Str) -> read ListedRound? { @rounds.first_where(it => it.id == id) }

fn cause(listed: ListedRound, change: RoundChange) -> Cause {
  Cause { origin: Origin { round_id: listed.id, week: change.week }, reason: change.reason }
}

fn usual_slot(listed: ListedRound, which: Visit) -> Slot? {
  day = try listed.day_for(which.village_id, which.known_as)
  stop = try listed.stops_on(day).first_where(it => it.village_id == which.village_id)
  visit.slot_on(day, stop.arrives, stop.stay)
}
