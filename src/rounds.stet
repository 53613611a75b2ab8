// The rounds in the draft.
import calls { Edit, Seen }
import time { Date }
import server/backend { Now, Tx, User }
import ../share/oslo
import ../share/round { first_day, ListedRound, Round, RoundChange, Stops, Trip }
import ../share/wording
import ./access
import ./draft { Draft, SavedRound, SavedVisit }
import ./state { State }
import ./villages

pub data Pattern { today: Date, rounds: List<ListedRound> }

export query pattern(user: User, db: State, now: Now) -> Pattern {
  Pattern { today: oslo.date(now), rounds: access.draft(db, user).listed_rounds() }
}

// The round as it is this week.
export query one(user: User, db: State, now: Now, id: Text) -> Round {
  find(access.draft(db, user), id).as_of(oslo.date(now))
}

export mutation add(user: User, edit db: State, edit tx: Tx, round: Round) -> Text {
  access.permit(user, :edit_draft)
  id = tx.new_id()
  db.draft.rounds.insert(id, SavedRound { round: checked(db.draft, round) })
  id
}

export mutation update(
  user: User,
  edit db: State,
  edit tx: Tx,
  id: Text,
  change: Edit<Round>,
) -> Round {
  access.permit(user, :edit_draft)
  (listed, today) = (find(db.draft, id), oslo.date(tx.now))
  round = checked(db.draft, change.over(listed.as_of(today)))
  save(edit db, listed.edited(round, today), tx.now)
  round
}

export mutation remove(user: User, edit db: State, edit tx: Tx, seen: Seen<ListedRound>) {
  access.permit(user, :edit_draft)
  id = seen.value.id
  seen.check_unchanged(db.draft.rounds.get(id)?.listed(id) else return)
  keep_overdue(edit db, tx.now)
  db.draft.rounds.remove(id)
}

// ## Changes from a chosen week

export mutation add_change(user: User, edit db: State, edit tx: Tx, id: Text, change: RoundChange) {
  access.permit(user, :edit_draft)
  listed = find(db.draft, id)
  save(edit db, listed.with_change(checked_change(db.draft, listed, change, tx.now)), tx.now)
}

export mutation update_change(
  user: User,
  edit db: State,
  edit tx: Tx,
  id: Text,
  week: Date,
  change: Edit<RoundChange>,
) -> RoundChange {
  access.permit(user, :edit_draft)
  listed = find(db.draft, id)
  entered = change.over(open_change(listed, week, tx.now))
  others = listed.without_change(week)
  saved = checked_change(db.draft, others, entered, tx.now)
  save(edit db, others.with_change(saved), tx.now)
  saved
}

export mutation withdraw_change(
  user: User,
  edit db: State,
  edit tx: Tx,
  id: Text,
  seen: Seen<RoundChange>,
) {
  access.permit(user, :edit_draft)
  listed = find(db.draft, id)
  seen.check_unchanged(open_change(listed, seen.value.week, tx.now))
  save(edit db, listed.without_change(seen.value.week), tx.now)
}

fn open_change(listed: ListedRound, week: Date, now: Moment) -> RoundChange {
  change = listed.change_for(week)
    else fail calls.invalid("That change has been withdrawn, or moved to another week.")
  if not change.is_open(oslo.date(now)) {
    fail calls.invalid("Its first week has ended. Make a new change from this week.")
  }

  change
}

// Any day stands for its week.
fn checked_change(
  draft: Draft,
  listed: ListedRound,
  change: RoundChange,
  now: Moment,
) -> RoundChange {
  tidied = RoundChange { ..change, week: change.week.monday() }
  if not tidied.is_open(oslo.date(now)) {
    fail calls.invalid("That week has passed.", field: "week")
  }

  if listed.change_for(tidied.week) is not none {
    fail calls.invalid(
      "It already has a change from the week of {wording.long_date(tidied.week)}. Edit that one.",
      field: "week",
    )
  }

  trip = change.trip else return tidied
  RoundChange { ..tidied, trip: Trip { ..trip, stops: checked_stops(draft, trip.stops) } }
}

// ## Saving

fn save(edit db: State, listed: ListedRound, now: Moment) {
  proved require if db.is_valid() { db.draft.has_villages_for(listed) }
  claim if (old db).is_valid() { db.is_valid() }

  keep_overdue(edit db, now)
  db.draft.put_round(listed)
}

// An edit says nothing about a time that has passed. So a visit that has missed its usual time
// stays flagged, though its round may no longer show that it had one.
fn keep_overdue(edit db: State, now: Moment) {
  overdue = db.draft.forecast(db.published, now).overdue
  missed = overdue.filter(call => call.usual_date().monday() <= oslo.date(now))
  db.draft.overdue = missed.map(call => SavedVisit { visit: call.visit })
}

fn find(draft: Draft, id: Str) -> ListedRound {
  claim if succeeds and draft.has_its_villages() { draft.has_villages_for(result) }

  draft.rounds.get(id)?.listed(id) else fail calls.not_found("That round has been deleted.")
}

// One that the boat couldn't sail is still saved, since this is a draft, and the plan then flags
// it.
fn checked(draft: Draft, round: Round) -> Round {
  stops = checked_stops(draft, round.stops)
  if first_day(round.starts_on, round.weekday) is not some(first)
      or not round.is_running_on(first) {
    fail calls.invalid("It would end before its first {round.weekday.title}.", field: "ends_on")
  }

  Round { ..round, stops }
}

// Returns them in order.
fn checked_stops(draft: Draft, stops: Stops) -> Stops {
  claim if succeeds {
    every stop in result { draft.has_village(stop.village_id) }
  }

  if stops.is_empty() { fail calls.invalid("Add at least one stop.") }
  if Set.of(stops.map(stop => stop.id)).size < stops.size {
    fail calls.invalid("Two stops have been mixed up. Remove one, and add it again.")
  }

  for stop in stops { _ = villages.find(draft, stop.village_id) }
  Stops.of(stops.sorted_by(stop => stop.arrives)) else panic("they're the same stops")
}
