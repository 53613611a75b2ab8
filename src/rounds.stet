// The rounds in the draft.
import calls { Edit, Seen }
import time { Date }
import server/backend { Now, Tx, User }
import ../share/round { ListedRound, Round, Stops }
import ./access
import ../share/oslo
import ./draft { Draft, SavedRound, SavedVisit }
import ./state { State }
import ./villages

pub data Pattern { today: Date, rounds: List<ListedRound> }

export query pattern(user: User, db: State, now: Now) -> Pattern {
  Pattern { today: oslo.date(now), rounds: access.draft(db, user).listed_rounds() }
}

export query one(user: User, db: State, id: Text) -> Round { find(access.draft(db, user), id) }

export mutation add(user: User, edit db: State, edit tx: Tx, round: Round) -> Text {
  access.permit(user, :edit_draft)
  id = tx.new_id()
  db.draft.rounds.insert(id, SavedRound { round: checked(db.draft, round) })
  id
}

export mutation update(
  user: User,
  edit db: State,
  edit tx: Tx,
  id: Text,
  change: Edit<Round>,
) -> Round {
  access.permit(user, :edit_draft)
  round = checked(db.draft, change.over(find(db.draft, id)))
  keep_overdue(edit db, tx.now)
  db.draft.rounds.put(id, SavedRound { round })
  round
}

export mutation remove(user: User, edit db: State, edit tx: Tx, seen: Seen<ListedRound>) {
  access.permit(user, :edit_draft)
  id = seen.value.id
  round = db.draft.rounds.get(id)?.round else return
  seen.check_unchanged(ListedRound { id, round })
  keep_overdue(edit db, tx.now)
  db.draft.rounds.remove(id)
}

// An edit says nothing about a time that has passed. So a visit that has missed its usual time
// stays flagged, though its round may no longer show that it had one.
fn keep_overdue(edit db: State, now: Moment) {
  db.draft.overdue =
    db.draft.forecast(db.published, now).overdue.map(call => SavedVisit { visit: call.visit })
}

fn find(draft: Draft, id: Str) -> Round {
  draft.rounds.get(id)?.round else fail calls.not_found("That round has been deleted.")
}

// Returns the round with its stops in order. One that the boat couldn't sail is still saved, since
// this is a draft, and the plan then flags it.
fn checked(draft: Draft, round: Round) -> Round {
  if round.stops.is_empty() { fail calls.invalid("Add at least one stop.") }
  if round.next_dates(round.starts_on, 1).is_empty() {
    fail calls.invalid("It would end before its first {round.weekday.title}.", field: "ends_on")
  }

  if Set.of(round.stops.map(stop => stop.id)).size < round.stops.size {
    fail calls.invalid("Two stops have been mixed up. Remove one, and add it again.")
  }

  for stop in round.stops { _ = villages.find(draft, stop.village_id) }
  stops = Stops.of(round.stops.sorted_by(stop => stop.arrives)) else panic("they're the same stops")
  Round { ..round, stops }
}
