// The sailing times in the draft.
import calls { Edit }
import server/backend { User }
import ../share/sailing { Crossing, SailingMinutes }
import ./access
import ./state { State }
import ./villages

export query list(user: User, db: State) -> List<Crossing> { access.draft(db, user).crossings() }

// Enters or changes a time, or clears it with none.
export mutation set(
  user: User,
  edit db: State,
  from: Text,
  to: Text,
  change: Edit<SailingMinutes?>,
) -> SailingMinutes? {
  access.permit(user, :edit_draft)
  _ = (villages.find(db.draft, from), villages.find(db.draft, to))
  if from == to { fail calls.invalid("Choose two different villages.") }

  saved = db.draft.sailing_times.get((from, to)) else db.draft.sailing_times.get((to, from))
  entered = change.over(saved)
  db.draft.set_sailing_time(from, to, entered)
  entered
}
