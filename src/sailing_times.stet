// The sailing times in the draft.
import calls { Edit }
import server/backend { User }
import ../share/sailing { Crossing, SailingMinutes }
import ./access
import ./state { State }
import ./villages

export query list(user: User, db: State) -> List<Crossing> { access.draft(db, user).crossings() }

// Enters or changes a time, or clears it with none.
export mutation set(
  user: User,
  edit db: State,
  from: Text,
  to: Text,
  change: Edit<SailingMinutes?>,
) -> SailingMinutes? {
  access.permit(user, :edit_draft)
  _ = (villages.find(db.draft, from), villages.find(db.draft, to))
  if from == to { fail calls.invalid("Choose two different villages.") }

  pair = if from < to { (from, to) } else { (to, from) }
  entered = change.over(db.draft.sailing_times.get(pair))
  match entered {
    some(minutes) => db.draft.sailing_times.put(pair, minutes)
    none => db.draft.sailing_times.remove(pair)
  }

  entered
}
