// The villages in the draft.
import calls { Edit, Seen }
import unicode
import server/backend { Tx, User }
import ../share/oslo
import ../share/village { ListedVillage, Village }
import ./access
import ./draft { Draft, SavedVillage }
import ./state { State }

export query list(user: User, db: State) -> List<ListedVillage> {
  access.draft(db, user).listed_villages()
}

export mutation add(user: User, edit db: State, edit tx: Tx, village: Village) -> Text {
  access.permit(user, :edit_draft)
  id = tx.new_id()
  check_name(db.draft, id, village.name)
  db.draft.villages.insert(id, SavedVillage { village })
  id
}

export mutation update(user: User, edit db: State, id: Text, change: Edit<Village>) -> Village {
  access.permit(user, :edit_draft)
  village = change.over(find(db.draft, id))
  check_name(db.draft, id, village.name)
  db.draft.villages.put(id, SavedVillage { village })
  village
}

export mutation remove(user: User, edit db: State, edit tx: Tx, seen: Seen<ListedVillage>) {
  access.permit(user, :edit_draft)
  id = seen.value.id
  village = db.draft.villages.get(id)?.village else return
  seen.check_unchanged(ListedVillage { id, village })
  check_is_unused(db, seen.value, tx.now)
  db.draft.take_off_rounds(id)
  db.draft.villages.remove(id)
  for pair in db.draft.sailing_times.all().keys() {
    if pair.0 == id or pair.1 == id { db.draft.sailing_times.remove(pair) }
  }
}

pub fn find(draft: Draft, id: Str) -> Village {
  draft.villages.get(id)?.village else fail calls.invalid("That village has been removed.")
}

fn check_name(draft: Draft, id: Str, name: Str) {
  // This isn't in the name's type, since a name that was saved with one still has to open.
  if name.has_controls() and draft.villages.get(id)?.village.name != name {
    fail calls.invalid(
      "A name can't have a tab, a line break or another control character.",
      field: "name",
    )
  }

  for other in draft.listed_villages() {
    if other.id != id and unicode.name_key(other.village.name) == unicode.name_key(name) {
      fail calls.invalid("There's already a village called {other.village.name}.", field: "name")
    }
  }
}

fn check_is_unused(db: State, listed: ListedVillage, now: Moment) {
  claim if succeeds and db.is_valid() { db.has_no_call_at(listed.id) }
  claim if succeeds { not db.published.has_news_for(listed.id, now) }

  name = listed.village.name
  if db.published.all_calls().any(call => call.visit.village_id == listed.id) {
    fail calls.invalid("{name} has published visits, so it stays on record.")
  }

  if db.published.has_news_for(listed.id, now) {
    fail calls.invalid(
      "{name} has notices of canceled visits, so it stays until those have passed."
    )
  }

  current = db.draft.forecast(db.published, now).verdicts.filter(it => it.fate is not :over)
  if current.any(it => it.entry.exception.visit()?.village_id == listed.id) {
    fail calls.invalid("{name} has an exception. Withdraw that first.")
  }

  prove if db.is_valid() {
    every key: Text { db.draft.exceptions.row(key)?.destination() != listed.id }
  }

  for it in db.draft.listed_rounds() {
    if it.needs(listed.id, oslo.date(now)) {
      fail calls.invalid("Take {name} off the round {it.round.name} first.")
    }
  }
}
