// For claims that compare a table before and after a change.
import server/store

// Two tables can only be compared if they're states of the same one, within one change.
pub spec fn has_rows_of<K: store.SavedKey, V: Copy + Owned + Equal, By: store.Indexes<K, V>>(
  after: store.Table<K, V, store.InMemory, By>,
  before: store.Table<K, V, store.InMemory, By>,
) -> Bool {
  if after.has_same_origin(before) {
    every key: K { after.row(key) == before.row(key) }
  }
}
