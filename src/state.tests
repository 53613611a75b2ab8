// These tests break each rule in `State.rules` on purpose. The mutations never do, so nothing else
// would notice if a rule were weakened or removed.
import ../share/village { Village, VillageName }
import ./draft { SavedVillage }

fn named(name: VillageName) -> SavedVillage { SavedVillage { village: Village { name } } }

// Returns whether the rules let Ann, in that role, make this edit.
fn is_allowed(role: Role, make_edit: fn(edit State)) -> Bool {
  var before = State {}
  before.draft.villages.insert("vik", named("Vik"))
  var after = copy before, tx = saved_state.fake_tx("ann", Moment.epoch(), role.rank())
  make_edit(edit after)
  saved_state.run_rules(before, after, edit tx)
  tx.broken_rule is none
}

test "only an admin can set someone else's name" (role: Role) {
  expect is_allowed(role, db => db.names.put("ann", "Ann"))
  expect is_allowed(role, db => db.names.put("bo", "Bo")) == (role is :admin)
}

test "only the librarian changes the draft" (role: Role) {
  may_draft = role is :librarian | :admin
  expect is_allowed(role, db => db.draft.villages.put("vik", named("Vika"))) == may_draft
  expect is_allowed(role, db => db.draft.villages.remove("vik")) == may_draft
  expect is_allowed(role, db => db.draft.sailing_times.put(("nes", "vik"), 40)) == may_draft
}
