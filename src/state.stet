// What the server saves, and the rules that it follows. Rows are held in memory, and each change is
// synced to a log on disk before the reply is sent.
import server/members
import server/saved_state
import server/store
import ../share/round { ListedRound, Round }
import ../share/sailing { Crossing, SailingMinutes }
import ../share/village { ListedVillage, Village }
import ./roles
import ./roles { Role }

// A form shows the message that follows each `where`.
pub type UserName = Text
  where not it.is_blank() and it.char_count() <= 100, "Enter a name of up to 100 characters."

// A row wraps what the page sends, so that a caller can't set a field that's added to it later.
pub data SavedVillage { village: Village }
pub data SavedRound { round: Round }

// What the librarian works on. Residents see none of it.
pub data Draft {
  villages: store.Table<Text, SavedVillage> = store.Table(),  // by id

  // By the two villages' ids, with the lower one first.
  sailing_times: store.Table<(Text, Text), SailingMinutes> = store.Table(),
  rounds: store.Table<Text, SavedRound> = store.Table(),  // by id
}

pub Draft is store.Tables

// In the order that they were added, which is usually the order along the fjord.
pub fn Draft.listed_villages(self) -> List<ListedVillage> {
  @villages.all().map(row => ListedVillage { id: row.key(), village: row.value().village })
}

pub fn Draft.crossings(self) -> List<Crossing> {
  @sailing_times.all()
    .map(row => Crossing { from: row.key().0, to: row.key().1, minutes: row.value() })
}

pub fn Draft.listed_rounds(self) -> List<ListedRound> {
  @rounds.all().map(row => ListedRound { id: row.key(), round: row.value().round })
}

pub type State {
  // By user id. Show these to others, and not email addresses.
  pub names: store.Table<Text, UserName> = store.Table(),
  pub draft: Draft = Draft {},
}

pub State is store.Tables

pub const database = saved_state.Database<State>.new()

// Users sign in with an email address that they've shown is theirs. Their session is in a cookie.
pub const store_options: saved_state.Options = saved_state.Options {
  members: members.Options {
    token_transport: :cookie,
    names: :confirmed_emails,
    // So that an admin who leaves can be removed by another. Any admin can then demote or disable
    // the rest.
    top_role: Role.admin.rank(),
  },
}

pub State is saved_state.Stored {
  keeps_members = true
  keeps_jobs = true
  staff_role = Role.admin.rank()  // The lowest rank for an export that takes `Staff`.

  // This runs after every change, whichever mutation, job or sign-up made it. If a rule is broken,
  // nothing is saved.
  fn rules(before: State, after: State, edit tx: saved_state.Tx) {
    // A new table won't compile until it's listed here.
    State { names, draft } = after
    role = roles.with_rank(tx.role)

    only_own_name = names.all_changes(before.names, (member_id, _, _) => member_id == tx.user_id)
    tx.guard_rule("only an admin can set someone else's name", only_own_name or role is :admin)

    may_draft = role is :librarian | :admin or draft.is_same_as(before.draft)
    tx.guard_rule("only the librarian changes the draft", may_draft)
  }
}

fn Draft.is_same_as(self, before: Draft) -> Bool {
  Draft { villages, sailing_times, rounds } = self
  villages.all_changes(before.villages, (_, _, _) => false)
    and sailing_times.all_changes(before.sailing_times, (_, _, _) => false)
    and rounds.all_changes(before.rounds, (_, _, _) => false)
}
