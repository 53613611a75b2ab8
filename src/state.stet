// What the server saves, and the rules that it follows. Rows are held in memory, and each change is
// synced to a log on disk before the reply is sent.
import server/members
import server/private_rows { Private }
import server/saved_state
import server/store
import ./audit
import ./draft { Draft, SavedException, Stamp }
import ./guarantees
import ./published { Published }
import ./roles
import ./roles { Role }

// A form shows the message that follows each `where`.
pub type UserName = Text
  where not it.is_blank() and it.char_count() <= 100, "Enter a name of up to 100 characters."

// Where a resident lives is their own business, so these rows are private.
pub data Home { village_id: Text, wants_mail: Bool }

pub type Message = Text where it.char_count() <= 500, "Keep the message to 500 characters."

pub type HandoverKind = ready | sent_back

// The last word between the librarian and the skipper, about that revision of the draft.
pub data Handover { kind: HandoverKind, message: Message, revision: Int, made: Stamp }

pub type State {
  // By user id. Show these to others, and not email addresses.
  pub names: store.Table<Text, UserName> = store.Table(),
  pub homes: store.Table<Text, Private<Home>> = store.Table(),  // by user id
  pub draft: Draft = Draft {},
  pub handover: Handover? = none,
  pub published: Published = Published {},
}

pub State is store.Tables

pub const database = saved_state.Database<State>.new()

// Users sign in with an email address that they've shown is theirs. Their session is in a cookie.
pub const store_options: saved_state.Options = saved_state.Options {
  members: members.Options {
    token_transport: :cookie,
    names: :confirmed_emails,
    // So that an admin who leaves can be removed by another. Any admin can then demote or disable
    // the rest.
    top_role: Role.admin.rank(),
  },
}

pub State is saved_state.Stored {
  keeps_members = true
  keeps_jobs = true
  staff_role = Role.admin.rank()  // The lowest rank for an export that takes `Staff`.

  fn add_to_change(before: State, edit after: State, edit _tx: saved_state.Tx) {
    if not after.draft.is_same_as(before.draft) { after.draft.revision += 1 }
  }

  // This runs after every change, whichever mutation, job or sign-up made it. If a rule is broken,
  // nothing is saved.
  fn rules(before: State, after: State, edit tx: saved_state.Tx) {
    // A new table won't compile until it's listed here.
    State { names, homes, draft, handover, published } = after
    role = roles.with_rank(tx.role)

    only_own_name = names.all_changes(before.names, (member_id, _, _) => member_id == tx.user_id)
    kept_own_name =
      tx.keeps_rule("only an admin can set someone else's name", only_own_name or role is :admin)
    proved require kept_own_name

    only_own_home = homes.all_changes(before.homes, (user_id, _, _) => user_id == tx.user_id)
    kept_own_home = tx.keeps_rule("nobody chooses someone else's village", only_own_home)
    proved require kept_own_home

    may_draft = role is :librarian | :admin or draft.is_same_as(before.draft)
    kept_may_draft = tx.keeps_rule("only the librarian changes the draft", may_draft)
    proved require kept_may_draft

    // The skipper agrees to a revision, so two different drafts must never have the same one.
    edits = if draft.is_same_as(before.draft) { 0 } else { 1 }
    kept_revision = tx.keeps_rule(
      "the revision goes up with each edit, and only then",
      draft.revision == before.draft.revision + edits,
    )
    proved require kept_revision

    kept_handover = tx.keeps_rule(
      "only the crew pass the draft on",
      handover == before.handover or role is not :resident,
    )
    proved require kept_handover

    // All that can happen to an exception is that it's withdrawn, once, in the caller's name.
    stamp = Stamp { by: tx.user_id, at: tx.now }
    only_withdrawn = draft.exceptions.all_changes(
      before.draft.exceptions,
      (_, old_row, new_row) => {
        previous = old_row else return true
        previous.withdrawn is none and new_row == SavedException { ..previous, withdrawn: stamp }
      },
    )

    kept_on_record = tx.keeps_rule("an exception never goes without a record", only_withdrawn)
    proved require kept_on_record

    is_no_side_effect = draft.exceptions.all_old_rows(before.draft.exceptions, _ => false)
      or (draft.rounds.all_changes(before.draft.rounds, (_, _, _) => false)
        and draft.villages.all_changes(before.draft.villages, (_, _, _) => false))
    kept_apart =
      tx.keeps_rule("editing a round or a village withdraws no exception", is_no_side_effect)
    proved require kept_apart

    // Residents can only read the notices of a village that's in the latest edition.
    news_stays = draft.villages.all_changes(before.draft.villages, (id, _, row) => {
      row is not none or not published.has_news_for(id, tx.now)
    })

    kept_news = tx.keeps_rule("a village isn't removed while its notices matter", news_stays)
    proved require kept_news

    publishes_nothing = published.is_same_as(before.published)
    kept_only_skipper = tx.keeps_rule(
      "only the skipper changes what residents see",
      publishes_nothing or role is :skipper,
    )
    proved require kept_only_skipper

    only_coming_calls =
      published.calls.all_changes(before.published.calls, (starts, _, _) => starts > tx.now)
    kept_past = tx.keeps_rule("past visits never change", only_coming_calls)
    proved require kept_past

    history_stays = published.editions.all_old_rows(before.published.editions, _ => false)
      and published.bulletins.all_old_rows(before.published.bulletins, _ => false)
      and published.errata.all_old_rows(before.published.errata, _ => false)
    kept_history = tx.keeps_rule("an edition and its notices are never rewritten", history_stays)
    proved require kept_history

    if not publishes_nothing {
      tx.guard_rule(
        "published calls leave enough sailing time",
        audit.leaves_enough_time(before.published, published, tx.now),
      )
      tx.guard_rule(
        "a village gets a notice only if its times differ",
        audit.notices_are_true(before.published, published),
      )
      tx.guard_rule(
        "a village is told whenever its times differ",
        audit.changes_are_told(before.published, published),
      )
    }

    // `invariants` guards this, and here it's proved that no change runs into those guards.
    if not tx.skips_proof {
      proved require if before.is_valid() { after.is_valid() }
    }

    if not publishes_nothing and not tx.skips_proof {
      proved require if before.is_valid() {
        guarantees.hold(before.published, published, draft, tx.now)
      }
    }
  }

  fn invariants(before: State, after: State, edit checks: saved_state.Checks) {
    // The rule about past visits goes by a call's key.
    is_filed_by_start = after.published.calls.all_changes(
      before.published.calls,
      (starts, _, row) => { row is not some(filed) or filed.call.slot.starts == starts },
    )

    kept_filing = checks.keeps_rule("a call is filed under its start", is_filed_by_start)
    proved require kept_filing

    // Notices only go to the draft's villages, so the boat mustn't call at any other.
    Draft { villages, rounds, exceptions, .. } = after.draft
    villages_exist = after.published.calls.all_changes(before.published.calls, (_, _, row) => {
      row is not some(new) or villages.has(new.call.visit.village_id)
    })
      and rounds.all_changes(before.draft.rounds, (id, _, row) => {
        row is not some(new) or new.listed(id).only_calls_where(place => villages.has(place))
      })
      and exceptions.all_changes(before.draft.exceptions, (_, _, row) => {
        row?.destination() is not some(id) or villages.has(id)
      })

    checks.guard_rule("the boat only calls at the draft's villages", villages_exist)

    needed_villages_stay = villages.all_changes(before.draft.villages, (id, _, row) => {
      row is not none or not after.needs_village(id)
    })

    checks.guard_rule("a village that's needed isn't removed", needed_villages_stay)

    // `have_passed` implies the guards, but the prover only uses those that are named.
    proved require if before.is_valid()
        and checks.have_passed()
        and is_filed_by_start
        and villages_exist
        and needed_villages_stay {
      after.is_valid()
    }
  }
}

// What's true of the rows at every start and after every change, so that a proof can rest on it.
pub spec fn State.is_valid(self) -> Bool {
  @published.is_filed_by_start()
    and @draft.has_its_villages()
    and @draft.has_villages_of(@published)
}

// Whether no call there has been published, or is asked for by an exception.
pub spec fn State.has_no_call_at(self, id: Str) -> Bool {
  (every starts: Moment { @published.call_at(starts)?.visit.village_id != id })
    and every key: Text { @draft.exceptions.row(key)?.destination() != id }
}

pub spec fn State.never_calls_at(self, id: Str) -> Bool {
  @has_no_call_at(id) and every key: Text {
    if @draft.rounds.row(key) is some(saved) { not saved.listed(key).ever_calls_at(id) }
  }
}

fn State.needs_village(self, id: Str) -> Bool {
  claim result != @never_calls_at(id)

  @published.calls.all().values().any(row => row.call.visit.village_id == id)
    or @draft.exceptions.all().values().any(saved => saved.destination() == id)
    or @draft.listed_rounds().any(listed => listed.ever_calls_at(id))
}

pub proof fn new_state_is_valid() { claim State {}.is_valid() }
