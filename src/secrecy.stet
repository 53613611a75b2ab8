// Proofs that no reply to a resident depends on what's kept from them. Each asks twice, and changes
// the secret in between. Nothing calls these.
import calls
import error
import time { Date }
import server/backend { Now, User }
import server/private_rows { Private }
import ../share/visit { Visit }
import ./draft { Draft }
import ./exception_log
import ./exceptions { NewTime }
import ./handover
import ./homes
import ./notice_mail
import ./notice_mail { Delivery }
import ./plan
import ./problems
import ./review
import ./roles
import ./rounds
import ./sailing_times
import ./state { Handover, Home, State }
import ./timetable
import ./villages

// All that the crew can change without publishing.
pub data Unpublished { draft: Draft, handover: Handover? }

fn swap_in(edit db: State, take other: Unpublished) {
  Unpublished { draft, handover } = take other
  db.draft = draft
  db.handover = handover
}

// Whatever the draft is changed to, a visitor or a resident is shown the same.
pub fn draft_is_hidden(
  edit db: State,
  take other: Unpublished,
  user: User?,
  now: Now,
  id: Text,
) -> ProofOnly<Bool> fails nothing {
  claim result

  before = (
    outcome(() => timetable.overview(db, now)),
    outcome(() => timetable.village(db, now, id)),
    outcome(() => homes.mine(user, db)),
    outcome(() => homes.my_timetable(user, db, now)),
  )
  swap_in(edit db, other)
  after = (
    outcome(() => timetable.overview(db, now)),
    outcome(() => timetable.village(db, now, id)),
    outcome(() => homes.mine(user, db)),
    outcome(() => homes.my_timetable(user, db, now)),
  )
  proof_only(identical(before, after))
}

// A resident can't find a village that's only in the draft by trying to choose it.
pub fn draft_is_hidden_from_choosing(
  db: State,
  take other: Unpublished,
  user: User,
  id: Text,
  wants_mail: Bool,
) -> ProofOnly<Bool> fails nothing {
  claim result

  var first = copy db, second = copy db

  // allow(lost-edit): both are dry runs
  swap_in(edit second, other)

  // allow(lost-edit): both are dry runs
  before = outcome(() => homes.choose(user, edit first, id, wants_mail))
  after = outcome(() => homes.choose(user, edit second, id, wants_mail))
  proof_only(
    identical(before, after) and identical(first.homes.row(user.id), second.homes.row(user.id))
  )
}

// The same residents are mailed, and a mail that's held up says the same.
pub fn draft_is_hidden_from_mail(
  edit db: State,
  take other: Unpublished,
  delivery: Delivery,
  site_url: Href,
  now: Moment,
) -> ProofOnly<Bool> fails nothing {
  claim result

  before = (
    notice_mail.followers(db, delivery.village_id),
    notice_mail.compose(db, delivery, site_url, now),
  )
  swap_in(edit db, other)
  after = (
    notice_mail.followers(db, delivery.village_id),
    notice_mail.compose(db, delivery, site_url, now),
  )
  proof_only(identical(before, after))
}

// The crew's queries all give a resident one refusal, which says nothing of the draft.
pub fn crew_screens_are_refused(
  db: State,
  user: User,
  now: Now,
  id: Text,
  date: Date?,
  moving: Visit?,
  at: NewTime,
) -> Bool fails nothing {
  claim result

  if roles.with_rank(user.role) is not :resident { return true }
  is_refused(() => exception_log.list(user, db, now))
    and is_refused(() => handover.status(user, db, now))
    and is_refused(() => plan.fit(user, db, now, id, moving, at))
    and is_refused(() => plan.week(user, db, now, date))
    and is_refused(() => problems.list(user, db, now))
    and is_refused(() => review.of_draft(user, db, now))
    and is_refused(() => rounds.one(user, db, now, id))
    and is_refused(() => rounds.pattern(user, db, now))
    and is_refused(() => sailing_times.list(user, db))
    and is_refused(() => villages.list(user, db))
}

fn is_refused<T>(ask: fn() -> T fails calls.CallError | error.Error) -> Bool {
  _ = ask() catch failure {
    return match failure {
      calls.CallError(refusal) => refusal.message == "Only the boat's crew can see the draft."
      error.Error(_) => false
    }
  }

  false
}

// Whichever village someone else chooses, it makes no difference to what a user is shown of theirs.
pub fn home_is_hidden(
  edit db: State,
  user: User,
  now: Now,
  other_id: Text,
  take home: Private<Home>,
) -> ProofOnly<Bool> fails nothing {
  claim result

  if other_id == user.id { return proof_only(true) }
  before = (outcome(() => homes.mine(user, db)), outcome(() => homes.my_timetable(user, db, now)))
  db.homes.put(other_id, home)
  after = (outcome(() => homes.mine(user, db)), outcome(() => homes.my_timetable(user, db, now)))
  proof_only(identical(before, after))
}

type Outcome<T, E> = replied(T) | refused(E)

fn outcome<T, E>(ask: fn() -> T fails E) -> Outcome<T, E> {
  :replied(ask() catch failure { return :refused(failure) })
}
