// Passing the draft between the librarian and the skipper. It only carries a message: the skipper
// doesn't need to be asked before publishing.
import calls { Seen }
import time { Date }
import server/backend { Now, Tx, User }
import server/jobs
import ../share/oslo
import ./access
import ./account
import ./draft { Stamp }
import ./mail_settings
import ./mail_settings { Mailer }
import ./mailing
import ./publishing
import ./roles { Role }
import ./state { database, Handover, HandoverKind, Message, State }

pub data ShownHandover { kind: HandoverKind, by: Text, message: Text, is_edited_since: Bool }

// `ends_soon` is the published timetable's last day, once that's near enough for a reminder.
pub data Status {
  revision: Int,
  has_unpublished_edits: Bool,
  ends_soon: Date?,
  handover: ShownHandover?,
}

const reminder_days = 8 * 7

export query status(user: User, db: State, now: Now) -> Status {
  revision = access.draft(db, user).revision
  Status {
    revision,
    has_unpublished_edits: revision > (db.published.latest()?.draft_revision else 0),
    ends_soon: ends_soon(db, oslo.date(now)),
    handover: db.handover.map(saved => ShownHandover {
      kind: saved.kind,
      by: account.name_of(db, saved.made.by),
      message: saved.message,
      is_edited_since: saved.revision != revision,
    }),
  }
}

fn ends_soon(db: State, today: Date) -> Date? {
  last = try db.published.latest()?.through
  if time.days_between(today, last) <= reminder_days { last } else { none }
}

export mutation ask_to_publish(user: User, edit db: State, edit tx: Tx, message: Message) {
  access.permit(user, :edit_draft)
  planned = db.draft.forecast(db.published, tx.now)
  news = publishing.news(db.draft, planned, db.published, tx.now)
  if publishing.refusal(db.draft, planned, db.published, news) is some(reason) {
    fail calls.invalid(reason)
  }

  skippers =
    tx.members.list().items.filter(it => it.role == Role.skipper.rank() and not it.disabled)
  if skippers.is_empty() {
    fail calls.invalid(
      "There's no skipper yet. An admin can invite one, under People on their account's page."
    )
  }

  hand_over(edit db, tx, :ready, message)
  for skipper in skippers { mail_to(edit tx, skipper.id) }
}

export mutation send_back(
  user: User,
  edit db: State,
  edit tx: Tx,
  revision: Seen<Int>,
  message: Message,
) {
  access.permit(user, :publish)
  request = db.handover else fail calls.invalid("Nobody is waiting for you to publish.")
  if request.kind is :sent_back { fail calls.invalid("It has already been sent back.") }
  revision.check_unchanged(
    db.draft.revision,
    "The draft has changed since you looked. Read it again.",
  )
  if message.is_blank() {
    fail calls.invalid("Say what needs changing.", field: "message")
  }

  mail_to(edit tx, request.made.by)
  hand_over(edit db, tx, :sent_back, message)
}

fn hand_over(edit db: State, tx: Tx, kind: HandoverKind, message: Message) {
  db.handover = Handover {
    kind,
    message,
    revision: db.draft.revision,
    made: Stamp { by: tx.user_id, at: tx.now },
  }
}

// ## Mail

// A job is the id of the person whose turn it is.
data TurnMails {}

TurnMails is jobs.Queue { name = "turn_mails" }

fn mail_to(edit tx: Tx, user_id: Str) { TurnMails {}.add(edit tx, user_id, user_id) }

pub fn send_mails() {
  (mailer, site_url) = (mail_settings.mailer(), mail_settings.site_url()) catch _ { return }
  TurnMails {}.run_calls(
    database,
    :one_peer,
    job => send_mail(mailer, site_url, job.value),
    mailing.until_sent,
  )
}

// The message stays on the page, where only the crew can read it.
fn send_mail(mailer: Mailer, site_url: Href, user_id: Str) {
  if database.state().handover is none { return }  // It has been published meanwhile.
  link: Href = "{site_url}/publish"
  mailing.send(
    mailer,
    user_id,
    "The library boat's timetable needs you",
    "The draft is waiting for you at {link}\n",
  )
}
