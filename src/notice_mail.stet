// Mails a village's changes to the residents who have asked for them.
import json { Json }
import server/backend { Tx }
import server/jobs
import ../share/joined
import ../share/joined { Line }
import ../share/notice { Change, Notice }
import ../share/visit { Slot }
import ../share/wording
import ./access
import ./mail_settings
import ./mail_settings { Mailer }
import ./mailing
import ./state { database, State }
import ./timetable

pub data Delivery { user_id: Text, village_id: Text, edition: Int }

Delivery is Json { is_saved = true }

data NoticeMails {}

NoticeMails is jobs.Queue {
  name = "notice_mails"
  Value = Delivery
}

// Call this in the change that saves the village's bulletin, so that a crash can't lose the mail.
pub fn queue(db: State, edit tx: Tx, village_id: Str, edition: Int) {
  for user_id in followers(db, village_id) {
    NoticeMails {}.add(edit tx, village_id, Delivery { user_id, village_id, edition })
  }
}

pub fn followers(db: State, village_id: Str) -> List<Text> {
  db.homes.all().keys().filter(user_id => access.is_mailed_about(db, user_id, village_id))
}

// Sends them until the server stops. `account_mail.send_links` logs what's wrong with the settings.
pub fn send_all() {
  (mailer, site_url) = (mail_settings.mailer(), mail_settings.site_url()) catch _ { return }
  NoticeMails {}.run_calls(
    database,
    :one_peer,
    job => send(mailer, site_url, job.value),
    mailing.until_sent,
  )
}

fn send(mailer: Mailer, site_url: Href, delivery: Delivery) {
  (subject, text) = compose(database.state(), delivery, site_url, Clock.now()) else return
  mailing.send(mailer, delivery.user_id, subject, text)
}

// A mail may be held up until after the next edition's. So it says how its calls stand now, and
// isn't sent if they have all passed, or if the resident no longer wants it.
pub fn compose(db: State, delivery: Delivery, site_url: Href, now: Moment) -> (Text, Text)? {
  if not access.is_mailed_about(db, delivery.user_id, delivery.village_id) { return none }
  shown = try timetable.of_village(db.published, delivery.village_id, now)
  bulletin = try db.published.bulletins.get((delivery.village_id, delivery.edition))
  changes = shown.changes.filter(change => bulletin.notices.any(notice => is_about(change, notice)))
  if changes.is_empty() { return none }

  lines = joined.lines(changes)
  link: Href = "{site_url}/villages/{shown.id}"
  (
    "The library boat: {lines.size.with_noun("change", "changes")} for {shown.village.name}",
    "{lines.map(line_text).join("\n")}\n\nTo see all the visits, or to stop these emails, go to {link}\n",
  )
}

fn is_about(change: Change, notice: Notice) -> Bool {
  [notice.was, notice.now].any(
    named => named is some(slot) and (change.now == slot or change.was.has(slot))
  )
}

fn line_text(line: Line) -> Text {
  first = line.changes[0]
  when = if line.changes.size == 1 {
    times(first, wording.when)
  } else {
    "{times(first, slot => joined.weekly_time(first, slot))}, {line.dates().text()}"
  }

  "{first.kind().title}: {when}.{if first.reason.is_blank() { "" } else { " {first.reason}" }}"
}

fn times(change: Change, in_words: fn(Slot) -> Text) -> Text {
  was = change.was.map(in_words).join(", then ")
  match change.now {
    some(slot) if was.is_empty() => in_words(slot)
    some(slot) => "{in_words(slot)} (was {was})"
    none => was
  }
}
