// What the skipper reads before publishing.
import time { Date }
import server/backend { Now, User }
import ../share/joined
import ../share/joined { Line }
import ../share/notice { Change, Correction, VillageNews }
import ../share/sailing
import ../share/village
import ../share/visit { Call, Slot }
import ../share/wording
import ./access
import ./account
import ./draft { Draft }
import ./published { Edition }
import ./publishing
import ./publishing { Proposal }
import ./state { State }

pub data PastEdition { key number: Int, at: Moment, skipper: Text, notified: List<Text> }

// One sentence, about a single call's reason, or those of alike calls.
pub data CorrectedLine { text: Text, calls: List<Slot> }

// `other_edits` and `corrected` get published too, but bring no notice.
pub data Review {
  proposal: Proposal,
  refusal: Text?,
  call_count: Int,
  published_through: Date?,
  news: List<VillageNews>,
  other_edits: List<Text>,
  corrected: List<CorrectedLine>,
  history: List<PastEdition>,
}

const history_size = 8

export query of_draft(user: User, db: State, now: Now) -> Review {
  draft = access.draft(db, user)
  planned = draft.forecast(db.published, now)
  news = publishing.news(draft, planned, db.published, now)
  latest = db.published.latest()
  edits =
    latest.map(edition => village_edits(edition, draft) + sailing_edits(edition, draft)) else []
  Review {
    proposal: publishing.propose(draft, planned, news),
    refusal: publishing.refusal(draft, planned, db.published, news),
    call_count: planned.calls.size,
    published_through: latest?.through,
    news,
    other_edits: edits + note_edits(db, planned.calls, news),
    corrected: news.flat_map(it => corrected_lines(db, it, planned.calls, now)),
    history: db.published.editions.all()
      .reversed()
      .limit(history_size)
      .map(row => past_edition(db, row.key(), row.value())),
  }
}

fn village_edits(edition: Edition, draft: Draft) -> List<Text> {
  var edits = List<Text>()
  for listed in draft.listed_villages() {
    (name, quay) = (listed.village.name, listed.village.quay)
    was = edition.villages.first_where(it => it.id == listed.id)?.village else {
      edits.push(
        "{name} is a new village{if quay.is_blank() { "" } else { ", with the quay “{quay}”" }}."
      )
      continue
    }

    if was.name != name { edits.push("{was.name} is renamed {name}.") }
    if was.quay != quay {
      edits.push("The quay at {name} changes from “{was.quay}” to “{quay}”.")
    }
  }

  removed = edition.villages.filter(listed => not draft.villages.has(listed.id))
  edits + removed.map(listed => "{listed.village.name} is removed.")
}

// A shorter time can make a call seem in reach, so the skipper should see each one.
fn sailing_edits(edition: Edition, draft: Draft) -> List<Text> {
  villages = draft.listed_villages()
  draft.crossings().filter_map(crossing => {
    pair = "{village.name_in(villages, crossing.from)} to {village.name_in(villages, crossing.to)}"
    takes = wording.minutes(crossing.minutes)
    match sailing.minutes_between(edition.crossings, crossing.from, crossing.to) {
      none => "{pair} takes {takes}."
      some(was) if was != crossing.minutes =>
        "{pair} takes {takes}, and not {wording.minutes(was)}."
      else => none
    }
  })
}

// The notes that residents would read beside a call, unless they already do or it's in a notice.
fn note_edits(db: State, planned: [Call], news: [VillageNews]) -> List<Text> {
  planned.filter_map(call => {
    was = db.published.calls.get(call.slot.starts)?.call
    if was == call or (call.note.is_blank() and (was?.note else "").is_blank()) { return none }
    its_news = try news.first_where(it => it.id == call.visit.village_id)
    if its_news.notices.any(notice => notice.now == call.slot) { return none }
    change = if call.note.is_blank() {
      "no longer has a note"
    } else {
      "has the note “{call.note}”"
    }

    "{its_news.name} on {wording.day(call.slot.date())} {change}."
  })
}

fn corrected_lines(
  db: State,
  village: VillageNews,
  planned: [Call],
  now: Moment,
) -> List<CorrectedLine> {
  changes = village.corrections.map(it => as_change(db, village.id, it, planned, now))
  joined.lines(changes).map(line => CorrectedLine {
    text: sentence(village.name, line),
    calls: line.changes.map(only_slot),
  })
}

// A correction says no more than a time, whether the boat calls then, and the new reason.
fn as_change(
  db: State,
  village_id: Str,
  correction: Correction,
  planned: [Call],
  now: Moment,
) -> Change {
  Correction { slot, reason, .. } = correction
  call = if slot.starts > now {
    planned.first_where(coming => coming.slot == slot)
  } else {
    db.published.calls.get(slot.starts)?.call
  }

  is_on = call?.visit.village_id == village_id and call?.slot == slot
  if is_on {
    Change { was: [], now: slot, reason }
  } else {
    Change { was: [slot], now: none, reason }
  }
}

fn only_slot(change: Change) -> Slot { change.now else change.was[0] }

fn sentence(name: Str, line: Line) -> Text {
  first = line.changes[0]
  visit = if first.now is none { "canceled visit" } else { "visit" }
  (subject, gets, has) = if line.changes.size == 1 {
    ("{visit} on {wording.when(only_slot(first))}", "gets", "has")
  } else {
    (
      "{visit}s on {joined.weekly_time(first, only_slot(first))}, {line.dates().text()},",
      "get",
      "have",
    )
  }

  if first.reason.is_blank() { return "{name}'s {subject} no longer {has} a reason." }
  "{name}'s {subject} {gets} the reason “{first.reason}”."
}

fn past_edition(db: State, number: Int, edition: Edition) -> PastEdition {
  notified = edition.villages.filter(listed => db.published.bulletins.has((listed.id, number)))
  PastEdition {
    number,
    at: edition.at,
    skipper: account.name_of(db, edition.skipper_id),
    notified: notified.map(listed => Text(listed.village.name)),
  }
}
