// The only way from the draft to the residents.
import calls { Seen }
import codec
import sha256
import time { Date }
import server/backend { Tx, User }
import ../share/notice { Kind, VillageNews }
import ../share/oslo
import ../share/visit { Slot }
import ./access
import ./comparing
import ./draft { Draft }
import ./forecast
import ./forecast { Forecast }
import ./guarantees
import ./notice_mail
import ./published { Edition, Published }
import ./reasons { Reasons }
import ./state { State }

// What the skipper agrees to. The revision says which draft it is. The rest can change with no
// edit, as time passes. A notice can even give way to another of its kind, so the counts aren't
// enough, and `fingerprint` stands for the notices themselves, and the corrected reasons.
pub data Proposal {
  revision: Int,
  through: Date,
  moved: Int,
  added: Int,
  canceled: Int,
  fingerprint: Text,
}

export mutation publish(user: User, edit db: State, edit tx: Tx, seen: Seen<Proposal>) {
  access.permit(user, :publish)
  all_news = put_out(edit db.published, db.draft, seen, user.id, tx.now)
  db.handover = none
  for village in all_news {
    if village.notices.is_empty() { continue }
    notice_mail.queue(db, edit tx, village.id, db.published.editions.size())
  }
}

// Adds the draft as a new edition, and returns what each village is told.
fn put_out(
  edit published: Published,
  draft: Draft,
  seen: Seen<Proposal>,
  skipper_id: Str,
  now: Moment,
) -> List<VillageNews> {
  spec before = old published
  spec is_valid =
    before.is_filed_by_start() and draft.has_its_villages() and draft.has_villages_of(before)
  claim if succeeds and is_valid {
    guarantees.hold(before, published, draft, now) and draft.has_villages_of(published)
  }

  claim if succeeds { published.only_adds_to(before, now) }

  // What goes out is the draft that the skipper was looking at, with its weeks and its notices.
  claim if succeeds {
    published.latest() is some(latest)
      and (latest.draft_revision, latest.through) == (seen.value.revision, seen.value.through)
  }

  claim if succeeds {
    fingerprint(result) == seen.value.fingerprint
      and published.has_new_bulletins(before, published.editions.size(), result)
      and published.has_new_errata(before, published.editions.size(), result)
  }

  facts = draft.facts(published, now)
  planned = forecast.of(facts)
  prove if is_valid {
    every call in planned.calls { draft.has_village(call.visit.village_id) }
  } by {
    prove identical(planned, draft.forecast(published, now))
  }

  all_news = news(draft, planned, published, now)
  if refusal(draft, planned, published, all_news) is some(reason) { fail calls.invalid(reason) }
  seen.check_unchanged(
    propose(draft, planned, all_news),
    "The draft has changed since you looked. Read it again before you publish.",
  )

  edition = Edition {
    at: now,
    skipper_id,
    draft_revision: draft.revision,
    through: planned.through,
    villages: draft.listed_villages(),
    crossings: copy facts.crossings,
    rounds: copy facts.rounds,
  }

  published.add_edition(edition, planned.calls, all_news)
  prove published.latest()?.through == facts.through
  prove facts.now == now and published.has_just_coming(planned.calls, now)
  prove if is_valid {
    guarantees.notices_are_true(before, published)
      and guarantees.changes_are_told(before, published)
  } by {
    (told, until) = (before.calls_after(now), told_until(before, now))
    guarantees.news_is_right(before, published, now, told, planned.calls, until, all_news)
  }

  prove if is_valid { guarantees.hold(before, published, draft, now) } by {
    guarantees.forecast_leaves_time(before, published, facts, planned)
    guarantees.draft_is_followed(before, published, draft, facts, planned)
    guarantees.lost_visits_are_held_back(published, draft, facts, planned)
    guarantees.visits_are_kept(before, published, draft, facts, planned)
    prove guarantees.is_next_edition(before, published, draft, now)
  }

  all_news
}

// Returns why the draft can't be published, or none if it can.
pub fn refusal(
  draft: Draft,
  planned: Forecast,
  published: Published,
  all_news: [VillageNews],
) -> Str? {
  if planned.has_problems() {
    return "The draft has problems that the librarian must settle first."
  }

  latest = published.latest()
    else return if planned.calls.is_empty() { "There are no calls to publish yet." } else { none }

  // An earlier release may have published this very draft, and left its reasons uncorrected.
  is_same = latest.draft_revision == draft.revision
    and latest.through == planned.through
    and all_news.all(village => village.corrections.is_empty())

  if is_same { "Everything in the draft is already published." } else { none }
}

// Each village, with the notices and the corrections that publishing would bring it, soonest first.
pub fn news(
  draft: Draft,
  planned: Forecast,
  published: Published,
  now: Moment,
) -> List<VillageNews> {
  claim if published.is_filed_by_start()
      and draft.has_villages_of(published)
      and every call in planned.calls { draft.has_village(call.visit.village_id) } {
    comparing.is_all_news(
      result,
      published.calls_after(now),
      planned.calls,
      told_until(published, now),
    )
  }

  (told, until) = (published.calls_after(now), told_until(published, now))
  sources = Reasons(draft, planned, published)
  all_news = draft.listed_villages().map(listed => {
    notices = sources.explain(comparing.notices_for(listed.id, told, planned.calls, until))
    prove comparing.are_right(notices, listed.id, told, planned.calls, until)
    corrections = sources.corrections(listed.id, notices, now)
    VillageNews { id: listed.id, name: listed.village.name, notices, corrections }
  })

  prove every id: Text {
    if draft.has_village(id) { all_news.any(village => village.id == id) }
  }

  prove every village in all_news {
    comparing.are_right(village.notices, village.id, told, planned.calls, until)
  }

  prove if published.is_filed_by_start() and draft.has_villages_of(published) {
    every call in told { draft.has_village(call.visit.village_id) }
  }

  all_news
}

fn told_until(published: Published, now: Moment) -> Moment {
  published.latest().map(edition => oslo.end_of(edition.through)) else now
}

pub fn propose(draft: Draft, planned: Forecast, all_news: [VillageNews]) -> Proposal {
  Proposal {
    revision: draft.revision,
    through: planned.through,
    moved: count(all_news, :moved),
    added: count(all_news, :added),
    canceled: count(all_news, :canceled),
    fingerprint: fingerprint(all_news),
  }
}

// A hash, since a whole timetable's notices could be too many to send back.
fn fingerprint(all_news: [VillageNews]) -> Text {
  var hash = sha256.Sha256()
  for village in all_news {
    for notice in village.notices {
      hash.add("{village.id} {times(notice.was)} {times(notice.now)} ")
      hash.add("{notice.reason.size} {notice.reason}\n")
    }

    for correction in village.corrections {
      hash.add("{village.id} {times(correction.slot)} corrected ")
      hash.add("{correction.reason.size} {correction.reason}\n")
    }
  }

  codec.hex(hash.digest())
}

fn times(slot: Slot?) -> Text {
  slot.map(it => "{it.starts.ms()}-{it.ends.ms()}") else "none"
}

fn count(all_news: [VillageNews], kind: Kind) -> Int {
  all_news.sum(village => village.notices.count(notice => notice.as_change().kind() == kind))
}
