// What's proved of every change to what's published. None of this runs. It's written from NOTES.md,
// about the saved rows, and audit.stet checks the first four in its own way at each publishing.
part proofs/draft
part proofs/notices
part proofs/sailing

import time { Date }
import ../share/notice { Notice, VillageNews }
import ../share/oslo
import ../share/reach
import ../share/round { Stop }
import ../share/sailing
import ../share/visit
import ../share/visit { Call, Slot, Visit }
import ./comparing
import ./draft { Draft }
import ./fates
import ./forecast
import ./forecast { Facts, Forecast }
import ./published { Published }

pub spec fn hold(before: Published, after: Published, draft: Draft, now: Moment) -> Bool {
  leaves_enough_time(after, now)
    and gives_enough_notice(before, after, now)
    and notices_are_true(before, after)
    and changes_are_told(before, after)
    and is_next_edition(before, after, draft, now)
    and follows_exceptions(after, draft, now)
    and follows_rounds(after, draft, now)
    and has_no_lost_visit(after, draft, now)
    and gives_no_second_visit(before, after, draft, now)
    and keeps_visits(before, after, draft, now)
}

// ## Sailing time

// The boat can reach each coming call from the one just before it, even if that one has begun.
pub spec fn leaves_enough_time(published: Published, now: Moment) -> Bool {
  opaque

  every from: Moment {
    every to: Moment {
      if to > now and are_in_a_row(published, from, to) { is_in_reach(published, from, to) }
    }
  }
}

pub spec fn is_in_reach(published: Published, from: Moment, to: Moment) -> Bool {
  published.call_at(from) is some(first)
    and published.call_at(to) is some(second)
    and published.latest() is some(edition)
    and reach.is_in_time(first, second, edition.crossings)
}

// There's time from now on to sail from the last call to the next, unless that village already
// expected the boat by then.
pub spec fn gives_enough_notice(before: Published, after: Published, now: Moment) -> Bool {
  opaque

  every from: Moment {
    every to: Moment {
      if from <= now < to and are_in_a_row(after, from, to) {
        has_notice(before, after, from, to, now)
      }
    }
  }
}

pub spec fn has_notice(
  before: Published,
  after: Published,
  from: Moment,
  to: Moment,
  now: Moment,
) -> Bool {
  after.call_at(from)?.visit.village_id is some(here)
    and after.call_at(to)?.visit.village_id is some(there)
    and after.latest() is some(edition)
    and sailing.minutes_between(edition.crossings, here, there) is some(minutes)
    and (now.ms() + minutes * 60_000 <= to.ms() or any starts: Moment {
      now < starts <= to and before.call_at(starts)?.visit.village_id == there
    })
}

pub spec fn are_in_a_row(published: Published, from: Moment, to: Moment) -> Bool {
  from < to
    and published.call_at(from) is not none
    and published.call_at(to) is not none
    and every between: Moment {
      if from < between < to { published.call_at(between) is none }
    }
}

// ## Notices

// A village only gets a notice about a time that it has lost or gained.
pub spec fn notices_are_true(before: Published, after: Published) -> Bool {
  opaque

  every key: (Text, Int) {
    if before.bulletins.row(key) is none and after.bulletins.row(key) is some(bulletin) {
      key.1 == after.editions.size()
        and not bulletin.notices.is_empty()
        and every notice in bulletin.notices { is_true(before, after, key.0, notice) }
    }
  }
}

pub spec fn is_true(before: Published, after: Published, village_id: Text, notice: Notice) -> Bool {
  (if notice.was is some(slot) { is_only_in(before, after, village_id, slot) })
    and if notice.now is some(slot) { is_only_in(after, before, village_id, slot) }
}

// Nobody waits on the quay for a boat that isn't coming. Nor do they miss one that's added to the
// days that they had a timetable for.
pub spec fn changes_are_told(before: Published, after: Published) -> Bool {
  opaque

  every village_id: Text {
    every slot: Slot { is_told_of(before, after, village_id, slot) }
  }
}

pub spec fn is_told_of(before: Published, after: Published, village_id: Text, slot: Slot) -> Bool {
  bulletin = after.bulletins.row((village_id, after.editions.size()))
  (if is_only_in(before, after, village_id, slot) {
    bulletin is some(sent) and any notice in sent.notices { notice.was == slot }
  })
    and if is_only_in(after, before, village_id, slot) and is_in_timetable(before, slot) {
      bulletin is some(sent) and any notice in sent.notices { notice.now == slot }
    }
}

pub spec fn is_in_timetable(published: Published, slot: Slot) -> Bool {
  published.latest() is some(edition) and slot.starts < oslo.end_of(edition.through)
}

pub spec fn is_only_in(this: Published, other: Published, village_id: Text, slot: Slot) -> Bool {
  has_call(this, village_id, slot) and not has_call(other, village_id, slot)
}

pub spec fn has_call(published: Published, village_id: Text, slot: Slot) -> Bool {
  published.call_at(slot.starts) is some(call)
    and call.visit.village_id == village_id
    and call.slot == slot
}

// ## The draft

// There's one new edition, and its villages and sailing times are the draft's.
pub spec fn is_next_edition(
  before: Published,
  after: Published,
  draft: Draft,
  now: Moment,
) -> Bool {
  opaque

  after.editions.size() == before.editions.size() + 1
    and after.latest() is some(edition)
    and edition.draft_revision == draft.revision
    and edition.through == forecast.last_day(max(now, before.latest()?.at else now))
    and (every listed in edition.villages {
      draft.villages.row(listed.id)?.village == listed.village
    })
    and (every id: Text {
      if draft.has_village(id) {
        any listed in edition.villages { listed.id == id }
      }
    })
    and every crossing in edition.crossings {
      draft.sailing_times.row((crossing.from, crossing.to)) == crossing.minutes
    }
}

// Each exception that stands shows in the coming calls, unless it's too late for that.
pub spec fn follows_exceptions(published: Published, draft: Draft, now: Moment) -> Bool {
  opaque

  (every id: Text {
    if draft.current_exception(id) is some(exception)
        and exception.visit() is some(visit)
        and exception.slot() is some(slot)
        and slot.starts > now
        and not was_made(published, visit, now) {
      published.call_at(slot.starts) is some(call) and call.visit == visit and call.slot == slot
    }
  })
    and every starts: Moment {
      if starts > now and published.call_at(starts) is some(call) {
        not is_closed(draft, call.slot, now)
          and if has_exception(draft, call.visit) { is_one_time(draft, call) }
      }
    }
}

// Each of the rounds' visits is made, unless an exception or a closure is about it. There's no
// other call but those that an exception asks for, and no visit is made a second time.
pub spec fn follows_rounds(published: Published, draft: Draft, now: Moment) -> Bool {
  opaque

  published.latest() is some(edition)
    and (every id: Text {
      if draft.rounds.row(id) is some(saved) {
        every date: Date {
          every stop in saved.listed(id).stops_on(date) {
            if oslo.date(now) <= date <= edition.through {
              is_made_or_excused(published, draft, id, stop, date, now)
            }
          }
        }
      }
    })
    and every starts: Moment {
      if starts > now and published.call_at(starts) is some(call) {
        not was_made(published, call.visit, now)
          and (is_usual(draft, call) or is_one_time(draft, call))
      }
    }
}

pub spec fn is_made_or_excused(
  published: Published,
  draft: Draft,
  round_id: Text,
  stop: Stop,
  date: Date,
  now: Moment,
) -> Bool {
  slot = visit.slot_on(date, stop.arrives, stop.stay)
  (published.call_at(slot.starts) is some(call)
      and forecast.is_call_for(call, round_id, stop, date))
    or slot.starts <= now
    or is_closed(draft, slot, now)
    or any same: Visit {
      same.shares_week_with(forecast.visit_on(round_id, stop, date))
        and (was_made(published, same, now) or has_exception(draft, same))
    }
}

// No village is promised a visit by a round that's deleted, or doesn't call there in the visit's
// usual week, however long ago that was.
pub spec fn has_no_lost_visit(published: Published, draft: Draft, now: Moment) -> Bool {
  opaque

  every starts: Moment {
    if starts > now and published.call_at(starts) is some(call) {
      call.visit.is_extra or is_usual(draft, call) or round_calls_that_week(draft, call)
    }
  }
}

pub spec fn round_calls_that_week(draft: Draft, call: Call) -> Bool {
  Visit { series_id, village_id, .. } = call.visit
  draft.rounds.row(series_id) is some(saved)
    and saved.listed(series_id).has_visit(village_id, call.usual_date())
}

// Once a round's visit to a village has been published or given an exception, the round brings the
// village no other that week.
pub spec fn gives_no_second_visit(
  before: Published,
  after: Published,
  draft: Draft,
  now: Moment,
) -> Bool {
  opaque

  every starts: Moment {
    if starts > now and after.call_at(starts)?.visit is some(coming) {
      is_known(before, draft, coming) or every other: Visit {
        not (other.shares_week_with(coming) and is_known(before, draft, other))
      }
    }
  }
}

pub spec fn is_known(published: Published, draft: Draft, visit: Visit) -> Bool {
  has_exception(draft, visit) or any starts: Moment { published.call_at(starts)?.visit == visit }
}

// A village doesn't lose a published visit to a new weekday or time, or because its move was
// withdrawn, however late that's published. Only an exception or a closure can take it away.
pub spec fn keeps_visits(before: Published, after: Published, draft: Draft, now: Moment) -> Bool {
  opaque

  every starts: Moment {
    if starts > now
        and before.call_at(starts) is some(known)
        and is_in_its_round(draft, known)
        and not was_made(after, known.visit, now) {
      has_exception(draft, known.visit) or is_kept_as_usual(after, draft, known.visit, now)
    }
  }
}

// Whether its round calls there that week, or did when its usual time passed.
pub spec fn is_in_its_round(draft: Draft, call: Call) -> Bool {
  draft.overdue.any(saved => saved.visit == call.visit) or round_calls_that_week(draft, call)
}

pub spec fn is_kept_as_usual(
  published: Published,
  draft: Draft,
  visit: Visit,
  now: Moment,
) -> Bool {
  any call: Call {
    call.visit.shares_week_with(visit)
      and call.slot.starts > now
      and is_usual(draft, call)
      and (published.call_at(call.slot.starts) == call
        or is_closed(draft, call.slot, now)
        or has_exception(draft, call.visit))
  }
}

pub spec fn was_made(published: Published, visit: Visit, now: Moment) -> Bool {
  any starts: Moment { starts <= now and published.call_at(starts)?.visit == visit }
}

pub spec fn has_exception(draft: Draft, visit: Visit) -> Bool {
  any id: Text { draft.current_exception(id)?.visit() == visit }
}

pub spec fn is_one_time(draft: Draft, call: Call) -> Bool {
  any id: Text {
    draft.current_exception(id) is some(exception)
      and exception.visit() == call.visit
      and exception.slot() == call.slot
  }
}

pub spec fn is_closed(draft: Draft, slot: Slot, now: Moment) -> Bool {
  any id: Text {
    draft.current_exception(id) is some(:closure(first, last))
      and oslo.date(now) <= last
      and slot.touches(first, last)
  }
}

pub spec fn is_usual(draft: Draft, call: Call) -> Bool {
  (id, date) = (call.visit.series_id, call.usual_date())
  draft.rounds.row(id) is some(saved)
    and any stop in saved.listed(id).stops_on(date) { forecast.is_call_for(call, id, stop, date) }
}
