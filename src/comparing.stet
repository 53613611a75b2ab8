// Compares what a village has been told with what's now planned for it. Only the dates and times
// count, so a call that passes from one round to another, or gets a new note, brings no notice.
import ../share/notice { Notice, VillageNews }
import ../share/visit { Call, Slot }

// One village's notices, soonest first. `told` and `planned` have every village's coming calls.
pub fn notices_for(
  village_id: Str,
  told: [Call],
  planned: [Call],
  told_until: Moment,
) -> List<Notice> {
  claim are_right(result, village_id, told, planned, told_until)

  notices(calls_at(village_id, told), calls_at(village_id, planned), told_until)
    .sorted_by(notice => notice.soonest())
}

fn calls_at(village_id: Str, all: [Call]) -> List<Call> {
  claim every slot: Slot { is_among(slot, result) == has_call(all, village_id, slot) }

  all.filter(call => call.visit.village_id == village_id)
}

// Whether they're about all the times that the village has lost or gained, and no others.
pub spec fn are_right(
  list: [Notice],
  village_id: Str,
  told: [Call],
  planned: [Call],
  until: Moment,
) -> Bool {
  (every notice in list {
    (if notice.was is some(slot) { is_only_among(told, planned, village_id, slot) })
      and if notice.now is some(slot) { is_only_among(planned, told, village_id, slot) }
  })
    and every slot: Slot {
      (if is_only_among(told, planned, village_id, slot) {
        any notice in list { notice.was == slot }
      })
        and if is_only_among(planned, told, village_id, slot) and slot.starts < until {
          any notice in list { notice.now == slot }
        }
    }
}

// Whether each village's notices are right, and no village that has a call is left out.
pub spec fn is_all_news(news: [VillageNews], told: [Call], planned: [Call], until: Moment) -> Bool {
  (every village in news { are_right(village.notices, village.id, told, planned, until) })
    and (every call in told {
      any village in news { village.id == call.visit.village_id }
    })
    and every call in planned {
      any village in news { village.id == call.visit.village_id }
    }
}

pub spec fn is_only_among(these: [Call], others: [Call], village_id: Str, slot: Slot) -> Bool {
  has_call(these, village_id, slot) and not has_call(others, village_id, slot)
}

pub spec fn has_call(calls: [Call], village_id: Str, slot: Slot) -> Bool {
  any call in calls { call.visit.village_id == village_id and call.slot == slot }
}

// `told` and `planned` are one village's coming calls. It has been told nothing about the time from
// `told_until` on, so a call there isn't news. A notice only has its new call's note as a reason.
fn notices(told: [Call], planned: [Call], told_until: Moment) -> List<Notice> {
  // A notice is only about a time that the village has lost or gained.
  claim every notice in result {
    (if notice.was is some(slot) { is_among(slot, told) and not is_among(slot, planned) })
      and (if notice.now is some(slot) { is_among(slot, planned) and not is_among(slot, told) })
  }

  // Nobody waits on the quay for a boat that isn't coming, or misses one that is.
  claim every call in told {
    is_among(call.slot, planned) or result.any(it => it.was == call.slot)
  }

  claim every call in planned {
    is_among(call.slot, told)
      or call.slot.starts >= told_until
      or result.any(it => it.now == call.slot)
  }

  gone = told.filter(call => not has_slot(planned, call.slot))
  new = planned.filter(call => not has_slot(told, call.slot))
  changed = gone.map(call => match replacement(call, gone, new) {
    some(other) => Notice { was: call.slot, now: other.slot, reason: other.note, visit: call.visit }
    none => Notice { was: call.slot, now: none, visit: call.visit }
  })

  added = new
    .filter(call => call.slot.starts < told_until and not changed.any(it => it.now == call.slot))
    .map(call => Notice { was: none, now: call.slot, reason: call.note })

  changed + added
}

spec fn is_among(slot: Slot, calls: [Call]) -> Bool {
  any call in calls { call.slot == slot }
}

fn has_slot(calls: [Call], slot: Slot) -> Bool { calls.any(call => call.slot == slot) }

// The new call that takes the place of one that's gone. It's the same visit, or else the only other
// change in that week, as when a round gets a different weekday.
fn replacement(call: Call, gone: [Call], new: [Call]) -> Call? {
  claim if result is some(found) { new.has(found) }

  if new.first_where(other => other.visit == call.visit) is some(same) { return same }
  if unmatched_that_week(call, gone, new).size != 1 { return none }
  [only] = unmatched_that_week(call, new, gone) else return none
  only
}

fn unmatched_that_week(call: Call, calls: [Call], others: [Call]) -> List<Call> {
  monday = call.slot.date().monday()
  calls.filter(it => {
    it.slot.date().monday() == monday and not others.any(other => other.visit == it.visit)
  })
}
