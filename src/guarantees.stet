// What's proved of every change to what's published. None of this runs. It's written from NOTES.md,
// about the saved rows, and audit.stet checks the same things in its own way at each publishing.
part proofs/notices
part proofs/sailing

import ../share/notice { Notice, VillageNews }
import ../share/oslo
import ../share/reach
import ../share/visit { Call, Slot }
import ./comparing
import ./forecast
import ./forecast { Facts }
import ./published { Published }

// The boat can reach each coming call from the one just before it, even if that one has begun.
pub spec fn leaves_enough_time(published: Published, now: Moment) -> Bool {
  opaque

  every from: Moment {
    every to: Moment {
      if to > now and are_in_a_row(published, from, to) { is_in_reach(published, from, to) }
    }
  }
}

pub spec fn is_in_reach(published: Published, from: Moment, to: Moment) -> Bool {
  published.call_at(from) is some(first)
    and published.call_at(to) is some(second)
    and published.latest() is some(edition)
    and reach.is_in_time(first, second, edition.crossings)
}

pub spec fn are_in_a_row(published: Published, from: Moment, to: Moment) -> Bool {
  from < to
    and published.call_at(from) is not none
    and published.call_at(to) is not none
    and every between: Moment {
      if from < between < to { published.call_at(between) is none }
    }
}

// A village only gets a notice about a time that it has lost or gained.
pub spec fn notices_are_true(before: Published, after: Published) -> Bool {
  opaque

  every key: (Text, Int) {
    if before.bulletins.row(key) is none and after.bulletins.row(key) is some(bulletin) {
      key.1 == after.editions.size()
        and not bulletin.notices.is_empty()
        and every notice in bulletin.notices { is_true(before, after, key.0, notice) }
    }
  }
}

pub spec fn is_true(before: Published, after: Published, village_id: Text, notice: Notice) -> Bool {
  (if notice.was is some(slot) { is_only_in(before, after, village_id, slot) })
    and if notice.now is some(slot) { is_only_in(after, before, village_id, slot) }
}

// Nobody waits on the quay for a boat that isn't coming. Nor do they miss one that's added to the
// days that they had a timetable for.
pub spec fn changes_are_told(before: Published, after: Published) -> Bool {
  opaque

  every village_id: Text {
    every slot: Slot { is_told_of(before, after, village_id, slot) }
  }
}

pub spec fn is_told_of(before: Published, after: Published, village_id: Text, slot: Slot) -> Bool {
  bulletin = after.bulletins.row((village_id, after.editions.size()))
  (if is_only_in(before, after, village_id, slot) {
    bulletin is some(sent) and any notice in sent.notices { notice.was == slot }
  })
    and if is_only_in(after, before, village_id, slot) and is_in_timetable(before, slot) {
      bulletin is some(sent) and any notice in sent.notices { notice.now == slot }
    }
}

pub spec fn is_in_timetable(published: Published, slot: Slot) -> Bool {
  published.latest() is some(edition) and slot.starts < oslo.end_of(edition.through)
}

pub spec fn is_only_in(this: Published, other: Published, village_id: Text, slot: Slot) -> Bool {
  has_call(this, village_id, slot) and not has_call(other, village_id, slot)
}

pub spec fn has_call(published: Published, village_id: Text, slot: Slot) -> Bool {
  published.call_at(slot.starts) is some(call)
    and call.visit.village_id == village_id
    and call.slot == slot
}
