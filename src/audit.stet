// The longer tests that `State.rules` makes of a change to what's published. They look at the saved
// rows, and not at the forecast that those came from.
import ../share/notice { Notice }
import ../share/reach
import ../share/visit { Slot }
import ./published { Published }

// Whether the boat can go on from its last call to all the coming ones, by the published times.
pub fn leaves_enough_time(before: Published, after: Published, now: Moment) -> Bool {
  var voyage = after.calls_after(now)
  if after.last_begun(now) is some(call) { voyage.insert(0, call) }
  reach.bad_legs(voyage, after.latest()?.crossings else [], before.calls_after(now), now).is_empty()
}

// Whether each new notice is about a time that its village has really lost or gained.
pub fn notices_are_true(before: Published, after: Published) -> Bool {
  after.bulletins.all_changes(before.bulletins, (key, _, bulletin) => {
    bulletin is some(new) and not new.notices.is_empty() and new.notices.all(notice => {
      (notice.was is not some(slot) or is_only_in(before, after, key.0, slot))
        and (notice.now is not some(slot) or is_only_in(after, before, key.0, slot))
    })
  })
}

// Whether each village is told of every time that it loses, and of every one that it gains in the
// weeks that it knew about.
pub fn changes_are_told(before: Published, after: Published) -> Bool {
  told_through = before.latest()?.through else return true
  after.calls.all_changes(before.calls, (_, old_row, new_row) => {
    if old_row?.call is some(lost) and is_only_in(before, after, lost.visit.village_id, lost.slot) {
      if not newest_notices(after, lost.visit.village_id).any(it => it.was == lost.slot) {
        return false
      }
    }

    gained = new_row?.call else return true
    gained.slot.date() > told_through
      or has_call(before, gained.visit.village_id, gained.slot)
      or newest_notices(after, gained.visit.village_id).any(it => it.now == gained.slot)
  })
}

fn newest_notices(published: Published, village_id: Str) -> List<Notice> {
  published.bulletins.get((village_id, published.editions.size()))?.notices else []
}

fn is_only_in(this: Published, other: Published, village_id: Str, slot: Slot) -> Bool {
  has_call(this, village_id, slot) and not has_call(other, village_id, slot)
}

fn has_call(published: Published, village_id: Str, slot: Slot) -> Bool {
  published.calls.get(slot.starts)?.call is some(call)
    and call.visit.village_id == village_id
    and call.slot == slot
}
