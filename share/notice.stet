// What a village is told about one call.
import bytes { Bytes }
import json { Json }
import time { Date }
import ./visit { Slot, Visit }

// The change to a round that a reason comes from.
pub data Origin { round_id: Text, week: Date }

// `was` is none for a call that's added, and `now` is none for one that's canceled. `visit` is
// the one that had the old time. It's missing from the notices that earlier releases saved.
pub data Notice {
  was: Slot?,
  now: Slot?,
  reason: Text = "",
  visit: Visit? = none,
  origin: Origin? = none,
} where was != now

// A new reason for the line that has that time, whether the boat still calls then or not. It isn't
// news, so nobody is mailed.
pub data Correction { slot: Slot, reason: Text, origin: Origin? = none }

// Saved rows, open tabs and scripts know `slot` by its old name.
pub Correction is Bytes { slot as "was" }
pub Correction is Json { slot as "was" }

pub type Word = notice(Notice) | correction(Correction)

// What one edition would tell one village.
pub data VillageNews {
  key id: Text,
  name: Text,
  notices: List<Notice>,
  corrections: List<Correction> = [],
}

pub table Kind | title: Str {
  moved        | "Moved"
  added        | "Added"
  canceled     | "Canceled"
}

// The first time that it matters to someone.
pub fn Notice.soonest(self) -> Moment {
  [@was, @now].filter_map(slot => slot?.starts).min() else panic("the two differ, so one is there")
}

// What has become of a call after one notice or several. `was` has each time that it has been given
// and no longer has, since a resident may have missed any of the notices.
pub data Change { was: List<Slot>, now: Slot?, reason: Text, origin: Origin? = none }

pub fn Change.kind(self) -> Kind {
  if @now is none { :canceled } else if @was.is_empty() { :added } else { :moved }
}

// The date that it goes by: its new one, or else the last that it had.
pub fn Change.date(self) -> Date {
  (@now else @was.last() else panic("a change has an old time or a new one")).date()
}

pub fn Notice.as_change(self) -> Change {
  Change {
    was: if @was is some(slot) { [slot] } else { [] },
    now: @now,
    reason: @reason,
    origin: @origin,
  }
}

// Sums up what a village has been told, oldest first. A change is listed until all of its times
// have passed, and the soonest comes first.
pub fn net_changes(words: [Word], now: Moment) -> List<Change> {
  var changes = List<Change>()
  for word in words {
    notice = match word {
      :notice(sent) => sent
      :correction(correction) => {
        for edit listed in changes {
          if listed.was.has(correction.slot) or listed.now == correction.slot {
            (listed.reason, listed.origin) = (correction.reason, correction.origin)
          }
        }

        continue
      }
    }

    var change = notice.as_change()
    if notice.was is some(slot) and changes.find_where(it => it.now == slot) is some(i) {
      change.was = changes.remove(i).was + change.was
    }

    changes.push(change)

    // A time that's back on mustn't still be shown as off.
    for edit listed in changes { listed.was.retain(slot => slot != notice.now) }
    changes.retain(it => it.next_time(now) is not none)
  }

  changes.sorted_by(it => it.next_time(now) else now)
}

fn Change.next_time(self, now: Moment) -> Moment? {
  slots = @was + if @now is some(slot) { [slot] } else { [] }
  slots.filter(slot => slot.ends > now).map(slot => slot.starts).min()
}
