// What a village is told about one call.
import ./visit { Slot }

// `was` is none for a call that's added, and `now` is none for one that's canceled.
pub data Notice { was: Slot?, now: Slot?, reason: Text = "" } where was != now

// What one edition would tell one village.
pub data VillageNews { key id: Text, name: Text, notices: List<Notice> }

pub table Kind | title: Str {
  moved        | "Moved"
  added        | "Added"
  canceled     | "Canceled"
}

// The first time that it matters to someone.
pub fn Notice.soonest(self) -> Moment {
  [@was, @now].filter_map(slot => slot?.starts).min() else panic("the two differ, so one is there")
}

// What has become of a call after one notice or several. `was` has each time that it has been given
// and no longer has, since a resident may have missed any of the notices.
pub data Change { was: List<Slot>, now: Slot?, reason: Text }

pub fn Change.kind(self) -> Kind {
  if @now is none { :canceled } else if @was.is_empty() { :added } else { :moved }
}

pub fn Notice.as_change(self) -> Change {
  Change { was: if @was is some(slot) { [slot] } else { [] }, now: @now, reason: @reason }
}

// Sums up a village's notices, which come oldest first. A change is listed until all of its times
// have passed, and the soonest comes first.
pub fn net_changes(notices: [Notice], now: Moment) -> List<Change> {
  var changes = List<Change>()
  for notice in notices {
    var change = notice.as_change()
    if notice.was is some(slot) and changes.find_where(it => it.now == slot) is some(i) {
      change.was = changes.remove(i).was + change.was
    }

    changes.push(change)

    // A time that's back on mustn't still be shown as off.
    for edit listed in changes { listed.was.retain(slot => slot != notice.now) }
    changes.retain(it => it.next_time(now) is not none)
  }

  changes.sorted_by(it => it.next_time(now) else now)
}

fn Change.next_time(self, now: Moment) -> Moment? {
  slots = @was + if @now is some(slot) { [slot] } else { [] }
  slots.filter(slot => slot.ends > now).map(slot => slot.starts).min()
}
