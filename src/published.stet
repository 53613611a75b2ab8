// What the skipper has published. It's all that residents are ever shown.
import time { Date }
import server/store
import ../share/notice { Notice }
import ../share/sailing { Crossing }
import ../share/village { ListedVillage }
import ../share/visit { Call }

// One act of publishing. It has its own copy of the villages and the sailing times, so that editing
// the draft's changes nothing here.
pub data Edition {
  at: Moment,
  skipper_id: Text,
  draft_revision: Int,
  through: Date,
  villages: List<ListedVillage>,
  crossings: List<Crossing>,
}

pub data PublishedCall { call: Call }

// What one edition changed for one village.
pub data Bulletin { notices: List<Notice> }

pub data Published {
  editions: store.Table<Int, Edition> = store.Table(),            // numbered from 1
  calls: store.Table<Moment, PublishedCall> = store.Table(),      // by when they start
  bulletins: store.Table<(Text, Int), Bulletin> = store.Table(),  // by village and edition
}

pub Published is store.Tables

pub fn Published.latest(self) -> Edition? { @editions.get(@editions.size()) }

pub fn Published.all_calls(self) -> List<Call> { @calls.all().map(row => row.value().call) }

pub fn Published.calls_after(self, moment: Moment) -> List<Call> {
  @calls.all().after(moment).map(row => row.value().call)
}

// The call that the boat is making, or else the last that it made.
pub fn Published.last_begun(self, now: Moment) -> Call? {
  @calls.all().through(now).reversed().limit(1).values().first()?.call
}

// Swaps the calls that haven't begun for these.
pub fn Published.replace_coming_calls(edit self, coming: [Call], now: Moment) {
  claim @has_same_past(old self, now)
  claim every starts: Moment {
    if starts > now and @calls.row(starts) is some(row) { row.call.slot.starts == starts }
  }

  keys = @calls.all().after(now).keys()
  for done, starts in keys {
    invariant @has_same_past(old self, now)
    invariant every key: Moment {
      if key > now and @calls.row(key) is not none { keys[done..].has(key) }
    }

    @calls.remove(starts)
  }

  for call in coming {
    invariant @has_same_past(old self, now)
    invariant every starts: Moment {
      if starts > now and @calls.row(starts) is some(row) { row.call.slot.starts == starts }
    }

    if call.slot.starts <= now { panic("a forecast has only calls that haven't begun") }
    @calls.insert(call.slot.starts, PublishedCall { call })
  }
}

spec fn Published.has_same_past(self, before: Published, now: Moment) -> Bool {
  every starts: Moment {
    if starts <= now { identical(@calls.row(starts), before.calls.row(starts)) }
  }
}

pub fn Published.is_same_as(self, before: Published) -> Bool {
  Published { editions, calls, bulletins } = self
  editions.all_changes(before.editions, (_, _, _) => false)
    and calls.all_changes(before.calls, (_, _, _) => false)
    and bulletins.all_changes(before.bulletins, (_, _, _) => false)
}
