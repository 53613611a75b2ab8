// What residents and visitors see. All of it comes from what's published.
import calls
import time { Date }
import server/backend { Now }
import ../share/joined
import ../share/notice
import ../share/notice { Change }
import ../share/oslo
import ../share/village { ListedVillage, Village }
import ../share/visit { Call, Slot }
import ./published { Published }
import ./reasons
import ./state { State }

pub data Stopover { slot: Slot, note: Text }

// `coming` begins with the visit that's going on, if there is one. `recent` has the latest first.
pub data VillageTimetable {
  key id: Text,
  village: Village,
  is_here: Bool,
  coming: List<Stopover>,
  recent: List<Stopover>,
  changes: List<Change>,
  today: Date,
  through: Date,
}

pub data VillageSummary {
  key id: Text,
  village: Village,
  is_here: Bool,
  next: Slot?,
  change_count: Int,
}

pub data Overview { today: Date, villages: List<VillageSummary> }

const recent_count = 3

export query overview(db: State, now: Now) -> Overview by anyone {
  villages = db.published.latest()?.villages else []
  Overview {
    today: oslo.date(now),
    villages: villages.filter_map(listed => summary(try of_village(db.published, listed.id, now))),
  }
}

export query village(db: State, now: Now, id: Text) -> VillageTimetable by anyone {
  of_village(db.published, id, now)
    else fail calls.not_found("That village isn't in the timetable.")
}

pub fn of_village(published: Published, id: Str, now: Moment) -> VillageTimetable? {
  edition = try published.latest()
  listed = try edition.villages.first_where(it => it.id == id)
  visits = published.all_calls().filter(call => call.visit.village_id == id).map(stopover)
  ended = visits.filter(it => it.slot.ends <= now).reversed()
  coming = visits.filter(it => it.slot.ends > now)
  VillageTimetable {
    id,
    village: listed.village,
    is_here: coming.any(it => it.slot.starts <= now),
    recent: ended[..min(ended.size, recent_count)],
    changes: current_changes(published, id, visits, now),
    coming,
    today: oslo.date(now),
    through: edition.through,
  }
}

fn current_changes(published: Published, id: Str, visits: [Stopover], now: Moment) -> List<Change> {
  words = published.sent_to(id).map(sent => copy sent.word)
  notice.net_changes(words, now)
    .map(line => reasons.as_shown(line, visits.first_where(it => it.slot == line.now)?.note))
}

fn stopover(call: Call) -> Stopover { Stopover { slot: call.slot, note: call.note } }

fn summary(timetable: VillageTimetable) -> VillageSummary {
  VillageSummary {
    id: timetable.id,
    village: timetable.village,
    is_here: timetable.is_here,
    next: timetable.coming.first()?.slot,
    change_count: joined.lines(timetable.changes).size,
  }
}
