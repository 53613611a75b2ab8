// What the skipper has published. It's all that residents are ever shown.
import time { Date }
import server/store
import ../share/notice { Correction, Notice, VillageNews, Word }
import ../share/round { ListedRound }
import ../share/sailing { Crossing }
import ../share/village { ListedVillage }
import ../share/visit { Call }
import ./tables { has_rows_of }

// One act of publishing. It has its own copy of the villages and the sailing times, so that editing
// the draft's changes nothing here.
pub data Edition {
  at: Moment,
  skipper_id: Text,
  draft_revision: Int,
  through: Date,
  villages: List<ListedVillage>,
  crossings: List<Crossing>,
  rounds: List<ListedRound> = [],  // Earlier releases didn't save these.
}

pub data PublishedCall { call: Call }

// What one edition changed for one village.
pub data Bulletin { notices: List<Notice> }

// The reasons that one edition corrected for one village.
pub data Errata { corrections: List<Correction> }

// A notice or a correction, with the number of the edition that brought it.
pub data Sent { edition: Int, word: Word }

pub data Published {
  editions: store.Table<Int, Edition> = store.Table(),            // numbered from 1
  calls: store.Table<Moment, PublishedCall> = store.Table(),      // by when they start
  bulletins: store.Table<(Text, Int), Bulletin> = store.Table(),  // by village and edition
  errata: store.Table<(Text, Int), Errata> = store.Table(),       // likewise
}

pub Published is store.Tables

pub fn Published.latest(self) -> Edition? { @editions.get(@editions.size()) }

pub spec fn Published.call_at(self, starts: Moment) -> Call? { @calls.row(starts)?.call }

pub spec fn Published.is_filed_by_start(self) -> Bool {
  every starts: Moment {
    if @call_at(starts) is some(call) { call.slot.starts == starts }
  }
}

// Whether the list has just the published calls, in order.
pub spec fn Published.is_listed_by(self, list: [Call]) -> Bool {
  @is_filed_by_start()
    and (every call in list { @call_at(call.slot.starts) == call })
    and (every starts: Moment {
      if @call_at(starts) is some(call) { list.has(call) }
    })
    and every j in 0..list.size {
      every i in 0..j { list[i].slot.starts < list[j].slot.starts }
    }
}

pub fn Published.all_calls(self) -> List<Call> {
  claim if @is_filed_by_start() { @is_listed_by(result) }

  var calls = List<Call>()
  for row in take @calls.all().values() { calls.push(take row.call) }
  prove calls == @calls.entries().map(row => row.1.call)
  prove if @is_filed_by_start() {
    every i, call in calls { call.slot.starts == @calls.entries()[i].0 }
  }

  calls
}

pub fn Published.calls_after(self, moment: Moment) -> List<Call> {
  claim if @is_filed_by_start() { @has_just_coming(result, moment) }

  @calls.all().after(moment).values().map(row => copy row.call)
}

// The call that the boat is making, or else the last that it made.
pub fn Published.last_begun(self, now: Moment) -> Call? {
  @calls.all().through(now).reversed().limit(1).values().first()?.call
}

// The revision of the draft that an edition was made from. It's 0 before the first edition.
pub fn Published.revision_of(self, number: Int) -> Int {
  @editions.read(number, edition => edition.draft_revision) else 0
}

// The village's notices and corrections, oldest first. An edition's notices come first.
pub fn Published.sent_to(self, village_id: Str) -> List<Sent> {
  notices = @bulletins.all().under(village_id).to_list().flat_map(((key, row)) => {
    row.notices.map(it => Sent { edition: key.1, word: :notice(it) })
  })

  corrections = @errata.all().under(village_id).to_list().flat_map(((key, row)) => {
    row.corrections.map(it => Sent { edition: key.1, word: :correction(it) })
  })

  (notices + corrections).sorted_by(sent => sent.edition)
}

// Whether the village has been told about a time that hasn't passed.
pub fn Published.has_news_for(self, village_id: Str, now: Moment) -> Bool {
  @bulletins.all().under(village_id).values().any(bulletin => {
    bulletin.notices.any(
      notice => [notice.was, notice.now].any(named => named is some(slot) and slot.ends > now)
    )
  })
}

pub fn Published.add_edition(edit self, edition: Edition, coming: [Call], news: [VillageNews]) {
  claim @editions.size() == old @editions.size() + 1 and @latest() == edition
  claim @only_adds_to(old self, edition.at) and @has_just_coming(coming, edition.at)
  claim @has_new_bulletins(old self, @editions.size(), news)
  claim @has_new_errata(old self, @editions.size(), news)

  number = @editions.size() + 1
  @editions.insert(number, edition)
  for done, village in news {
    invariant @has_new_bulletins(old self, number, news[..done])

    if village.notices.is_empty() { continue }
    @bulletins.insert((village.id, number), Bulletin { notices: village.notices })
  }

  for done, village in news {
    invariant @has_new_errata(old self, number, news[..done])

    if village.corrections.is_empty() { continue }
    @errata.insert((village.id, number), Errata { corrections: village.corrections })
  }

  @replace_coming_calls(coming, edition.at)
}

// Swaps the calls that haven't begun for these.
fn Published.replace_coming_calls(edit self, coming: [Call], now: Moment) {
  claim @has_same_past(old self, now) and @has_just_coming(coming, now)

  keys = @calls.all().after(now).keys()
  for done, starts in keys {
    invariant @has_same_past(old self, now)
    invariant every key: Moment {
      if key > now and @calls.row(key) is not none { keys[done..].has(key) }
    }

    @calls.remove(starts)
  }

  for done, call in coming {
    invariant @has_same_past(old self, now) and @has_just_coming(coming[..done], now)

    if call.slot.starts <= now { panic("a forecast has only calls that haven't begun") }
    @calls.insert(call.slot.starts, PublishedCall { call })
  }
}

// Whether all that has happened is kept, and the coming calls are filed under their starts.
pub spec fn Published.only_adds_to(self, before: Published, now: Moment) -> Bool {
  @has_same_past(before, now)
    and (every starts: Moment {
      if starts > now and @call_at(starts) is some(call) { call.slot.starts == starts }
    })
    and (every number: Int {
      before.editions.row(number) is none
        or identical(@editions.row(number), before.editions.row(number))
    })
    and (every key: (Text, Int) {
      before.bulletins.row(key) is none or identical(@bulletins.row(key), before.bulletins.row(key))
    })
    and every key: (Text, Int) {
      before.errata.row(key) is none or identical(@errata.row(key), before.errata.row(key))
    }
}

pub spec fn Published.has_same_past(self, before: Published, now: Moment) -> Bool {
  every starts: Moment {
    if starts <= now { identical(@calls.row(starts), before.calls.row(starts)) }
  }
}

pub spec fn Published.has_just_coming(self, coming: [Call], now: Moment) -> Bool {
  (every call in coming {
    call.slot.starts > now and @call_at(call.slot.starts) == call
  })
    and every starts: Moment {
      if starts > now and @call_at(starts) is some(call) {
        call.slot.starts == starts and coming.has(call)
      }
    }
}

// Whether the bulletins that have been added are just this news, for the villages that have any.
pub spec fn Published.has_new_bulletins(
  self,
  before: Published,
  number: Int,
  news: [VillageNews],
) -> Bool {
  (every village in news {
    village.notices.is_empty()
      or @bulletins.row((village.id, number)) == Bulletin { notices: village.notices }
  })
    and every key: (Text, Int) {
      if before.bulletins.row(key) is none and @bulletins.row(key) is some(bulletin) {
        key.1 == number
          and not bulletin.notices.is_empty()
          and any village in news { village.id == key.0 and village.notices == bulletin.notices }
      }
    }
}

// The same for the corrections.
pub spec fn Published.has_new_errata(
  self,
  before: Published,
  number: Int,
  news: [VillageNews],
) -> Bool {
  (every village in news {
    village.corrections.is_empty()
      or @errata.row((village.id, number)) == Errata { corrections: village.corrections }
  })
    and every key: (Text, Int) {
      if before.errata.row(key) is none and @errata.row(key) is some(errata) {
        key.1 == number and any village in news {
          village.id == key.0 and village.corrections == errata.corrections
        }
      }
    }
}

pub fn Published.is_same_as(self, before: Published) -> Bool {
  // The rules about publishing are skipped if this is true, so it mustn't miss a table.
  claim if result {
    has_rows_of(@editions, before.editions)
      and has_rows_of(@calls, before.calls)
      and has_rows_of(@bulletins, before.bulletins)
      and has_rows_of(@errata, before.errata)
  }

  Published { editions, calls, bulletins, errata } = self
  editions.all_changes(before.editions, (_, _, _) => false)
    and calls.all_changes(before.calls, (_, _, _) => false)
    and bulletins.all_changes(before.bulletins, (_, _, _) => false)
    and errata.all_changes(before.errata, (_, _, _) => false)
}
