// What the librarian works on. Residents see none of it.
import time { Date }
import server/store
import ../share/exception { DayMove, Entry, Exception, Reason }
import ../share/round { ListedRound, Round, RoundChange }
import ../share/sailing { Crossing, SailingMinutes }
import ../share/village { ListedVillage, Village }
import ../share/visit { Call, Slot, Visit }
import ./forecast
import ./forecast { Facts, Forecast }
import ./published { Edition, Published }
import ./tables { has_rows_of }

// A row wraps what the page sends, so that a caller can't set a field that's added to it later.
pub data SavedVillage { village: Village }
pub data SavedRound { round: Round, changes: List<RoundChange> = [], recounted_from: Date? = none }
pub data SavedVisit { visit: Visit }

pub fn SavedRound.listed(self, id: Str) -> ListedRound {
  ListedRound { id, round: @round, changes: @changes, recounted_from: @recounted_from }
}

// Who did something, by their account's id, and when.
pub data Stamp { by: Text, at: Moment }

// An exception is never edited or removed, only withdrawn. `revision` is the draft's just before it
// was made.
pub data SavedException {
  exception: Exception,
  reason: Reason,
  revision: Int,
  made: Stamp,
  withdrawn: Stamp? = none,
  stands_for: Call? = none,
  shifted_to: Date? = none,
  day_move: DayMove? = none,
}

// What an exception is made from. An `Entry` has the same fields, and says what they mean.
pub data NewException {
  exception: Exception,
  reason: Reason,
  stands_for: Call? = none,
  shifted_to: Date? = none,
  day_move: DayMove? = none,
}

// A visit has at most one exception that hasn't been withdrawn.
pub data ExceptionIndexes { visit: store.Index<(Text, Text, Date)> }

pub ExceptionIndexes is store.Indexes<Text, SavedException> {
  fn add_keys(edit self, _id: Text, saved: SavedException) {
    if saved.withdrawn is none and saved.exception.visit() is some(visit) {
      @visit.add_unique((visit.series_id, visit.village_id, visit.known_as))
    }
  }
}

pub data Draft {
  villages: store.Table<Text, SavedVillage> = store.Table(),  // by id

  // By the two villages' ids, with the lower one first.
  sailing_times: store.Table<(Text, Text), SailingMinutes> = store.Table(),
  rounds: store.Table<Text, SavedRound> = store.Table(),  // by id
  exceptions: store.Table<Text, SavedException, store.InMemory, ExceptionIndexes> = store.Table(),
  revision: Int = 0,  // goes up with each edit

  // The visits that were overdue when a round was last edited, and haven't been settled since.
  overdue: List<SavedVisit> = [],
}

pub Draft is store.Tables

pub spec fn Draft.has_village(self, id: Text) -> Bool { @villages.row(id) is not none }

// Whether its rounds and exceptions only send the boat to villages that it has.
pub spec fn Draft.has_its_villages(self) -> Bool {
  every id: Text {
    (if @rounds.row(id) is some(saved) { @has_villages_for(saved.listed(id)) })
      and if @exceptions.row(id)?.destination() is some(village_id) { @has_village(village_id) }
  }
}

pub spec fn Draft.has_villages_for(self, listed: ListedRound) -> Bool {
  every id: Text {
    if listed.ever_calls_at(id) { @has_village(id) }
  }
}

pub spec fn Draft.has_villages_of(self, published: Published) -> Bool {
  every starts: Moment {
    if published.call_at(starts) is some(call) { @has_village(call.visit.village_id) }
  }
}

// The exception with that id, unless it has been withdrawn.
pub spec fn Draft.current_exception(self, id: Text) -> Exception? {
  saved = try @exceptions.row(id)
  if saved.withdrawn is none { saved.exception } else { none }
}

// Whether an exception that stands gives the call's visit that time and that note.
pub spec fn Draft.asks_for(self, call: Call) -> Bool {
  any id: Text {
    @current_exception(id) is some(exception)
      and exception.visit() == call.visit
      and exception.slot() == call.slot
      and @exceptions.row(id)?.reason == call.note
  }
}

pub spec fn Draft.has_entry(self, entry: Entry) -> Bool {
  @exceptions.row(entry.id)?.entry(entry.id) == entry
}

// In the order that they were added, which is usually the order along the fjord.
pub fn Draft.listed_villages(self) -> List<ListedVillage> {
  claim every listed in result { @villages.row(listed.id)?.village == listed.village }
  claim every id: Text {
    if @has_village(id) {
      any listed in result { listed.id == id }
    }
  }

  @villages.all().to_list().map(((id, saved)) => ListedVillage { id, village: saved.village })
}

pub fn Draft.crossings(self) -> List<Crossing> {
  claim every crossing in result {
    @sailing_times.row((crossing.from, crossing.to)) == crossing.minutes
  }

  @sailing_times.all()
    .to_list()
    .map(((pair, minutes)) => Crossing { from: pair.0, to: pair.1, minutes })
}

pub fn Draft.set_sailing_time(edit self, a: Str, b: Str, entered: SailingMinutes?) {
  pair = if a < b { (a, b) } else { (b, a) }
  match entered {
    some(minutes) => @sailing_times.put(pair, minutes)
    none => @sailing_times.remove(pair)
  }
}

pub fn Draft.listed_rounds(self) -> List<ListedRound> {
  claim every listed in result { @rounds.row(listed.id)?.listed(listed.id) == listed }
  claim every id: Text {
    if @rounds.row(id) is some(saved) { result.has(saved.listed(id)) }
  }

  @rounds.all().to_list().map(((id, saved)) => saved.listed(id))
}

pub fn Draft.put_round(edit self, listed: ListedRound) {
  ListedRound { id, round, changes, recounted_from } = listed
  @rounds.put(id, SavedRound { round, changes, recounted_from })
}

// Takes a village out of the trips that its rounds have had.
pub fn Draft.take_off_rounds(edit self, village_id: Str) {
  claim every id: Text {
    if @rounds.row(id) is some(saved) { not saved.listed(id).ever_calls_at(village_id) }
  }

  claim if (old self).has_its_villages() { @has_its_villages() }

  all = @listed_rounds()
  for done, listed in all {
    invariant if (old self).has_its_villages() { @has_its_villages() }
    invariant every id: Text {
      if @rounds.row(id) is some(saved) and saved.listed(id).ever_calls_at(village_id) {
        all[done..].has(saved.listed(id))
      }
    }

    if listed.ever_calls_at(village_id) { @put_round(listed.without_village(village_id)) }
  }
}

// The exceptions that haven't been withdrawn, oldest first.
pub fn Draft.entries(self) -> List<Entry> {
  claim every entry in result { @current_exception(entry.id) == entry.exception }
  claim every entry in result { @has_entry(entry) }
  claim every id: Text {
    if @current_exception(id) is some(exception) {
      any entry in result { entry.exception == exception }
    }
  }

  @exceptions.all().to_list().filter_map(((id, saved)) => {
    if saved.withdrawn is none { saved.entry(id) } else { none }
  })
}

// Every exception, withdrawn or not.
pub fn Draft.all_entries(self) -> List<Entry> {
  @exceptions.all().to_list().map(((id, saved)) => saved.entry(id))
}

pub fn SavedException.entry(self, id: Str) -> Entry {
  Entry {
    id,
    exception: @exception,
    reason: @reason,
    made_at: @made.at,
    revision: @revision,
    stands_for: @stands_for,
    shifted_to: @shifted_to,
    day_move: @day_move,
  }
}

// The village that it sends the boat to, if it still stands.
pub fn SavedException.destination(self) -> Text? {
  if @withdrawn is not none or @exception.slot() is none { return none }
  @exception.visit()?.village_id
}

pub fn Draft.add_exception(edit self, id: Str, take new: NewException, made: Stamp) {
  NewException { exception, reason, stands_for, shifted_to, day_move } = take new
  @overdue.retain(saved => saved.visit != exception.visit())
  @exceptions.insert(id, SavedException {
    exception,
    reason,
    revision: @revision,
    made,
    stands_for,
    shifted_to,
    day_move,
  })
}

pub fn Draft.withdraw(edit self, id: Str, stamp: Stamp) {
  saved = @exceptions.get(id) else panic("an exception is never removed")
  if saved.withdrawn is none {
    @exceptions.put(id, SavedException { ..saved, withdrawn: stamp })
  }
}

// The exceptions that have been withdrawn or replaced since the edition, whether or not it had
// them.
pub fn Draft.withdrawn_since(self, edition: Edition) -> List<SavedException> {
  var withdrawn = List<SavedException>()
  for row in @exceptions.all() {
    saved = row.value()
    if saved.withdrawn is some(stamp) and stamp.at >= edition.at { withdrawn.push(saved) }
  }

  withdrawn
}

// Just those that it had, since only they can be why a published call is where it is.
fn Draft.undone_since(self, edition: Edition) -> List<Exception> {
  @withdrawn_since(edition).filter_map(saved => {
    if saved.revision < edition.draft_revision { saved.exception } else { none }
  })
}

// Whether the facts have just its rounds, and the exceptions that stand.
pub spec fn Draft.is_listed_by(self, facts: Facts) -> Bool {
  (every listed in facts.rounds { @rounds.row(listed.id)?.listed(listed.id) == listed })
    and (every entry in facts.exceptions { @current_exception(entry.id) == entry.exception })
    and every id: Text {
      (if @rounds.row(id) is some(saved) { facts.rounds.has(saved.listed(id)) })
        and if @current_exception(id) is some(exception) {
          any entry in facts.exceptions { entry.exception == exception }
        }
    }
}

pub fn Draft.facts(self, published: Published, now: Moment) -> Facts {
  claim @is_listed_by(result)
  claim every entry in result.exceptions { @has_entry(entry) }
  claim every saved in @overdue { result.was_overdue.has(saved.visit) }
  claim result.through == forecast.last_day(max(now, published.latest()?.at else now))
  claim every crossing in result.crossings {
    @sailing_times.row((crossing.from, crossing.to)) == crossing.minutes
  }

  latest = published.latest()
  published_at = latest?.at else now
  Facts {
    rounds: @listed_rounds(),
    crossings: @crossings(),
    exceptions: @entries(),
    undone: latest.map(edition => @undone_since(edition)) else [],
    was_overdue: @overdue.map(saved => copy saved.visit),
    published: published.all_calls(),
    now,
    // What's published is never cut short, even if the clock is put back.
    through: forecast.last_day(max(now, published_at)),
  }
}

pub fn Draft.forecast(self, published: Published, now: Moment) -> Forecast {
  claim every verdict in result.verdicts { @has_entry(verdict.entry) }
  claim if published.is_filed_by_start() and @has_its_villages() and @has_villages_of(published) {
    (every call in result.calls { @has_village(call.visit.village_id) })
      and (every call in result.called_off { @has_village(call.visit.village_id) })
      and every verdict in result.verdicts {
        if verdict.fallback is some(:published(known)) { @has_village(known.visit.village_id) }
      }
  }

  facts = @facts(published, now)
  spec is_valid =
    published.is_filed_by_start() and @has_its_villages() and @has_villages_of(published)
  prove every call in facts.published { not is_valid or @has_village(call.visit.village_id) }
  prove every id: Text {
    not (is_valid and facts.is_on_the_map(id)) or @has_village(id)
  }

  prove every call: Call {
    not (is_valid and facts.is_one_time(call)) or @has_village(call.visit.village_id)
  }

  forecast.of(facts)
}

pub fn Draft.is_same_as(self, before: Draft) -> Bool {
  // The revision and the rules both go by this, so only this claim would notice a missing table.
  claim if result {
    has_rows_of(@villages, before.villages)
      and has_rows_of(@sailing_times, before.sailing_times)
      and has_rows_of(@rounds, before.rounds)
      and has_rows_of(@exceptions, before.exceptions)
      and @overdue == before.overdue
  }

  Draft { villages, sailing_times, rounds, exceptions, overdue, revision: _ } = self
  villages.all_changes(before.villages, (_, _, _) => false)
    and sailing_times.all_changes(before.sailing_times, (_, _, _) => false)
    and rounds.all_changes(before.rounds, (_, _, _) => false)
    and exceptions.all_changes(before.exceptions, (_, _, _) => false)
    and overdue == before.overdue
}
