// A one-time departure from the rounds, and what becomes of it.
import json { Json }
import time { Date }
import ./visit { Call, Slot, Visit }

pub type Reason = Text where it.char_count() <= 200, "Keep the reason to 200 characters."

// A closure takes the boat out of service for whole days, as for a holiday or a repair.
pub type Exception =
  | cancel(visit: Visit)
  | move(visit: Visit, to: Slot)
  | extra(visit: Visit, at: Slot)
  | closure(first: Date, last: Date)

pub fn Exception.visit(self) -> Visit? {
  match self {
    :cancel(visit) | :move(visit, _) | :extra(visit, _) => visit
    :closure(_, _) => none
  }
}

// The time that it gives its visit.
pub fn Exception.slot(self) -> Slot? {
  match self {
    :move(_, slot) | :extra(_, slot) => slot
    :cancel(_) | :closure(_, _) => none
  }
}

// Whether it's about any of these days.
pub fn Exception.touches(self, from: Date, until: Date) -> Bool {
  match self {
    :cancel(visit) => from <= visit.known_as <= until
    :move(visit, slot) => from <= visit.known_as <= until or slot.touches(from, until)
    :extra(_, slot) => slot.touches(from, until)
    :closure(first, last) => first <= until and last >= from
  }
}

// A call's part in moving a whole day, whose calls share the `id`. It `was` at that time, with that
// `note`, and `replaced_id` is the exception that it had then.
pub data DayMove { id: Text, was: Slot, note: Reason, replaced_id: Text? }

// `stands_for` is the published call that its visit had taken over from another, as when one round
// replaces another, or a move is kept as an extra visit.
pub data Entry {
  id: Text,
  exception: Exception,
  reason: Reason,
  made_at: Moment,
  revision: Int = 0,  // the draft's, just before it was made
  stands_for: Call? = none,
  shifted_to: Date? = none,  // as in the call that it was made for
  day_move: DayMove? = none,
}

// Its visit's usual date when it was made, or a closure's first day.
pub fn Entry.date(self) -> Date {
  match @exception {
    :cancel(visit) | :move(visit, _) => visit.usual_date(@shifted_to)
    :extra(_, at) => at.date()
    :closure(first, _) => first
  }
}

// - lost: its round has been edited or deleted, and no longer makes that visit.
// - closed: it puts a call on a day when the boat is out of service.
// - missed: its time passed before it was published, and the visit is still to be made.
// - too_late: its time passed before it was published, and nothing is left to decide. That mustn't
//   keep the skipper from publishing other changes.
pub table Fate | is_flagged: Bool | stops_publishing: Bool {
  in_effect    | false            | false
  over         | false            | false
  lost         | true             | true
  closed       | true             | true
  missed       | true             | true
  too_late     | true             | false
}

// Open tabs and scripts know `lost` by its old name.
pub Fate is Json { lost as "stranded" }

// The crew's list of problems goes by `is_flagged`, so it has every exception that isn't working.
claim every fate: Fate { fate.is_flagged == (fate is not (:in_effect | :over)) }

// What a visit is left with if its exception is withdrawn, where that isn't its usual call.
// - published: the move has missed its time, so the visit keeps the call that residents know.
// - closed: the boat is out of service that day, which takes the usual call away.
pub type Fallback = published(Call) | closed(Date)

pub data Verdict { entry: Entry, fate: Fate, fallback: Fallback? = none }

// The call that a flagged move was meant to make, if it could still be made as an extra visit.
pub fn Verdict.call_to_keep(self, now: Moment) -> (Visit, Slot)? {
  :move(visit, slot) = @entry.exception else return none
  if @fate is :lost | :too_late and slot.starts > now { (visit, slot) } else { none }
}

// The exceptions that are left of one day's move. A call that's changed again has a new one.
pub data MovedDay { id: Text, entries: List<Entry> }

pub fn moved_day(verdicts: [Verdict], id: Str) -> MovedDay {
  members = verdicts.filter(verdict => verdict.entry.day_move?.id == id)
  MovedDay { id, entries: members.map(verdict => copy verdict.entry) }
}

// A coming visit as it stands in the draft, with the exception that's about it.
pub data Standing { call: Call, is_off: Bool = false, exception_id: Text? = none }
