// A visit is one village's turn, and a call is that visit at a certain time. Moving a visit gives
// it a different call.
import bytes { Bytes }
import time { Date }
import ./exception { Reason }
import ./oslo
import ./round { ClockTime, StayMinutes }

// When the boat is at the quay.
pub data Slot { starts: Moment, ends: Moment } where starts < ends

pub fn slot_on(date: Date, arrives: ClockTime, stay: StayMinutes) -> Slot {
  claim result.starts == oslo.moment(date, arrives)
  claim result.ends - result.starts == 1m * stay

  starts = oslo.moment(date, arrives)
  Slot { starts, ends: starts + 1m * stay }
}

pub fn Slot.date(self) -> Date { oslo.date(@starts) }

// Whether any of it falls on these days.
pub fn Slot.touches(self, first: Date, last: Date) -> Bool {
  @date() <= last and oslo.date(@ends - 1ms) >= first
}

pub fn Slot.minutes(self) -> Int { (@ends - @starts).ms() / 60_000 }

// `series_id` is its round's id, or one of its own for an extra visit. It's `known_as` the date
// that it had when it was first published or given an exception, even if its round gets a new
// weekday.
pub data Visit { village_id: Text, series_id: Text, known_as: Date, is_extra: Bool = false }

pub Visit is Bytes { known_as as "usual_date" }

// `shifted_to` is from one of its calls or exceptions.
pub fn Visit.usual_date(self, shifted_to: Date?) -> Date { shifted_to else @known_as }

// Whether they're one round's visits to one village in one week.
pub fn Visit.shares_week_with(self, other: Visit) -> Bool {
  @village_id == other.village_id
    and @series_id == other.series_id
    and @is_extra == other.is_extra
    and @known_as.monday() == other.known_as.monday()
}

// The visit that's already known for its week, if there's one. An earlier release may have left
// two, on different weekdays, and then each goes on being itself.
pub fn Visit.among(self, known: Set<Visit>) -> Visit {
  claim result.shares_week_with(self)
  claim known.has(result) or every other in known { not other.shares_week_with(self) }

  if known.has(self) { return self }
  monday = @known_as.monday()
  week = monday.through(oslo.days_after(monday, 6)).map(date => Visit { ..self, known_as: date })
  week.last_where(other => known.has(other) and other.shares_week_with(self)) else self
}

// `note` tells residents why the call is out of the ordinary. `shifted_to` is its visit's usual
// date, if that isn't the one that it's known as.
pub data Call { visit: Visit, slot: Slot, note: Reason = "", shifted_to: Date? = none }

pub fn Call.usual_date(self) -> Date { @visit.usual_date(@shifted_to) }
