// A visit is one village's turn, and a call is that visit at a certain time. Moving a visit gives
// it a different call.
import time { Date }
import ./exception { Reason }
import ./oslo
import ./round { ClockTime, StayMinutes }

// When the boat is at the quay.
pub data Slot { starts: Moment, ends: Moment } where starts < ends

pub fn slot_on(date: Date, arrives: ClockTime, stay: StayMinutes) -> Slot {
  claim result.starts == oslo.moment(date, arrives)
  claim result.ends - result.starts == 1m * stay

  starts = oslo.moment(date, arrives)
  Slot { starts, ends: starts + 1m * stay }
}

pub fn Slot.date(self) -> Date { oslo.date(@starts) }

// Whether any of it falls on these days.
pub fn Slot.touches(self, first: Date, last: Date) -> Bool {
  @date() <= last and oslo.date(@ends - 1ms) >= first
}

pub fn Slot.minutes(self) -> Int { (@ends - @starts).ms() / 60_000 }

// `series_id` is its round's id, or one of its own for an extra visit.
pub data Visit { village_id: Text, series_id: Text, usual_date: Date, is_extra: Bool = false }

// `note` tells residents why the call is out of the ordinary.
pub data Call { visit: Visit, slot: Slot, note: Reason = "" }
