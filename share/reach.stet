// Whether the boat can get from each call to the next.
import ./sailing
import ./sailing { Crossing }
import ./visit { Call }

// The trip between two calls. `spare` is how many minutes are left over, and is negative if the
// boat would be late.
pub type Leg = timed(sailing: Int, spare: Int) | untimed

pub fn Leg.is_possible(self) -> Bool { self is :timed(_, spare) and spare >= 0 }

pub fn leg(from: Call, to: Call, crossings: [Crossing]) -> Leg {
  minutes = sailing.minutes_between(crossings, from.visit.village_id, to.visit.village_id)
    else return :untimed

  gap = (to.slot.starts.ms() - from.slot.ends.ms()).floor_div(60_000)
  :timed(minutes, gap - minutes)
}

// The rule, as the skipper would put it.
pub spec fn is_in_time(from: Call, to: Call, crossings: [Crossing]) -> Bool {
  sailing.minutes_between(crossings, from.visit.village_id, to.visit.village_id) is some(minutes)
    and from.slot.ends.ms() + minutes * 60_000 <= to.slot.starts.ms()
}

pub spec fn can_sail(calls: [Call], crossings: [Crossing]) -> Bool {
  opaque

  every i in 1..calls.size { is_in_time(calls[i - 1], calls[i], crossings) }
}

// The harm to rule out: if nothing is flagged, no two calls need the boat at once.
pub proof fn never_in_two_places(calls: [Call], crossings: [Crossing], i: Size, j: Size) {
  require bad_legs(calls, crossings).is_empty() and i < j < calls.size
  claim calls[i].slot.ends.ms() <= calls[j].slot.starts.ms()

  if i + 1 < j { never_in_two_places(calls, crossings, i, j - 1) }
}

pub data BadLeg { from: Call, to: Call, leg: Leg }

// Flags each call that the boat couldn't reach from the one before it in the list.
pub fn bad_legs(calls: [Call], crossings: [Crossing]) -> List<BadLeg> {
  claim result.is_empty() == can_sail(calls, crossings)
  claim every i in 1..calls.size {
    is_in_time(calls[i - 1], calls[i], crossings) or result.any(bad => bad.to == calls[i])
  }

  claim every bad in result { not is_in_time(bad.from, bad.to, crossings) }

  var found = List<BadLeg>()
  for i in 1..calls.size {
    trip = leg(calls[i - 1], calls[i], crossings)
    if not trip.is_possible() {
      found.push(BadLeg { from: calls[i - 1], to: calls[i], leg: trip })
    }
  }

  found
}
