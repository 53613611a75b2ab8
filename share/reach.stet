// Whether the boat can get from each call to the next.
import ./sailing
import ./sailing { Crossing }
import ./visit { Call }

// The trip between two calls. `spare` is how many minutes are left over, and is negative if the
// boat would be late.
pub type Leg = timed(sailing: Int, spare: Int) | untimed

pub fn Leg.is_possible(self) -> Bool { self is :timed(_, spare) and spare >= 0 }

pub fn leg(from: Call, to: Call, crossings: [Crossing]) -> Leg {
  minutes = sailing.minutes_between(crossings, from.visit.village_id, to.visit.village_id)
    else return :untimed

  gap = (to.slot.starts.ms() - from.slot.ends.ms()).floor_div(60_000)
  :timed(minutes, gap - minutes)
}

pub data BadLeg { from: Call, to: Call, leg: Leg }

// Flags each call that the boat couldn't reach from the one before it in the list.
pub fn bad_legs(calls: [Call], crossings: [Crossing]) -> List<BadLeg> {
  var found = List<BadLeg>()
  for i in 1..calls.size {
    trip = leg(calls[i - 1], calls[i], crossings)
    if not trip.is_possible() {
      found.push(BadLeg { from: calls[i - 1], to: calls[i], leg: trip })
    }
  }

  found
}
