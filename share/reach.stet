// Whether the boat can get from each call to the next.
import ./sailing
import ./sailing { Crossing }
import ./visit { Call }

// The trip between two calls. `spare` is how many minutes are left over, and is negative if the
// boat would be late. It's `short_notice` if the boat would have had to set out already.
pub type Leg = timed(sailing: Int, spare: Int) | short_notice(sailing: Int) | untimed

pub fn Leg.is_possible(self) -> Bool { self is :timed(_, spare) and spare >= 0 }

// The boat sets out when its call ends. If that has passed, it can only set out now, unless what's
// published may have it on its way already.
pub fn leg(from: Call, to: Call, crossings: [Crossing], published: [Call], now: Moment) -> Leg {
  minutes = sailing.minutes_between(crossings, from.visit.village_id, to.visit.village_id)
    else return :untimed

  sets_out_now = from.slot.ends < now
    and from.visit.village_id != to.visit.village_id
    and not is_expected(to, published, now)

  sets_out = if sets_out_now { now } else { from.slot.ends }
  gap = (to.slot.starts.ms() - sets_out.ms()).floor_div(60_000)
  if sets_out_now and gap < minutes {
    :short_notice(minutes)
  } else {
    :timed(minutes, gap - minutes)
  }
}

// Whether its village has a published call that's still to come, and starts no later.
pub fn is_expected(call: Call, published: [Call], now: Moment) -> Bool {
  published.any(known => {
    known.visit.village_id == call.visit.village_id and now < known.slot.starts <= call.slot.starts
  })
}

// The rule, as the skipper would put it.
pub spec fn is_in_time(from: Call, to: Call, crossings: [Crossing]) -> Bool {
  sailing.minutes_between(crossings, from.visit.village_id, to.visit.village_id) is some(minutes)
    and from.slot.ends.ms() + minutes * 60_000 <= to.slot.starts.ms()
}

pub spec fn can_sail(calls: [Call], crossings: [Crossing]) -> Bool {
  opaque

  every i in 1..calls.size { is_in_time(calls[i - 1], calls[i], crossings) }
}

// Whether there's still time to sail there, if the boat has no reason to be on its way.
pub spec fn has_notice(
  from: Call,
  to: Call,
  crossings: [Crossing],
  published: [Call],
  now: Moment,
) -> Bool {
  from.visit.village_id == to.visit.village_id
    or is_expected(to, published, now)
    or (sailing.minutes_between(crossings, from.visit.village_id, to.visit.village_id)
        is some(minutes)
      and now.ms() + minutes * 60_000 <= to.slot.starts.ms())
}

pub spec fn all_have_notice(
  calls: [Call],
  crossings: [Crossing],
  published: [Call],
  now: Moment,
) -> Bool {
  opaque

  every i in 1..calls.size {
    has_notice(calls[i - 1], calls[i], crossings, published, now)
  }
}

// The harm to rule out: if the boat can sail them, no two calls need it at once.
pub proof fn never_in_two_places(calls: [Call], crossings: [Crossing], i: Size, j: Size) {
  require can_sail(calls, crossings) and i < j < calls.size
  claim calls[i].slot.ends.ms() <= calls[j].slot.starts.ms()

  if i + 1 < j { never_in_two_places(calls, crossings, i, j - 1) }
}

pub data BadLeg { from: Call, to: Call, leg: Leg }

// Flags each call that the boat couldn't reach from the one before it in the list.
pub fn bad_legs(
  calls: [Call],
  crossings: [Crossing],
  published: [Call],
  now: Moment,
) -> List<BadLeg> {
  claim result.is_empty()
    == (can_sail(calls, crossings) and all_have_notice(calls, crossings, published, now))
  claim every i in 1..calls.size {
    (is_in_time(calls[i - 1], calls[i], crossings)
        and has_notice(calls[i - 1], calls[i], crossings, published, now))
      or result.any(bad => bad.to == calls[i])
  }

  claim every bad in result {
    not is_in_time(bad.from, bad.to, crossings)
      or not has_notice(bad.from, bad.to, crossings, published, now)
  }

  var found = List<BadLeg>()
  for i in 1..calls.size {
    trip = leg(calls[i - 1], calls[i], crossings, published, now)
    if not trip.is_possible() {
      found.push(BadLeg { from: calls[i - 1], to: calls[i], leg: trip })
    }
  }

  found
}
