// What's proved of every change to what's published. None of this runs. It's written from NOTES.md,
// about the saved rows, and audit.stet checks the same things in its own way at each publishing.
part proofs/sailing

import ../share/reach
import ../share/visit { Call }
import ./forecast
import ./forecast { Facts }
import ./published { Published }

// The boat can reach each coming call from the one just before it, even if that one has begun.
pub spec fn leaves_enough_time(published: Published, now: Moment) -> Bool {
  opaque

  every from: Moment {
    every to: Moment {
      if to > now and are_in_a_row(published, from, to) { is_in_reach(published, from, to) }
    }
  }
}

pub spec fn is_in_reach(published: Published, from: Moment, to: Moment) -> Bool {
  published.call_at(from) is some(first)
    and published.call_at(to) is some(second)
    and published.latest() is some(edition)
    and reach.is_in_time(first, second, edition.crossings)
}

pub spec fn are_in_a_row(published: Published, from: Moment, to: Moment) -> Bool {
  from < to
    and published.call_at(from) is not none
    and published.call_at(to) is not none
    and every between: Moment {
      if from < between < to { published.call_at(between) is none }
    }
}
