// What's wrong with the draft.
import time { Date }
import server/backend { Now, User }
import ../share/exception { Verdict }
import ../share/reach { BadLeg }
import ../share/visit { Call, Visit }
import ./access
import ./draft { Draft }
import ./forecast { Forecast }
import ./published { Published }
import ./state { State }

// A fault in a round comes back each time that it sails, so it's listed once, with a count.
pub data LegProblem { first: BadLeg, count: Int }

// `shown_on` is the day on which the plan has its visit, if moving or canceling that would settle
// it.
pub data FlaggedException {
  verdict: Verdict,
  shown_on: Date?,
  may_keep_as_extra: Bool,
  may_withdraw: Bool,
}

// Why a published visit has no usual time to come.
pub type Lapse = put_back | new_time | outside_dates

pub data Overdue { call: Call, usual_date: Date, lapse: Lapse }

pub data Problems {
  legs: List<LegProblem>,
  exceptions: List<FlaggedException>,
  overdue: List<Overdue>,
}

export query list(user: User, db: State, now: Now) -> Problems {
  draft = access.draft(db, user)
  planned = draft.forecast(db.published, now)
  flagged = planned.verdicts.filter(verdict => verdict.fate.is_flagged)
  Problems {
    legs: grouped(planned.bad_legs),
    exceptions: flagged.map(verdict => FlaggedException {
      verdict,
      shown_on: shown_on(planned, verdict),
      may_keep_as_extra: verdict.call_to_keep(now) is not none,
      may_withdraw: planned.why_not_withdraw(verdict) is none,
    }),
    overdue: planned.overdue.map(call => explained(draft, call, db.published)),
  }
}

fn explained(draft: Draft, call: Call, published: Published) -> Overdue {
  Visit { series_id, village_id, .. } = call.visit
  listed = draft.rounds.get(series_id)?.listed(series_id)
  day = listed?.day_for(village_id, call.usual_date())
  lapse: Lapse = if day is some(date) and listed?.round.is_running_on(date) == false {
    :outside_dates
  } else if was_put_back(draft, call, published) {
    :put_back
  } else {
    :new_time
  }

  Overdue { call, usual_date: day else call.usual_date(), lapse }
}

// Whether a move to the call's time has been withdrawn since it was published. The move needn't
// have been published itself, since it's the librarian who is told that they put the visit back.
fn was_put_back(draft: Draft, call: Call, published: Published) -> Bool {
  published.latest() is some(edition)
    and draft.withdrawn_since(edition).any(saved => saved.exception == :move(call.visit, call.slot))
}

fn shown_on(planned: Forecast, verdict: Verdict) -> Date? {
  if verdict.fate is not (:closed | :missed) { return none }
  planned.standing(try verdict.entry.exception.visit())?.call.slot.date()
}

fn grouped(bad_legs: [BadLeg]) -> List<LegProblem> {
  var groups = List<LegProblem>()
  for bad in bad_legs {
    match groups.find_where(group => are_alike(group.first, bad)) {
      some(i) => groups[i].count += 1
      none => groups.push(LegProblem { first: bad, count: 1 })
    }
  }

  groups
}

fn are_alike(a: BadLeg, b: BadLeg) -> Bool {
  (from, to) = (a.from.visit.village_id, a.to.visit.village_id)
  is_same_way = (from, to) == (b.from.visit.village_id, b.to.visit.village_id)
  is_way_back = (to, from) == (b.from.visit.village_id, b.to.visit.village_id)
  a.leg == b.leg and (is_same_way or (is_way_back and a.leg is :untimed))
}
