// What's wrong with the draft.
import server/backend { Now, User }
import ../share/exception { Verdict }
import ../share/reach { BadLeg }
import ./access
import ./state { State }

// A fault in a round comes back each time that it sails, so it's listed once, with a count.
pub data LegProblem { first: BadLeg, count: Int }

pub data FlaggedException { verdict: Verdict, may_keep_as_extra: Bool }

pub data Problems { legs: List<LegProblem>, exceptions: List<FlaggedException> }

export query list(user: User, db: State, now: Now) -> Problems {
  planned = access.draft(db, user).forecast(db.published, now)
  flagged = planned.verdicts.filter(verdict => verdict.fate.is_flagged)
  Problems {
    legs: grouped(planned.bad_legs),
    exceptions: flagged.map(verdict => FlaggedException {
      verdict,
      may_keep_as_extra: verdict.orphaned_call(now) is not none,
    }),
  }
}

fn grouped(bad_legs: [BadLeg]) -> List<LegProblem> {
  var groups = List<LegProblem>()
  for bad in bad_legs {
    match groups.find_where(group => are_alike(group.first, bad)) {
      some(i) => groups[i].count += 1
      none => groups.push(LegProblem { first: bad, count: 1 })
    }
  }

  groups
}

fn are_alike(a: BadLeg, b: BadLeg) -> Bool {
  (from, to) = (a.from.visit.village_id, a.to.visit.village_id)
  is_same_way = (from, to) == (b.from.visit.village_id, b.to.visit.village_id)
  is_way_back = (to, from) == (b.from.visit.village_id, b.to.visit.village_id)
  a.leg == b.leg and (is_same_way or (is_way_back and a.leg is :untimed))
}
