// One week of the draft, as the crew see it. Days that have passed show what was published.
import time { Date }
import server/backend { Now, User }
import ../share/exception { Standing, Verdict }
import ../share/oslo
import ../share/reach
import ../share/reach { Leg }
import ../share/visit
import ../share/visit { Call, Visit }
import ./access
import ./exceptions { NewTime }
import ./forecast
import ./forecast { Facts, Forecast }
import ./state { State }

// The leg between a call and the `other` one, just before or after it.
pub data Approach { other: Call, leg: Leg }

pub type Stage = begun | published | unpublished

pub data PlannedCall { standing: Standing, stage: Stage, approach: Approach? = none }

// `gone` has the calls that are canceled, and the usual times of those that have moved away.
pub data Day { key date: Date, calls: List<PlannedCall>, gone: List<Gone>, closure: Text? }

pub data Gone { usual: Call, standing: Standing }

pub data WeekMark { key monday: Date, is_flagged: Bool, has_exception: Bool }

pub data Week {
  monday: Date,
  today: Date,
  through: Date,
  days: List<Day>,
  verdicts: List<Verdict>,
  marks: List<WeekMark>,
}

// The week that has `date` in it, or else this week.
export query week(user: User, db: State, now: Now, date: Date?) -> Week {
  facts = access.draft(db, user).facts(db.published, now)
  planned = forecast.of(facts)
  today = oslo.date(now)
  asked = date else today
  monday = (if asked > facts.through { facts.through } else { asked }).monday()
  (all_calls, all_gone) = (begun_calls(facts) + coming_calls(facts, planned), gone(planned))
  days = monday.through(oslo.days_after(monday, 6)).map(day => Day {
    date: day,
    calls: all_calls.filter(it => it.standing.call.slot.date() == day),
    gone: all_gone.filter(it => it.usual.slot.date() == day),
    closure: closure_reason(planned, day),
  })

  verdicts = planned.verdicts.filter(verdict => verdict.fate is not :over)
  Week { monday, today, through: facts.through, days, verdicts, marks: marks(planned, today) }
}

pub data Fit { before: Approach? = none, after: Approach? = none }

// The legs that the boat would have, if it called at a village at that time.
export query fit(
  user: User,
  db: State,
  now: Now,
  village_id: Text,
  moving: Visit?,
  at: NewTime,
) -> Fit {
  facts = access.draft(db, user).facts(db.published, now)
  if at.date > facts.through { return Fit {} }
  call = Call {
    visit: Visit { village_id, series_id: "", known_as: at.date },
    slot: visit.slot_on(at.date, at.arrives, at.stay),
  }

  if call.slot.starts <= now { return Fit {} }
  others = forecast.voyage(facts, forecast.of(facts).calls).filter(other => other.visit != moving)
  Fit {
    before: others
      .last_where(other => other.slot.starts <= call.slot.starts)
      .map(other => Approach { other, leg: leg(facts, other, call) }),
    after: others
      .first_where(other => other.slot.starts > call.slot.starts)
      .map(other => Approach { other, leg: leg(facts, call, other) }),
  }
}

fn leg(facts: Facts, from: Call, to: Call) -> Leg {
  reach.leg(from, to, facts.crossings, facts.published, facts.now)
}

fn begun_calls(facts: Facts) -> List<PlannedCall> {
  facts.published
    .filter(call => call.slot.starts <= facts.now)
    .map(call => PlannedCall { standing: Standing { call }, stage: :begun })
}

fn coming_calls(facts: Facts, planned: Forecast) -> List<PlannedCall> {
  published = Set.of(facts.published.map(call => (copy call.visit.village_id, call.slot)))
  voyage = forecast.voyage(facts, planned.calls)
  var coming = List<PlannedCall>()
  for i, call in voyage {
    if call.slot.starts <= facts.now { continue }
    coming.push(PlannedCall {
      standing: Standing { call, exception_id: planned.exception_id(call.visit) },
      stage: if published.has((call.visit.village_id, call.slot)) {
        :published
      } else {
        :unpublished
      },
      approach: voyage.get(i - 1)
        .map(from => Approach { other: from, leg: leg(facts, from, call) }),
    })
  }

  coming
}

fn gone(planned: Forecast) -> List<Gone> {
  moved_away = planned.usual.filter(usual => {
    planned.calls.any(call => call.visit == usual.visit and call.slot.date() != usual.slot.date())
  })

  (planned.called_off + moved_away)
    .sorted_by(call => call.slot.starts)
    .filter_map(usual => Gone { standing: try planned.standing(usual.visit), usual })
}

fn closure_reason(planned: Forecast, day: Date) -> Text? {
  covering = planned.verdicts.first_where(verdict => {
    verdict.entry.exception is :closure(first, last) and first <= day and day <= last
  })

  covering?.entry.reason
}

fn marks(planned: Forecast, today: Date) -> List<WeekMark> {
  mondays = today.monday().through(planned.through).filter(date => date.weekday() == 1)
  mondays.map(monday => {
    sunday = oslo.days_after(monday, 6)
    verdicts = planned.verdicts.filter(it => it.entry.exception.touches(monday, sunday))
    WeekMark {
      monday,
      is_flagged: verdicts.any(it => it.fate.stops_publishing)
        or planned.overdue.any(call => call.slot.date().monday() == monday)
        or planned.bad_legs.any(bad => bad.to.slot.date().monday() == monday),
      has_exception: not verdicts.is_empty(),
    }
  })
}
