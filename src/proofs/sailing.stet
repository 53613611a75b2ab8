// A forecast with no bad legs leaves enough time, and gives enough notice, once it's published.
part of guarantees

pub proof fn forecast_leaves_time(
  before: Published,
  after: Published,
  facts: Facts,
  planned: Forecast,
) {
  require before.is_listed_by(facts.published) and after.has_same_past(before, facts.now)
  require identical(planned, forecast.of(facts)) and not planned.has_problems()
  require after.has_just_coming(planned.calls, facts.now)
  require after.latest() is some(edition) and edition.crossings == facts.crossings
  claim leaves_enough_time(after, facts.now) and gives_enough_notice(before, after, facts.now)

  time_is_left(before, after, facts, planned.calls)
}

proof fn time_is_left(before: Published, after: Published, facts: Facts, coming: [Call]) {
  require before.is_listed_by(facts.published) and after.has_same_past(before, facts.now)
  require after.has_just_coming(coming, facts.now) and forecast.is_in_order(coming)
  require after.latest() is some(edition) and edition.crossings == facts.crossings
  require reach.can_sail(forecast.voyage(facts, coming), facts.crossings)
  require reach.all_have_notice(
    forecast.voyage(facts, coming),
    facts.crossings,
    facts.published,
    facts.now,
  )
  claim leaves_enough_time(after, facts.now) and gives_enough_notice(before, after, facts.now)

  prove every from: Moment {
    every to: Moment {
      if to > facts.now and are_in_a_row(after, from, to) { is_in_reach(after, from, to) }
    }
  } by {
    if from > facts.now {
      later_leg_is_checked(after, facts, coming, from, to)
    } else {
      first_leg_is_checked(before, after, facts, coming, from, to)
    }
  }

  prove every from: Moment {
    every to: Moment {
      if from <= facts.now < to and are_in_a_row(after, from, to) {
        has_notice(before, after, from, to, facts.now)
      }
    }
  } by {
    first_leg_is_checked(before, after, facts, coming, from, to)
  }
}

proof fn later_leg_is_checked(
  after: Published,
  facts: Facts,
  coming: [Call],
  from: Moment,
  to: Moment,
) {
  require after.has_just_coming(coming, facts.now) and forecast.is_in_order(coming)
  require reach.can_sail(forecast.voyage(facts, coming), facts.crossings)
  claim if from > facts.now
      and are_in_a_row(after, from, to)
      and after.call_at(from) is some(first)
      and after.call_at(to) is some(second) {
    reach.is_in_time(first, second, facts.crossings)
  }

  if from > facts.now
      and are_in_a_row(after, from, to)
      and after.call_at(from) is some(first)
      and after.call_at(to) is some(second) {
    prove coming.has(first) and coming.has(second)
    if coming.find(first) is some(i) and coming.find(second) is some(j) {
      prove i < j
      prove from <= coming[j - 1].slot.starts <= to
      prove after.call_at(coming[j - 1].slot.starts) == coming[j - 1]
      prove coming[j - 1] == first
      prove reach.can_sail(coming, facts.crossings)
      prove reach.is_in_time(coming[j - 1], coming[j], facts.crossings)
    }
  }
}

proof fn first_leg_is_checked(
  before: Published,
  after: Published,
  facts: Facts,
  coming: [Call],
  from: Moment,
  to: Moment,
) {
  require before.is_listed_by(facts.published) and after.has_same_past(before, facts.now)
  require after.has_just_coming(coming, facts.now) and forecast.is_in_order(coming)
  require reach.can_sail(forecast.voyage(facts, coming), facts.crossings)
  require reach.all_have_notice(
    forecast.voyage(facts, coming),
    facts.crossings,
    facts.published,
    facts.now,
  )
  claim if from <= facts.now < to
      and are_in_a_row(after, from, to)
      and after.call_at(from) is some(first)
      and after.call_at(to) is some(second) {
    reach.is_in_time(first, second, facts.crossings)
      and reach.has_notice(first, second, facts.crossings, facts.published, facts.now)
  }

  if from <= facts.now < to
      and are_in_a_row(after, from, to)
      and after.call_at(from) is some(first)
      and after.call_at(to) is some(second) {
    prove before.call_at(from) == first
    prove facts.published.has(first) and coming.has(second)
    if facts.published.find(first) is some(i) {
      prove first.slot.starts == from
      prove every later in facts.published[i + 1..] { later.slot.starts > facts.now } by {
        prove before.call_at(later.slot.starts) == later and from < later.slot.starts
        prove later.slot.starts >= to or after.call_at(later.slot.starts) is none
      }

      prove after.call_at(coming[0].slot.starts) == coming[0]
      prove coming[0] == second
      prove forecast.voyage(facts, coming) == [first] + coming
      prove reach.is_in_time(
        forecast.voyage(facts, coming)[0],
        forecast.voyage(facts, coming)[1],
        facts.crossings,
      )
    }
  }
}
