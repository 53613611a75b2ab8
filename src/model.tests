// A slow, plain timetable, written from NOTES.md. It shares the app's types but none of its code,
// and has its own calendar, so that a slip in either one shows.
import time { Date }
import ../share/exception { Exception }
import ../share/round { Round, Trip }
import ../share/visit { Call, Slot, Visit }

// ## Norwegian time
// A day is counted from Monday 1 March 2027. The clocks change at 01:00 UTC on these days, which
// are 28 March, 31 October and then 26 March 2028.
pub const spring = 27
pub const autumn = 244
const next_spring = 391

const first_date = Date { year: 2027, month: 3, day: 1 }
const day_minutes = 24 * 60

pub fn date_of(day: Int) -> Date { first_date.plus_days(day) else panic("too far off") }

fn day_of(date: Date) -> Int { time.days_between(first_date, date) }

// `hour` is when the clocks change, by the kind of time that `minute` is in.
fn offset(minute: Int, hour: Int) -> Int {
  changes = [spring, autumn, next_spring].count(day => minute >= day * day_minutes + hour * 60)
  if changes % 2 == 1 { 120 } else { 60 }
}

pub fn day_at(moment: Moment) -> Int {
  minute = (moment - first_date.start_of_day()).ms() / 60_000
  (minute + offset(minute, 1)) / day_minutes
}

pub fn slot_at(date: Date, arrives: time.TimeOfDay, stay: Int) -> Slot {
  shown = day_of(date) * day_minutes + Int(arrives.hour) * 60 + Int(arrives.minute)
  starts = first_date.start_of_day() + 1m * (shown - offset(shown, 3))
  Slot { starts, ends: starts + 1m * stay }
}

// ## The timetable

// A week is counted as a day is, and `changes` has none for one from which it doesn't sail.
pub data Series { round: Round, changes: Map<Int, Trip?> = Map(), recounted_in: Int? = none }

pub fn week_of(date: Date) -> Int { day_of(date).floor_div(7) }

// The trip that it has in that week, or else the last that it had.
pub fn Series.last_trip(self, week: Int) -> Trip {
  var trip = Trip { weekday: @round.weekday, rhythm: @round.rhythm, stops: @round.stops }
  for from in @changes.keys().sorted() {
    if from <= week and @changes[from] is some(new) { trip = new }
  }

  trip
}

// An edit with no week chosen.
pub fn Series.edit_in(edit self, week: Int, to: Round) {
  trip = Trip { weekday: to.weekday, rhythm: to.rhythm, stops: to.stops }
  if trip != @last_trip(week) {
    was_sailing = @changes.keys().filter(from => from < week).max() is not some(last)
      or @changes[last] is not none
    @changes[week] = some(trip)
    if was_sailing and trip == @last_trip(week - 1) { _ = @changes.swap_remove(week) }
  }

  if to.starts_on != @round.starts_on {
    @recounted_in = first_week(to.starts_on, @last_trip(week_of(to.starts_on)))
  }

  (@round.starts_on, @round.ends_on) = (to.starts_on, to.ends_on)
}

fn first_week(starts_on: Date, trip: Trip) -> Int {
  var day = day_of(starts_on)
  while day.floor_mod(7) != Int(trip.weekday) { day += 1 }
  day.floor_div(7)
}

// The trip that's due in each week to `last`, whatever its first and last dates.
fn Series.trips(self, last: Int) -> Map<Int, Trip> {
  var trips = Map<Int, Trip>(), trip: Trip? = @last_trip(-100)
  var counts_from = @recounted_in else first_week(@round.starts_on, @last_trip(-100))
  for week in -10..=last {
    if @changes.get(week) is some(change) {
      is_new_count = change is some(new) and (trip is none or trip?.rhythm != new.rhythm)
      if is_new_count and week > (@recounted_in else -100) { counts_from = week }
      trip = change
    }

    if trip is some(due) and (week - counts_from) % (Int(due.rhythm) + 1) == 0 { trips[week] = due }
  }

  trips
}

fn Series.is_running(self, date: Date) -> Bool {
  @round.starts_on <= date <= (@round.ends_on else date)
}

pub data Model {
  rounds: Map<Text, Series> = Map(),
  minutes: Map<(Text, Text), Int> = Map(),     // in both directions
  exceptions: List<Exception> = [],            // those that stand
  published_exceptions: List<Exception> = [],  // those that stood at the last publishing
  published: List<Call> = [],                  // past ones too, in order, and with no notes
  usual_dates: Map<Visit, Date> = Map(),       // when each visit was first given its exception
  through: Int = -1,                           // the last day that's published
  was_overdue: List<Visit> = [],               // a moment ago, which no edit of a round settles
}

pub fn last_day(now: Moment) -> Int { day_at(now) / 7 * 7 + 26 * 7 - 1 }

// Here a round's visit is known by its Monday, and each call has its usual date.
pub fn by_week(visit: Visit) -> Visit {
  if visit.is_extra { return visit }
  Visit { ..visit, known_as: date_of(7 * week_of(visit.known_as)) }
}

pub fn exception_by_week(exception: Exception) -> Exception {
  match exception {
    :cancel(visit) => :cancel(by_week(visit))
    :move(visit, to) => :move(by_week(visit), to)
    else => exception
  }
}

pub fn visit_in(exception: Exception) -> Visit? {
  match exception {
    :cancel(visit) | :move(visit, _) | :extra(visit, _) => visit
    :closure(_, _) => none
  }
}

// The coming calls, if the draft were published now. It's none if that has to be refused.
pub fn Model.coming(self, now: Moment) -> List<Call>? {
  if not @overdue(now).is_empty() { return none }
  usual = @usual(now)
  made = @published.filter(call => call.slot.starts <= now)
  var calls = usual.filter(call => {
    call.slot.starts > now
      and not made.any(it => it.visit == call.visit)
      and not @exceptions.any(it => visit_in(it) == call.visit)
      and not @is_closed(call.slot)
  })

  for exception in @exceptions {
    visit = visit_in(exception) else continue
    if made.any(it => it.visit == visit) { continue }
    is_still_to_be_made = (usual + @published).any(it => it.visit == visit and it.slot.starts > now)
    usual_date = @usual_dates.get(visit) else visit.known_as
    has_lost_its_round = not visit.is_extra and not @has_visit(visit, usual_date)
    is_its_day_to_come = max(day_of(usual_date), @changed_day(visit) else -100) >= day_at(now)

    match exception {
      :move(_, slot) | :extra(_, slot) if slot.starts <= now => if is_still_to_be_made {
        return none
      }
      :move(_, slot) | :extra(_, slot) => {
        if has_lost_its_round or @is_closed(slot) { return none }
        calls.push(Call { visit, slot, shifted_to: usual_date })
      }
      else => if has_lost_its_round and is_its_day_to_come { return none }
    }
  }

  calls.sort_by(call => call.slot.starts)
  voyage = made[max(made.size - 1, 0)..] + calls
  for i in 1..voyage.size {
    (from, to) = (copy voyage[i - 1].visit.village_id, copy voyage[i].visit.village_id)
    minutes = if from == to { 0 } else { try @minutes.get((from, to)) }
    if voyage[i - 1].slot.ends + 1m * minutes > voyage[i].slot.starts { return none }
    may_be_on_its_way = @published.any(it => {
      it.visit.village_id == to and now < it.slot.starts <= voyage[i].slot.starts
    })

    is_next_call = i == 1 and not made.is_empty()
    if is_next_call and not may_be_on_its_way and now + 1m * minutes > voyage[i].slot.starts {
      return none
    }
  }

  calls
}

// If it has missed its time, the published move or extra visit takes its place.
pub fn Model.withdraw(edit self, position: Int, now: Moment) {
  :move(visit, slot) | :extra(visit, slot) = @exceptions.remove(position) else return
  known = @published.first_where(it => it.visit == visit and it.slot.starts > now) else return
  usual_date = known.shifted_to else panic("it has one")
  if slot.starts > now or not (visit.is_extra or @has_visit(visit, usual_date)) { return }
  earlier = @published_exceptions.first_where(it => visit_in(it) == visit) else return
  @exceptions.push(earlier)
  @usual_dates[visit] = usual_date
}

// The published visits that their rounds have, but with no time that's still to come.
pub fn Model.overdue(self, now: Moment) -> List<Visit> {
  usual = @usual(now)
  awaited = @published.filter(call => {
    call.slot.starts > now
      and not @exceptions.any(it => visit_in(it) == call.visit)
      and not usual.any(it => it.visit == call.visit and it.slot.starts > now)
      and (@has_visit(call.visit, call.shifted_to else panic("it has one"))
        or @was_overdue.has(call.visit))
  })

  awaited.map(call => copy call.visit)
}

// Whether its round calls there that week, or would but for a weekday that's outside its dates.
fn Model.has_visit(self, visit: Visit, usual_date: Date) -> Bool {
  series = @rounds.get(visit.series_id) else return false
  week = week_of(visit.known_as)
  trip = series.trips(week).get(week) else return false
  trip.stops.any(stop => stop.village_id == visit.village_id)
    and [usual_date, date_of(7 * week + Int(trip.weekday))].any(date => series.is_running(date))
}

// The last day that a change gave it.
fn Model.changed_day(self, visit: Visit) -> Int? {
  (series, week) = (try @rounds.get(visit.series_id), week_of(visit.known_as))
  for from in reverse series.changes.keys().sorted() {
    trip = series.changes[from] else continue
    if from <= week and trip.stops.any(stop => stop.village_id == visit.village_id) {
      return 7 * week + Int(trip.weekday)
    }
  }

  none
}

// What the rounds alone would do, from the start of today.
fn Model.usual(self, now: Moment) -> List<Call> {
  var calls = List<Call>()
  for series_id, series in @rounds {
    for week, trip in series.trips(last_day(now) / 7) {
      date = date_of(7 * week + Int(trip.weekday))
      if day_of(date) < day_at(now) or not series.is_running(date) { continue }
      for stop in trip.stops {
        calls.push(Call {
          visit: Visit { village_id: stop.village_id, series_id, known_as: date_of(7 * week) },
          shifted_to: date,
          slot: slot_at(date, stop.arrives, stop.stay),
        })
      }
    }
  }

  calls
}

pub fn Model.is_usual(self, visit: Visit, slot: Slot, now: Moment) -> Bool {
  @usual(now).any(call => call.visit == visit and call.slot == slot)
}

pub fn Model.is_closed(self, slot: Slot) -> Bool {
  any day in day_at(slot.starts)..=day_at(slot.ends - 1m) {
    @exceptions.any(it => it is :closure(first, last) and day_of(first) <= day <= day_of(last))
  }
}

expect "{date_of(spring)} {date_of(autumn)} {date_of(next_spring)}"
  == "2027-03-28 2027-10-31 2028-03-26"
