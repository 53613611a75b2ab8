// A round is a day's trip that repeats. Together, the rounds are the weekly pattern.
import time { Date, TimeOfDay }
import ./exception { Reason }

pub table Weekday | title: Str {
  monday          | "Monday"
  tuesday         | "Tuesday"
  wednesday       | "Wednesday"
  thursday        | "Thursday"
  friday          | "Friday"
  saturday        | "Saturday"
  sunday          | "Sunday"
}

pub fn weekday_of(date: Date) -> Weekday { Weekday.all[date.weekday() - 1] }

pub table Rhythm | weeks: Int | title: Str {
  weekly         | 1          | "Every week"
  fortnightly    | 2          | "Every other week"
  three_weeks    | 3          | "Every third week"
  four_weeks     | 4          | "Every fourth week"
}

pub type RoundName = Text
  where not it.is_blank() and it.char_count() <= 60, "Enter a name of up to 60 characters."

// A difference of seconds would bring a notice that shows the same time twice.
pub type ClockTime = TimeOfDay where it.second == 0 and it.ms == 0, "Enter hours and minutes."

pub type StayMinutes = Int where 1 <= it <= 1_440, "Enter from 1 to 1,440 minutes."

pub data Stop { key id: Int, village_id: Text, arrives: ClockTime, stay: StayMinutes = 45 }

// A visit is known by its round, its village and its week, so a village can't come twice.
pub type Stops = List<Stop>
  where has_different_villages(it),
    "A round calls at each village once. For the way back, add a second round."

fn has_different_villages(stops: [Stop]) -> Bool {
  Set.of(stops.map(stop => copy stop.village_id)).size == stops.size
}

pub data Round {
  name: RoundName,
  weekday: Weekday = :monday,
  rhythm: Rhythm = :weekly,
  starts_on: Date,
  ends_on: Date? = none,
  stops: Stops,
}

// The part of a round that can change from week to week.
pub data Trip { weekday: Weekday = :monday, rhythm: Rhythm = :weekly, stops: Stops }

pub fn Round.trip(self) -> Trip { Trip { weekday: @weekday, rhythm: @rhythm, stops: @stops } }

pub fn Trip.calls_at(self, village_id: Str) -> Bool {
  @stops.any(stop => stop.village_id == village_id)
}

// `week` is a Monday, and `trip` is none if the round doesn't sail from then on.
pub data RoundChange { week: Date, trip: Trip?, reason: Reason = "" }

pub fn RoundChange.is_open(self, today: Date) -> Bool { @week >= today.monday() }

// `round` has the trip that it was added with, which holds until the first of its `changes`.
// `recounted_from` is its first day, if its first date has been edited.
pub data ListedRound {
  key id: Text,
  round: Round,
  changes: List<RoundChange> = [],  // in the order of their weeks
  recounted_from: Date? = none,
}

// The first of those weekdays from that date on.
pub fn first_day(from: Date, weekday: Weekday) -> Date? {
  claim if result is some(day) { day.weekday() == Int(weekday) + 1 }

  from.plus_days((Int(weekday) + 1 - from.weekday()).floor_mod(7))
}

pub fn Round.is_running_on(self, date: Date) -> Bool {
  date >= @starts_on and (@ends_on is not some(last) or date <= last)
}

// The changes from that date's week and earlier. The last is the one that holds.
pub fn ListedRound.changes_by(self, date: Date) -> List<RoundChange> {
  monday = date.monday()
  @changes.filter(change => change.week <= monday)
}

// The trip that it has in that date's week, or else the last that it had.
pub fn ListedRound.latest_trip(self, date: Date) -> Trip {
  @changes_by(date).last_where(change => change.trip is not none)?.trip else @round.trip()
}

pub fn ListedRound.is_paused(self, date: Date) -> Bool {
  @changes_by(date).last() is some(change) and change.trip is none
}

// The trip that's due in that date's week, whatever the round's first and last dates.
pub fn ListedRound.trip_in_week(self, date: Date) -> Trip? {
  changes = @changes_by(date)
  trip = if changes.last() is some(change) { try change.trip } else { @round.trip() }
  first = last_restart(@round.rhythm, @recounted_from, changes)
    else try first_day(@round.starts_on, @round.weekday)
  weeks_since = (time.days_between(first, date) + first.weekday() - date.weekday()) / 7
  if weeks_since % trip.rhythm.weeks == 0 { trip } else { none }
}

// A round keeps to its weeks, unless it gets a new rhythm or starts sailing again.
fn last_restart(first: Rhythm, recounted_from: Date?, changes: [RoundChange]) -> Date? {
  claim if changes.is_empty() { result == recounted_from }

  var rhythm: Rhythm? = first, restart = recounted_from
  for change in changes {
    if change.trip?.rhythm != rhythm { restart = max(restart else change.week, change.week) }
    rhythm = change.trip?.rhythm
  }

  restart
}

// Its stops on that date, which are none if it doesn't sail.
pub fn ListedRound.stops_on(self, date: Date) -> List<Stop> {
  // With no change, it first sails on the first of its weekdays from `starts_on`, and the rhythm
  // counts from there.
  spec wait = (Int(@round.weekday) + 1 - @round.starts_on.weekday()).floor_mod(7)
  spec days_since_first = time.days_between(@round.starts_on, date) - wait
  spec is_due = days_since_first >= 0
    and days_since_first % (7 * @round.rhythm.weeks) == 0
    and (@round.ends_on is not some(last) or date <= last)
  claim if @changes_by(date).is_empty() and @recounted_from is none {
    if is_due { result == @round.stops } else { result.is_empty() }
  }

  // A change says where and on which day it calls, if at all.
  claim if @changes_by(date).last() is some(change) and not result.is_empty() {
    change.trip is some(new) and new.stops == result and new.weekday == weekday_of(date)
  }

  claim every stop in result { @ever_calls_at(stop.village_id) }

  trip = @trip_in_week(date) else return []
  prove if @changes_by(date).is_empty() and @recounted_from is none {
    is_due == (weekday_of(date) == trip.weekday and @round.is_running_on(date))
  } by {
    cases @round.rhythm
  }

  if weekday_of(date) == trip.weekday and @round.is_running_on(date) { trip.stops } else { [] }
}

// The day that it has for a village in that date's week, whatever its first and last dates.
pub fn ListedRound.day_for(self, village_id: Str, date: Date) -> Date? {
  trip = try @trip_in_week(date)
  if trip.calls_at(village_id) { first_day(date.monday(), trip.weekday) } else { none }
}

// Whether it still has the visit that was usually on that date, on whichever weekday. A new weekday
// doesn't lose the visit by falling outside the round's dates.
pub fn ListedRound.has_visit(self, village_id: Str, usual_date: Date) -> Bool {
  @day_for(village_id, usual_date) is some(day)
    and (@round.is_running_on(day) or @round.is_running_on(usual_date))
}

// So no weekday gives a village two of its visits in one week.
pub proof fn sails_once_a_week(listed: ListedRound, one: Date, other: Date) {
  require one.monday() == other.monday() and one != other
  claim listed.stops_on(one).is_empty() or listed.stops_on(other).is_empty()
}

// Its next few dates, counting `today`.
pub fn ListedRound.next_dates(self, today: Date, count: Size) -> List<Date> {
  first = max(@round.starts_on, today)

  // A break may last for years, so this looks just after each change.
  starts = [first] + @changes.map(change => change.week).filter(week => week > first)
  near = starts.flat_map(from => from.through(from.plus_days(28 * count - 1) else from))
  dates = Set.of(near.filter(date => not @stops_on(date).is_empty())).keys().sorted()
  dates[..min(dates.size, count)]
}

// ## Its villages

pub fn ListedRound.ever_calls_at(self, village_id: Str) -> Bool {
  @round.trip().calls_at(village_id)
    or @changes.any(change => change.trip is some(trip) and trip.calls_at(village_id))
}

pub fn ListedRound.only_calls_where(self, is_known: fn(Text) -> Bool) -> Bool {
  @round.stops.all(stop => is_known(stop.village_id)) and @changes.all(change => {
    change.trip is not some(trip) or trip.stops.all(stop => is_known(stop.village_id))
  })
}

// Whether it has a stop there in this week's trip, or in a later one.
pub fn ListedRound.needs(self, village_id: Str, today: Date) -> Bool {
  (not @is_paused(today) and @latest_trip(today).calls_at(village_id))
    or @changes.any(it => it.is_open(today) and it.trip?.calls_at(village_id) == true)
}

// So that withdrawing a change can't bring back a village that has been removed.
pub fn ListedRound.without_village(self, village_id: Str) -> ListedRound {
  claim result.id == @id and not result.ever_calls_at(village_id)
  claim every id: Text { not result.ever_calls_at(id) or @ever_calls_at(id) }

  ListedRound {
    ..self,
    round: Round { ..@round, stops: other_stops(@round.stops, village_id) },
    changes: @changes.map(change => RoundChange {
      ..change,
      trip: change.trip.map(trip => Trip { ..trip, stops: other_stops(trip.stops, village_id) }),
    }),
  }
}

fn other_stops(stops: Stops, village_id: Str) -> Stops {
  Stops.of(stops.filter(stop => stop.village_id != village_id)) else panic("none is added")
}

// ## Editing

// The round as the librarian edits it with no week chosen.
pub fn ListedRound.as_of(self, today: Date) -> Round {
  trip = @latest_trip(today)
  Round { ..@round, weekday: trip.weekday, rhythm: trip.rhythm, stops: trip.stops }
}

pub fn ListedRound.change_for(self, week: Date) -> RoundChange? {
  @changes.first_where(change => change.week == week)
}

pub fn ListedRound.without_change(self, week: Date) -> ListedRound {
  claim result.is_same_before(self, week)
  claim every id: Text { not result.ever_calls_at(id) or @ever_calls_at(id) }

  rest = @changes.filter(change => change.week != week)
  prove every monday: Date {
    if monday < week {
      identical(rest.filter(it => it.week <= monday), @changes.filter(it => it.week <= monday))
    }
  } by {
    if monday < week {
      narrower_filter(@changes, it => it.week != week, it => it.week <= monday)
    }
  }

  ListedRound { ..self, changes: rest }
}

// It takes the place of any other change for its week.
pub fn ListedRound.with_change(self, change: RoundChange) -> ListedRound {
  claim result.is_same_before(self, change.week)
  claim every id: Text {
    not result.ever_calls_at(id) or @ever_calls_at(id) or change.trip?.calls_at(id) == true
  }

  earlier = @changes.filter(other => other.week < change.week)
  later = @changes.filter(other => other.week > change.week)
  prove every monday: Date {
    if monday < change.week {
      identical(
        (earlier + [change] + later).filter(it => it.week <= monday),
        @changes.filter(it => it.week <= monday),
      )
    }
  } by {
    if monday < change.week {
      filter_none(later, it => it.week <= monday)
      narrower_filter(@changes, it => it.week < change.week, it => it.week <= monday)
    }
  }

  ListedRound { ..self, changes: earlier + [change] + later }
}

proof fn narrower_filter(
  changes: [RoundChange],
  wide: fn(RoundChange) -> Bool,
  narrow: fn(RoundChange) -> Bool,
) {
  require every change in changes { wide(change) or not narrow(change) }
  claim identical(changes.filter(wide).filter(narrow), changes.filter(narrow))

  if changes.size > 0 { narrower_filter(changes[..changes.size - 1], wide, narrow) }
}

// Whether they make the same calls in each earlier week.
spec fn ListedRound.is_same_before(self, other: ListedRound, week: Date) -> Bool {
  every date: Date {
    if date.monday() < week { @stops_on(date) == other.stops_on(date) }
  }
}

// The name and the dates are edited at once, and the rest from this week.
pub fn ListedRound.edited(self, to: Round, today: Date) -> ListedRound {
  claim every id: Text {
    not result.ever_calls_at(id) or @ever_calls_at(id) or to.trip().calls_at(id)
  }

  var listed = if to.trip() == @latest_trip(today) {
    copy self
  } else {
    @with_trip(to.trip(), today)
  }

  listed.round = Round { ..@round, name: to.name, starts_on: to.starts_on, ends_on: to.ends_on }
  if to.starts_on != @round.starts_on {
    listed.recounted_from = first_day(to.starts_on, listed.latest_trip(to.starts_on).weekday)
  }

  listed
}

fn ListedRound.with_trip(self, trip: Trip, today: Date) -> ListedRound {
  week = today.monday()
  undone = @without_change(week)
  if undone.latest_trip(today) == trip and not undone.is_paused(today) { return undone }

  // The reason for a break isn't one for sailing.
  reason = if @is_paused(today) { "" } else { @change_for(week)?.reason else "" }
  @with_change(RoundChange { week, trip, reason })
}
