// The boat keeps Norwegian time, wherever the server and the reader are.
import time { Date, TimeOfDay }
import tzdata
import zone { LocalTime, Zone }

const oslo: Zone = tzdata.load("Europe/Oslo") else panic("the zone is built in")

pub fn date(moment: Moment) -> Date { oslo.to_local(moment).date }

pub fn clock(moment: Moment) -> TimeOfDay { oslo.to_local(moment).time }

// A time that the clocks show twice means the first, and one that they skip means an hour later.
pub fn moment(date: Date, time: TimeOfDay) -> Moment {
  match oslo.to_moment(LocalTime { date, time }) {
    :unique(only) => only
    :ambiguous(first, _) => first
    :skipped(_, later) => later
  }
}

pub fn days_after(date: Date, days: Int) -> Date {
  date.plus_days(days) else panic("the boat doesn't sail in the year 10000")
}

// The midnight that follows it.
pub fn end_of(date: Date) -> Moment { oslo.start_of_day(days_after(date, 1)) }
