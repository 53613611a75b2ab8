// How dates and times are written, on the page and in mail. Like the printed timetable, it has a
// 24-hour clock and puts the day first, whatever the reader's device prefers.
import time { Date, TimeOfDay }
import ./oslo
import ./round
import ./visit { Slot }

pub fn minutes(count: Int) -> Text {
  (hours, rest) = (count / 60, count % 60)
  if hours == 0 { "{rest} min" } else if rest == 0 { "{hours} h" } else { "{hours} h {rest} min" }
}

pub fn clock(at: TimeOfDay) -> Text { "{at.hour.zero_pad(2)}:{at.minute.zero_pad(2)}" }

pub fn month(date: Date) -> Text { time.month_names[date.month - 1].first_bytes(3) }

pub fn weekday(date: Date) -> Text { round.weekday_of(date).title.first_bytes(3) }

pub fn day_and_month(date: Date) -> Text { "{date.day} {month(date)}" }

pub fn day(date: Date) -> Text { "{weekday(date)} {day_and_month(date)}" }

pub fn long_day(date: Date) -> Text {
  "{round.weekday_of(date).title} {date.day} {time.month_names[date.month - 1]}"
}

pub fn days_until(date: Date, today: Date) -> Text {
  match time.days_between(today, date) {
    0 => "today"
    1 => "tomorrow"
    days => "in {days} days"
  }
}

pub fn long_date(date: Date) -> Text { "{date.day} {time.month_names[date.month - 1]}" }

pub fn full_date(date: Date) -> Text { "{date.day} {time.month_names[date.month - 1]} {date.year}" }

pub fn hours(slot: Slot) -> Text {
  "{clock(oslo.clock(slot.starts))}–{clock(oslo.clock(slot.ends))}"
}

pub fn when(slot: Slot) -> Text { "{day(slot.date())}, {hours(slot)}" }

const sample = Date { year: 2027, month: 3, day: 9 }

expect minutes(0) == "0 min" and minutes(120) == "2 h" and minutes(95) == "1 h 35 min"
expect day(sample) == "Tue 9 Mar" and full_date(sample) == "9 March 2027"
