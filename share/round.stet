// A round is a day's trip that repeats. Together, the rounds are the weekly pattern.
import time { Date, TimeOfDay }

pub table Weekday | title: Str {
  monday          | "Monday"
  tuesday         | "Tuesday"
  wednesday       | "Wednesday"
  thursday        | "Thursday"
  friday          | "Friday"
  saturday        | "Saturday"
  sunday          | "Sunday"
}

pub fn weekday_of(date: Date) -> Weekday { Weekday.all[date.weekday() - 1] }

pub table Rhythm | weeks: Int | title: Str {
  weekly         | 1          | "Every week"
  fortnightly    | 2          | "Every other week"
  three_weeks    | 3          | "Every third week"
  four_weeks     | 4          | "Every fourth week"
}

pub type RoundName = Text
  where not it.is_blank() and it.char_count() <= 60, "Enter a name of up to 60 characters."

// A difference of seconds would bring a notice that shows the same time twice.
pub type ClockTime = TimeOfDay where it.second == 0 and it.ms == 0, "Enter hours and minutes."

pub type StayMinutes = Int where 1 <= it <= 1_440, "Enter from 1 to 1,440 minutes."

pub data Stop { key id: Int, village_id: Text, arrives: ClockTime, stay: StayMinutes = 45 }

// A visit is known by its round, its village and its date, so a village can't come twice.
pub type Stops = List<Stop>
  where has_different_villages(it),
    "A round calls at each village once. For the way back, add a second round."

fn has_different_villages(stops: [Stop]) -> Bool {
  Set.of(stops.map(stop => copy stop.village_id)).size == stops.size
}

pub data Round {
  name: RoundName,
  weekday: Weekday = :monday,
  rhythm: Rhythm = :weekly,
  starts_on: Date,
  ends_on: Date? = none,
  stops: Stops,
}

pub data ListedRound { key id: Text, round: Round }

// It first sails on the first of its weekdays from `starts_on`, and the rhythm counts from there.
pub fn Round.sails_on(self, date: Date) -> Bool {
  spec wait = (Int(@weekday) + 1 - @starts_on.weekday()).floor_mod(7)
  spec days_since_first = time.days_between(@starts_on, date) - wait
  claim result
    == (days_since_first >= 0
      and days_since_first % (7 * @rhythm.weeks) == 0
      and (@ends_on is not some(last) or date <= last))

  days_in = time.days_between(@starts_on, date)
  has_ended = @ends_on is some(last) and date > last
  days_in >= 0
    and not has_ended
    and weekday_of(date) == @weekday
    and days_in / 7 % @rhythm.weeks == 0
}

// Its next few dates, counting `today`.
pub fn Round.next_dates(self, today: Date, count: Size) -> List<Date> {
  first = if @starts_on > today { @starts_on } else { today }
  last = first.plus_days(7 * @rhythm.weeks * count - 1) else first
  first.through(last).filter(date => @sails_on(date))
}
