// Joins a village's lines that differ only by whole weeks, so that they don't bury the others.
import time { Date, TimeOfDay }
import ./notice { Change }
import ./oslo
import ./round
import ./round { Rhythm }
import ./visit { Slot }
import ./wording

const fewest_joined = 3

// What's shown as one line: a single call's change, or alike ones in the order of their dates.
pub data Line { changes: List<Change> } where not changes.is_empty()

// `changes` has the soonest first, and so does the result.
pub fn lines(changes: [Change]) -> List<Line> {
  // No change is lost or made up, and a line has every change that's alike, or else just one.
  claim every change in changes { result.any(line => line.changes.has(change)) }
  claim every line in result { changes.any(change => is_line_of(line, change, changes)) }

  shapes = changes.map(shape)
  var found = List<Line>()
  for i, change in changes {
    invariant every done in changes[..i] { found.any(line => line.changes.has(done)) }
    invariant every line in found { changes.any(it => is_line_of(line, it, changes)) }
    invariant every j in 0..i {
      shapes.count(it => it == shapes[j]) < fewest_joined or found.any(line => {
        changes.all(other => shape(other) != shapes[j] or line.changes.has(other))
      })
    }

    if shapes.count(it => it == shapes[i]) < fewest_joined {
      found.push(Line { changes: [change] })
    } else if not shapes[..i].has(shapes[i]) {
      alike = changes.filter(other => shape(other) == shapes[i])
      found.push(Line { changes: alike.sorted_by(it => it.date()) })
    }
  }

  found
}

spec fn is_line_of(line: Line, change: Change, changes: [Change]) -> Bool {
  alike = changes.filter(other => shape(other) == shape(change))
  if alike.size < 3 { line.changes == [change] } else { is_permutation(line.changes, alike) }
}

// All that a line says but its week. A day is counted from that week's Monday.
data Shape { was: List<Times>, now: Times?, reason: Text }
data Times { starts: (Int, TimeOfDay), ends: (Int, TimeOfDay) }

fn shape(change: Change) -> Shape {
  monday = change.date().monday()
  Shape {
    was: change.was.map(slot => times(slot, monday)),
    now: change.now.map(slot => times(slot, monday)),
    reason: change.reason,
  }
}

fn times(slot: Slot, monday: Date) -> Times {
  Times {
    starts: (time.days_between(monday, oslo.date(slot.starts)), oslo.clock(slot.starts)),
    ends: (time.days_between(monday, oslo.date(slot.ends)), oslo.clock(slot.ends)),
  }
}

// How a joined line gives its dates.
pub type Dates = listed(List<Date>) | repeating(Run)

pub data Run { first: Date, last: Date, weeks: Int, skipped: List<Date> } where weeks >= 1

// Whether someone who counts off the dates on a calendar comes to this one.
spec fn Dates.names(self, date: Date) -> Bool {
  match self {
    :listed(dates) => dates.has(date)
    :repeating(run) => run.names(date)
  }
}

spec fn Run.names(self, date: Date) -> Bool {
  @first <= date <= @last
    and time.days_between(@first, date) % (7 * @weeks) == 0
    and not @skipped.has(date)
}

pub fn Line.dates(self) -> Dates {
  // No date more, and none fewer.
  claim every date: Date {
    result.names(date) == @changes.any(change => change.date() == date)
  }

  shortest(@changes.map(change => change.date()))
}

// Whichever way names fewer dates. On a tie it lists them.
fn shortest(dates: [Date]) -> Dates {
  claim every date: Date { result.names(date) == dates.has(date) }

  run = run_of(dates) else return :listed(dates)
  if 2 + run.skipped.size < dates.size { :repeating(run) } else { :listed(dates) }
}

// The longest step that lands on every date is the one that skips the fewest.
fn run_of(dates: [Date]) -> Run? {
  claim if result is some(run) {
    every date: Date { run.names(date) == dates.has(date) }
  }

  (first, last) = (try dates.min(), try dates.max())
  for weeks in reverse 1..=time.days_between(first, last) / 7 {
    if dates.all(date => is_on_step(first, weeks, date)) {
      skipped =
        first.through(last).filter(date => is_on_step(first, weeks, date) and not dates.has(date))
      return Run { first, last, weeks, skipped }
    }
  }

  none
}

fn is_on_step(first: Date, weeks: Int, date: Date) -> Bool {
  time.days_between(first, date) % (7 * weeks) == 0
}

// ## Its words, on a page and in mail

// As in "every week from 8 April to 26 August, except 15 April".
pub fn Dates.text(self) -> Text {
  match self {
    :listed(dates) => "on {in_a_sentence(dates)}"
    :repeating(run) => {
      except = if run.skipped.is_empty() { "" } else { ", except {in_a_sentence(run.skipped)}" }
      "{how_often(run.weeks)} from {wording.long_date(run.first)} to {wording.long_date(run.last)}{except}"
    }
  }
}

fn how_often(weeks: Int) -> Text {
  rhythm = Rhythm.all.first_where(it => it.weeks == weeks) else return "every {weeks} weeks"
  rhythm.title.lower_ascii()
}

// As in "9 March, 15 and 22 April".
fn in_a_sentence(dates: [Date]) -> Text {
  var text = ""
  for i, date in dates {
    if i > 0 {
      text.add(if i == dates.size - 1 { " and " } else { ", " })
    }

    shares_month = dates.get(i + 1)?.year_month() == date.year_month()
    text.add(if shares_month { "{date.day}" } else { wording.long_date(date) })
  }

  text
}

// One of a call's times, as it is for each call that's joined with it: "Tuesdays 10:00–11:00".
pub fn weekly_time(change: Change, slot: Slot) -> Text {
  weeks = time.days_between(change.date().monday(), slot.date().monday()) / 7
  gap = weeks.abs().with_noun("week", "weeks")
  apart = if weeks == 0 { "" } else if weeks < 0 { ", {gap} earlier" } else { ", {gap} later" }
  "{round.weekday_of(slot.date()).title}s {wording.hours(slot)}{apart}"
}
