// The small fjord, and the helpers that more than one file of tests needs. A scene starts on Monday
// 1 March 2027, at 10:00 in Norway.
import calls { CallError, Edit, Seen }
import test_tabs { BrowserTab, css, open_tab }
import time { Date, TimeOfDay }
import server/scenarios {
  anonymous, Checkpoint, checkpoint, last_as_reply, move_clock, stored_rows, TestClient,
}
import ../share/exception
import ../share/exception { Fate, MovedDay, Reason, Standing, Verdict }
import ../share/notice { Change }
import ../share/oslo
import ../share/round { ClockTime, ListedRound, Round, RoundChange, Stop, Stops, Weekday }
import ../share/sailing { Crossing, SailingMinutes }
import ../share/village
import ../share/village { Village }
import ../share/visit { Call }
import ../share/wording
import ./days
import ./days { DayCalls, NewDay }
import ./exceptions
import ./exceptions { NewTime }
import ./forecast
import ./forecast { Facts }
import ./people { invited }
import ./plan
import ./problems
import ./problems { Problems }
import ./publishing
import ./publishing { Proposal }
import ./review
import ./review { Review }
import ./rounds
import ./sailing_times
import ./timetable
import ./villages

pub data Fjord { liv: TestClient, sverre: TestClient, vik: Text, nes: Text, dal: Text }

// Liv is the librarian and Sverre the skipper. Vik to Nes takes 30 minutes, and Nes to Dal 45.
// Nobody has timed Vik to Dal.
pub fn fjord() -> Fjord {
  (liv, _) = invited("liv", :librarian)
  fjord = Fjord {
    sverre: invited("sverre", :skipper).0,
    vik: liv.send(Server.villages.add(Village { name: "Vik", quay: "Ferry quay" })),
    nes: liv.send(Server.villages.add(Village { name: "Nes" })),
    dal: liv.send(Server.villages.add(Village { name: "Dal" })),
    liv,
  }

  fjord.time(fjord.vik, fjord.nes, none, 30)
  fjord.time(fjord.nes, fjord.dal, none, 45)
  fjord
}

// The same, with the Tuesday round published.
pub fn published_fjord() -> Fjord {
  f = fjord()
  _ = f.add_tuesdays()
  f.publish()
  f
}

// Dal is 45 minutes from both villages, and a second round calls there on Thursdays.
pub fn fjord_with_thursdays() -> Fjord {
  f = published_fjord()
  f.time(f.vik, f.dal, none, 45)
  _ = f.add_round(weekly(:thursday, [(f.dal, "13:30")]))
  f.publish()
  f
}

// ## Sailing times and rounds

pub fn Fjord.time(self, from: Str, to: Str, was: SailingMinutes?, minutes: SailingMinutes?) {
  _ = @liv.send(Server.sailing_times.set(from, to, Edit.of(was, minutes)))
}

// A weekly round that stays for an hour in each village, and arrives at the time that's given.
pub fn weekly(weekday: Weekday, arrivals: [(Text, Text)]) -> Round {
  stops = List.filled_by(arrivals.size, id => {
    Stop { id, village_id: arrivals[id].0, arrives: clock(arrivals[id].1), stay: 60 }
  })

  Round {
    name: if weekday is :tuesday { "Inner fjord" } else { "Outer fjord" },
    weekday,
    starts_on: march(1),
    stops: Stops.of(stops) else panic("a village comes twice"),
  }
}

pub fn Fjord.add_round(self, round: Round) -> Text { @liv.send(Server.rounds.add(round)) }

// Adds a round that's in Vik from 10:00 to 11:00, and in Nes from 12:00 to 13:00.
pub fn Fjord.add_tuesdays(self) -> Text {
  @add_round(weekly(:tuesday, [(@vik, "10:00"), (@nes, "12:00")]))
}

pub fn Fjord.edit_round(self, id: Str, round: Round) {
  _ = @liv.send(Server.rounds.update(id, Edit.of(@liv.send(Server.rounds.one(id)), round)))
}

pub fn Fjord.remove_round(self, id: Str) { @liv.send(Server.rounds.remove(Seen.of(@listed(id)))) }

pub fn Fjord.round_id(self) -> Text { copy @liv.send(Server.rounds.pattern()).rounds[0].id }

// The Tuesday round's stops, on that weekday from the week of that day.
pub fn Fjord.from(self, day: Int, weekday: Weekday, reason: Reason = "") -> RoundChange {
  trip = weekly(weekday, [(@vik, "10:00"), (@nes, "12:00")]).trip()
  RoundChange { week: march(day), trip, reason }
}

pub fn pause_from(day: Int, reason: Reason = "") -> RoundChange {
  RoundChange { week: march(day), trip: none, reason }
}

// These three are for the first round.
pub fn Fjord.add_change(self, change: RoundChange) {
  @liv.send(Server.rounds.add_change(@round_id(), change))
}

pub fn Fjord.update_change(self, day: Int, change: RoundChange) {
  _ = @liv.send(
    Server.rounds.update_change(@round_id(), march(day), Edit.of(@change_for(day), change))
  )
}

pub fn Fjord.withdraw_change(self, day: Int) {
  @liv.send(Server.rounds.withdraw_change(@round_id(), Seen.of(@change_for(day))))
}

fn Fjord.change_for(self, day: Int) -> RoundChange {
  @listed(@round_id()).change_for(march(day)) else panic("no such change")
}

pub fn Fjord.listed(self, id: Str) -> ListedRound {
  @liv.send(Server.rounds.pattern()).rounds.first_where(it => it.id == id)
    else panic("no such round")
}

// ## The plan and its exceptions

// A village's call on a day in March, as the librarian's plan shows it.
pub fn Fjord.standing(self, village_id: Str, day: Int) -> Standing {
  shown = copy @liv.send(Server.plan.week(march(day))).days[march(day).weekday() - 1]
  standings = shown.calls.map(it => copy it.standing) + shown.gone.map(it => copy it.standing)
  standings.first_where(it => it.call.visit.village_id == village_id) else panic("no such call")
}

pub fn Fjord.move(self, village_id: Str, day: Int, to: NewTime) {
  @liv.send(Server.exceptions.move(Seen.of(@standing(village_id, day)), to))
}

pub fn Fjord.cancel(self, village_id: Str, day: Int, reason: Reason = "") {
  @liv.send(Server.exceptions.cancel(Seen.of(@standing(village_id, day)), reason))
}

pub fn Fjord.add_visit(self, village_id: Str, time: NewTime) {
  @liv.send(Server.exceptions.add_visit(village_id, time))
}

pub fn Fjord.close(self, day: Int) { @close_from(day, day, "Repairs") }

pub fn Fjord.close_from(self, first: Int, last: Int, reason: Reason) {
  @liv.send(Server.exceptions.close(march(first), march(last), reason))
}

pub fn Fjord.day(self, day: Int) -> DayCalls {
  shown = copy @liv.send(Server.plan.week(march(day))).days[march(day).weekday() - 1]
  DayCalls { date: shown.date, standings: shown.calls.map(it => copy it.standing) }
}

pub fn Fjord.move_day(self, day: Int, to_day: Int, arrives: Str, reason: Reason = "") {
  to = NewDay { date: march(to_day), arrives: clock(arrives), reason }
  @liv.send(Server.days.move(Seen.of(@day(day)), to))
}

// What "Put the day back" is about, when it's offered by that call.
pub fn Fjord.moved_day(self, village_id: Str, day: Int) -> MovedDay {
  (id, verdicts) = (copy @standing(village_id, day).exception_id, @verdicts())
  day_move = verdicts.first_where(it => it.entry.id == id)?.entry.day_move
  exception.moved_day(verdicts, day_move?.id else panic("it wasn't moved with its day"))
}

pub fn Fjord.put_day_back(self, village_id: Str, day: Int) {
  @liv.send(Server.days.put_back(Seen.of(@moved_day(village_id, day))))
}

pub fn Fjord.verdicts(self) -> List<Verdict> { @liv.send(Server.plan.week(none)).verdicts }

pub fn Fjord.problems(self) -> Problems { @liv.send(Server.problems.list()) }

// Why each flagged exception is in the crew's list of problems.
pub fn Fjord.flags(self) -> List<Fate> {
  @problems().exceptions.map(flagged => flagged.verdict.fate)
}

pub fn Fjord.withdraw(self, verdict: Verdict) {
  @liv.send(Server.exceptions.withdraw(Seen.of(verdict)))
}

pub fn Fjord.withdraw_last(self) { @withdraw(@verdicts().last() else panic("there's none")) }

pub fn Fjord.keep_as_extra(self, verdict: Verdict) {
  @liv.send(Server.exceptions.keep_as_extra(Seen.of(verdict)))
}

pub fn on(day: Int, arrives: Str, reason: Reason = "") -> NewTime {
  NewTime { date: march(day), arrives: clock(arrives), stay: 60, reason }
}

// The calls that the plan has on a day in March, as in "Vik 10:00–11:00 Gale".
pub fn calls_on(f: Fjord, day: Int) -> List<Text> {
  names = f.liv.send(Server.villages.list())
  f.day(day).standings.map(it => {
    name = village.name_in(names, it.call.visit.village_id)
    Text("{name} {wording.hours(it.call.slot)} {it.call.note}".trim())
  })
}

pub const as_usual: List<Text> = ["Vik 10:00–11:00", "Nes 12:00–13:00"]
pub const in_the_gale: List<Text> = ["Vik 10:00–11:00 Gale", "Nes 12:00–13:00 Gale"]

// Checks that the step is refused with that message, and saves nothing.
pub fn check_refused(f: Fjord, message: Str, step: fn() fails CallError) {
  before = (f.proposal(), stored_rows("draft.exceptions"))
  expect step() fails e and e.message == message
  expect (f.proposal(), stored_rows("draft.exceptions")) == before
}

// ## The skipper

pub fn Fjord.review(self) -> Review { @sverre.send(Server.review.of_draft()) }

pub fn Fjord.proposal(self) -> Proposal { @review().proposal }

pub fn Fjord.publish(self) {
  @sverre.send(Server.publishing.publish(Seen.of(@proposal())))
}

pub fn check_nothing_to_read(f: Fjord) {
  read = f.review()
  expect read.news.all(it => it.notices.is_empty())
  expect read.other_edits.is_empty() and read.corrected.is_empty()
}

// ## What residents read

// What a visitor sees in a village's list of changes.
pub fn changes_at(village_id: Str) -> List<Change> {
  anonymous().send(Server.timetable.village(village_id)).changes
}

// Its published calls that are still to come.
pub fn coming_at(village_id: Str) -> List<Text> {
  anonymous().send(Server.timetable.village(village_id)).coming.map(it => wording.when(it.slot))
}

// A village's lines, as in "Tue 9 Mar, 10:00–11:00 → Thu 11 Mar, 10:00–11:00 Gale".
pub fn moves_at(village_id: Str) -> List<Text> {
  changes_at(village_id).map(line => {
    now = line.now.map(wording.when) else "canceled"
    Text("{line.was.map(wording.when).join(" and ")} → {now} {line.reason}".trim())
  })
}

// The reason on each of its canceled lines.
pub fn canceled_reasons_at(village_id: Str) -> List<Text> {
  changes_at(village_id).filter(it => it.kind() is :canceled).map(it => copy it.reason)
}

// The reason on its canceled line for that day in March, if it has one.
pub fn canceled_reason_on(village_id: Str, day: Int) -> Text? {
  changes_at(village_id)
    .first_where(it => it.now is none and it.was.any(slot => slot.date() == march(day)))?.reason
}

// Each reason in its list, with how many calls have it, as in "7 Summer break".
pub fn reason_counts_at(village_id: Str) -> List<Text> {
  reasons = changes_at(village_id).map(change => copy change.reason)
  Set.of(reasons).map(reason => "{reasons.count(it => it == reason)} {reason}")
}

// Each line as it reads before it's opened.
pub fn lines_in(tab: BrowserTab, list: Str = ".notices") -> List<Text> {
  List.filled_by(tab.count(css("{list} > li")), i => {
    row: Text = "{list} > li:nth-child({i + 1})"
    tab.texts(css("{row} > .badge, {row} > div > :not(details)")).join(" | ")
  })
}

pub fn lines_at(village_id: Str) -> List<Text> { lines_in(open_tab("/villages/{village_id}")) }

pub fn mails_to(name: Str, since: Checkpoint) -> List<Text> {
  sent = since.outgoing_calls("MAIL {name}@example.com")
  List.filled_by(sent.size, i => copy last_as_reply(sent[..i + 1]).body)
}

// ## Dates and times

// Puts the clock forward to that time on a day in March.
pub fn skip_to(day: Int, shown: Str) {
  move_clock(at(day, shown) - Moment.from_ms(checkpoint().at))
}

pub fn at(day: Int, time: Str) -> Moment { oslo.moment(march(day), clock(time)) }

// The days run on past the end of March, so the 32nd is 1 April.
pub fn march(day: Int) -> Date {
  oslo.days_after(Date { year: 2027, month: 3, day: 1 }, day - 1)
}

pub fn day_in(month: Int, day: Int) -> Int {
  time.days_between(march(0), Date.of(2027, month, day) else panic("no such day"))
}

pub fn clock(text: Str) -> ClockTime {
  ClockTime.of(TimeOfDay.parse(text) else panic("not a time")) else panic("it has seconds")
}

// ## Forecasts, with no server

// Tuesdays in Vik at 10:00 and Nes at 12:00, from Monday 1 March to Sunday the 14th.
pub fn two_weeks() -> Facts {
  Facts {
    rounds: [
      ListedRound { id: "inner", round: weekly(:tuesday, [("vik", "10:00"), ("nes", "12:00")]) },
    ],
    crossings: [Crossing { from: "nes", to: "vik", minutes: 30 }],
    now: at(1, "10:00"),
    through: march(14),
  }
}

// Those facts once they've been published, and time has passed.
pub fn later(facts: Facts, now: Moment) -> Facts {
  begun = facts.published.filter(call => call.slot.starts <= facts.now)
  Facts { ..facts, published: begun + forecast.of(facts).calls, now }
}

// As in "vik 2 10:00", for Vik on March 2.
pub fn brief(call: Call) -> Text {
  "{call.visit.village_id} {call.slot.date().day} {wording.clock(oslo.clock(call.slot.starts))}"
}

pub fn calls_in(facts: Facts) -> Text { forecast.of(facts).calls.map(brief).join(", ") }
