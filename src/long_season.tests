// Plays months against the real server and a plain model, side by side. There are several rounds
// of every rhythm, changing sailing times, long closures, and night calls across a change of
// clocks. The server has to publish just when the model would, and just the same calls.
import calls { Edit, Seen }
import random
import time
import server/scenarios { anonymous, checkpoint, move_clock }
import ../share/exception
import ../share/exception { Exception, Reason, Standing, Verdict }
import ../share/notice { VillageNews }
import ../share/round { Rhythm, Round, RoundChange, Stop, Stops, Trip, Weekday }
import ../share/sailing { SailingMinutes }
import ../share/visit { Call, Slot, Visit }
import ./account { signed_in }
import ./days
import ./days { DayCalls, NewDay }
import ./exception_log
import ./exceptions
import ./exceptions { NewTime }
import ./fjord { clock, Fjord, fjord }
import ./main { play }
import ./model
import ./model { date_of, day_at, Model, Series }
import ./plan
import ./rounds
import ./timetable

// What a visit had before its day was moved. The moves are numbered.
data Earlier { move: Int, slot: Slot, note: Text, exception: Exception? }

type Season {
  fjord: Fjord,
  dice: random.Rng,
  model: Model = Model {},
  ever_told: Set<(Text, Slot)> = Set(),
  editions: Int = 0,
  refusals: Int = 0,
  earlier: Map<Visit, List<Earlier>> = Map(),  // the latest last, until it's changed by itself
  days_moved: Int = 0,
  days_put_back: Int = 0,
}

fn now() -> Moment { Moment.from_ms(checkpoint().at) }

fn today() -> Int { day_at(now()) }

test "through months of edits, the server publishes just what a plain model would" with scenarios {
  set_time_limit(5m)
  (change_of_clocks, seed) = (each(model.spring, model.autumn), each(1..=12))
  play(() => {
    move_clock(24h * (change_of_clocks - 20))
    var season = Season { fjord: fjord(), dice: random.new(seed + change_of_clocks) }
    season.begin()
    while today() < change_of_clocks + 45 {
      season.model.was_overdue =
        season.model.overdue(now()).filter(visit => model.week_of(visit.known_as) <= today() / 7)
      match season.dice.below(16) {
        0 | 1 => season.pass_time()
        2 | 3 => season.settle_and_publish()
        4 => season.change_and_take_back()
        5 | 6 => season.change_from_a_week()
        7 | 8 => season.move_a_day()
        9 => season.put_a_day_back()
        else => season.edit_draft()
      }
    }

    expect season.editions >= 8 and season.refusals >= 3
    expect season.days_moved >= 1 and season.days_put_back >= 1
  })
}

fn Season.villages(self) -> List<Text> { [@fjord.vik, @fjord.nes, @fjord.dal] }

fn Season.one_of<T: Copy>(edit self, choices: [T]) -> T { choices[@dice.below(choices.size)] }

fn Season.begin(edit self) {
  for (from, to, minutes) in [(0, 1, 30), (1, 2, 45)] {
    @note_time(@villages()[from], @villages()[to], minutes)
  }

  for _ in 0..3 { @add_round() }

  @settle_and_publish()
}

fn Season.pass_time(edit self) {
  move_clock(1m * @dice.below(@one_of([6, 48, 240]) * 60))
  (@fjord.liv, @fjord.sverre) = (signed_in("liv"), signed_in("sverre"))  // A session lasts a month.
  if @editions > 0 { @check_villages() }
}

// ## The librarian
// An edit may only be refused for a reason that the model can see. The model notes the rest.

fn Season.edit_draft(edit self) {
  round_id = @model.rounds.keys().get(@dice.below(4))
  match @dice.below(12) {
    0 | 1 => if round_id is some(id) { @change_round(id) } else { @add_round() }
    2 => {
      (ids, i) = (@villages(), @dice.below(3))
      @set_time(ids[i], ids[(i + 1) % 3], @one_of([none, 20, 60, 61, 600]))
    }
    3 => {
      first = @some_day()
      (from, until) = (date_of(first), date_of(first + @one_of([0, 1, 3, 9])))
      @fjord.liv.send(Server.exceptions.close(from, until, ""))
      @model.exceptions.push(:closure(from, until))
    }
    4 => @add_visit()
    5 | 6 => {
      verdicts = @fjord.verdicts()
      if verdicts.is_empty() { return }
      @withdraw(@one_of(verdicts)) catch refusal { expect refusal.message.contains("usual time") }
    }
    else => @change_visit()
  }

  @check_exceptions()
}

fn Season.check_exceptions(self) {
  standing =
    @fjord.liv.send(Server.exception_log.list()).filter_map(it => it.verdict?.entry.exception)
  expect standing.map(model.exception_by_week) == @model.exceptions
}

// Chance alone would seldom withdraw an exception between its publishing and its day.
fn Season.change_and_take_back(edit self) {
  @change_visit()
  @settle_and_publish()
  newest = @fjord.verdicts().last() else return
  @withdraw(newest) catch refusal { expect refusal.message.contains("usual time") }
}

fn Season.some_day(edit self) -> Int { today() + @dice.below(@one_of([2, 7, 21])) }

// 02:30 is skipped on one Sunday, and comes twice on another.
fn Season.some_clock(edit self) -> Text {
  @one_of(["00:30", "02:30", "09:00", "14:00", "23:00", "23:30"])
}

fn Season.some_time(edit self) -> NewTime {
  NewTime { date: date_of(@some_day()), arrives: clock(@some_clock()), stay: @one_of([30, 60]) }
}

// Its stops are two hours apart, which is an hour's call and an hour's sailing.
fn Season.some_round(edit self) -> Round {
  var ids = @villages()
  @dice.shuffle(edit ids)
  first_hour = @one_of([0, 0, 9, 19])
  stops = List.filled_by(1 + @dice.below(3), id => {
    Stop {
      id,
      village_id: ids[id],
      arrives: clock("{(first_hour + 2 * id).zero_pad(2)}:30"),
      stay: 60,
    }
  })

  starts = today() + @dice.below(50) - 35
  Round {
    name: "A round",
    weekday: if @dice.below(3) == 0 { :sunday } else { @one_of(Weekday.all) },
    rhythm: if @dice.below(3) == 0 { :weekly } else { @one_of(Rhythm.all) },
    starts_on: date_of(starts),
    ends_on: if @dice.below(3) == 0 { date_of(starts + 28 + @dice.below(60)) } else { none },
    stops: Stops.of(stops) else panic("a village comes twice"),
  }
}

fn Season.add_round(edit self) {
  round = @some_round()
  @model.rounds[@fjord.add_round(round)] = Series { round }
}

fn Season.change_round(edit self, id: Str) {
  (series, other) = (copy @model.rounds[id], @some_round())
  Trip { weekday, rhythm, stops } = series.last_trip(today() / 7)
  was = Round { ..series.round, weekday, rhythm, stops }
  expect @fjord.liv.send(Server.rounds.one(id)) == was
  round = match @dice.below(5) {
    0 => Round { ..was, weekday: other.weekday }
    1 => Round { ..was, rhythm: other.rhythm }
    2 => Round { ..was, starts_on: other.starts_on, ends_on: other.ends_on }
    else => Round { ..was, stops: other.stops }
  }

  @fjord.edit_round(id, round)
  @model.rounds[id].edit_in(today() / 7, round)
}

// Adds a change, or else edits or withdraws the one that the week has.
fn Season.change_from_a_week(edit self) {
  if @model.rounds.is_empty() { return }
  id = @one_of(@model.rounds.keys())
  week = today() / 7 + @one_of([-1, 0, 0, 0, 1, 2, 5])
  (was, other) = (@model.rounds[id].last_trip(week), @some_round())
  change = RoundChange {
    week: date_of(7 * week + @dice.below(7)),
    trip: match @dice.below(6) {
      0 => none
      1 => Trip { ..was, rhythm: other.rhythm }
      2 => Trip { ..was, stops: other.stops }
      else => Trip { ..was, weekday: other.weekday }
    },
    reason: @one_of([Reason(""), Reason("School"), Reason("Yard")]),
  }

  saved = @fjord.listed(id).change_for(date_of(7 * week))
  expect saved.map(it => copy it.trip) == @model.rounds[id].changes.get(week)
  is_withdrawn = saved is not none and @dice.below(2) == 0
  liv = copy @fjord.liv
  {
    match saved {
      none => liv.send(Server.rounds.add_change(id, change))
      some(seen) if is_withdrawn => liv.send(Server.rounds.withdraw_change(id, Seen.of(seen)))
      some(seen) => _ = liv.send(Server.rounds.update_change(id, seen.week, Edit.of(seen, change)))
    }
  } catch refusal {
    expect refusal.kind is :invalid and week < today() / 7
    return
  }

  expect week >= today() / 7
  @model.rounds[id].changes[week] = change.trip
  if is_withdrawn { _ = @model.rounds[id].changes.swap_remove(week) }
}

fn Season.set_time(edit self, from: Str, to: Str, minutes: Int?) {
  (was, entered) = (@model.minutes.get((from, to)), minutes)
  @fjord.time(from, to, SailingMinutes.of(was else 0), SailingMinutes.of(entered else 0))
  @note_time(from, to, minutes)
}

fn Season.note_time(edit self, from: Str, to: Str, minutes: Int?) {
  for pair in [(Text(from), Text(to)), (Text(to), Text(from))] {
    if minutes is some(known) {
      @model.minutes[pair] = known
    } else {
      _ = @model.minutes.swap_remove(pair)
    }
  }
}

fn Season.add_visit(edit self) {
  (village_id, at) = (@one_of(@villages()), @some_time())
  slot = model.slot_at(at.date, at.arrives, at.stay)
  @fjord.add_visit(village_id, at) catch refusal {
    expect slot.starts <= now() or @model.is_closed(slot)
    expect refusal.kind is :invalid
    return
  }

  expect slot.starts > now() and not @model.is_closed(slot)
  newest = @fjord.verdicts().last()?.entry.exception.visit() else panic("it isn't listed")
  expect newest.village_id == village_id
  @model.exceptions.push(:extra(newest, slot))
}

// The visits that the plan shows in that week.
fn Season.standings(self, date: time.Date) -> List<Standing> {
  @fjord.liv.send(Server.plan.week(date)).days
    .flat_map(day => day.calls.map(it => copy it.standing) + day.gone.map(it => copy it.standing))
}

fn Season.change_visit(edit self) {
  standings = @standings(date_of(@some_day()))
  if standings.is_empty() { return }
  (standing, to) = (@one_of(standings), @some_time())
  (visit, slot) = (model.by_week(standing.call.visit), model.slot_at(to.date, to.arrives, to.stay))
  has_begun = @model.published.any(it => it.visit == visit and it.slot.starts <= now())
  if @dice.below(3) == 0 {
    return @cancel(standing) catch refusal {
      expect refusal.kind is :invalid and (has_begun or standing.is_off)
    }
  }

  is_open = not has_begun and slot.starts > now() and not @model.is_closed(slot)
  @fjord.liv.send(Server.exceptions.move(Seen.of(standing), to)) catch refusal {
    expect refusal.kind is :invalid and (not is_open or slot == standing.call.slot)
    return
  }

  expect is_open
  @replace(new_time(visit, slot), standing)
}

fn new_time(visit: Visit, slot: Slot) -> Exception {
  if visit.is_extra { :extra(visit, slot) } else { :move(visit, slot) }
}

fn Season.cancel(edit self, standing: Standing) {
  @fjord.liv.send(Server.exceptions.cancel(Seen.of(standing), ""))
  @replace(:cancel(model.by_week(standing.call.visit)), standing)
}

fn Season.replace(edit self, new: Exception, standing: Standing) {
  _ = @earlier.swap_remove(model.by_week(standing.call.visit))
  @model.usual_dates[model.by_week(standing.call.visit)] = standing.call.usual_date()
  @model.was_overdue.retain(visit => visit != model.visit_in(new))
  @model.exceptions.retain(it => model.visit_in(it) != model.visit_in(new))
  @model.exceptions.push(new)
}

fn Season.withdraw(edit self, verdict: Verdict) {
  logged = @fjord.liv.send(Server.exception_log.list()).filter(it => it.verdict is not none)
  @fjord.withdraw(verdict)
  if verdict.entry.exception.visit() is some(visit) {
    _ = @earlier.swap_remove(model.by_week(visit))
  }

  @model.withdraw(logged.find_where(it => it.entry == verdict.entry) else panic("unlisted"), now())
}

// Settles the first thing that stops publishing. The plan has to show one.
fn Season.settle(edit self) {
  found = @fjord.problems()
  if found.exceptions.first_where(it => it.verdict.fate.stops_publishing) is some(flagged) {
    if flagged.verdict.fate is :closed {
      return @withdraw(
        @fjord.verdicts().last_where(it => it.entry.exception is :closure(_, _))
          else panic("no closure")
      )
    }

    if flagged.may_withdraw { return @withdraw(flagged.verdict) }
    return @cancel(
      @standings(flagged.shown_on else panic("there's no way to settle it"))
          .first_where(it => it.exception_id == flagged.verdict.entry.id)
        else panic("it isn't in the plan")
    )
  }

  expect found.overdue.map(it => model.by_week(it.call.visit)) == @model.overdue(now())
  if found.overdue.first() is some(overdue) { return @cancel_call(overdue.call) }

  leg = copy found.legs.first()?.first else panic("nothing is flagged")
  if leg.leg is not :timed(0..=20, _) {
    return @set_time(leg.from.visit.village_id, leg.to.visit.village_id, 20)
  }

  id = copy leg.to.visit.series_id
  if found.legs[0].count > 2 and @model.rounds.has(id) {
    @fjord.remove_round(id)
    _ = @model.rounds.swap_remove(id)
    return
  }

  @cancel_call(leg.to)
}

fn Season.cancel_call(edit self, call: Call) {
  days = @fjord.liv.send(Server.plan.week(date_of(day_at(call.slot.starts)))).days
  planned = days.flat_map(day => day.calls.map(it => copy it.standing))
  @cancel(planned.first_where(it => it.call == call) else panic("it isn't in the plan"))
}

// ## Whole days

// Each visit in the weeks that a move can reach, as the plan shows it.
fn Season.shown(self) -> Map<Visit, Standing> {
  standings = [0, 7, 14, 21].flat_map(days => @standings(date_of(today() + days)))
  Map.of(standings, it => (model.by_week(it.call.visit), copy it))
}

// The plan has these visits at these times, and every other just as it was `before`.
fn Season.check_only_moved(self, before: Map<Visit, Standing>, slots: Map<Visit, Slot>) {
  after = @shown()
  for visit, standing in before { expect slots.has(visit) or after.get(visit) == standing }
  for visit, _ in after { expect slots.has(visit) or before.has(visit) }
  for visit, slot in slots {
    shown = @standings(date_of(day_at(slot.starts))).filter(it => not it.is_off)
    expect shown.any(it => model.by_week(it.call.visit) == visit and it.call.slot == slot)
  }

  @check_exceptions()
}

fn Season.may_call_at(self, visit: Visit, slot: Slot) -> Bool {
  slot.starts > now()
    and not @model.is_closed(slot)
    and not @model.published.any(it => it.visit == visit and it.slot.starts <= now())
}

fn Season.move_a_day(edit self) {
  days = @fjord.liv.send(Server.plan.week(date_of(@some_day()))).days
    .filter(it => not it.calls.is_empty())
  if days.is_empty() { return }
  (day, at, before) = (@one_of(days), @some_time(), @shown())
  standings = day.calls.map(it => copy it.standing)
  first = standings.map(it => it.call.slot.starts).min() else panic("it has calls")
  shift = model.slot_at(at.date, at.arrives, 1).starts - first
  slots = Map.of(standings, it => {
    (
      model.by_week(it.call.visit),
      Slot { starts: it.call.slot.starts + shift, ends: it.call.slot.ends + shift },
    )
  })

  is_open = shift != 0s and slots.all((visit, slot) => @may_call_at(visit, slot))
  to = NewDay { date: at.date, arrives: at.arrives, reason: "Gale" }
  @fjord.liv.send(
    Server.days.move(Seen.of(DayCalls { date: day.date, standings }), to)
  ) catch refusal {
    expect refusal.kind is :invalid and not is_open
    return @check_only_moved(before, Map())
  }

  expect is_open
  @days_moved += 1
  for standing in standings {
    visit = model.by_week(standing.call.visit)
    had = @model.exceptions.first_where(it => it == new_time(visit, standing.call.slot))
    var earlier = List<Earlier>()
    if had is not none and @earlier.get(visit) is some(moves) { earlier += moves }
    earlier.push(Earlier {
      move: @days_moved,
      slot: standing.call.slot,
      note: standing.call.note,
      exception: had,
    })

    @replace(new_time(visit, slots[visit]), standing)
    @earlier[visit] = earlier
  }

  @check_only_moved(before, slots)
  if @dice.below(2) == 0 { @settle_and_publish() }
}

fn Season.put_a_day_back(edit self) {
  verdicts = @fjord.verdicts()
  offered = verdicts.filter(it => it.entry.day_move is not none)
  if offered.is_empty() { return }
  (entry, before) = (copy @one_of(offered).entry, @shown())
  pressed = model.by_week(entry.exception.visit() else panic("it's a move"))
  move = @earlier[pressed].last()?.move else panic("its day wasn't moved")
  visits = @model.exceptions.filter_map(model.visit_in)
    .filter(it => @earlier.get(it)?.last()?.move == move)
  slots =
    Map.of(visits, visit => (copy visit, @earlier[visit].last()?.slot else panic("it has one")))
  is_open = slots.all((visit, slot) => before.has(visit) and @may_call_at(visit, slot))
  moved = exception.moved_day(verdicts, entry.day_move?.id else "")
  @fjord.liv.send(Server.days.put_back(Seen.of(moved))) catch refusal {
    expect refusal.kind is :invalid and not is_open
    return @check_only_moved(before, Map())
  }

  expect is_open
  @days_put_back += 1
  for visit in visits {
    last = @earlier[visit].pop() else panic("it has one")
    @model.exceptions.retain(it => model.visit_in(it) != visit)
    if last.exception is not none
        or not last.note.is_empty()
        or not @model.is_usual(visit, last.slot, now()) {
      @model.exceptions.push(new_time(visit, last.slot))
    }
  }

  @check_only_moved(before, slots)
}

// ## The skipper

fn Season.settle_and_publish(edit self) {
  for _ in 0..12 {
    if @model.coming(now()) is some(coming) { return @publish(coming) }
    expect @fjord.publish() fails e and e.message.contains("has problems")
    @refusals += 1
    @settle()
  }
}

fn Season.publish(edit self, coming: [Call]) {
  told = @model.published.filter(call => call.slot.starts > now())
  news = @fjord.review().news
  @fjord.publish() catch refusal {
    expect refusal.message
      == if @editions == 0 {
        "There are no calls to publish yet."
      } else {
        "Everything in the draft is already published."
      }

    expect coming == told and (@editions == 0 or @model.through == model.last_day(now()))
    return
  }

  // One publishing leaves every reason right.
  expect @fjord.review().news.all(it => it.corrections.is_empty())
  for village in news {
    @check_notices(village, slots_of(village.id, told), slots_of(village.id, coming))
  }

  @model.published = @model.published.filter(call => call.slot.starts <= now()) + coming
  @model.published_exceptions = @model.exceptions
  @model.through = model.last_day(now())
  @editions += 1
  for call in coming { @ever_told.add((call.visit.village_id, call.slot)) }
  @check_villages()
}

fn slots_of(village_id: Str, calls: [Call]) -> List<Slot> {
  calls.filter(call => call.visit.village_id == village_id).map(call => call.slot)
}

fn Season.check_notices(self, village: VillageNews, told: [Slot], coming: [Slot]) {
  lost = village.notices.filter_map(it => it.was).sorted_by(slot => slot.starts)
  expect lost == told.filter(slot => not coming.has(slot))

  // A call in the newly published weeks is only news if a known one has moved there.
  gained = village.notices.filter_map(it => it.now).sorted_by(slot => slot.starts)
  expect gained == coming.filter(slot => {
    is_moved_there = village.notices.any(it => it.now == slot and it.was is not none)
    not told.has(slot) and (day_at(slot.starts) <= @model.through or is_moved_there)
  })
}

// ## The residents

// Whatever has happened to the draft since, they see the last edition, and what it took away.
fn Season.check_villages(self) {
  for id in @villages() {
    (shown, slots) =
      (anonymous().send(Server.timetable.village(id)), slots_of(id, @model.published))
    expect shown.through == date_of(@model.through)
    expect shown.coming.map(it => it.slot) == slots.filter(slot => slot.ends > now())
    ended = slots.filter(slot => slot.ends <= now()).reversed()
    expect shown.recent.map(it => it.slot) == ended[..min(ended.size, 3)]

    shown_as_off = shown.changes.flat_map(change => copy change.was)
    for (village_id, slot) in @ever_told {
      if village_id == id and slot.starts > now() {
        expect slots.has(slot) != shown_as_off.has(slot)
      }
    }
  }
}
