// Plays weeks of random edits, publishing and waiting against the real server, and checks the
// brief's rules from the outside. It keeps its own record of what each village has been told.
import calls { Seen }
import random
import server/scenarios { anonymous, checkpoint, move_clock }
import ../share/oslo
import ../share/round { Weekday }
import ../share/visit { Slot }
import ./exception_log
import ./exceptions
import ./exceptions { NewTime }
import ./fjord { clock, Fjord, fjord, march, weekly }
import ./main { play }
import ./plan
import ./timetable
import ./timetable { VillageTimetable }

data Told { village_id: Text, slot: Slot }

type Season {
  fjord: Fjord,
  round_id: Text,
  dice: random.Rng,
  calls: List<Told> = [],  // past and coming, as they were last published
  ever_told: Set<Told> = Set(),
  exceptions_made: Int = 0,
  editions: Int = 0,
}

fn now() -> Moment { Moment.from_ms(checkpoint().at) }

test "through a season of edits, the rules of the brief hold" with scenarios {
  set_time_limit(5m)
  seed = each(1..=24)
  play(() => {
    f = fjord()
    f.time(f.vik, f.dal, none, 90)
    var season = Season { round_id: f.add_tuesdays(), fjord: f, dice: random.new(seed) }
    season.publish()
    for _ in 0..100 {
      match season.dice.below(10) {
        0 | 1 => move_clock(1h * (1 + season.dice.below(24)))
        2 | 3 | 4 => season.publish()
        else => season.edit_draft()
      }
    }

    expect season.editions >= 5 and season.exceptions_made >= 5
  })
}

fn Season.villages(self) -> List<Text> { [@fjord.vik, @fjord.nes, @fjord.dal] }

fn Season.shown(self) -> List<VillageTimetable> {
  @villages().map(id => anonymous().send(Server.timetable.village(id)))
}

// ## The librarian

fn Season.edit_draft(edit self) {
  before = @shown()
  @try_an_edit() catch refusal { expect refusal.kind is :invalid }
  expect @shown() == before
  expect @fjord.liv.send(Server.exception_log.list()).size == @exceptions_made
}

fn Season.try_an_edit(edit self) {
  (liv, time) = (copy @fjord.liv, @some_time())
  days = liv.send(Server.plan.week(@some_time().date)).days
  standings = days.flat_map(
    day => day.calls.map(it => copy it.standing) + day.gone.map(it => copy it.standing)
  )
  standing = standings.get(@dice.below(standings.size + 1))
  match @dice.below(8) {
    0 => return @change_round()
    1 | 2 => return @withdraw()
    3 | 4 => liv.send(Server.exceptions.move(Seen.of(standing else return), time))
    5 => liv.send(Server.exceptions.cancel(Seen.of(standing else return), ""))
    6 => @fjord.add_visit(@villages()[@dice.below(3)], time)
    else => liv.send(Server.exceptions.close(time.date, time.date, ""))
  }

  @exceptions_made += 1
}

fn Season.some_time(edit self) -> NewTime {
  NewTime {
    date: oslo.days_after(oslo.date(now()), @dice.below(6)),
    arrives: clock("{10 + 2 * @dice.below(5)}:00"),
    stay: 60,
  }
}

fn Season.change_round(edit self) {
  second = if @dice.below(2) == 0 { "12:00" } else { "14:00" }
  weekday = Weekday.all[@dice.below(4)]
  @fjord.edit_round(@round_id, weekly(weekday, [(@fjord.vik, "10:00"), (@fjord.nes, second)]))
}

// It goes for one that's flagged first, so that publishing isn't held up for long.
fn Season.withdraw(edit self) {
  verdicts = @fjord.verdicts()
  verdict = verdicts.first_where(it => it.fate.stops_publishing) else verdicts.last() else return
  @fjord.withdraw(verdict)
  if verdict.fallback is some(:published(_)) { @exceptions_made += 1 }
}

// ## The skipper

fn Season.publish(edit self) {
  before = if @editions > 0 { @shown() } else { [] }
  @fjord.publish() catch refusal {
    expect refusal.kind is :invalid
    return @withdraw() catch e { expect e.kind is :invalid }
  }

  @editions += 1
  after = @shown()
  @calls.retain(call => call.slot.starts <= now())
  @check_the_past()
  for village in after {
    for stopover in village.coming {
      told = Told { village_id: village.id, slot: stopover.slot }
      if told.slot.starts > now() { @calls.push(told) }
      @ever_told.add(told)
    }
  }

  @calls.sort_by(call => call.slot.starts)
  @check_sailing_times()
  @check_exceptions()
  for i, earlier in before { @check_notices(earlier, after[i]) }
}

fn Season.check_the_past(self) {
  mondays = march(1).through(oslo.date(now())).filter(date => date.weekday() == 1)
  days = mondays.flat_map(monday => copy @fjord.sverre.send(Server.plan.week(monday)).days)
  begun = days.flat_map(day => day.calls.filter(it => it.stage is :begun))
  expect begun.map(it => Told {
    village_id: it.standing.call.visit.village_id,
    slot: it.standing.call.slot,
  }) == @calls
}

fn Season.check_sailing_times(self) {
  minutes = [[0, 30, 90], [30, 0, 45], [90, 45, 0]]
  places = @calls.map(call => @villages().find(call.village_id) else panic("no such village"))
  for i in 1..@calls.size {
    expect @calls[i - 1].slot.ends + 1m * minutes[places[i - 1]][places[i]] <= @calls[i].slot.starts
  }
}

// Each one that nobody withdrew is in the timetable, or else is flagged.
fn Season.check_exceptions(self) {
  for logged in @fjord.sverre.send(Server.exception_log.list()) {
    verdict = logged.verdict else continue
    if verdict.fate.is_flagged { continue }
    match verdict.entry.exception {
      :move(visit, slot) | :extra(visit, slot) =>
        expect @calls.has(Told { village_id: visit.village_id, slot })
      :closure(day, _) =>
        expect not @calls.any(it => it.slot.date() == day and it.slot.starts > now())
      :cancel(visit) => {
        week = @fjord.sverre.send(Server.plan.week(visit.known_as))
        expect not week.days.any(day => day.calls.any(it => it.standing.call.visit == visit))
      }
    }
  }
}

fn Season.check_notices(self, before: VillageTimetable, after: VillageTimetable) {
  slots = after.coming.map(it => it.slot)
  known = before.coming.map(it => it.slot)
  comparable = slots.filter(slot => slot.date() <= before.through)
  if comparable == known { expect after.changes == before.changes }

  shown_as_off = after.changes.flat_map(change => copy change.was)
  for told in @ever_told {
    if told.village_id != after.id or told.slot.starts <= now() { continue }
    expect slots.has(told.slot) != shown_as_off.has(told.slot)
  }

  for slot in comparable {
    expect known.has(slot) or after.changes.any(it => it.now == slot)
  }

  for change in after.changes {
    expect change.now is not some(slot) or slot.ends <= now() or slots.has(slot)
  }
}
