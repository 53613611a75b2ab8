// Drafting a round. Each leg is checked as it's typed.
import editing { Draft }
import icons { Icon }
import router
import time { Date, TimeOfDay }
import ../../share/round { ClockTime, ListedRound, Rhythm, Round, Stop, Stops, Weekday }
import ../../share/sailing
import ../../share/sailing { Crossing }
import ../../share/village { ListedVillage }
import ../../share/wording
import ../../src/rounds
import ../../src/sailing_times
import ../../src/villages
import ./layout { Field, Narrow }
import ./rounds_screen { next_dates }

view NewRound() at "/rounds/new" in Narrow {
  live pattern = await Server.rounds.pattern()
  live villages = await Server.villages.list()
  live crossings = await Server.sailing_times.list()
  var draft = Draft<Round>.blank().preset((edit new) => {
    new.starts_on.set(@pattern.today)
    new.stops.add().id.set(0)
  })

  <title>"New round"</title>
  <h1>"New round"</h1>
  <form
    edits={edit @draft}
    key={1}
    on.submit={
      _ = await Server.rounds.add(form)
      router.push("/rounds")
    }
  >
    <RoundFields
      draft={edit @draft}
      villages={@villages}
      crossings={@crossings}
      today={@pattern.today}
    />
  </form>
}

view EditRound(id: Text) at "/rounds/{id}" in Narrow {
  live saved = await Server.rounds.one(id)
  live pattern = await Server.rounds.pattern()
  live villages = await Server.villages.list()
  live crossings = await Server.sailing_times.list()
  live listed = @pattern.rounds.first_where(it => it.id == id)
  var draft = Draft.of(@saved)

  <title>"Edit {@saved.name}"</title>
  <hgroup>
    <h1>"Edit {@saved.name}"</h1>
    <p>
      if @listed?.is_paused(@pattern.today) == true {
        "It's on a break. A new day, rhythm or stops have it sail again from this week. You can also "
      } else {
        "A new day, rhythm or stops hold from this week, until its next change. You can also "
      }
      <a href="/rounds/{id}/changes/new">"choose a week"</a>
      "."
    </p>
  </hgroup>
  <form
    edits={edit @draft}
    key={id}
    on.submit={
      await Server.rounds.update(id, form)
      router.push("/rounds")
    }
  >
    <RoundFields
      draft={edit @draft}
      villages={@villages}
      crossings={@crossings}
      today={@pattern.today}
      saved={@listed}
    />
  </form>
}

view RoundFields(
  edit draft: Draft<Round>,
  villages: List<ListedVillage>,
  crossings: List<Crossing>,
  today: Date,
  saved: ListedRound? = none,
) {
  <Field label="Name" value={edit @draft.name} required autocomplete="off"/>
  <DayFields rhythm={edit @draft.rhythm} weekday={edit @draft.weekday}/>
  <div class="fields">
    <Field label="From" type="date" value={edit @draft.starts_on} required/>
    <Field label="Until (optional)" type="date" value={edit @draft.ends_on}/>
  </div>
  if @draft.value() is some(round) {
    listed = saved?.edited(round, today) else ListedRound { id: "", round }
    <p class="muted next-dates">{next_dates(listed, today)}</p>
  }
  <StopFields stops={edit @draft.stops} villages={villages} crossings={crossings}/>
  <SaveButtons/>
}

pub view DayFields(edit rhythm: Draft<Rhythm>, edit weekday: Draft<Weekday>) {
  <div class="fields">
    <label>
      "How often"
      <select value={edit @rhythm}>
        for choice in Rhythm.all { <option value={choice.name}>{choice.title}</option> }
      </select>
    </label>
    <label>
      "Day"
      <select value={edit @weekday}>
        for choice in Weekday.all { <option value={choice.name}>{choice.title}</option> }
      </select>
    </label>
  </div>
}

pub view SaveButtons() {
  <footer>
    <button type="button" on.click={router.push("/rounds")}>"Cancel"</button>
    <button class="primary">"Save to the draft"</button>
  </footer>
}

pub view StopFields(
  edit stops: Draft<Stops>,
  villages: List<ListedVillage>,
  crossings: List<Crossing>,
) {
  // Once a village is chosen, offer the first quarter of an hour at which the boat can be there.
  fn suggest_arrival(i: Size) {
    if i == 0 or not @stops[i].arrives.text().is_empty() { return }
    previous = @stops[i - 1].value() else return
    earliest = earliest_minute(previous, @stops[i].village_id.text(), crossings) else return
    quarter = earliest.ceil_div(15) * 15
    if quarter < 24 * 60 and ClockTime.of(at_minute(quarter)) is some(arrives) {
      @stops[i].arrives.set(arrives)
    }
  }

  <h2>"Stops"</h2>
  for i, stop in @stops {
    if i > 0 and @stops[i - 1].value() is some(previous) and stop.value() is some(next) {
      <LegHint previous={previous} next={next} crossings={crossings}/>
    }
    <div class="fields stop">
      <label>
        "Village"
        <select
          aria-label="Village {i + 1}"
          value={edit @stops[i].village_id}
          required
          on.change={suggest_arrival(i)}
        >
          <option value="">"Choose…"</option>
          for listed in villages { <option value={listed.id}>{listed.village.name}</option> }
        </select>
      </label>
      <Field
        label="Arrives"
        aria-label="Arrival {i + 1}"
        type="time"
        value={edit @stops[i].arrives}
        required
      />
      <Field
        label="Stays (min)"
        aria-label="Stay {i + 1}"
        inputmode="numeric"
        value={edit @stops[i].stay}
        required
      />
      <button
        type="button"
        class="ghost icon"
        aria-label="Remove stop {i + 1}"
        on.click={_ = @stops.remove(i)}
      >
        <Icon name={icons.x}/>
      </button>
    </div>
  }
  <div>
    <button type="button" on.click={@stops.add().id.set(Random.below(1 << 50))}>
      <Icon name={icons.plus}/>"Add a stop"
    </button>
  </div>
}

view LegHint(previous: Stop, next: Stop, crossings: List<Crossing>) {
  <p class="leg-hint">
    if next.arrives < previous.arrives {
      <span class="muted">"The stops are put in order of time when you save."</span>
    } else if earliest_minute(previous, next.village_id, crossings) is some(earliest) {
      spare = minute_of(next.arrives) - earliest
      if spare >= 0 {
        <span class="status success">"In time, with {wording.minutes(spare)} to spare"</span>
      } else {
        <span class="status danger">
          "The boat can't be there before {wording.clock(at_minute(earliest))}"
        </span>
      }
    } else {
      <span class="status warning">"This leg has no sailing time yet"</span>
    }
  </p>
}

// The minute of the day at which the boat can reach a village, if its sailing time is known.
fn earliest_minute(previous: Stop, village_id: Str, crossings: [Crossing]) -> Int? {
  minutes = try sailing.minutes_between(crossings, previous.village_id, village_id)
  minute_of(previous.arrives) + previous.stay + minutes
}

fn minute_of(at: TimeOfDay) -> Int { at.hour * 60 + at.minute }

fn at_minute(minute: Int) -> TimeOfDay { TimeOfDay.from_ms_since_midnight(minute * 60_000) }
