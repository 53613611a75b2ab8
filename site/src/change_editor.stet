// Changing a round from a chosen week.
import editing { Draft }
import router
import time { Date }
import ../../share/round { ListedRound, RoundChange }
import ../../share/sailing { Crossing }
import ../../share/village { ListedVillage }
import ../../share/wording
import ../../src/rounds
import ../../src/sailing_times
import ../../src/villages
import ./layout { Field, Narrow }
import ./new_time_fields { ReasonField }
import ./round_editor { DayFields, SaveButtons, StopFields }
import ./rounds_screen { next_dates }

view NewChange(id: Text) at "/rounds/{id}/changes/new" in Narrow {
  live pattern = await Server.rounds.pattern()
  live villages = await Server.villages.list()
  live crossings = await Server.sailing_times.list()

  if @pattern.rounds.first_where(it => it.id == id) is some(listed) {
    <NewChangeForm
      key={id}
      listed={listed}
      today={@pattern.today}
      villages={@villages}
      crossings={@crossings}
    />
  } else {
    <Gone>"That round has been deleted."</Gone>
  }
}

view NewChangeForm(
  listed: ListedRound,
  today: Date,
  villages: List<ListedVillage>,
  crossings: List<Crossing>,
) {
  var offered = listed.latest_trip(today)
  var draft = Draft<RoundChange>.blank().preset((edit new) => {
    new.set(RoundChange { week: today.monday(), trip: listed.latest_trip(today) })
  })

  // It begins as the round is in the chosen week, so that it doesn't undo an earlier change.
  fn follow_week() {
    week = @draft.week.value() else return
    if @draft.trip.value() != @offered { return }
    @offered = listed.latest_trip(week)
    @draft.trip.set(@offered)
  }

  <title>"Change {listed.round.name}"</title>
  <h1>"Change {listed.round.name}"</h1>
  <form
    edits={edit @draft}
    key={listed.id}
    on.submit={
      await Server.rounds.add_change(listed.id, form)
      router.push("/rounds")
    }
  >
    <ChangeFields
      draft={edit @draft}
      others={listed}
      today={today}
      villages={villages}
      crossings={crossings}
      on.week={follow_week()}
    />
  </form>
}

view EditChange(id: Text, week: Date) at "/rounds/{id}/changes/{week}" in Narrow {
  live pattern = await Server.rounds.pattern()
  live villages = await Server.villages.list()
  live crossings = await Server.sailing_times.list()

  if @pattern.rounds.first_where(it => it.id == id) is some(listed)
      and listed.change_for(week) is some(saved) {
    <EditChangeForm
      listed={listed}
      saved={saved}
      today={@pattern.today}
      villages={@villages}
      crossings={@crossings}
    />
  } else {
    <Gone>"That change has been withdrawn, or moved to another week."</Gone>
  }
}

view EditChangeForm(
  listed: ListedRound,
  saved: RoundChange,
  today: Date,
  villages: List<ListedVillage>,
  crossings: List<Crossing>,
) {
  // If it's a break, and that's switched off, the round sails as it did before.
  var draft = Draft.of(saved).preset((edit new) => if saved.trip is none {
    new.trip.set(listed.latest_trip(saved.week))
    new.trip.switch(false)
  })

  <title>"Edit a change to {listed.round.name}"</title>
  <h1>"Edit a change to {listed.round.name}"</h1>
  <form
    edits={edit @draft}
    key={saved.week}
    on.submit={
      await Server.rounds.update_change(listed.id, saved.week, form)
      router.push("/rounds")
    }
  >
    <ChangeFields
      draft={edit @draft}
      others={listed.without_change(saved.week)}
      today={today}
      villages={villages}
      crossings={crossings}
    />
  </form>
}

// `others` is the round without this change.
view ChangeFields(
  edit draft: Draft<RoundChange>,
  others: ListedRound,
  today: Date,
  villages: List<ListedVillage>,
  crossings: List<Crossing>,
  on.week,
) {
  <Field
    label="From the week of"
    type="date"
    value={edit @draft.week}
    required
    on.change={on.week()}
  />
  if @draft.week.value()?.monday() is some(monday) {
    next = others.changes.first_where(it => it.week > monday)?.week
    <p class="muted">
      "It holds from Monday {wording.full_date(monday)}"
      if next is some(until) { ", until the change from {wording.full_date(until)}." } else { "." }
    </p>
  }
  <label><input type="checkbox" checked={edit @draft.trip}/> "The round sails"</label>
  <ReasonField value={edit @draft.reason}/>
  if @draft.trip.is_on() {
    <DayFields rhythm={edit @draft.trip.rhythm} weekday={edit @draft.trip.weekday}/>
    if @draft.value() is some(change) {
      monday = change.week.monday()
      <p class="muted next-dates">
        {next_dates(others.with_change(RoundChange { ..change, week: monday }), max(monday, today))}
      </p>
    }
    <StopFields stops={edit @draft.trip.stops} villages={villages} crossings={crossings}/>
  }
  <SaveButtons/>
}

view Gone(children: view()) {
  <h1>children()</h1>
  <a href="/rounds">"Go to the rounds"</a>
}
