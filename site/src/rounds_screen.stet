// The weekly pattern: each round, with its stops and its next dates.
import calls
import icons { Icon }
import time { Date }
import widgets/dialog
import ../../share/round { ListedRound, RoundChange, Stop, Trip }
import ../../share/village
import ../../share/village { ListedVillage }
import ../../share/wording
import ../../src/account
import ../../src/rounds
import ../../src/villages
import ./layout { Wide }

view RoundsScreen() at "/rounds" in Wide {
  live me = await Server.account.me()
  live pattern = await Server.rounds.pattern()
  live villages = await Server.villages.list()
  live may_edit = @me.allowed.has(:edit_draft)

  <title>"Rounds"</title>
  <header>
    <hgroup><h1>"Rounds"</h1><p>"The trips that repeat, week after week."</p></hgroup>
    if @may_edit and not @villages.is_empty() {
      <a class="button primary" href="/rounds/new"><Icon name={icons.plus}/>"New round"</a>
    }
  </header>
  if @pattern.rounds.is_empty() {
    <div class="empty">
      <Icon name={icons.repeat}/>
      <p>"There are no rounds yet."</p>
      if @villages.is_empty() { <a href="/sailing">"Begin with the villages"</a> }
    </div>
  }
  <div class="cards">
    for listed in @pattern.rounds.sorted_by(it => Int(it.latest_trip(@pattern.today).weekday)) {
      <RoundCard listed={listed} villages={@villages} today={@pattern.today} may_edit={@may_edit}/>
    }
  </div>
}

view RoundCard(listed: ListedRound, villages: List<ListedVillage>, today: Date, may_edit: Bool) {
  live round = listed.as_of(today)
  live decision = calls.deciding_on(listed)

  <article class="card stack round">
    <hgroup>
      <h2>{@round.name}</h2>
      <p>
        if listed.is_paused(today) { "Doesn't sail at present" } else { {how_often(@round.trip())} }
      </p>
    </hgroup>
    <ol class="route">
      for stop in @round.stops {
        <li>
          <time>{wording.clock(stop.arrives)}</time>
          <strong>{village.name_in(villages, stop.village_id)}</strong>
          <span class="muted">{wording.minutes(stop.stay)}</span>
        </li>
      }
    </ol>
    <p class="muted next-dates">
      {next_dates(listed, today)}
      if @round.ends_on is some(last) and last >= today { " Ends {wording.full_date(last)}." }
    </p>
    if may_edit {
      <div class="row">
        <a class="button" href="/rounds/{listed.id}" aria-label="Edit {@round.name}">"Edit"</a>
        <a
          class="button"
          href="/rounds/{listed.id}/changes/new"
          aria-label="Change {@round.name} from a week"
        >
          "Change from a week"
        </a>
        <button
          class="ghost"
          aria-label="Delete {@round.name}"
          on.click={
            detail = "Its coming visits leave the draft. Past visits stay as they were."
            if await dialog.confirm(
              "Delete {@round.name}?",
              detail,
              accept: "Delete",
              is_destructive: true,
            ) {
              await Server.rounds.remove(@decision.seen)
            }
          }
        >
          "Delete"
        </button>
      </div>
    }
    if not listed.changes.is_empty() {
      <ul class="list changes" aria-label="Changes to {@round.name}">
        for change in listed.changes key change.week {
          <ChangeRow
            listed={listed}
            change={change}
            villages={villages}
            may_edit={may_edit and change.is_open(today)}
          />
        }
      </ul>
    }
  </article>
}

view ChangeRow(
  listed: ListedRound,
  change: RoundChange,
  villages: List<ListedVillage>,
  may_edit: Bool,
) {
  live title = "{listed.round.name}'s change from {wording.full_date(change.week)}"
  live decision = calls.deciding_on(change)

  <li>
    <div>
      <strong>"From the week of {wording.full_date(change.week)}"</strong>
      if change.trip is some(trip) {
        <small>{how_often(trip)}</small>
        <small>{trip.stops.map(stop => stop_text(stop, villages)).join(", ")}</small>
      } else {
        <small>"Doesn't sail"</small>
      }
      if not change.reason.is_blank() { <small class="reason">{change.reason}</small> }
    </div>
    if may_edit {
      <a
        class="button small"
        href="/rounds/{listed.id}/changes/{change.week}"
        aria-label="Edit {@title}"
      >
        "Edit"
      </a>
      <button
        class="ghost small"
        aria-label="Withdraw {@title}"
        on.click={
          detail = "The round goes on as it was before, until its next change."
          if await dialog.confirm("Withdraw {@title}?", detail, accept: "Withdraw it") {
            await Server.rounds.withdraw_change(listed.id, @decision.seen)
          }
        }
      >
        "Withdraw"
      </button>
    }
  </li>
}

fn how_often(trip: Trip) -> Text { "{trip.rhythm.title} on {trip.weekday.title}" }

fn stop_text(stop: Stop, villages: [ListedVillage]) -> Text {
  name = village.name_in(villages, stop.village_id)
  "{name} {wording.clock(stop.arrives)} ({wording.minutes(stop.stay)})"
}

pub fn next_dates(listed: ListedRound, today: Date) -> Text {
  dates = listed.next_dates(today, 3).map(wording.day_and_month)
  if dates.is_empty() { "It has no more dates." } else { "Usual dates: {dates.join(", ")}." }
}
