// The weekly pattern: each round, with its stops and its next dates.
import calls
import icons { Icon }
import time { Date }
import widgets/dialog
import ../../share/round { ListedRound }
import ../../share/village
import ../../share/village { ListedVillage }
import ../../share/wording
import ../../src/account
import ../../src/rounds
import ../../src/villages
import ./layout { Wide }

view RoundsScreen() at "/rounds" in Wide {
  live me = await Server.account.me()
  live pattern = await Server.rounds.pattern()
  live villages = await Server.villages.list()
  live may_edit = @me.allowed.has(:edit_draft)

  <title>"Rounds"</title>
  <header>
    <hgroup><h1>"Rounds"</h1><p>"The trips that repeat, week after week."</p></hgroup>
    if @may_edit and not @villages.is_empty() {
      <a class="button primary" href="/rounds/new"><Icon name={icons.plus}/>"New round"</a>
    }
  </header>
  if @pattern.rounds.is_empty() {
    <div class="empty">
      <Icon name={icons.repeat}/>
      <p>"There are no rounds yet."</p>
      if @villages.is_empty() { <a href="/sailing">"Begin with the villages"</a> }
    </div>
  }
  <div class="cards">
    for listed in @pattern.rounds.sorted_by(it => Int(it.latest_trip(@pattern.today).weekday)) {
      <RoundCard listed={listed} villages={@villages} today={@pattern.today} may_edit={@may_edit}/>
    }
  </div>
}

view RoundCard(listed: ListedRound, villages: List<ListedVillage>, today: Date, may_edit: Bool) {
  live round = listed.as_of(today)
  live decision = calls.deciding_on(listed)

  <article class="card stack round">
    <hgroup>
      <h2>{@round.name}</h2>
      <p>"{@round.rhythm.title} on {@round.weekday.title}"</p>
    </hgroup>
    <ol class="route">
      for stop in @round.stops {
        <li>
          <time>{wording.clock(stop.arrives)}</time>
          <strong>{village.name_in(villages, stop.village_id)}</strong>
          <span class="muted">{wording.minutes(stop.stay)}</span>
        </li>
      }
    </ol>
    <p class="muted next-dates">
      {next_dates(listed, today)}
      if @round.ends_on is some(last) and last >= today { " Ends {wording.full_date(last)}." }
    </p>
    if may_edit {
      <div class="row">
        <a class="button" href="/rounds/{listed.id}" aria-label="Edit {@round.name}">"Edit"</a>
        <button
          class="ghost"
          aria-label="Delete {@round.name}"
          on.click={
            detail = "Its coming visits leave the draft. Past visits stay as they were."
            if await dialog.confirm(
              "Delete {@round.name}?",
              detail,
              accept: "Delete",
              is_destructive: true,
            ) {
              await Server.rounds.remove(@decision.seen)
            }
          }
        >
          "Delete"
        </button>
      </div>
    }
  </article>
}

pub fn next_dates(listed: ListedRound, today: Date) -> Text {
  dates = listed.next_dates(today, 3).map(wording.day_and_month)
  if dates.is_empty() { "It has no more dates." } else { "Usual dates: {dates.join(", ")}." }
}
