// One day of the plan: its calls, and the legs between them.
import icons { Icon }
import ../../share/exception { Standing }
import ../../share/village
import ../../share/village { ListedVillage }
import ../../share/visit { Call }
import ../../share/wording
import ../../src/plan { Approach, Day, Gone, PlannedCall, Week }

pub view DayRow(day: Day, week: Week, villages: List<ListedVillage>) {
  <li class="day" class.today={day.date == week.today} class.closed={day.closure is not none}>
    <h2>{wording.weekday(day.date)} <small>{wording.day_and_month(day.date)}</small></h2>
    <div class="voyage">
      if day.closure is some(reason) {
        <p class="closure">
          <Icon name={icons.anchor}/>
          if reason.is_blank() { "Out of service" } else { "Out of service: {reason}" }
        </p>
      } else if day.calls.is_empty() and day.gone.is_empty() {
        <p class="muted">"No calls"</p>
      }
      for planned in day.calls key planned.standing.call.visit {
        <div class="hop">
          // A night is usually time enough, so that leg only shows if something is wrong with it.
          if planned.approach is some(approach)
              and (approach.from.slot.date() == day.date or not approach.leg.is_possible()) {
            <LegLine approach={approach}/>
          }
          <Tile planned={planned} villages={villages}/>
        </div>
      }
      for gone in day.gone key gone.usual.visit { <GoneTile gone={gone} villages={villages}/> }
    </div>
  </li>
}

view LegLine(approach: Approach) {
  <p class="leg" class.late={not approach.leg.is_possible()}>
    match approach.leg {
      :untimed => <span>"No sailing time"</span>
      :timed(sailing, spare) => {
        <span>{wording.minutes(sailing)}</span>
        <small>"{wording.minutes(spare.abs())} {if spare < 0 { "short" } else { "spare" }}"</small>
      }
    }
  </p>
}

view Tile(planned: PlannedCall, villages: List<ListedVillage>) {
  live call = planned.standing.call

  <div
    class="call"
    class.begun={planned.stage is :begun}
    class.unpublished={planned.stage is :unpublished}
    class.late={planned.approach is some(approach) and not approach.leg.is_possible()}
  >
    <strong>{village.name_in(villages, @call.visit.village_id)}</strong>
    <time>{wording.hours(@call.slot)}</time>
    if @call.visit.is_extra {
      <small>"Extra visit"</small>
    } else if @call.visit.usual_date != @call.slot.date() {
      <small>"Moved from {wording.day(@call.visit.usual_date)}"</small>
    } else if planned.standing.exception_id is not none {
      <small>"Changed time"</small>
    }
    if planned.stage is :unpublished { <span class="sr-only">"Not published"</span> }
  </div>
}

view GoneTile(gone: Gone, villages: List<ListedVillage>) {
  <div class="call gone">
    <strong>{village.name_in(villages, gone.usual.visit.village_id)}</strong>
    <time>{wording.hours(gone.usual.slot)}</time>
    <small>
      if gone.standing.is_off { "Canceled" } else { "Moved to {wording.day(gone.standing.call.slot.date())}" }
    </small>
  </div>
}
