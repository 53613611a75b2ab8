// One day of the plan: its calls, and the legs between them.
import calls
import icons { Icon }
import time { Date }
import ../../share/exception { Standing, Verdict }
import ../../share/village
import ../../share/village { ListedVillage }
import ../../share/visit { Call }
import ../../share/wording
import ../../src/days { DayCalls }
import ../../src/plan { Approach, Day, Gone, PlannedCall }
import ./day_dialog { MoveDayButton }
import ./visit_dialog { VisitDialog }

// What all of a week's days share.
pub data Board {
  today: Date,
  villages: List<ListedVillage>,
  verdicts: List<Verdict>,
  may_edit: Bool,
}

pub view DayRow(day: Day, board: Board) {
  <li class="day" class.today={day.date == board.today} class.closed={day.closure is not none}>
    <h2>{wording.weekday(day.date)} <small>{wording.day_and_month(day.date)}</small></h2>
    <div class="voyage">
      if day.closure is some(reason) {
        <p class="closure">
          <Icon name={icons.anchor}/>
          if reason.is_blank() { "Out of service" } else { "Out of service: {reason}" }
        </p>
      } else if day.calls.is_empty() and day.gone.is_empty() {
        <p class="muted">"No calls"</p>
      }
      for planned in day.calls key planned.standing.call.visit {
        <div class="hop">
          // A night is usually time enough, so that leg only shows if something is wrong with it.
          if planned.approach is some(approach)
              and (approach.other.slot.date() == day.date or not approach.leg.is_possible()) {
            <LegLine approach={approach}/>
          }
          <CallTile planned={planned} board={board}/>
        </div>
      }
      for gone in day.gone key gone.usual.visit { <GoneTile gone={gone} board={board}/> }
    </div>
    if board.may_edit and day.calls.any(planned => planned.stage is not :begun) {
      <div class="move-day">
        <MoveDayButton
          day={DayCalls { date: day.date, standings: day.calls.map(it => copy it.standing) }}
          villages={board.villages}
        />
      </div>
    }
  </li>
}

view LegLine(approach: Approach) {
  <p class="leg" class.late={not approach.leg.is_possible()}>
    match approach.leg {
      :untimed => <span>"No sailing time"</span>
      :short_notice(sailing) => {
        <span>{wording.minutes(sailing)}</span>
        <small>"Notice too short"</small>
      }
      :timed(sailing, spare) => {
        <span>{wording.minutes(sailing)}</span>
        <small>"{wording.minutes(spare.abs())} {if spare < 0 { "short" } else { "spare" }}"</small>
      }
    }
  </p>
}

view CallTile(planned: PlannedCall, board: Board) {
  live call = planned.standing.call

  <Tile
    standing={planned.standing}
    shown={@call}
    board={board}
    is_fixed={planned.stage is :begun or not board.may_edit}
    class.begun={planned.stage is :begun}
    class.unpublished={planned.stage is :unpublished}
    class.late={planned.approach is some(approach) and not approach.leg.is_possible()}
  >
    if @call.visit.is_extra {
      <small>"Extra visit"</small>
    } else if @call.usual_date() != @call.slot.date() {
      <small>"Moved from {wording.day(@call.usual_date())}"</small>
    } else if planned.standing.exception_id is not none {
      <small>"Changed time"</small>
    }
  </Tile>
}

view GoneTile(gone: Gone, board: Board) {
  live now_on = gone.standing.call.slot.date()

  <Tile
    standing={gone.standing}
    shown={gone.usual}
    board={board}
    is_fixed={not board.may_edit}
    class="gone"
  >
    <small>
      if gone.standing.is_off { "Canceled" } else { "Moved to {wording.day(@now_on)}" }
    </small>
  </Tile>
}

// Pressing it opens the visit, which may by now be at another time than the one that's `shown`.
view Tile(
  standing: Standing,
  shown: Call,
  board: Board,
  is_fixed: Bool,
  children: view(),
  ...button,
) {
  live name = village.name_in(board.villages, shown.visit.village_id)
  live decision = calls.deciding_on(standing)
  var is_open = false

  <button
    class="plain call"
    aria-label={if not is_fixed { "Change {@name}, {wording.when(shown.slot)}" }}
    disabled={is_fixed}
    on.click={@is_open = true}
    ...
  >
    <strong>{@name}</strong>
    <time>{wording.hours(shown.slot)}</time>
    children()
  </button>
  if @is_open {
    <VisitDialog
      seen={@decision.seen}
      verdicts={board.verdicts}
      villages={board.villages}
      on.close={@is_open = false}
    />
  }
}
