// The draft's problems, each with a way to settle it.
import calls
import icons { Icon }
import ../../share/village
import ../../share/village { ListedVillage }
import ../../share/wording
import ../../src/exceptions
import ../../src/problems { FlaggedException, LegProblem, Overdue, Problems }
import ./exception_words
import ./sailing_chart { SailingTimeEditor }
import ./withdrawing

pub view ProblemList(problems: Problems, villages: List<ListedVillage>, may_edit: Bool) {
  live count = problems.legs.size + problems.exceptions.size + problems.overdue.size

  if @count > 0 {
    <aside class="problems" aria-label="Problems">
      <h2><Icon name={icons.triangle_alert}/>"{@count.with_noun("thing", "things")} to settle"</h2>
      <ul class="list">
        for flagged in problems.exceptions key flagged.verdict.entry.id {
          <ExceptionProblem flagged={flagged} villages={villages} may_edit={may_edit}/>
        }
        for overdue in problems.overdue key overdue.call.visit {
          <OverdueProblem overdue={overdue} villages={villages}/>
        }
        for problem in problems.legs key problem.first.to.visit {
          <LegProblemRow problem={problem} villages={villages} may_edit={may_edit}/>
        }
      </ul>
    </aside>
  }
}

view LegProblemRow(problem: LegProblem, villages: List<ListedVillage>, may_edit: Bool) {
  live bad = problem.first
  live from = village.name_in(villages, @bad.from.visit.village_id)
  live to = village.name_in(villages, @bad.to.visit.village_id)
  var is_entering = false

  <li>
    <div>
      <strong>
        match @bad.leg {
          :untimed => "There's no sailing time between {@from} and {@to}"
          :short_notice(
            sailing
          ) => "The notice is too short to reach {@to}, which is {wording.minutes(sailing)} from {@from}"
          :timed(0, _) => "Two calls at {@to} overlap"
          :timed(
            _, spare,
          ) => "The boat would reach {@to} {wording.minutes(-spare)} late from {@from}"
        }
      </strong>
      <small>
        {wording.when(@bad.to.slot)}
        if problem.count > 1 {
          ", and {(problem.count - 1).with_noun("later call", "later calls")}"
        }
      </small>
    </div>
    if may_edit and @bad.leg is :untimed {
      <button
        class="small"
        aria-label="Enter the time from {@from} to {@to}"
        on.click={@is_entering = true}
      >
        "Enter it"
      </button>
    } else {
      <a class="button small" href="/plan?week={@bad.to.slot.date()}">"Show the week"</a>
    }
    if @is_entering {
      <SailingTimeEditor
        villages={villages}
        crossings={[]}
        from={@bad.from.visit.village_id}
        to={@bad.to.visit.village_id}
        on.close={@is_entering = false}
      />
    }
  </li>
}

view OverdueProblem(overdue: Overdue, villages: List<ListedVillage>) {
  live name = village.name_in(villages, overdue.call.visit.village_id)
  live day = wording.day(overdue.usual_date)
  live expects = "still expects the boat on {wording.when(overdue.call.slot)}"
  live advice = "Cancel the visit, or move it, even to that same time"

  <li>
    <div>
      match overdue.lapse {
        :put_back => {
          <strong>"{@name} wasn't put back to {@day} in time"</strong>
          <small>
            "That time passed before it was published, and the village {@expects}. {@advice}."
          </small>
        }
        :new_time => {
          <strong>"{@name}'s new time wasn't published before it passed"</strong>
          <small>"The village {@expects}. {@advice}, or undo the round's change."</small>
        }
        :outside_dates => {
          <strong>"{@name}'s new day, {@day}, is outside its round's dates"</strong>
          <small>
            "The village {@expects}. {@advice}, or edit the round's dates, or undo its change."
          </small>
        }
      }
    </div>
    <a class="button small" href="/plan?week={overdue.call.slot.date()}">"Show the week"</a>
  </li>
}

view ExceptionProblem(flagged: FlaggedException, villages: List<ListedVillage>, may_edit: Bool) {
  live title = exception_words.describe(flagged.verdict.entry, villages)
  live decision = calls.deciding_on(flagged.verdict)

  <li>
    <div>
      <strong>{@title}</strong><small>{exception_words.explain(flagged.verdict)}</small>
    </div>
    if flagged.shown_on is some(date) {
      <a class="button small" href="/plan?week={date}">"Show the week"</a>
    }
    if may_edit and flagged.may_withdraw {
      if flagged.may_keep_as_extra {
        <button class="small" on.click={await Server.exceptions.keep_as_extra(@decision.seen)}>
          "Keep as an extra visit"
        </button>
      }
      <button
        class="small"
        aria-label="Withdraw: {@title}"
        on.click={
          if await withdrawing.is_agreed(flagged.verdict) {
            await Server.exceptions.withdraw(@decision.seen)
          }
        }
      >
        "Withdraw"
      </button>
    }
  </li>
}
