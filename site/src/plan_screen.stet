// The draft, a week at a time.
import icons { Icon }
import time { Date }
import ../../share/oslo
import ../../share/wording
import ../../src/account
import ../../src/handover
import ../../src/plan
import ../../src/plan { Day, Week }
import ../../src/problems
import ../../src/villages
import ./exception_dialogs { ExceptionButtons }
import ./handover_card { UnpublishedNote }
import ./layout { Wide }
import ./plan_day { Board, DayRow }
import ./problem_list { ProblemList }

view PlanScreen(week: Date? = none) at "/plan" in Wide {
  live me = await Server.account.me()
  live shown = await Server.plan.week(week)
  live villages = await Server.villages.list()
  live problems = await Server.problems.list()
  live status = await Server.handover.status()
  live sunday = oslo.days_after(@shown.monday, 6)
  live may_edit = @me.allowed.has(:edit_draft)
  live board = Board {
    today: @shown.today,
    villages: @villages,
    verdicts: @shown.verdicts,
    may_edit: @may_edit,
  }

  <title>"Plan"</title>
  <header>
    <hgroup>
      <h1>"Week {@shown.monday.iso_week().1}"</h1>
      <p>
        "{wording.day_and_month(@shown.monday)} to {wording.day_and_month(@sunday)} {@sunday.year}"
      </p>
    </hgroup>
    if @may_edit and not @villages.is_empty() {
      <ExceptionButtons
        date={if @shown.monday > @shown.today { @shown.monday } else { @shown.today }}
        villages={@villages}
      />
    }
  </header>
  if @villages.is_empty() {
    <p class="alert">
      <span>
        "Begin with the "
        <a href="/sailing">"villages and their sailing times"</a>
        ", and then draft a round."
      </span>
    </p>
  }
  <UnpublishedNote status={@status}/>
  <ProblemList problems={@problems} villages={@villages} may_edit={@may_edit}/>
  <WeekPicker shown={@shown}/>
  <ol class="days">
    for day in @shown.days { <DayRow day={day} board={@board}/> }
  </ol>
  <p class="row muted legend">
    <span class="is-published">"Published"</span>
    <span class="is-draft">"Not published yet"</span>
    <span class="is-late">"Out of reach"</span>
    if @may_edit { <em class="end">"Press a call to move or cancel it."</em> }
  </p>
}

// Every week of the timetable, marked if it needs a look.
view WeekPicker(shown: Week) {
  <nav class="week-picker" aria-label="Weeks">
    if shown.monday.plus_days(-7) is some(earlier) {
      <a class="button ghost icon" href="/plan?week={earlier}" aria-label="Week before">
        <Icon name={icons.chevron_left}/>
      </a>
    }
    <div class="weeks">
      for mark in shown.marks {
        number = mark.monday.iso_week().1
        <a
          href="/plan?week={mark.monday}"
          class.flagged={mark.is_flagged}
          class.changed={mark.has_exception}
          aria-current={if mark.monday == shown.monday { "date" }}
          aria-label="Week {number}"
          title="From {wording.day(mark.monday)}"
        >
          "{number}"
        </a>
      }
    </div>
    if shown.monday < shown.through.monday() {
      <a
        class="button ghost icon"
        href="/plan?week={oslo.days_after(shown.monday, 7)}"
        aria-label="Week after"
      >
        <Icon name={icons.chevron_right}/>
      </a>
    }
  </nav>
}
