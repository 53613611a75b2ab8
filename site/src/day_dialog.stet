// Moving all of a day's calls, and putting them back.
import calls
import editing { Draft }
import widgets/dialog
import widgets/toasts
import ../../share/exception { MovedDay, Reason }
import ../../share/oslo
import ../../share/round { ClockTime }
import ../../share/village
import ../../share/village { ListedVillage }
import ../../share/wording
import ../../src/days
import ../../src/days { DayCalls, NewDay }
import ./layout { Field }
import ./new_time_fields { ReasonField }

// `day` has at least one call.
pub view MoveDayButton(day: DayCalls, villages: List<ListedVillage>) {
  live decision = calls.deciding_on(day)
  var is_open = false

  <button
    class="small"
    aria-label="Move the day, {wording.day(day.date)}"
    on.click={@is_open = true}
  >
    "Move the day"
  </button>
  if @is_open {
    <MoveDayDialog seen={@decision.seen} villages={villages} on.close={@is_open = false}/>
  }
}

view MoveDayDialog(seen: calls.Seen<DayCalls>, villages: List<ListedVillage>, on.close) {
  live day = seen.value
  var draft = Draft<NewDay>.blank().preset((edit new) => new.set(as_it_is(@day)))

  <dialog.Dialog aria-label="Move this day's calls" on.close={on.close()}>
    <form
      edits={edit @draft}
      key={@day.date}
      on.submit={
        await Server.days.move(seen, form)
        toasts.show("The day is moved in the draft.", kind: :success)
        await on.close()
      }
    >
      <hgroup>
        <h2>"Move {wording.long_day(@day.date)}"</h2>
        <p>"The other calls keep their distance from the first, and each keeps its stay."</p>
      </hgroup>
      <ul class="day-calls">
        for standing in @day.standings key standing.call.visit {
          <li>
            "{village.name_in(villages, standing.call.visit.village_id)}, "
            <time>{wording.hours(standing.call.slot)}</time>
          </li>
        }
      </ul>
      <div class="fields">
        <Field label="Date" type="date" value={edit @draft.date} required/>
        <Field label="First call arrives" type="time" value={edit @draft.arrives} required/>
      </div>
      <ReasonField value={edit @draft.reason}/>
      <footer>
        <button type="button" on.click={on.close()}>"Close"</button>
        <button class="primary">"Move the day"</button>
      </footer>
    </form>
  </dialog.Dialog>
}

// The form begins with the calls' reason, if they all have the same one.
fn as_it_is(day: DayCalls) -> NewDay {
  first = day.standings[0].call
  NewDay {
    date: day.date,
    arrives: ClockTime.of(oslo.clock(first.slot.starts)) else panic("calls start on the minute"),
    reason: if day.standings.all(it => it.call.note == first.note) {
      first.note
    } else {
      Reason("")
    },
  }
}

pub view PutDayBack(moved: MovedDay, villages: List<ListedVillage>, on.close) {
  live decision = calls.deciding_on(moved)

  <div class="alert stack day-back">
    <span>"This call was moved with its day, from these times:"</span>
    <ul class="day-calls">
      for entry in moved.entries key entry.id {
        (which, day_move) = (entry.exception.visit() else continue, entry.day_move else continue)
        <li>
          "{village.name_in(villages, which.village_id)}, "
          <time>{wording.when(day_move.was)}</time>
        </li>
      }
    </ul>
    <button
      class="small"
      on.click={
        await Server.days.put_back(@decision.seen)
        toasts.show("The day is put back in the draft.", kind: :success)
        await on.close()
      }
    >
      "Put the day back"
    </button>
  </div>
}
