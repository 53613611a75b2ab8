// Moving or canceling one visit.
import calls { Seen }
import editing { Draft }
import widgets/dialog
import widgets/tabs
import widgets/toasts
import ../../share/exception
import ../../share/exception { Standing, Verdict }
import ../../share/oslo
import ../../share/round { ClockTime, StayMinutes }
import ../../share/village
import ../../share/village { ListedVillage }
import ../../share/visit { Call }
import ../../share/wording
import ../../src/exceptions
import ../../src/exceptions { NewTime }
import ./day_dialog { PutDayBack }
import ./new_time_fields { NewTimeFields, ReasonField }
import ./exception_words
import ./withdrawing

type Choice = move | cancel

pub view VisitDialog(
  seen: Seen<Standing>,
  verdicts: List<Verdict>,
  villages: List<ListedVillage>,
  on.close,
) {
  live call = seen.value.call
  live verdict = verdicts.first_where(it => it.entry.id == seen.value.exception_id)
  var choice = Choice.move

  <dialog.Dialog aria-label="Change this visit" on.close={on.close()}>
    <div class="stack">
      <hgroup>
        <h2>{village.name_in(villages, @call.visit.village_id)}</h2>
        <p>"{wording.when(@call.slot)}{if seen.value.is_off { ", canceled" } else { "" }}"</p>
      </hgroup>
      if @verdict?.entry.day_move is some(day_move) {
        <PutDayBack
          moved={exception.moved_day(verdicts, day_move.id)}
          villages={villages}
          on.close={on.close()}
        />
      }
      if @verdict is some(current) and not @call.visit.is_extra {
        <PutBack verdict={current} on.close={on.close()}/>
      }
      if not seen.value.is_off {
        <tabs.Tabs
          id="change"
          aria-label="What to do"
          items={Choice.all}
          selected={@choice}
          on.select={@choice = value}
        >
          view label(choice) {
            if choice is :move { "Move it" } else { "Cancel it" }
          }
        </tabs.Tabs>
      }
      <tabs.Panel id="change">
        if @choice is :move {
          <MoveForm seen={seen} villages={villages} on.close={on.close()}/>
        } else {
          <CancelForm seen={seen} on.close={on.close()}/>
        }
      </tabs.Panel>
    </div>
  </dialog.Dialog>
}

view PutBack(verdict: Verdict, on.close) {
  live decision = calls.deciding_on(verdict)

  <div class="alert row">
    <span>"This is an exception to its round."</span>
    <button
      class="small end"
      on.click={
        if await withdrawing.is_agreed(verdict) {
          await Server.exceptions.withdraw(@decision.seen)
          toasts.show(exception_words.once_withdrawn(verdict), kind: :success)
          await on.close()
        }
      }
    >
      if verdict.fallback is some(:published(_)) {
        "Withdraw the late move"
      } else {
        "Put it back as usual"
      }
    </button>
  </div>
}

view MoveForm(seen: Seen<Standing>, villages: List<ListedVillage>, on.close) {
  live call = seen.value.call
  var draft = Draft<NewTime>.blank().preset((edit new) => new.set(time_of(@call)))

  <form
    edits={edit @draft}
    key={1}
    on.submit={
      await Server.exceptions.move(seen, form)
      toasts.show("The visit is moved in the draft.", kind: :success)
      await on.close()
    }
  >
    <NewTimeFields
      draft={edit @draft}
      village_id={@call.visit.village_id}
      moving={@call.visit}
      villages={villages}
    />
    <footer>
      <button type="button" on.click={on.close()}>"Close"</button>
      <button class="primary">"Move visit"</button>
    </footer>
  </form>
}

view CancelForm(seen: Seen<Standing>, on.close) {
  <form
    on.submit={
      await Server.exceptions.cancel(seen, form)
      toasts.show("The visit is canceled in the draft.", kind: :success)
      await on.close()
    }
  >
    <ReasonField name="reason"/>
    <footer>
      <button type="button" on.click={on.close()}>"Close"</button>
      <button class="danger">"Cancel visit"</button>
    </footer>
  </form>
}

fn time_of(call: Call) -> NewTime {
  NewTime {
    date: call.slot.date(),
    arrives: ClockTime.of(oslo.clock(call.slot.starts)) else panic("calls start on the minute"),
    stay: StayMinutes.of(call.slot.minutes()) else panic("it was made from a stay"),
    reason: call.note,
  }
}
