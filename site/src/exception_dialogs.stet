// Adding an extra visit, and taking the boat out of service.
import editing { Draft }
import icons { Icon }
import time { Date }
import widgets/dialog
import widgets/toasts
import ../../share/village { ListedVillage }
import ../../src/exceptions
import ../../src/exceptions { NewTime }
import ./layout { Field }
import ./new_time_fields { NewTimeFields, ReasonField }

// The forms begin on `date`.
pub view ExceptionButtons(date: Date, villages: List<ListedVillage>) {
  var is_adding = false
  var is_closing = false

  <div class="row">
    <button on.click={@is_closing = true}><Icon name={icons.wrench}/>"Holiday or repair"</button>
    <button on.click={@is_adding = true}><Icon name={icons.plus}/>"Extra visit"</button>
    if @is_adding {
      <ExtraVisitDialog date={date} villages={villages} on.close={@is_adding = false}/>
    }
    if @is_closing {
      <ClosureDialog date={date} on.close={@is_closing = false}/>
    }
  </div>
}

view ExtraVisitDialog(date: Date, villages: List<ListedVillage>, on.close) {
  var village_id = ""
  var draft = Draft<NewTime>.blank().preset((edit new) => {
    new.date.set(date)
    new.stay.set(60)
  })

  <dialog.Dialog aria-label="Add an extra visit" on.close={on.close()}>
    <form
      edits={edit @draft}
      key={1}
      on.submit={
        await Server.exceptions.add_visit(@village_id, form)
        toasts.show("The visit is added to the draft.", kind: :success)
        await on.close()
      }
    >
      <h2>"Add an extra visit"</h2>
      <label>
        "Village"
        <select value={edit @village_id} required>
          <option value="">"Choose…"</option>
          for listed in villages { <option value={listed.id}>{listed.village.name}</option> }
        </select>
      </label>
      <NewTimeFields
        draft={edit @draft}
        village_id={@village_id}
        moving={none}
        villages={villages}
      />
      <footer>
        <button type="button" on.click={on.close()}>"Close"</button>
        <button class="primary">"Add visit"</button>
      </footer>
    </form>
  </dialog.Dialog>
}

view ClosureDialog(date: Date, on.close) {
  <dialog.Dialog aria-label="Take the boat out of service" on.close={on.close()}>
    // allow(unchecked-edit): this adds a closure, and the date is only a suggestion.
    <form
      on.submit={
        await Server.exceptions.close(form)
        toasts.show("Those days are closed in the draft.", kind: :success)
        await on.close()
      }
    >
      <hgroup>
        <h2>"Take the boat out of service"</h2>
        <p>
          "The rounds' visits on these days are canceled, except any that you move to another day."
        </p>
      </hgroup>
      <div class="fields">
        <Field label="First day" name="first" type="date" value={date} required/>
        <Field label="Last day" name="last" type="date" value={date} required/>
      </div>
      <ReasonField name="reason"/>
      <footer>
        <button type="button" on.click={on.close()}>"Close"</button>
        <button class="primary">"Take out of service"</button>
      </footer>
    </form>
  </dialog.Dialog>
}
