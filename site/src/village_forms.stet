// Adding, editing and removing a village.
import calls
import editing { Draft }
import icons { Icon }
import widgets/dialog
import ../../share/village { ListedVillage }
import ../../src/villages
import ./layout { Field }

pub view NewVillageForm() {
  <form
    class="fields"
    on.submit={
      _ = await Server.villages.add(form)
      form.reset()
    }
  >
    <Field label="New village" name="name" required autocomplete="off"/>
    <Field label="Where the boat ties up" name="quay" autocomplete="off"/>
    <button><Icon name={icons.plus}/>"Add village"</button>
  </form>
}

pub view VillageRow(listed: ListedVillage, may_edit: Bool) {
  live name = listed.village.name
  live decision = calls.deciding_on(listed)
  var is_editing = false

  <li tabindex="-1">
    <div><strong>{@name}</strong><small>{listed.village.quay}</small></div>
    if may_edit {
      <button class="ghost icon" aria-label="Edit {@name}" on.click={@is_editing = true}>
        <Icon name={icons.pencil}/>
      </button>
      <button
        class="ghost icon"
        aria-label="Remove {@name}"
        on.click={
          if await dialog.confirm("Remove {@name}?", accept: "Remove", is_destructive: true) {
            await Server.villages.remove(@decision.seen)
          }
        }
      >
        <Icon name={icons.trash}/>
      </button>
    }
    if @is_editing {
      <VillageEditor listed={listed} on.close={@is_editing = false}/>
    }
  </li>
}

view VillageEditor(listed: ListedVillage, on.close) {
  var draft = Draft.of(listed.village)

  <dialog.Dialog aria-label="Edit village" on.close={on.close()}>
    <form
      edits={edit @draft}
      key={listed.id}
      on.submit={
        await Server.villages.update(listed.id, form)
        on.close()
      }
    >
      <h2>"Edit {listed.village.name}"</h2>
      <Field label="Name" value={edit @draft.name} required/>
      <Field label="Quay" value={edit @draft.quay}/>
      <footer>
        <button type="button" on.click={on.close()}>"Cancel"</button>
        <button class="primary">"Save"</button>
      </footer>
    </form>
  </dialog.Dialog>
}
