// The chart of sailing times, and the form that enters one.
import editing { Draft }
import fields
import extra/data_table
import widgets/dialog
import ../../share/sailing
import ../../share/sailing { Crossing, SailingMinutes }
import ../../share/village
import ../../share/village { ListedVillage }
import ../../share/wording
import ../../src/sailing_times
import ./layout { Field }

data ChartRow { id: Text, name: Text }

ChartRow is fields.Fields

// Each village has a row, and a column whose field is its id.
pub view SailingChart(villages: List<ListedVillage>, crossings: List<Crossing>, may_edit: Bool) {
  live rows = villages.map(listed => ChartRow { id: listed.id, name: listed.village.name })
  live columns = [data_table.column("name", "From", sortable: false)]
    + @rows.map(row => data_table.column(row.id, row.name, has_data: false))
  live table = data_table.table(@rows, row => row.id, @columns, is_paged: false)
  var chosen: (Text, Text)? = none

  <data_table.Table table={@table} label="Sailing times" cards={false} class="chart pin-first">
    view cell(row, field) {
      if field == "name" {
        <strong>{row.name}</strong>
      } else if field != row.id {
        minutes = sailing.minutes_between(crossings, row.id, field)
        <button
          class="plain"
          class.unset={minutes is none}
          disabled={not may_edit}
          aria-label="{row.name} to {village.name_in(villages, field)}"
          on.click={@chosen = (row.id, field)}
        >
          if minutes is some(known) { {wording.minutes(known)} } else { "Not set" }
        </button>
      }
    }
  </data_table.Table>
  if @chosen is some((from, to)) {
    <SailingTimeEditor
      villages={villages}
      crossings={crossings}
      from={from}
      to={to}
      on.close={@chosen = none}
    />
  }
}

pub view SailingTimeEditor(
  villages: List<ListedVillage>,
  crossings: List<Crossing>,
  from: Text,
  to: Text,
  on.close,
) {
  live saved: SailingMinutes? =
    SailingMinutes.of(sailing.minutes_between(crossings, from, to) else 0)
  var draft = Draft.of(@saved)

  <dialog.Dialog aria-label="Sailing time" on.close={on.close()}>
    <form
      edits={edit @draft}
      key="{from} {to}"
      on.submit={
        await Server.sailing_times.set(from, to, form)
        on.close()
      }
    >
      <h2>"Between {village.name_in(villages, from)} and {village.name_in(villages, to)}"</h2>
      <Field label="Minutes" inputmode="numeric" value={edit @draft} autofocus/>
      <p class="muted">
        "From casting off to tying up, in either direction. Allow for a headwind."
      </p>
      <footer>
        <button type="button" on.click={on.close()}>"Cancel"</button>
        <button class="primary">"Save"</button>
      </footer>
    </form>
  </dialog.Dialog>
}
