// Every exception, and what became of it.
import calls
import fields
import time { Date }
import extra/data_table
import widgets/tabs
import ../../share/exception { Verdict }
import ../../share/village { ListedVillage }
import ../../share/wording
import ../../src/account
import ../../src/exception_log
import ../../src/exception_log { LoggedException }
import ../../src/exceptions
import ../../src/rounds
import ../../src/villages
import ./exception_dialogs { ExceptionButtons }
import ./exception_words
import ./layout { Wide }
import ./withdrawing

table Status | title: Str      | tone: Literal {
  drafted    | "Not published" | "warning"
  published  | "Published"     | "success"
  flagged    | "To settle"     | "danger"
  past       | "Past"          | ""
  withdrawn  | "Withdrawn"     | ""
}

type Period = current | earlier

data Row { id: Text, what: Text, date: Date, reason: Text, status: Status, by: Text }

Row is fields.Fields

view ExceptionsScreen(edit show: Period = :current) at "/exceptions" in Wide {
  live me = await Server.account.me()
  live log = await Server.exception_log.list()
  live villages = await Server.villages.list()
  live pattern = await Server.rounds.pattern()
  live rows = @log.map(logged => row_for(logged, @villages))

  <title>"Exceptions"</title>
  <header>
    <hgroup>
      <h1>"Exceptions"</h1><p>"To move or cancel one visit, press it in the plan."</p>
    </hgroup>
    if @me.allowed.has(:edit_draft) and not @villages.is_empty() {
      <ExceptionButtons date={@pattern.today} villages={@villages}/>
    }
  </header>
  <tabs.Tabs
    id="periods"
    aria-label="Which exceptions"
    items={Period.all}
    selected={@show}
    on.select={@show = value}
  >
    view label(period) {
      if period is :current { "Current" } else { "Past and withdrawn" }
    }
  </tabs.Tabs>
  <tabs.Panel id="periods">
    <ExceptionTable
      key={@show}
      rows={@rows.filter(row => (row.status is :past | :withdrawn) == (@show is :earlier))}
      log={@log}
      order={if @show is :current { "date" } else { "-date" }}
    />
  </tabs.Panel>
}

view ExceptionTable(rows: List<Row>, log: List<LoggedException>, order: Str) {
  live columns = [
    data_table.column("what", "Exception", cell_class: "wrap"),
    data_table.column("date", "Date"),
    data_table.column("reason", "Reason", cell_class: "wrap"),
    data_table.column("status", "Status"),
    data_table.column("by", "By"),
    data_table.actions_column("Actions", width: 110),
  ]
  live table = data_table.table(rows, row => row.id, @columns, default_sort: order)

  <data_table.DataTable table={@table} label="Exceptions" empty="There are none.">
    view cell(row, field) {
      match field {
        "date" => "{wording.day_and_month(row.date)} {row.date.year}"
        "status" => <span class="badge {row.status.tone}">{row.status.title}</span>
        "actions" => {
          logged = log.first_where(it => it.entry.id == row.id) else return
          if logged.may_withdraw and logged.verdict is some(verdict) {
            <WithdrawButton verdict={verdict} title={row.what}/>
          }
        }
        else => "{@table.cell_text(row, field)}"
      }
    }
  </data_table.DataTable>
}

view WithdrawButton(verdict: Verdict, title: Text) {
  live decision = calls.deciding_on(verdict)

  <button
    class="ghost small"
    aria-label="Withdraw: {title}"
    on.click={
      if await withdrawing.is_agreed(verdict, title) {
        await Server.exceptions.withdraw(@decision.seen)
      }
    }
  >
    "Withdraw"
  </button>
}

fn row_for(logged: LoggedException, villages: [ListedVillage]) -> Row {
  entry = logged.entry
  Row {
    id: entry.id,
    what: exception_words.describe(entry, villages),
    date: entry.date(),
    reason: entry.reason,
    status: match logged.verdict?.fate {
      none => :withdrawn
      some(:over) => :past
      some(:in_effect) => if logged.is_published { :published } else { :drafted }
      else => :flagged
    },
    by: if logged.withdrawn_by is some(name) {
      "{logged.made_by}, withdrawn by {name}"
    } else {
      logged.made_by
    },
  }
}
