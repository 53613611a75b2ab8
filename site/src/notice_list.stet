// A village's changes. The skipper's preview is drawn by this too, so it's what residents get.
import ../../share/joined
import ../../share/joined { Line }
import ../../share/notice { Change, Kind }
import ../../share/wording

const short_list = 4

pub view NoticeList(changes: List<Change>) {
  live lines = joined.lines(changes)
  var shows_all = false

  <ul class="notices">
    for i, line in @lines if @shows_all or i < short_list key i {
      if line.changes is [only] { <ChangeRow change={only}/> } else { <JoinedRow line={line}/> }
    }
  </ul>
  if @lines.size > short_list {
    <button class="link more" on.click={@shows_all = not @shows_all}>
      if @shows_all { "Show fewer" } else { "Show {@lines.size - short_list} more" }
    </button>
  }
}

view ChangeRow(change: Change) {
  <li>
    <KindBadge kind={change.kind()}/>
    <div>
      <Times change={change}/>
      if not change.reason.is_blank() { <small>{change.reason}</small> }
    </div>
  </li>
}

view Times(change: Change) {
  if change.now is some(slot) { <strong>{wording.when(slot)}</strong> }
  for slot in change.was key slot {
    <span>
      if change.now is not none { "Was " } <del>{wording.when(slot)}</del>
    </span>
  }
}

view JoinedRow(line: Line) {
  live first = line.changes[0]

  <li class="joined">
    <KindBadge kind={@first.kind()}/>
    <div>
      if @first.now is some(slot) { <strong>{joined.weekly_time(@first, slot)}</strong> }
      for slot in @first.was key slot {
        <span>
          if @first.now is not none { "Was " } <del>{joined.weekly_time(@first, slot)}</del>
        </span>
      }
      <p class="dates">{line.dates().text()}</p>
      if not @first.reason.is_blank() { <small>{@first.reason}</small> }
      <details>
        <summary>"All {line.changes.size} calls"</summary>
        for i, change in line.changes key i {
          <div class="call-change"><Times change={change}/></div>
        }
      </details>
    </div>
  </li>
}

pub view KindBadge(kind: Kind) {
  <span
    class="badge"
    class.warning={kind is :moved}
    class.success={kind is :added}
    class.danger={kind is :canceled}
  >
    {kind.title}
  </span>
}
