// A village's changes. The skipper's preview is drawn by this too, so it's what residents get.
import ../../share/notice { Change, Kind }
import ../../share/wording

const short_list = 4

pub view NoticeList(changes: List<Change>) {
  var shows_all = false

  <ul class="notices">
    for i, change in changes if @shows_all or i < short_list key i { <ChangeRow change={change}/> }
  </ul>
  if changes.size > short_list {
    <button class="link more" on.click={@shows_all = not @shows_all}>
      if @shows_all { "Show fewer" } else { "Show {changes.size - short_list} more" }
    </button>
  }
}

view ChangeRow(change: Change) {
  <li>
    <KindBadge kind={change.kind()}/>
    <div>
      if change.now is some(slot) { <strong>{wording.when(slot)}</strong> }
      for slot in change.was key slot {
        <span>
          if change.now is not none { "Was " } <del>{wording.when(slot)}</del>
        </span>
      }
      if not change.reason.is_blank() { <small>{change.reason}</small> }
    </div>
  </li>
}

pub view KindBadge(kind: Kind) {
  <span
    class="badge"
    class.warning={kind is :moved}
    class.success={kind is :added}
    class.danger={kind is :canceled}
  >
    {kind.title}
  </span>
}
