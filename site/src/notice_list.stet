// A village's changes. The skipper's preview is drawn by this too, so it's what residents get.
import ../../share/notice { Notice }
import ../../share/wording

const short_list = 4

pub view NoticeList(notices: List<Notice>) {
  var shows_all = false

  <ul class="notices">
    for i, notice in notices if @shows_all or i < short_list key i { <NoticeRow notice={notice}/> }
  </ul>
  if notices.size > short_list {
    <button class="link more" on.click={@shows_all = not @shows_all}>
      if @shows_all { "Show fewer" } else { "Show {notices.size - short_list} more" }
    </button>
  }
}

view NoticeRow(notice: Notice) {
  live kind = notice.kind()

  <li>
    <span
      class="badge"
      class.warning={@kind is :moved}
      class.success={@kind is :added}
      class.danger={@kind is :canceled}
    >
      {@kind.title}
    </span>
    <div>
      if notice.now is some(slot) { <strong>{wording.when(slot)}</strong> }
      if notice.was is some(slot) { <del>{wording.when(slot)}</del> }
      if not notice.reason.is_blank() { <small>{notice.reason}</small> }
    </div>
  </li>
}
