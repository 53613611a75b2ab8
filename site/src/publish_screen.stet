// What publishing the draft would tell each village. Only the skipper has the button.
import calls
import icons { Icon }
import locale
import widgets/dialog
import widgets/toasts
import ../../share/oslo
import ../../share/wording
import ../../src/account
import ../../src/handover
import ../../src/problems
import ../../src/publishing
import ../../src/review
import ../../src/review { CorrectedLine, PastEdition, Review }
import ../../src/villages
import ./handover_card { AskForm, HandoverNote, SendBackForm }
import ./layout { Wide }
import ./notice_list { NoticeList }
import ./problem_list { ProblemList }

view PublishScreen() at "/publish" in Wide {
  live me = await Server.account.me()
  live draft = await Server.review.of_draft()
  live problems = await Server.problems.list()
  live villages = await Server.villages.list()
  live status = await Server.handover.status()
  live is_asked = @status.handover?.kind == :ready
  live is_waiting = @is_asked and @status.handover?.is_edited_since == false

  <title>"Publish"</title>
  <header>
    <hgroup>
      <h1>"Publish"</h1>
      <p>
        if @draft.published_through is some(last) {
          "Residents can see the timetable to {wording.full_date(last)}."
        } else {
          "Residents can't see a timetable yet."
        }
      </p>
    </hgroup>
  </header>
  if @status.handover is some(handover) { <HandoverNote handover={handover}/> }
  <ProblemList problems={@problems} villages={@villages} may_edit={@me.allowed.has(:edit_draft)}/>
  <Decision draft={@draft} may_publish={@me.allowed.has(:publish)}>
    if @me.allowed.has(:edit_draft) and @draft.refusal is none and not @is_waiting { <AskForm/> }
    if @me.allowed.has(:publish) and @is_asked { <SendBackForm revision={@status.revision}/> }
  </Decision>
  <News draft={@draft}/>
  if not @draft.other_edits.is_empty() or not @draft.corrected.is_empty() {
    <section>
      <h2>"Also in this draft"</h2>
      <ul class="other-edits">
        for i, line in @draft.other_edits key i { <li>{line}</li> }
        for i, line in @draft.corrected key i { <CorrectedRow line={line}/> }
      </ul>
    </section>
  }
  if not @draft.history.is_empty() { <History editions={@draft.history}/> }
}

view Decision(draft: Review, may_publish: Bool, children: view()) {
  live decision = calls.deciding_on(draft.proposal)
  live notified = draft.news.count(village => not village.notices.is_empty())
  live effect = if @notified == 0 {
    "No village gets a notice."
  } else {
    "Notices go to {@notified.with_noun("village", "villages")}."
  }

  <div class="card stack decision">
    <dl class="stats">
      <div>
        <dt>"Calls to {wording.day_and_month(draft.proposal.through)}"</dt>
        <dd>"{draft.call_count}"</dd>
      </div>
      <div><dt>"Moved"</dt><dd>"{draft.proposal.moved}"</dd></div>
      <div><dt>"Added"</dt><dd>"{draft.proposal.added}"</dd></div>
      <div><dt>"Canceled"</dt><dd>"{draft.proposal.canceled}"</dd></div>
    </dl>
    <div class="row">
      if draft.refusal is some(reason) {
        <p class="muted">{reason}</p>
      } else {
        <p class="status success">"The boat can reach every call. {@effect}"</p>
      }
      if may_publish {
        <button
          class="primary end"
          disabled={draft.refusal is not none}
          on.click={
            if await dialog.confirm("Publish this timetable?", @effect, accept: "Publish") {
              await Server.publishing.publish(@decision.seen)
              toasts.show("The timetable is published.", kind: :success)
            }
          }
        >
          <Icon name={icons.send}/>"Publish the timetable"
        </button>
      }
    </div>
    children()
  </div>
}

view News(draft: Review) {
  live unchanged =
    draft.news.filter(village => village.notices.is_empty()).map(village => copy village.name)

  if @unchanged.size < draft.news.size {
    <section>
      <h2>"What each village will be told"</h2>
      <div class="cards">
        for village in draft.news if not village.notices.is_empty() {
          <article class="card stack news">
            <h3>{village.name}</h3>
            <NoticeList changes={village.notices.map(notice => notice.as_change())}/>
          </article>
        }
      </div>
      if not @unchanged.is_empty() {
        <p class="muted unchanged">"Nothing changes for {locale.list(@unchanged)}."</p>
      }
    </section>
  }
}

view CorrectedRow(line: CorrectedLine) {
  <li>
    <span>{line.text}</span>
    if line.calls.size > 1 {
      <details>
        <summary>"All {line.calls.size} calls"</summary>
        for i, slot in line.calls key i { <div>{wording.when(slot)}</div> }
      </details>
    }
  </li>
}

view History(editions: List<PastEdition>) {
  <section>
    <h2>"Published lately"</h2>
    <ul class="list history">
      for edition in editions {
        <li>
          <div>
            "{wording.day(oslo.date(edition.at))} at {wording.clock(oslo.clock(edition.at))}, by {edition.skipper}"
            <small>
              if edition.notified.is_empty() {
                "No notices"
              } else {
                "Notices to {locale.list(edition.notified)}"
              }
            </small>
          </div>
        </li>
      }
    </ul>
  </section>
}
