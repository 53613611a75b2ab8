// Whose turn it is with the draft, and the forms that pass it on.
import calls
import icons { Icon }
import ../../share/wording
import ../../src/handover
import ../../src/handover { ShownHandover, Status }
import ./layout { Field }

pub view HandoverNote(handover: ShownHandover) {
  <div class="alert handover" class.warning={handover.kind is :sent_back}>
    <Icon name={icons.message_square}/>
    <div>
      <strong>
        match handover.kind {
          :ready => "{handover.by} has asked the skipper to publish."
          :sent_back => "{handover.by} has sent the draft back."
        }
      </strong>
      if not handover.message.is_blank() { <p>"“{handover.message}”"</p> }
      if handover.is_edited_since { <p>"It has been edited since."</p> }
    </div>
  </div>
}

// Reminds the crew that what they see in the plan isn't what residents see.
pub view UnpublishedNote(status: Status) {
  if status.ends_soon is some(last) {
    <p class="status danger">
      <span>
        "The published timetable only runs to {wording.full_date(last)}. "
        <a href="/publish">"Extend it"</a>
      </span>
    </p>
  }
  if status.handover is some(handover) and not handover.is_edited_since {
    <HandoverNote handover={handover}/>
  } else if status.has_unpublished_edits {
    <p class="status warning">
      <span>
        "The draft has edits that residents can't see yet. " <a href="/publish">"Review them"</a>
      </span>
    </p>
  }
}

pub view AskForm() {
  <form
    class="fields"
    on.submit={
      await Server.handover.ask_to_publish(form)
      form.reset()
    }
  >
    <Field label="A word to the skipper (optional)" name="message" autocomplete="off"/>
    <button class="primary"><Icon name={icons.send}/>"Ask the skipper to publish"</button>
  </form>
}

pub view SendBackForm(revision: Int) {
  live decision = calls.deciding_on(revision)

  <form class="fields" on.submit={await Server.handover.send_back(@decision.seen, form)}>
    <Field label="Or say what needs changing" name="message" autocomplete="off"/>
    <button><Icon name={icons.undo_2}/>"Send it back"</button>
  </form>
}
