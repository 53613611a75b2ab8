// Decides which reason a village reads on each of its lines. The first of these that applies wins:
//
//   A moved or added line                    A canceled line
//   1. its exception, as the call's note     1. the cancellation that takes its call away
//   2. the round's change that brings it     2. the closure that does
//   3. nothing                               3. the round's change that does
//                                            4. what it showed before, if anything
//
// That's asked three times: `explain` gives a new notice its reason, `corrections` brings each line
// up to date at every publishing, and `as_shown` has the last word on a page or in a mail. The
// searching is left to cancellations.stet, and for a round's change to causes.stet.
import ../share/notice
import ../share/notice { Change, Correction, Notice }
import ../share/visit { Slot, Visit }
import ./cancellations { Cancellations }
import ./causes { Cause, Causes }
import ./draft { Draft }
import ./forecast { Forecast }
import ./published { Published, Sent }

// Where the reasons come from, if the draft is published now.
pub type Reasons {
  planned: read Forecast,
  published: read Published,
  cancellations: Cancellations,
  causes: Causes,
}

pub fn Reasons.new(draft: Draft, planned: Forecast, published: Published) -> Reasons {
  from planned, published

  Reasons {
    planned,
    published,
    cancellations: Cancellations(planned, draft.all_entries()),
    causes: Causes { rounds: draft.listed_rounds(), published: published.latest()?.rounds else [] },
  }
}

// ## A new notice

// A notice comes with its new call's note, if it has one, and keeps that unless a cause is found.
pub fn Reasons.explain(self, notices: [Notice]) -> List<Notice> {
  claim every new in result { notices.any(it => it.was == new.was and it.now == new.now) }
  claim every notice in notices {
    result.any(it => it.was == notice.was and it.now == notice.now)
  }

  notices.map(notice => match @of_notice(notice) {
    some(cause) => Notice { ..notice, reason: cause.reason, origin: cause.origin }
    none => notice
  })
}

fn Reasons.of_notice(self, notice: Notice) -> Cause? {
  if notice.now is some(slot) {
    new = try @planned.calls.first_where(call => call.slot == slot)?.visit
    if @planned.exception_id(new) is not none { return none }
    return @causes.bringing(new) else try @causes.bringing(try notice.visit)
  }

  gone = try @published.calls.get(try notice.was?.starts)?.call
  last_on = @published.revision_of(@published.editions.size())
  if @cancellations.of_call(gone, last_on) is some(reason) { return Cause { reason } }
  @causes.taking_away(gone.visit) else try @causes.bringing(gone.visit)
}

// ## Correcting a line

// A notice is never rewritten, so each line whose reason is out of date gets a correction. The
// lines are those that the village will have once it has these `new` notices too.
pub fn Reasons.corrections(self, village_id: Str, new: [Notice], now: Moment) -> List<Correction> {
  edition = @published.editions.size() + 1
  history = @published.sent_to(village_id) + new.map(it => Sent { edition, word: :notice(it) })
  notice.net_changes(history.map(sent => copy sent.word), now).filter_map(line => {
    if line.now is some(slot) {
      cause = try @of_new_time(village_id, line, slot)
      from_change = if line.origin is none { "" } else { line.reason }
      if cause.reason == from_change { none } else { correction(slot, cause) }
    } else {
      slot = try line.was.last()
      cause = try @of_canceled(village_id, line, slot, history)
      if cause.reason == line.reason { none } else { correction(slot, cause) }
    }
  })
}

fn correction(slot: Slot, cause: Cause) -> Correction {
  Correction { slot, reason: cause.reason, origin: cause.origin }
}

// What a round's change has to say of a moved or added line, which may be blank. An exception's
// reason needs no correction, since `as_shown` reads it from the call. None leaves the line alone.
fn Reasons.of_new_time(self, village_id: Str, line: Change, slot: Slot) -> Cause? {
  followed = if line.origin is some(origin)
      and @causes.still_gives(origin, village_id, line.date()) {
    @causes.behind(origin, line.date())
  } else {
    none
  }

  cause = match @planned.calls.first_where(it => it.slot == slot) {
    none => return followed  // It has begun.
    some(call) if not call.note.is_blank() => return none
    some(call) if @planned.exception_id(call.visit) is not none => none
    some(call) if line.origin is none => @causes.bringing(call.visit)
    some(call) => if followed is none { @causes.holding(call.visit) } else { followed }
  }

  cause else Cause { reason: "" }
}

// `slot` is the last time that the line's call had. None leaves the line alone.
fn Reasons.of_canceled(self, village_id: Str, line: Change, slot: Slot, history: [Sent]) -> Cause? {
  own = visit_that_had(slot, history)
  last_on = @published.revision_of(last_edition_with(slot, history))
  if @cancellations.of_line(village_id, line, own, last_on) is some(reason) {
    return Cause { reason }
  }

  // A change with no reason only replaces another change's.
  cause = @causes.taking_away(try own) else try @causes.behind(try line.origin, line.date())
  if cause.reason.is_blank() and line.origin is none { none } else { cause }
}

fn visit_that_had(slot: Slot, history: [Sent]) -> Visit? {
  for sent in reverse history {
    if sent.word is :notice(it) and it.was == slot { return it.visit }
  }

  none
}

// The last edition that had the call with that time, there or wherever it was moved to.
fn last_edition_with(slot: Slot, history: [Sent]) -> Int {
  var edition = 0, moved_to: Slot? = none
  for sent in history {
    if sent.word is :notice(it) and it.was is some(was) and (was == slot or was == moved_to) {
      (edition, moved_to) = (sent.edition - 1, it.now)
    }
  }

  edition
}

// ## Showing a line

// `note` is that of the line's published call, if it's on. It can change with no notice, so it's
// the reason to show, unless it's blank and a round's change accounts for the line.
pub fn as_shown(line: Change, note: Text?) -> Change {
  reason = note else return line
  if reason.is_blank() and line.origin is not none { line } else { Change { ..line, reason } }
}
