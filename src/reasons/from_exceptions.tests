// The reason that a cancellation, a closure or a move gives its line, and correcting it.
import random
import test_tabs { css, open_tab }
import server/scenarios { checkpoint, set_peer, stored_rows, wait }
import ../../share/exception { Reason }
import ../../share/notice { Change }
import ../account { joined }
import ../exception_log
import ../fjord {
  canceled_reasons_at, changes_at, Fjord, lines_at, mails_to, march, on, published_fjord, skip_to,
  weekly,
}
import ../homes
import ../main { play }
import ../plan
import ../review

fn close(f: Fjord, reason: Reason) { f.close_from(15, 21, reason) }

test "a notice gives the reason for its own call" with scenarios {
  play(() => {
    f = published_fjord()
    f.cancel(f.vik, 16, "Easter")
    f.cancel(f.vik, 2, "Gale")
    f.move(f.vik, 9, on(10, "10:00", "Dentist"))
    expect f.review().news[0].notices.map(it => copy it.reason) == ["Gale", "Dentist", "Easter"]
  })
}

test "a cancellation's reason is corrected through the skipper, with no notice and no mail"
    with scenarios, test_tabs {
  (reason, for_the_skipper) = each(
    (
      Reason("No crew"),
      "Vik's canceled visit on Tue 16 Mar, 10:00–11:00 gets the reason “No crew”.",
    ),
    (Reason(""), "Vik's canceled visit on Tue 16 Mar, 10:00–11:00 no longer has a reason."),
  )

  play(() => {
    f = published_fjord()
    joined("ragna").send(Server.homes.choose(f.vik, true))
    f.cancel(f.vik, 16, "Librarian in hospital")
    f.publish()
    wait(1m)
    since = checkpoint()
    f.withdraw_last()
    f.cancel(f.vik, 16, reason)
    expect canceled_reasons_at(f.vik) == ["Librarian in hospital"]
    expect f.sverre.post_call(Server.review.of_draft()).body.contains(`"corrections":[{"was":`)

    skippers = f.sverre.open_tab("/publish")
    expect skippers.texts(css(".other-edits li")) == [for_the_skipper]
    expect skippers.is_visible("The boat can reach every call. No village gets a notice.")
    skippers.click("Publish the timetable")
    skippers.click("Publish")
    expect skippers.count(css(".other-edits li")) == 0
    expect skippers.texts(css(".history small")) == ["No notices", "Notices to Vik", "No notices"]

    wait(1m)
    tab = open_tab("/villages/{f.vik}")
    expect tab.texts(css(".notices .badge")) == ["Canceled"]
    expect tab.texts(css(".notices small")) == if reason.is_empty() { [] } else { [reason] }
    expect not tab.received_text().contains("hospital") and since.outgoing_calls("MAIL").is_empty()
  })
}

test "a closure's reason is corrected in each village" with scenarios {
  play(() => {
    f = published_fjord()
    close(f, "Easter")
    f.publish()
    f.withdraw_last()
    close(f, "Engine repair")
    f.publish()
    for id in [copy f.vik, copy f.nes] {
      expect canceled_reasons_at(id) == ["Engine repair"]
      expect changes_at(id).map(change => change.was.map(slot => slot.date())) == [[march(16)]]
    }

    expect stored_rows("published.bulletins").size == 2
  })
}

test "a mail that's still waiting gives the corrected reason" with scenarios {
  play(() => {
    f = published_fjord()
    joined("ragna").send(Server.homes.choose(f.vik, true))
    set_peer("smtp", :down)
    f.cancel(f.vik, 16, "Librarian in hospital")
    f.publish()
    f.withdraw_last()
    f.cancel(f.vik, 16, "No crew")
    f.publish()
    since = checkpoint()
    set_peer("smtp", :ok)
    wait(20m)
    expect mails_to("ragna", since).map(body => Text(body.lines()[0]))
      == ["Canceled: Tue 16 Mar, 10:00–11:00. No crew"]
  })
}

test "a closure isn't blamed for a call that was gone already" with scenarios {
  is_extra = each(false, true)
  play(() => {
    f = published_fjord()
    if is_extra {
      f.add_visit(f.vik, on(17, "10:00"))
      f.publish()
      f.cancel(f.vik, 17, "Author ill")
    } else {
      f.remove_round(f.round_id())
    }

    f.publish()
    before = canceled_reasons_at(f.vik)
    f.close_from(if is_extra { 17 } else { 16 }, 21, "Easter")
    f.publish()
    expect canceled_reasons_at(f.vik) == before
  })
}

test "a moved visit's corrected reason is read by the skipper, and outlasts the call"
    with scenarios {
  (reason, for_the_skipper) = each(
    (Reason("School trip"), "Vik on Thu 4 Mar has the note “School trip”."),
    (Reason(""), "Vik on Thu 4 Mar no longer has a note."),
  )

  play(() => {
    f = published_fjord()
    f.move(f.vik, 9, on(4, "10:00", "Librarian in hospital"))
    f.publish()
    f.move(f.vik, 4, on(4, "10:00", reason))
    read = f.review()
    expect read.other_edits == [for_the_skipper] and read.corrected.is_empty()
    f.publish()
    skip_to(5, "10:00")
    expect changes_at(f.vik).map(it => copy it.reason) == [reason]
  })
}

test "moved visits' corrected reasons are a sentence each, though their lines are joined"
    with scenarios, test_tabs {
  play(() => {
    f = published_fjord()
    for day in [9, 16, 23] { f.move(f.vik, day, on(day + 2, "10:00", "Gale")) }
    f.publish()
    for day in [11, 18, 25] { f.move(f.vik, day, on(day, "10:00", "Quay repairs")) }
    read = f.review()
    expect read.news.all(it => it.notices.is_empty()) and read.corrected.is_empty()
    expect read.other_edits
      == [11, 18, 25].map(day => "Vik on Thu {day} Mar has the note “Quay repairs”.")
    f.publish()
    expect lines_at(f.vik) == [
      "Moved | Thursdays 10:00–11:00 | Was Tuesdays 10:00–11:00 | every week from 11 March to 25 March | Quay repairs",
    ]
  })
}

test "a day that's moved onto another's published time reads as canceled, with no reason"
    with scenarios, test_tabs {
  play(() => {
    f = published_fjord()
    f.move_day(16, 18, "10:00", "Gale")
    f.move_day(9, 16, "10:00", "Gale")
    read = f.review()
    expect read.news.map(it => Int(it.notices.size)) == [2, 2, 0]
    expect read.other_edits
      == ["Vik", "Nes"].map(name => "{name} on Tue 16 Mar has the note “Gale”.")
    f.publish()
    expect lines_at(f.vik)
      == ["Canceled | Tue 9 Mar, 10:00–11:00", "Added | Thu 18 Mar, 10:00–11:00 | Gale"]
  })
}

// ## Any order of edits

// What the draft has for Vik's visit on the 16th. `excuses` has each reason that a closure has had.
type Story {
  fjord: Fjord,
  cancellation: Reason? = none,
  is_moved: Bool = false,  // to the 25th
  closure: Reason? = none,
  excuses: List<Text> = [],
  is_in_round: Bool = true,
}

test "each publishing gives a canceled line the reason of whatever then takes its call away"
    with scenarios {
  set_time_limit(5m)
  seed = each(1..=32)
  play(() => {
    var story = Story { fjord: published_fjord() }, dice = random.new(seed)
    for step in 0..60 {
      if dice.below(3) == 0 {
        story.publish()
        continue
      }

      before = changes_at(story.fjord.vik)
      story.edit_draft(dice.below(8), Reason(if dice.below(5) == 0 { "" } else { "Reason {step}" }))
      expect changes_at(story.fjord.vik) == before
    }
  })
}

fn Story.withdraw(self, is_closure: Bool) {
  log = @fjord.liv.send(Server.exception_log.list()).filter_map(it => copy it.verdict)
  verdict = log.first_where(it => (it.entry.exception is :closure(_, _)) == is_closure) else return
  @fjord.withdraw(verdict)
}

// Where the plan shows it. A canceled visit is shown at the time that residents know.
fn Story.day(self) -> Int {
  thursday = copy @fjord.liv.send(Server.plan.week(march(25))).days[3]
  if thursday.calls.is_empty() and thursday.gone.is_empty() { 16 } else { 25 }
}

fn Story.edit_draft(edit self, choice: Int, reason: Reason) {
  f = copy @fjord
  match choice {
    0 | 1 if @is_in_round => {
      if @cancellation is not none { @withdraw(false) }
      @cancellation = none
      if f.standing(f.vik, @day()).is_off { return }
      f.cancel(f.vik, @day(), reason)
      (@cancellation, @is_moved) = (reason, false)
    }
    2 if @is_in_round => {
      f.move(f.vik, @day(), on(25, "10:00"))
      (@cancellation, @is_moved) = (none, true)
    }
    3 => {
      @withdraw(true)
      close(f, reason)
      @closure = reason
      @excuses.push(reason)
    }
    4 => {
      @withdraw(true)
      @closure = none
    }
    5 => @edit_round(if @is_in_round and reason.size % 2 == 0 { "09:00" } else { "10:00" })
    else => {
      @withdraw(false)
      (@cancellation, @is_moved) = (none, false)
      if choice == 7 { @edit_round(none) }
    }
  }
}

fn Story.edit_round(edit self, arrives: Str?) {
  var stops: List<(Text, Text)> = [(@fjord.nes, "12:00")]
  if arrives is some(time) { stops.insert(0, (@fjord.vik, time)) }
  @fjord.edit_round(@fjord.round_id(), weekly(:tuesday, stops))
  @is_in_round = arrives is not none
}

fn Story.lines(self) -> List<Change> {
  changes_at(@fjord.vik).filter(line => {
    line.now is none and line.was.any(slot => [march(16), march(25)].has(slot.date()))
  })
}

fn Story.publish(self) {
  (before, read) = (@lines(), @fjord.review())
  if read.refusal is some(why) {
    expect why.contains("already published")
    return
  }

  @fjord.publish()
  var corrected = 0
  for line in @lines() {
    earlier = before.first_where(it => line.was.all(slot => it.was.has(slot)))
    showed = earlier?.reason else @first_reason(line)
    expect line.reason == (@cause() else @blamed_closure(line, showed) else showed)
    if line.reason != showed { corrected += 1 }
  }

  expect read.corrected
      .filter(it => it.text.starts_with("Vik's canceled visit"))
      .sum(it => it.calls.size)
    == corrected
}

fn Story.cause(self) -> Text? {
  if @cancellation is some(reason) { return reason }
  if @is_in_round and not @is_moved { @closure } else { none }
}

// A notice gives a closure's reason for any call on its days.
fn Story.first_reason(self, line: Change) -> Text {
  if @cause() is some(reason) { return reason }
  if line.was.last()?.date() == march(16) { @closure else "" } else { "" }
}

// A closure answers for a call that's gone anyway, if the line shows a closure's reason.
fn Story.blamed_closure(self, line: Change, showed: Text) -> Text? {
  is_blamed = @excuses.has(showed) and line.was.any(slot => slot.date() == march(16))
  if is_blamed { @closure } else { none }
}
