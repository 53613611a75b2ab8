// Vik's visit on Tuesday the 2nd is put off to Friday the 5th, and that's published. On Monday the
// librarian puts it back.
import test_tabs { css }
import server/scenarios { anonymous }
import ../share/round { Round }
import ../share/wording
import ./exception_log
import ./fjord { Fjord, march, on, published_fjord, skip_to, weekly }
import ./main { play }
import ./timetable

fn put_off() -> Fjord {
  f = published_fjord()
  f.move(f.vik, 2, on(5, "10:00"))
  f.publish()
  f
}

fn put_back() -> Fjord {
  f = put_off()
  f.withdraw_last()
  f
}

// The notices that publishing would bring Vik.
fn notices(f: Fjord) -> List<Text> {
  f.review().news[0].notices.map(notice => {
    days = [notice.was, notice.now].filter_map(slot => wording.day(try slot?.date()))
    Text("{notice.as_change().kind().title} {days.join(" to ")} {notice.reason}".trim())
  })
}

test "a visit that's put back too late stays on the day that residents know, until it's settled"
    with scenarios, test_tabs {
  play(() => {
    f = put_back()
    skip_to(3, "10:00")
    expect f.publish() fails e and e.message.contains("has problems")
    tab = f.liv.open_tab("/plan?week=2027-03-08")
    expect tab.texts(css(".problems li div > *")) == [
      "Vik wasn't put back to Tue 2 Mar in time",
      "That time passed before it was published, and the village still expects the boat on Fri 5 Mar, 10:00–11:00. Cancel the visit, or move it, even to that same time.",
    ]

    expect tab.texts(css(".weeks .flagged")) == ["9"]
    tab.click("Show the week")
    tab.click("Change Vik, Fri 5 Mar, 10:00–11:00")
    if each(true, false) {
      tab.click("Move visit")
      expect notices(f).is_empty()
    } else {
      tab.click("Cancel it")
      tab.type("Reason", "No crew")
      tab.click("Cancel visit")
      expect notices(f) == ["Canceled Fri 5 Mar No crew"]
    }

    expect tab.count(css(".problems")) == 0
    f.publish()
    log = f.liv.send(Server.exception_log.list())
    expect log.map(logged => copy logged.withdrawn_by) == [some("liv"), none]
  })
}

test "a visit that's put back and published in time is just moved" with scenarios, test_tabs {
  play(() => {
    f = put_back()
    if each(false, true) { skip_to(2, "09:59") }
    expect f.liv.open_tab("/plan").count(css(".problems")) == 0
    expect notices(f) == ["Moved Fri 5 Mar to Tue 2 Mar"]
    f.publish()
    skip_to(3, "10:00")
    expect f.liv.open_tab("/plan").count(css(".problems")) == 0
  })
}

test "the flag goes if the boat makes the published call" with scenarios, test_tabs {
  play(() => {
    f = put_back()
    skip_to(5, "10:01")
    tab = f.liv.open_tab("/plan")
    expect tab.count(css(".problems")) == 0
      and tab.texts(css(".call.begun strong")) == ["Nes", "Vik"]
    expect notices(f).is_empty()
    f.publish()
    expect anonymous().send(Server.timetable.village(f.vik)).is_here
  })
}

type Withdrawal = at_once | after_another_move | after_canceling

type RoundEdit = no_edit | renamed | earlier | monday | thursday | without_vik | removed

fn edit_the_round(f: Fjord, how: RoundEdit) {
  listed = f.listed(f.round_id())
  f.edit_round(listed.id, match how {
    :no_edit => return
    :renamed => Round { ..listed.round, name: "The Tuesday round" }
    :earlier => weekly(:tuesday, [(f.vik, "08:00"), (f.nes, "12:00")])
    :monday => Round { ..listed.round, weekday: :monday }
    :thursday => Round { ..listed.round, weekday: :thursday }
    :without_vik => weekly(:tuesday, [(f.nes, "12:00")])
    :removed => return f.remove_round(listed.id)
  })
}

fn is_held_up(f: Fjord) -> Bool { f.review().refusal?.contains("has problems") == true }

test "however a move is withdrawn, only the librarian can take the village's visit away"
    with scenarios {
  (how, later_edit, day) = (each(Withdrawal.all), each(RoundEdit.all), each(2, 3))
  play(() => {
    f = put_off()
    if how is :after_another_move { f.move(f.vik, 5, on(6, "10:00")) }
    if how is :after_canceling { f.cancel(f.vik, 5) }
    f.withdraw_last()
    skip_to(day, "10:00")
    expect is_held_up(f)

    // A round's edits say nothing about a time that has passed, unless they give it a later one.
    edit_the_round(f, later_edit)
    if later_edit is :thursday {
      expect not is_held_up(f) and notices(f)[0] == "Moved Fri 5 Mar to Thu 4 Mar"
      skip_to(4, "10:00")
    }

    expect is_held_up(f) and f.standing(f.vik, 5).call.slot.date() == march(5)

    // On the day itself, an exception to a visit that its round has lost is flagged for that.
    f.cancel(f.vik, 5, "No crew")
    if f.verdicts()[0].fate is :lost { f.withdraw_last() }

    // Nes, which expects the boat at noon, has missed its Monday too.
    if later_edit is :monday and day == 2 { f.cancel(f.nes, 2) }
    f.publish()
  })
}

test "a visit that its round loses in good time goes as any other does" with scenarios {
  (how, is_withdrawn_first) = (each(RoundEdit.all), each(false, true))
  play(() => {
    f = put_off()
    if is_withdrawn_first { f.withdraw_last() }
    edit_the_round(f, how)
    if how is :monday and not is_withdrawn_first {
      expect f.withdraw_last() fails e and e.message.starts_with("Its usual time has passed.")
      return
    }

    if not is_withdrawn_first { f.withdraw_last() }
    skip_to(3, "10:00")
    expect is_held_up(f) == (how is :no_edit | :renamed | :earlier | :monday)
    skip_to(4, "10:00")
    expect is_held_up(f) == (how is not (:without_vik | :removed))
  })
}

test "a round's new time that passes unpublished is flagged, and isn't blamed on a move"
    with scenarios {
  play(() => {
    f = published_fjord()
    match each("no move", "never published", "published and put back") {
      "no move" => {}
      "never published" => {
        f.move(f.vik, 2, on(5, "10:00"))
        f.withdraw_last()
      }
      else => {
        f.move(f.vik, 2, on(5, "10:00"))
        f.move(f.vik, 5, on(2, "10:00", "As usual"))
        f.publish()
        f.withdraw_last()
        skip_to(1, "11:00")
        f.publish()
      }
    }

    edit_the_round(f, :earlier)
    skip_to(2, "09:00")
    expect is_held_up(f) and f.problems().overdue[0].lapse is :new_time
    f.cancel(f.vik, 2)
    expect notices(f)[0] == "Canceled Tue 2 Mar"
    f.publish()
  })
}

test "a withdrawn move to the published time is blamed, even if it was never published"
    with scenarios, test_tabs {
  play(() => {
    f = published_fjord()
    f.add_change(f.from(1, :thursday))
    f.publish()
    f.move(f.vik, 4, on(5, "10:00"))
    f.move(f.vik, 5, on(4, "10:00"))
    f.withdraw_last()
    f.withdraw_change(1)
    skip_to(2, "14:00")
    expect f.liv.open_tab("/plan").texts(css(".problems strong")) == [
      "Vik wasn't put back to Tue 2 Mar in time",
      "Nes's new time wasn't published before it passed",
    ]
  })
}

test "the flag goes if the round gets a later time that day" with scenarios {
  play(() => {
    f = put_back()
    skip_to(2, "10:30")
    id = f.round_id()
    f.edit_round(id, weekly(:tuesday, [(f.nes, "12:00"), (f.vik, "14:00")]))
    expect not is_held_up(f) and notices(f)[0] == "Moved Fri 5 Mar to Tue 2 Mar"
    skip_to(2, "14:00")
    expect is_held_up(f)
  })
}
