// The reason for a published call that another visit takes over before it's canceled. These scenes
// try each way that can happen, and go only by what the village and the crew are shown.
import server/scenarios { anonymous, wait }
import ../../share/exception { Reason }
import ../../share/round { Round }
import ../fjord { canceled_reason_on, changes_at, Fjord, fjord, march, on, weekly }
import ../main { play }
import ../timetable

type Takeover = same_round | new_round | new_time | new_weekday | next_round | kept_as_extra

// Publishes a call at Vik on Tuesday the 9th, and has a visit in the draft take it over. Returns
// that visit's day.
fn take_over(f: Fjord, how: Takeover) -> Int {
  tuesdays = weekly(:tuesday, [(f.vik, "10:00")])
  id = f.add_round(tuesdays)
  if how is :kept_as_extra { f.move(f.vik, 9, on(9, "11:00")) }
  f.publish()
  if how is :new_round | :new_time | :kept_as_extra { f.remove_round(f.round_id()) }

  match how {
    :same_round => {}
    :new_round => _ = f.add_round(tuesdays)
    :new_time => _ = f.add_round(weekly(:tuesday, [(f.vik, "14:00")]))
    :new_weekday => f.edit_round(id, weekly(:wednesday, [(f.vik, "10:00")]))
    :next_round => {
      f.edit_round(id, Round { ..tuesdays, ends_on: march(7) })
      _ = f.add_round(Round { ..tuesdays, starts_on: march(8) })
    }
    :kept_as_extra => f.keep_as_extra(f.verdicts()[0])
  }

  if how is :new_weekday { 10 } else { 9 }
}

test "a cancellation reaches the village with its reason, or else it's flagged" with scenarios {
  (how, is_moved_first, is_in_time) = (each(Takeover.all), each(false, true), each(false, true))
  play(() => {
    f = fjord()
    day = take_over(f, how)
    if is_moved_first { f.move(f.vik, day, on(15, "10:00")) }
    f.cancel(f.vik, if is_moved_first { 15 } else { day }, "Gale")
    expect f.verdicts().map(it => it.fate) == [:in_effect]
    if is_in_time {
      f.publish()
      expect canceled_reason_on(f.vik, 9) == "Gale"
    }

    wait(24h * 10)
    if not is_in_time { f.publish() }
    made = anonymous().send(Server.timetable.village(f.vik)).recent
    flagged = f.problems().exceptions
    expect made.any(it => it.slot.date() >= march(8)) == not is_in_time
    expect flagged.map(it => it.verdict.fate) == if is_in_time { [] } else { [:too_late] }
  })
}

test "a closure's reason reaches the village too" with scenarios {
  how = each(Takeover.all.filter(it => it is not :kept_as_extra))  // It would flag the extra visit.
  play(() => {
    f = fjord()
    _ = take_over(f, how)
    f.close_from(8, 12, "Repairs")
    f.publish()
    expect canceled_reason_on(f.vik, 9) == "Repairs"
  })
}

test "a cancellation that's published in time isn't taken for the village's other call that day"
    with scenarios {
  play(() => {
    f = fjord()
    _ = f.add_round(weekly(:tuesday, [(f.vik, "10:00")]))
    evenings = f.add_round(weekly(:tuesday, [(f.vik, "18:00")]))
    f.publish()
    f.cancel(f.vik, 2, "Gale")
    f.remove_round(evenings)
    f.publish()
    changes = changes_at(f.vik)
    expect changes[..2].map(it => copy it.reason) == ["Gale", ""]
    wait(48h)
    expect f.problems().exceptions.is_empty()
  })
}

test "a reason can be corrected after its call has passed to another round" with scenarios {
  (how, is_closure) = (each(Takeover.all), each(false, true))
  if is_closure and how is :kept_as_extra { return }  // It would flag the extra visit.
  play(() => {
    f = fjord()
    day = take_over(f, how)
    for reason in [Reason("Gale"), Reason("No crew")] {
      if is_closure {
        if reason != "Gale" { f.withdraw_last() }
        f.close_from(8, 12, reason)
      } else {
        // An extra visit's cancellation is over once it's published, so it's added afresh.
        if reason != "Gale" and how is :kept_as_extra {
          f.add_visit(f.vik, on(9, "11:00"))
        } else if reason != "Gale" {
          f.withdraw_last()
        }

        f.cancel(f.vik, day, reason)
      }

      f.publish()
      expect canceled_reason_on(f.vik, 9) == reason
    }
  })
}
