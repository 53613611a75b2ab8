// Before a round could be changed from a chosen week, a visit was known by its date, so a new
// weekday made another visit. Whatever those early releases have left in the saved rows, no village
// is told anything until the draft is edited.
import ../share/exception { Exception, Reason }
import ../share/notice { Notice }
import ../share/reach { call_at }
import ../share/round { Round, Weekday }
import ../share/village { Village }
import ../share/visit { Call }
import ./draft { NewException, SavedRound, SavedVillage, Stamp }
import ./fjord { at, brief, march, weekly }
import ./forecast
import ./published { Bulletin, Edition, PublishedCall }
import ./publishing
import ./state { State }

fn vik(day: Int) -> Call { call_at("vik", day, "10:00") }

fn moved(from: Int, to: Int) -> Call { Call { ..vik(from), slot: vik(to).slot } }

// Its round calls at Vik on that weekday, to 14 March. These calls were published on the 3rd.
fn saved(weekday: Weekday, calls: [Call], exceptions: [Exception]) -> State {
  var db = State {}
  db.draft.villages.insert("vik", SavedVillage { village: Village { name: "Vik" } })
  round = Round { ..weekly(weekday, [("vik", "10:00")]), ends_on: march(14) }
  db.draft.rounds.insert("round", SavedRound { round })
  for i, exception in exceptions {
    stamp = Stamp { by: "liv", at: at(1, "10:00") }
    db.draft.add_exception("{i}", NewException { exception, reason: Reason("Reason {i}") }, stamp)
  }

  db.published.editions.insert(1, Edition {
    at: at(3, "09:00"),
    skipper_id: "sverre",
    draft_revision: 0,
    through: forecast.last_day(at(3, "09:00")),
    villages: db.draft.listed_villages(),
    crossings: [],
  })

  for call in calls {
    db.published.calls.insert(call.slot.starts, PublishedCall { call })
  }

  db
}

fn coming(db: State) -> List<Text> {
  planned = db.draft.forecast(db.published, at(3, "12:00"))
  expect not planned.has_problems()
  planned.calls.map(brief)
}

fn is_quiet(db: State) -> Bool {
  planned = db.draft.forecast(db.published, at(3, "12:00"))
  news = publishing.news(db.draft, planned, db.published, at(3, "12:00"))
  not planned.has_problems() and news.all(it => it.notices.is_empty() and it.corrections.is_empty())
}

test "a second visit that an early release published in one week stays" {
  expect is_quiet(saved(:thursday, [vik(2), vik(4), vik(11)], []))
  expect is_quiet(saved(:thursday, [vik(4), vik(11)], [:cancel(vik(2).visit)]))
  put_off = Exception.move(vik(2).visit, vik(5).slot)
  expect is_quiet(saved(:thursday, [vik(4), moved(2, 5), vik(11)], [put_off]))
  brought_forward = Exception.move(vik(9).visit, vik(1).slot)
  expect is_quiet(saved(:thursday, [moved(9, 1), vik(4), vik(11)], [brought_forward]))
}

test "two cancellations in one week keep their own reasons" {
  var db = saved(:thursday, [vik(11)], [:cancel(vik(2).visit), :cancel(vik(4).visit)])
  db.published.bulletins.insert(("vik", 1), Bulletin {
    notices: [
      Notice { was: vik(5).slot, now: none, reason: "Reason 0", visit: vik(2).visit },
      Notice { was: vik(4).slot, now: none, reason: "Reason 1", visit: vik(4).visit },
    ],
  })

  expect is_quiet(db)
}

test "a weekday that an early release left unpublished follows the new rules" {
  db = saved(:thursday, [vik(2), vik(9)], [:move(vik(9).visit, vik(12).slot)])
  expect coming(db) == ["vik 12 10:00"]
}

test "an exception stays flagged if an early release gave its week's new visit one too" {
  db = saved(
    :thursday,
    [vik(2), vik(9)],
    [:move(vik(9).visit, vik(12).slot), :move(vik(11).visit, vik(13).slot)],
  )

  expect db.draft.forecast(db.published, at(3, "12:00")).verdicts.map(it => it.fate)
    == [:lost, :in_effect]
}
