// A fjord to try the app with. The villages are real, and the times are made up.
import calls
import time { Date, TimeOfDay }
import server/backend { Tx, User }
import ../share/oslo
import ../share/round { ClockTime, Rhythm, Round, RoundName, StayMinutes, Stop, Stops, Weekday }
import ../share/village { Quay, Village, VillageName }
import ./access
import ./draft { SavedRound, SavedVillage }
import ./state { State }

// Each village is some minutes `along` the main fjord, and then some minutes up a side `arm`.
table Place  | title: VillageName | quay: Quay                | along: Int | arm: Int {
  ortnevik   | "Ortnevik"         | "The ferry quay"          | 0          | 5
  finnabotn  | "Finnabotn"        | "The farm jetty"          | 20         | 20
  arnafjord  | "Arnafjord"        | "Below the church"        | 40         | 15
  balestrand | "Balestrand"       | "By the tourist office"   | 85         | 5
  fjaerland  | "Fjærland"         | "The book town quay"      | 90         | 60
  feios      | "Feios"            | "The old steamer landing" | 115        | 5
  dyrdal     | "Dyrdal"           | "The floating dock"       | 170        | 30
  undredal   | "Undredal"         | "Beside the cheese shop"  | 175        | 20
}

data Trip {
  name: RoundName,
  weekday: Weekday,
  rhythm: Rhythm,
  stops: List<(Place, Int, Int, StayMinutes)>,
}

// A stop is its village, the hour and minute of arrival, and the stay.
const trips: List<Trip> = [
  Trip {
    name: "Outer fjord",
    weekday: :monday,
    rhythm: :weekly,
    stops: [(:ortnevik, 10, 0, 90), (:finnabotn, 12, 30, 30), (:arnafjord, 14, 15, 75)],
  },
  Trip {
    name: "Glacier round",
    weekday: :wednesday,
    rhythm: :weekly,
    stops: [(:balestrand, 9, 30, 120), (:fjaerland, 13, 0, 120)],
  },
  Trip {
    name: "Inner fjord",
    weekday: :thursday,
    rhythm: :fortnightly,
    stops: [(:feios, 9, 0, 60), (:dyrdal, 11, 45, 30), (:undredal, 13, 15, 90)],
  },
]

export mutation load(user: User, edit db: State, edit tx: Tx) {
  claim if succeeds and (old db).is_valid() { db.is_valid() }

  access.permit(user, :edit_draft)
  if db.draft.villages.size() > 0 {
    fail calls.invalid("The sample only goes into an empty draft.")
  }

  ids = Place.all.map(_ => tx.new_id())
  for i, place in Place.all {
    invariant every id in ids[..i] { db.draft.has_village(id) }
    invariant if (old db).is_valid() { db.is_valid() }

    db.draft.villages.insert(ids[i], SavedVillage {
      village: Village { name: place.title, quay: place.quay },
    })

    for j, earlier in Place.all[..i] {
      db.draft.set_sailing_time(
        ids[j],
        ids[i],
        place.along - earlier.along + place.arm + earlier.arm,
      )
    }
  }

  for trip in trips {
    invariant if (old db).is_valid() { db.is_valid() }

    db.draft.rounds.insert(tx.new_id(), SavedRound { round: trip.round(ids, oslo.date(tx.now)) })
  }
}

fn Trip.round(self, ids: [Text], today: Date) -> Round {
  claim every stop in result.stops { ids.has(stop.village_id) }

  stops = @stops.map(((place, hour, minute, stay)) => Stop {
    id: Int(place),
    village_id: ids[Int(place)],
    arrives: TimeOfDay { hour, minute, second: 0, ms: 0 },
    stay,
  })

  Round { name: @name, weekday: @weekday, rhythm: @rhythm, starts_on: today, stops }
}
