// The village that a resident has chosen as their own.
import calls
import server/backend { Now, User }
import server/private_rows { Private }
import ./access
import ./state { Home, State }
import ./timetable
import ./timetable { VillageTimetable }

pub data Choice { village_id: Text, wants_mail: Bool }

export query mine(user: User?, db: State) -> Choice? by anyone {
  home = try access.own_home(db, try user)
  Choice { village_id: home.village_id, wants_mail: home.wants_mail }
}

// Returns none for a visitor, and for someone who has no village in the timetable.
export query my_timetable(user: User?, db: State, now: Now) -> VillageTimetable? by anyone {
  home = try access.own_home(db, try user)
  timetable.of_village(db.published, home.village_id, now)
}

export mutation choose(user: User, edit db: State, village_id: Text, wants_mail: Bool) {
  villages = db.published.latest()?.villages else []
  if not villages.any(listed => listed.id == village_id) {
    fail calls.not_found("That village isn't in the timetable.")
  }

  db.homes.put(user.id, Private(user.id, Home { village_id, wants_mail }))
}

export mutation forget(user: User, edit db: State) { db.homes.remove(user.id) }
