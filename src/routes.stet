// The server's routes.
import server/backend
import server/http
import ./account
import ./account_mail
import ./days
import ./exception_log
import ./exceptions
import ./handover
import ./homes
import ./notice_mail
import ./people
import ./plan
import ./problems
import ./publishing
import ./reset
import ./review
import ./rounds
import ./sailing_times
import ./sample
import ./state { database }
import ./timetable
import ./villages

// To keep one user from filling the server, add `calls_per_tenant` (`stet doc OVERLOAD`).
pub fn config() -> http.Config {
  http.Config {
    logged_params: ["id"],  // The log shows each mutation's id, so it mustn't be a secret.
  }
}

// A file's add_routes serves its queries and mutations.
pub fn add(edit router: backend.Router) {
  account.add_routes(edit router)
  days.add_routes(edit router)
  exception_log.add_routes(edit router)
  exceptions.add_routes(edit router)
  handover.add_routes(edit router)
  homes.add_routes(edit router)
  people.add_routes(edit router)
  plan.add_routes(edit router)
  problems.add_routes(edit router)
  publishing.add_routes(edit router)
  reset.add_routes(edit router)
  review.add_routes(edit router)
  rounds.add_routes(edit router)
  sailing_times.add_routes(edit router)
  sample.add_routes(edit router)
  timetable.add_routes(edit router)
  villages.add_routes(edit router)
  backend.add_sign_out(edit router, database)
  router.background(() => account_mail.send_codes(database))
  router.background(() => account_mail.send_links(database))
  router.background(() => notice_mail.send_all())
  router.background(() => handover.send_mails())
}

// Says who sent each request.
pub fn identify(request: backend.Credentials) -> backend.Identity {
  backend.identify(request, database.members())
}
