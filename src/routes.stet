// The server's routes.
import server/backend
import server/http
import server/jobs
import ./account
import ./account_mail
import ./agenda
import ./bookings
import ./catalog
import ./coverage
import ./decisions
import ./desk
import ./devices
import ./exclusions
import ./holidays
import ./inbox
import ./inbox_mail
import ./inventory
import ./overdue
import ./patches
import ./people
import ./records
import ./reset
import ./results
import ./sample
import ./state { database }

pub fn config() -> http.Config {
  http.Config {
    logged_params: ["id"],  // The log shows each mutation's id, so it mustn't be a secret.
  }
}

// A file's add_routes serves its queries and mutations.
pub fn add(edit router: backend.Router) {
  account.add_routes(edit router)
  agenda.add_routes(edit router)
  bookings.add_routes(edit router)
  catalog.add_routes(edit router)
  coverage.add_routes(edit router)
  decisions.add_routes(edit router)
  desk.add_routes(edit router)
  devices.add_routes(edit router)
  exclusions.add_routes(edit router)
  holidays.add_routes(edit router)
  inbox.add_routes(edit router)
  inventory.add_routes(edit router)
  patches.add_routes(edit router)
  people.add_routes(edit router)
  records.add_routes(edit router)
  reset.add_routes(edit router)
  results.add_routes(edit router)
  sample.add_routes(edit router)
  backend.add_sign_out(edit router, database)
  router.background(() => account_mail.send_codes(database))
  router.background(() => account_mail.send_links(database))
  router.background(() => inbox_mail.send_queued())
  router.background(() => jobs.every(database, "warnings", 1h, overdue.catch_up))
}

// Says who sent each request.
pub fn identify(request: backend.Credentials) -> backend.Identity {
  backend.identify(request, database.members())
}
