// The server's routes.
import server/backend
import server/http
import ./account
import ./account_mail
import ./adults
import ./children
import ./closing
import ./coaching
import ./family_week
import ./floor
import ./households
import ./people
import ./posting
import ./removals
import ./reservations
import ./reset
import ./state { database }
import ./teams
import ./weekly

// To keep one user from filling the server, add `calls_per_tenant` (`stet doc OVERLOAD`).
pub fn config() -> http.Config {
  http.Config {
    max_body: 64 * 1024,    // Every form fits, and a flood of large requests can't fill memory.
    logged_params: ["id"],  // The log shows each mutation's id, so it mustn't be a secret.
  }
}

// A file's add_routes serves its queries and mutations.
pub fn add(edit router: backend.Router) {
  account.add_routes(edit router)
  adults.add_routes(edit router)
  children.add_routes(edit router)
  closing.add_routes(edit router)
  coaching.add_routes(edit router)
  family_week.add_routes(edit router)
  floor.add_routes(edit router)
  households.add_routes(edit router)
  people.add_routes(edit router)
  posting.add_routes(edit router)
  removals.add_routes(edit router)
  reservations.add_routes(edit router)
  reset.add_routes(edit router)
  teams.add_routes(edit router)
  weekly.add_routes(edit router)
  backend.add_sign_out(edit router, database)
  router.background(() => account_mail.send_codes(database))
  router.background(() => account_mail.send_links(database))
}

// Says who sent each request.
pub fn identify(request: backend.Credentials) -> backend.Identity {
  backend.identify(request, database.members())
}
