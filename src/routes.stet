// The server's routes.
import server/backend
import server/http
import ./account
import ./account_mail
import ./children
import ./landed
import ./outings
import ./parents
import ./people
import ./put_back
import ./readings
import ./reset
import ./roll
import ./sailors
import ./school
import ./state { database }
import ./trips
import ./water

// To keep one user from filling the server, add `calls_per_tenant` (`stet doc OVERLOAD`).
pub fn config() -> http.Config {
  http.Config {
    logged_params: ["id"],  // The log shows each mutation's id, so it mustn't be a secret.
  }
}

// A file's add_routes serves its queries and mutations.
pub fn add(edit router: backend.Router) {
  account.add_routes(edit router)
  children.add_routes(edit router)
  landed.add_routes(edit router)
  outings.add_routes(edit router)
  parents.add_routes(edit router)
  people.add_routes(edit router)
  put_back.add_routes(edit router)
  readings.add_routes(edit router)
  reset.add_routes(edit router)
  roll.add_routes(edit router)
  sailors.add_routes(edit router)
  school.add_routes(edit router)
  trips.add_routes(edit router)
  water.add_routes(edit router)
  backend.add_sign_out(edit router, database)
  router.background(() => account_mail.send_codes(database))
  router.background(() => account_mail.send_links(database))
}

// Says who sent each request.
pub fn identify(request: backend.Credentials) -> backend.Identity {
  backend.identify(request, database.members())
}
