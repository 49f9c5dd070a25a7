// The server's routes.
import server/backend
import server/http
import ./account
import ./account_mail
import ./counts
import ./last_time
import ./people
import ./reset
import ./results
import ./rulings
import ./sightings
import ./state { database }
import ./watchers

// To keep one user from filling the server, add `calls_per_tenant` (`stet doc OVERLOAD`).
pub fn config() -> http.Config {
  http.Config {
    logged_params: ["id"],  // The log shows each mutation's id, so it mustn't be a secret.
  }
}

// A file's add_routes serves its queries and mutations.
pub fn add(edit router: backend.Router) {
  account.add_routes(edit router)
  people.add_routes(edit router)
  reset.add_routes(edit router)
  rulings.add_routes(edit router)
  watchers.add_routes(edit router)

  // Twice the usual limits, so that any count that can be totaled within those can be listed and
  // closed.
  router.with(http.Options { memory: 512 << 20, cpu: 20s }, group => {
    counts.add_routes(edit group)
    results.add_routes(edit group)
    sightings.add_routes(edit group)
  })

  // Twice those again, since it works out two counts.
  router.with(http.Options { memory: 1 << 30, cpu: 40s }, group => last_time.add_routes(edit group))

  backend.add_sign_out(edit router, database)
  router.background(() => account_mail.send_codes(database))
  router.background(() => account_mail.send_links(database))
}

// Says who sent each request.
pub fn identify(request: backend.Credentials) -> backend.Identity {
  backend.identify(request, database.members())
}
