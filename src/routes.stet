// The server's routes.
import server/backend
import server/http
import ./account
import ./account_mail
import ./closed_dates
import ./deliveries
import ./foods
import ./giving
import ./log
import ./meals
import ./pantry
import ./people
import ./plan
import ./reset
import ./schedule
import ./shelves
import ./state { database }

// To keep one user from filling the server, add `calls_per_tenant` (`stet doc OVERLOAD`).
pub fn config() -> http.Config {
  http.Config {
    logged_params: ["id"],  // The log shows each mutation's id, so it mustn't be a secret.
  }
}

// A file's add_routes serves its queries and mutations.
pub fn add(edit router: backend.Router) {
  account.add_routes(edit router)
  closed_dates.add_routes(edit router)
  deliveries.add_routes(edit router)
  foods.add_routes(edit router)
  giving.add_routes(edit router)
  log.add_routes(edit router)
  meals.add_routes(edit router)
  pantry.add_routes(edit router)
  people.add_routes(edit router)
  plan.add_routes(edit router)
  reset.add_routes(edit router)
  schedule.add_routes(edit router)
  shelves.add_routes(edit router)
  backend.add_sign_out(edit router, database)
  router.background(() => account_mail.send_links(database))
}

// Says who sent each request.
pub fn identify(request: backend.Credentials) -> backend.Identity {
  backend.identify(request, database.members())
}
