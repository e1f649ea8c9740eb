// The server's routes.
import server/backend
import server/http
import ./account
import ./account_mail
import ./desk
import ./drills
import ./manuscripts
import ./people
import ./rehearsal
import ./reset
import ./results
import ./rulings
import ./state { database }
import ./wordings
import ./writing

// To keep one user from filling the server, add `calls_per_tenant` (`stet doc OVERLOAD`).
pub fn config() -> http.Config {
  http.Config {
    logged_params: ["id"],  // The log shows each mutation's id, so it mustn't be a secret.
  }
}

// A file's add_routes serves its queries and mutations.
pub fn add(edit router: backend.Router) {
  account.add_routes(edit router)
  desk.add_routes(edit router)
  drills.add_routes(edit router)
  manuscripts.add_routes(edit router)
  people.add_routes(edit router)
  rehearsal.add_routes(edit router)
  reset.add_routes(edit router)
  results.add_routes(edit router)
  rulings.add_routes(edit router)
  wordings.add_routes(edit router)
  writing.add_routes(edit router)
  backend.add_sign_out(edit router, database)
  router.background(() => account_mail.send_codes(database))
  router.background(() => account_mail.send_links(database))
}

// Says who sent each request.
pub fn identify(request: backend.Credentials) -> backend.Identity {
  backend.identify(request, database.members())
}
