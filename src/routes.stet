// The server's routes.
import server/backend
import server/http
import ./account
import ./account_mail
import ./answer_mail
import ./applicants
import ./applications
import ./attention
import ./board
import ./my_times
import ./people
import ./plan
import ./reset
import ./sessions
import ./shortlist
import ./state { database }
import ./studies

// To keep one user from filling the server, add `calls_per_tenant` (`stet doc OVERLOAD`).
pub fn config() -> http.Config {
  http.Config {
    logged_params: ["id"],  // The log shows each mutation's id, so it mustn't be a secret.
  }
}

// A file's add_routes serves its queries and mutations.
pub fn add(edit router: backend.Router) {
  account.add_routes(edit router)
  applicants.add_routes(edit router)
  applications.add_routes(edit router)
  attention.add_routes(edit router)
  board.add_routes(edit router)
  my_times.add_routes(edit router)
  people.add_routes(edit router)
  plan.add_routes(edit router)
  reset.add_routes(edit router)
  sessions.add_routes(edit router)
  shortlist.add_routes(edit router)
  studies.add_routes(edit router)
  backend.add_sign_out(edit router, database)
  router.background(() => account_mail.send_codes(database))
  router.background(() => account_mail.send_links(database))
  router.background(() => answer_mail.send_letters())
}

// Says who sent each request.
pub fn identify(request: backend.Credentials) -> backend.Identity {
  backend.identify(request, database.members())
}
