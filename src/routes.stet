// The server's routes.
import server/backend
import server/http
import ./account
import ./account_mail
import ./charges
import ./credits
import ./decisions
import ./moves
import ./notices
import ./office
import ./overview
import ./people
import ./reports
import ./reset
import ./spreadsheet
import ./state { database }
import ./statements
import ./tenancies
import ./waivers

// To keep one user from filling the server, add `calls_per_tenant` (`stet doc OVERLOAD`).
pub fn config() -> http.Config {
  http.Config {
    logged_params: ["id"],  // The log shows each mutation's id, so it mustn't be a secret.
  }
}

// A file's add_routes serves its queries and mutations.
pub fn add(edit router: backend.Router) {
  account.add_routes(edit router)
  charges.add_routes(edit router)
  credits.add_routes(edit router)
  decisions.add_routes(edit router)
  moves.add_routes(edit router)
  office.add_routes(edit router)
  overview.add_routes(edit router)
  people.add_routes(edit router)
  reports.add_routes(edit router)
  reset.add_routes(edit router)
  spreadsheet.add_routes(edit router)
  statements.add_routes(edit router)
  tenancies.add_routes(edit router)
  waivers.add_routes(edit router)
  backend.add_sign_out(edit router, database)
  router.background(() => account_mail.send_links(database))
  router.background(() => notices.send_decisions())
  router.background(() => notices.send_changes())
}

// Says who sent each request.
pub fn identify(request: backend.Credentials) -> backend.Identity {
  backend.identify(request, database.members())
}
