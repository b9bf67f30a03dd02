// The server's routes.
import server/backend
import server/http
import ./acceptance
import ./account
import ./account_mail
import ./documents
import ./history
import ./home
import ./overview
import ./paragraphs
import ./people
import ./reset
import ./reviewers
import ./revisions
import ./state { database }
import ./taking_back
import ./verdicts

// To keep one user from filling the server, add `calls_per_tenant` (`stet doc OVERLOAD`).
pub fn config() -> http.Config {
  http.Config {
    max_body: 10_000_000,   // The longest document and its revised text fit, in any script.
    logged_params: ["id"],  // The log shows each mutation's id, so it mustn't be a secret.
  }
}

// A file's add_routes serves its queries and mutations.
pub fn add(edit router: backend.Router) {
  acceptance.add_routes(edit router)
  account.add_routes(edit router)
  documents.add_routes(edit router)
  history.add_routes(edit router)
  home.add_routes(edit router)
  overview.add_routes(edit router)
  paragraphs.add_routes(edit router)
  people.add_routes(edit router)
  reset.add_routes(edit router)
  reviewers.add_routes(edit router)
  revisions.add_routes(edit router)
  taking_back.add_routes(edit router)
  verdicts.add_routes(edit router)
  backend.add_sign_out(edit router, database)
  router.background(() => account_mail.send_codes(database))
  router.background(() => account_mail.send_links(database))
}

// Says who sent each request.
pub fn identify(request: backend.Credentials) -> backend.Identity {
  backend.identify(request, database.members())
}
