// The server's routes.
import server/backend
import server/http
import ./account
import ./account_mail
import ./history
import ./invitations
import ./items
import ./people
import ./reset
import ./sample
import ./state { database }
import ./team
import ./weddings

// To keep one user from filling the server, add `calls_per_tenant` (`stet doc OVERLOAD`).
pub fn config() -> http.Config {
  http.Config {
    logged_params: ["wedding_id"],  // The log shows these, so none may be a secret.
  }
}

// A file's add_routes serves its queries and mutations.
pub fn add(edit router: backend.Router) {
  account.add_routes(edit router)
  history.add_routes(edit router)
  invitations.add_routes(edit router)
  items.add_routes(edit router)
  people.add_routes(edit router)
  reset.add_routes(edit router)
  sample.add_routes(edit router)
  team.add_routes(edit router)
  weddings.add_routes(edit router)
  backend.add_sign_out(edit router, database)
  router.background(() => account_mail.send_codes(database))
  router.background(() => account_mail.send_links(database))
}

// Says who sent each request.
pub fn identify(request: backend.Credentials) -> backend.Identity {
  backend.identify(request, database.members())
}
