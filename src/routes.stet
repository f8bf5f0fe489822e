// The server's routes.
import server/backend
import server/http
import ./account
import ./account_mail
import ./corrections
import ./diagram
import ./directory
import ./membership
import ./notices
import ./people
import ./places
import ./reset
import ./sharing
import ./state { database }
import ./ties

pub fn config() -> http.Config {
  http.Config {
    logged_params: ["id"],  // The log shows each mutation's id, so it mustn't be a secret.
  }
}

// A file's add_routes serves its queries and mutations.
pub fn add(edit router: backend.Router) {
  account.add_routes(edit router)
  corrections.add_routes(edit router)
  diagram.add_routes(edit router)
  directory.add_routes(edit router)
  membership.add_routes(edit router)
  people.add_routes(edit router)
  places.add_routes(edit router)
  reset.add_routes(edit router)
  sharing.add_routes(edit router)
  ties.add_routes(edit router)
  backend.add_sign_out(edit router, database)
  router.background(() => account_mail.send_codes(database))
  router.background(() => account_mail.send_links(database))
  router.background(() => notices.send_all())
}

// Says who sent each request.
pub fn identify(request: backend.Credentials) -> backend.Identity {
  backend.identify(request, database.members())
}
