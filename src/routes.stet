// The server's routes.
import server/backend
import server/http
import ./account
import ./account_mail
import ./appearing
import ./balance
import ./board
import ./families
import ./joining
import ./leaving
import ./losses
import ./my_share
import ./needs
import ./notices
import ./nudges
import ./reset
import ./routines
import ./state { database }
import ./steps

// To keep one user from filling the server, add `calls_per_tenant` (`stet doc OVERLOAD`).
pub fn config() -> http.Config {
  http.Config {
    logged_params: ["id"],  // The log shows each mutation's id, so it mustn't be a secret.
  }
}

// A file's add_routes serves its queries and mutations.
pub fn add(edit router: backend.Router) {
  account.add_routes(edit router)
  balance.add_routes(edit router)
  board.add_routes(edit router)
  families.add_routes(edit router)
  joining.add_routes(edit router)
  leaving.add_routes(edit router)
  losses.add_routes(edit router)
  my_share.add_routes(edit router)
  needs.add_routes(edit router)
  notices.add_routes(edit router)
  nudges.add_routes(edit router)
  reset.add_routes(edit router)
  routines.add_routes(edit router)
  steps.add_routes(edit router)
  backend.add_sign_out(edit router, database)
  router.background(() => account_mail.send_codes(database))
  router.background(() => account_mail.send_links(database))
  router.background(() => appearing.answer_alarms())
  router.background(() => nudges.send_all())
  router.background(() => nudges.send_requests())
}

// Says who sent each request.
pub fn identify(request: backend.Credentials) -> backend.Identity {
  backend.identify(request, database.members())
}
