// The server's routes.
import server/backend
import server/http
import ./account
import ./account_mail
import ./disputes
import ./history
import ./people
import ./protection
import ./reading
import ./removals
import ./reset
import ./room
import ./rulings
import ./starting
import ./state { database }
import ./threads
import ./turn_mail
import ./turns
import ./waiting

// To keep one user from filling the server, add `calls_per_tenant` (`stet doc OVERLOAD`).
pub fn config() -> http.Config {
  http.Config {
    logged_params: ["id"],  // The log shows each mutation's id, so it mustn't be a secret.
  }
}

// A file's add_routes serves its queries and mutations.
pub fn add(edit router: backend.Router) {
  account.add_routes(edit router)
  disputes.add_routes(edit router)
  history.add_routes(edit router)
  people.add_routes(edit router)
  protection.add_routes(edit router)
  reading.add_routes(edit router)
  removals.add_routes(edit router)
  reset.add_routes(edit router)
  room.add_routes(edit router)
  rulings.add_routes(edit router)
  starting.add_routes(edit router)
  threads.add_routes(edit router)
  turns.add_routes(edit router)
  waiting.add_routes(edit router)
  backend.add_sign_out(edit router, database)
  router.background(() => account_mail.send_links(database))
  router.background(() => turn_mail.watch_turns())
  router.background(() => turn_mail.send_mails())
}

// Says who sent each request.
pub fn identify(request: backend.Credentials) -> backend.Identity {
  backend.identify(request, database.members())
}
