// The server's routes.
import server/backend
import server/http
import ./account
import ./account_mail
import ./board
import ./checks
import ./class_results
import ./classes
import ./classless
import ./joining
import ./people
import ./playing
import ./pupils
import ./reports
import ./reset
import ./rounds
import ./sets
import ./state { database }

pub fn config() -> http.Config {
  // The log shows each mutation's `id`. That's an account's or a set's, and never a code.
  http.Config { logged_params: ["id"] }
}

// Serves every file's queries and mutations, and mails teachers their links.
pub fn add(edit router: backend.Router) {
  account.add_routes(edit router)
  board.add_routes(edit router)
  checks.add_routes(edit router)
  class_results.add_routes(edit router)
  classes.add_routes(edit router)
  classless.add_routes(edit router)
  joining.add_routes(edit router)
  people.add_routes(edit router)
  playing.add_routes(edit router)
  pupils.add_routes(edit router)
  reports.add_routes(edit router)
  reset.add_routes(edit router)
  rounds.add_routes(edit router)
  sets.add_routes(edit router)
  backend.add_sign_out(edit router, database)
  router.background(() => account_mail.send_links(database))
}

// Says who sent each request.
pub fn identify(request: backend.Credentials) -> backend.Identity {
  backend.identify(request, database.members())
}
