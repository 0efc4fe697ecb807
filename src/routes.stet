// The server's routes.
import server/backend
import server/http
import ./account
import ./account_mail
import ./board
import ./check_days
import ./classes
import ./loans
import ./lookup
import ./missing
import ./own_loans
import ./people
import ./reports
import ./reset
import ./settling
import ./state { database }
import ./students

pub fn config() -> http.Config {
  http.Config {
    logged_params: ["id"],  // The log shows each mutation's id, so it mustn't be a secret.
  }
}

// A file's add_routes serves its queries and mutations.
pub fn add(edit router: backend.Router) {
  account.add_routes(edit router)
  board.add_routes(edit router)
  check_days.add_routes(edit router)
  classes.add_routes(edit router)
  loans.add_routes(edit router)
  lookup.add_routes(edit router)
  missing.add_routes(edit router)
  own_loans.add_routes(edit router)
  people.add_routes(edit router)
  reports.add_routes(edit router)
  reset.add_routes(edit router)
  settling.add_routes(edit router)
  students.add_routes(edit router)
  backend.add_sign_out(edit router, database)
  router.background(() => account_mail.send_codes(database))
  router.background(() => account_mail.send_links(database))
}

// Says who sent each request.
pub fn identify(request: backend.Credentials) -> backend.Identity {
  backend.identify(request, database.members())
}
