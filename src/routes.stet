// The server's routes.
import server/backend
import server/http
import ./account
import ./account_mail
import ./backups
import ./classmates
import ./closing
import ./entries
import ./notices
import ./pairs
import ./people
import ./profiles
import ./rankings
import ./reset
import ./student_mail
import ./results
import ./roster
import ./rounds
import ./spreadsheet
import ./state { database }

pub fn config() -> http.Config {
  http.Config {
    logged_params: ["id"],  // The log shows each mutation's id, so it mustn't be a secret.
  }
}

// A file's add_routes serves its queries and mutations.
pub fn add(edit router: backend.Router) {
  account.add_routes(edit router)
  backups.add_routes(edit router)
  classmates.add_routes(edit router)
  closing.add_routes(edit router)
  entries.add_routes(edit router)
  notices.add_routes(edit router)
  pairs.add_routes(edit router)
  people.add_routes(edit router)
  profiles.add_routes(edit router)
  rankings.add_routes(edit router)
  reset.add_routes(edit router)
  results.add_routes(edit router)
  roster.add_routes(edit router)
  rounds.add_routes(edit router)
  spreadsheet.add_route(edit router)
  backend.add_sign_out(edit router, database)
  router.background(() => account_mail.send_codes(database))
  router.background(() => account_mail.send_links(database))
  student_mail.add_senders(edit router)
}

// Says who sent each request.
pub fn identify(request: backend.Credentials) -> backend.Identity {
  backend.identify(request, database.members())
}
