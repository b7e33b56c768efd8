// The server's routes.
import server/backend
import server/http
import ./absentees
import ./account
import ./account_mail
import ./answers
import ./bills
import ./changes
import ./chartered
import ./family
import ./history
import ./home
import ./orders
import ./people
import ./reminders
import ./reset
import ./sailings
import ./setbacks
import ./shared_charters
import ./state { database }
import ./weddings

// To keep one user from filling the server, add `calls_per_tenant` (`stet doc OVERLOAD`).
pub fn config() -> http.Config {
  http.Config {
    logged_params: ["id"],  // The log shows each mutation's id, so it mustn't be a secret.
  }
}

// A file's add_routes serves its queries and mutations.
pub fn add(edit router: backend.Router) {
  absentees.add_routes(edit router)
  account.add_routes(edit router)
  answers.add_routes(edit router)
  bills.add_routes(edit router)
  changes.add_routes(edit router)
  chartered.add_routes(edit router)
  family.add_routes(edit router)
  history.add_routes(edit router)
  home.add_routes(edit router)
  orders.add_routes(edit router)
  people.add_routes(edit router)
  reset.add_routes(edit router)
  sailings.add_routes(edit router)
  setbacks.add_routes(edit router)
  shared_charters.add_routes(edit router)
  weddings.add_routes(edit router)
  backend.add_sign_out(edit router, database)
  reminders.add_jobs(edit router)
  router.background(() => account_mail.send_links(database))
}

// Says who sent each request.
pub fn identify(request: backend.Credentials) -> backend.Identity {
  backend.identify(request, database.members())
}
