// The server's routes.
import server/backend
import server/http
import ./account
import ./account_mail
import ./balances
import ./cancellations
import ./charges
import ./corrections
import ./history
import ./kit
import ./marks
import ./paid_shares
import ./payments
import ./people
import ./plan
import ./replacements
import ./reports
import ./reset
import ./sessions
import ./state { database }
import ./upkeep
import ./whole_plan

// To keep one user from filling the server, add `calls_per_tenant` (`stet doc OVERLOAD`).
pub fn config() -> http.Config {
  http.Config {
    // The log shows these of each mutation, so they mustn't be secrets.
    logged_params: ["id", "spot_id"],
  }
}

// A file's add_routes serves its queries and mutations.
pub fn add(edit router: backend.Router) {
  account.add_routes(edit router)
  balances.add_routes(edit router)
  cancellations.add_routes(edit router)
  charges.add_routes(edit router)
  corrections.add_routes(edit router)
  history.add_routes(edit router)
  kit.add_routes(edit router)
  marks.add_routes(edit router)
  paid_shares.add_routes(edit router)
  payments.add_routes(edit router)
  people.add_routes(edit router)
  plan.add_routes(edit router)
  replacements.add_routes(edit router)
  reports.add_routes(edit router)
  reset.add_routes(edit router)
  sessions.add_routes(edit router)
  upkeep.add_routes(edit router)
  whole_plan.add_routes(edit router)
  backend.add_sign_out(edit router, database)
  router.background(() => account_mail.send_links(database))
}

// Says who sent each request.
pub fn identify(request: backend.Credentials) -> backend.Identity {
  backend.identify(request, database.members())
}
