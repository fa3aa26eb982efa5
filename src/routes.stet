// The server's routes.
import server/backend
import server/http
import ./account
import ./account_mail
import ./bookings
import ./closing
import ./customers
import ./overruns
import ./overview
import ./partnership
import ./payments
import ./people
import ./proposals
import ./quotes
import ./remarks
import ./requotes
import ./reset
import ./shipment_list
import ./shipments
import ./sides
import ./state { database }
import ./statements

pub fn config() -> http.Config {
  http.Config {
    logged_params: ["id"],  // The log shows each mutation's id, so it mustn't be a secret.
  }
}

// A file's add_routes serves its queries and mutations.
pub fn add(edit router: backend.Router) {
  account.add_routes(edit router)
  bookings.add_routes(edit router)
  closing.add_routes(edit router)
  customers.add_routes(edit router)
  overruns.add_routes(edit router)
  overview.add_routes(edit router)
  partnership.add_routes(edit router)
  payments.add_routes(edit router)
  people.add_routes(edit router)
  proposals.add_routes(edit router)
  quotes.add_routes(edit router)
  remarks.add_routes(edit router)
  requotes.add_routes(edit router)
  reset.add_routes(edit router)
  shipment_list.add_routes(edit router)
  shipments.add_routes(edit router)
  sides.add_routes(edit router)
  statements.add_routes(edit router)
  backend.add_sign_out(edit router, database)
  router.background(() => account_mail.send_links(database))
}

// Says who sent each request.
pub fn identify(request: backend.Credentials) -> backend.Identity {
  backend.identify(request, database.members())
}
