// Starts the server, which embeds the built page. Its settings are HOST, PORT, HOSTS, DATA,
// STET_BEHIND_PROXY, ADMIN_EMAIL, ADMIN_PASSWORD and those in mail_settings.stet.

import cores
import settings
import system
import server/backend
import server/built_page
import server/compression
import server/config
import server/earlier_pages
import server/http
import server/members
import server/private_rows
import server/saved_state
import ./bookings
import ./customers
import ./model/shipment
import ./model/side
import ./overruns
import ./people
import ./proposals
import ./quotes
import ./requotes
import ./routes
import ./state { database }

// Only read_note can look inside an office's saved note.
claim never uses private_rows.read_as except [state.Viewer.read_note]

// The rules would let any call by the other office agree for it, even one that declines.
claim never uses side.Side.agree except [overruns.agree]

// They'd let one accept a quote, a requote or a proposal, too.
claim never uses side.Side.accept_quote except [quotes.accept]
claim never uses side.Side.accept_requote except [requotes.accept]

claim never uses bookings.make_change except [
  bookings.update,
  bookings.cancel,
  proposals.accept,
  requotes.accept,
]

// And they'd let any call by the booking office rename a settled shipment's customer.
claim never uses shipment.Shipment.with_customer except [customers.rename]

// The rules can't see who is disabled or enabled, so that's left to one call, which has a claim.
claim never uses members.disable except [people.set_disabled]
claim never uses members.enable except [people.set_disabled]

fn main() {
  system.private_file_modes()  // so that this machine's other users can't read what it saves
  host = settings.host("HOST") else "127.0.0.1"
  port = settings.port("PORT") else 8080
  routes.config().validate(host)  // so that a bad setting stops it before it upgrades the data
  var page = built_page.load()
  with saved_state.Store = database.open(state.store_options) {
    // After a deploy, a returning visitor then downloads only what has changed in the scripts.
    earlier_pages.remember(edit page, database.upload_folder().path)
    people.add_first_admin()

    // Up to four cores serve requests. They share what's provided above, and each has its own
    // copy of anything that's created inside this call (stet doc SERVICE.cores).
    cores.each(config.core_count(port), _ => {
      http.serve(
        host,
        port,
        routes.config(),
        routes.identify,
        backend.error_response,
        store: database.upkeep(),
        router => {
          routes.add(edit router)

          router.public_page("GET /*", page)
          router.health("/healthz", () => true)
        },
        order: compression.Gzipped(),
      )
    })
  }
}
