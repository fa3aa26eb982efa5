// The admin names the two offices, and chooses their currency.
import calls { Edit }
import server/backend { Tx }
import ../share/offices { Partnership }
import ./names { reading_key }
import ./state { State }

// allow(mass-assignment): an admin may set every field.
export mutation update(edit db: State, edit tx: Tx, change: Edit<Partnership>) -> Partnership {
  actor = db.actor(tx)
  actor.check_admin()
  terms = change.over(db.terms(actor))
  if reading_key(terms.forwarder) == reading_key(terms.partner) {
    fail calls.invalid("Give the two offices different names.")
  }

  if terms.currency != db.terms(actor).currency and db.has_shipments(actor) {
    fail calls.invalid("The currency can't change now that there are shipments.")
  }

  db.set_partnership(terms)
  terms
}
