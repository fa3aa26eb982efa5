// The admin names the two offices, and chooses their currency.
import calls { Edit }
import server/backend { Tx }
import ../share/offices { Partnership }
import ./names { reading_key }
import ./state { State }

// allow(mass-assignment): an admin may set every field.
export mutation update(edit db: State, edit tx: Tx, change: Edit<Partnership>) -> Partnership {
  actor = db.actor(tx)
  actor.check_admin()
  wanted = change.over(db.present_partnership(actor))
  if reading_key(wanted.forwarder) == reading_key(wanted.partner) {
    fail calls.invalid("Give the two offices different names.")
  }

  if wanted.currency != db.present_partnership(actor).currency and db.has_shipments(actor) {
    fail calls.invalid("The currency can't change now that there are shipments.")
  }

  db.set_partnership(wanted)
  wanted
}
