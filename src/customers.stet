// Renaming a customer on all of an office's bookings.
import calls { Seen }
import server/backend { Tx }
import ../share/details { Name }
import ./model/event { Deed }
import ./model/shipment { Shipment }
import ./state { State }

// A customer, as one shipment's screen names them.
pub data Customer { shipment_id: Text, name: Text }

pub fn Customer.new(shipment_id: Str, saved: Shipment) -> Customer {
  Customer { shipment_id, name: saved.details.customer }
}

pub data LeftShipment { key id: Text, reference: Text }

// `left` has the shipments that only a waiting proposal kept from being renamed.
pub data Renaming { renamed: Int = 0, left: List<LeftShipment> = [] }

export mutation rename(edit db: State, edit tx: Tx, seen: Seen<Customer>, name: Name) -> Renaming {
  actor = db.actor(tx)
  start = db.shipment(actor, seen.value.shipment_id)
  actor.check_may_rename_customer(start)

  // Otherwise this could rename all the shipments of a customer whom nobody chose.
  seen.check_unchanged(
    Customer(seen.value.shipment_id, start),
    message: "This shipment's customer has changed since you saw it. Check it again.",
  )

  last_closed = db.last_closed_month(actor)
  var outcome = Renaming {}
  for id in db.own_ids_for_customer(actor, start.details.customer) {
    saved = db.shipment(actor, id)
    if saved.details.customer == name { continue }
    if saved.proposal is not none {
      outcome.left.push(LeftShipment { id, reference: saved.details.reference })
      continue
    }

    deed: Deed = :renamed_customer(saved.details.customer, name)
    db.save_shipment(edit tx, actor, id, saved.with_customer(name, last_closed), deed)
    outcome.renamed += 1
  }

  outcome
}
