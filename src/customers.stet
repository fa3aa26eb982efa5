// Renaming a customer on all of an office's bookings.
import calls { Seen }
import server/backend { Tx }
import ../share/details { Details, Name }
import ../share/offices { Office }
import ./model/shipment { Shipment }
import ./names { reading_key }
import ./state { State, Viewer }

// A customer, as one shipment's screen names them.
pub data Customer { shipment_id: Text, name: Text }

pub fn Customer.new(shipment_id: Str, saved: Shipment) -> Customer {
  Customer { shipment_id, name: saved.details.customer }
}

pub data LeftShipment { key id: Text, reference: Text }

// `left` has the shipments that only a waiting proposal kept from being renamed.
pub data Renaming { renamed: Int, left: List<LeftShipment> }

export mutation rename(edit db: State, edit tx: Tx, seen: Seen<Customer>, name: Name) -> Renaming {
  spec shown = seen.value
  spec office = (old db).office_of((old tx).user_id)

  // Anyone in the booking office can rename the customer that they were shown, and nobody else can.
  claim succeeds
    == ((old db).shipment_row(shown.shipment_id) is some(was)
      and office == was.booked_by
      and was.details.customer == shown.name)

  // Every shipment that it covers gets just that name, and no other is touched.
  claim if succeeds {
    every id: Text {
      if is_covered((old db).shipment_row(id), office, shown.name, name) {
        db.shipment_row(id)?.details.customer == name
      } else {
        db.shipment_row(id) == (old db).shipment_row(id)
      }
    }
  }

  // Whichever it covers, nothing but a name changes, and only on the renamer's own bookings.
  claim if succeeds {
    every id: Text {
      is_unharmed((old db).shipment_row(id), db.shipment_row(id), office)
    }
  }

  actor = db.actor(tx)
  start = db.shipment(actor, seen.value.shipment_id)
  actor.check_may_rename_customer(start)

  // Otherwise this could rename all the shipments of a customer whom nobody chose.
  seen.check_unchanged(
    Customer(seen.value.shipment_id, start),
    message: "This shipment's customer has changed since you saw it. Check it again.",
  )

  plan = plan_for(db, actor, start.details.customer, name)
  db.rename_customer(edit tx, actor, plan.covered, name)
  Renaming { renamed: plan.covered.size, left: plan.left }
}

data Plan { covered: List<Text>, left: List<LeftShipment> }

fn plan_for(db: State, actor: Viewer, customer: Text, new_name: Text) -> Plan {
  claim succeeds and every id: Text {
    result.covered.has(id) == is_covered(db.shipment_row(id), actor.office, customer, new_name)
  }

  var covered = List<Text>(), left = List<LeftShipment>()
  ids = db.own_ids_for_customer(actor, customer)
  for done, id in ids {
    invariant every other: Text {
      covered.has(other)
        == (ids[..done].has(other)
          and is_covered(db.shipment_row(other), actor.office, customer, new_name))
    }

    saved = db.shipment(actor, id)
    if saved.details.customer == new_name { continue }
    if saved.proposal is none {
      covered.push(id)
    } else {
      left.push(LeftShipment { id, reference: saved.details.reference })
    }
  }

  Plan { covered, left }
}

// ## What the claims say of a shipment

spec fn is_covered(row: Shipment?, renamer: Office?, customer: Text, new_name: Text) -> Bool {
  row is some(saved)
    and renamer == saved.booked_by
    and reading_key(saved.details.customer) == reading_key(customer)
    and saved.proposal is none
    and saved.details.customer != new_name
}

spec fn is_unharmed(before: Shipment?, after: Shipment?, renamer: Office?) -> Bool {
  if after == before { return true }
  before is some(was)
    and after is some(now)
    and renamer == was.booked_by
    and now == Shipment {
      ..was,
      details: Details { ..was.details, customer: now.details.customer },
      former_customers: now.former_customers,
    }
}
