// Booking a shipment, changing its details, and canceling it.
import calls { Edit }
import server/backend { Tx }
import ../share/details { Details }
import ./model/shipment { Shipment }
import ./state { State, Viewer }

// Returns the new shipment's id.
export mutation add(edit db: State, edit tx: Tx, booking: Details) -> Text {
  actor = db.actor(tx)
  id = tx.new_id()
  check_reference_is_free(db, actor, id, booking.reference)
  db.add_shipment(edit tx, actor, id, Shipment { details: booking, booked_by: actor.office })
  id
}

export mutation update(edit db: State, edit tx: Tx, id: Text, change: Edit<Details>) -> Details {
  actor = db.actor(tx)
  saved = db.own_booking(actor, id)
  changed = change.over(saved.details)
  if changed == saved.details { return changed }
  if changed.reference != saved.details.reference {
    check_reference_is_free(db, actor, id, changed.reference)

    // Otherwise the office could book that reference again, with a higher quote.
    if saved.side(actor.office).has_quoted { db.hold_reference(saved.details.reference, id) }
  }

  db.save_shipment(
    edit tx,
    actor,
    id,
    Shipment { ..saved, details: changed },
    :changed_details(saved.details, changed),
  )
  changed
}

export mutation cancel(edit db: State, edit tx: Tx, id: Text) {
  actor = db.actor(tx)
  saved = db.own_booking(actor, id)
  if saved.has_moved_money() {
    fail calls.invalid(
      "Money has been paid or collected on this shipment, so it has to be settled."
    )
  }

  db.save_shipment(edit tx, actor, id, Shipment { ..saved, is_canceled: true }, :canceled)
}

// Either office may, since it can have paid for something that it hasn't entered yet.
export mutation restore(edit db: State, edit tx: Tx, id: Text) {
  actor = db.actor(tx)
  saved = db.shipment(actor, id)
  if not saved.is_canceled { return }
  db.save_shipment(edit tx, actor, id, Shipment { ..saved, is_canceled: false }, :restored)
}

// Both offices know of each shipment, so without this they could both book it.
fn check_reference_is_free(db: State, actor: Viewer, id: Str, reference: Str) {
  if db.ids_with_reference(actor, reference).any(holder => holder != id) {
    fail calls.invalid("There's already a shipment with that reference.", field: "reference")
  }

  if db.id_with_former_reference(actor, reference) is some(holder) and holder != id {
    renamed = db.shipment(actor, holder).details.reference
    fail calls.invalid(
      "A quote was given under that reference, for the shipment that's now {renamed}.",
      field: "reference",
    )
  }
}
