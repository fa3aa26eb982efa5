// Booking a shipment, changing its details, and canceling it. A change that needs the other
// office's consent is saved as a proposal, which it answers in proposals.stet.
import calls { Edit }
import server/backend { Tx }
import ../share/details { BookingChange, Details }
import ./model/event { Deed }
import ./model/shipment { Proposal, Shipment }
import ./state { State, Viewer }

// Returns the new shipment's id.
export mutation add(edit db: State, edit tx: Tx, booking: Details) -> Text {
  actor = db.actor(tx)
  id = tx.new_id()
  check_reference_is_free(db, actor, id, booking.reference)
  db.add_shipment(edit tx, actor, id, Shipment { details: booking, booked_by: actor.office })
  id
}

// Returns the details as they're saved, which are the old ones if the edit has to wait.
export mutation update(edit db: State, edit tx: Tx, id: Text, change: Edit<Details>) -> Details {
  actor = db.actor(tx)
  saved = db.own_booking(actor, id)
  changed = change.over(saved.details)
  if changed == saved.details { return changed }
  deed: Deed = :changed_details(saved.details, changed)
  make_or_propose(edit db, edit tx, actor, id, saved, :new_details(changed), deed)
  db.shipment(actor, id).details
}

export mutation cancel(edit db: State, edit tx: Tx, id: Text) {
  actor = db.actor(tx)
  make_or_propose(edit db, edit tx, actor, id, db.own_booking(actor, id), :cancellation, :canceled)
}

// Either office may, since it can have paid for something that it hasn't entered yet.
export mutation restore(edit db: State, edit tx: Tx, id: Text) {
  actor = db.actor(tx)
  saved = db.shipment(actor, id)
  if not saved.is_canceled { return }
  db.save_shipment(edit tx, actor, id, saved.restored(), :restored)
}

// `deed` goes in the history if the change is made at once.
fn make_or_propose(
  edit db: State,
  edit tx: Tx,
  actor: Viewer,
  id: Str,
  saved: Shipment,
  change: BookingChange,
  deed: Deed,
) {
  check_change(db, actor, id, saved, change)
  if saved.needs_consent(change) {
    waiting = saved.with_proposal(Proposal { id: tx.new_id(), change })
    db.save_shipment(edit tx, actor, id, waiting, :proposed(saved.details, change))
  } else {
    make_change(edit db, edit tx, actor, id, saved, change, deed)
  }
}

// A proposal has to pass this when it's made, and again when it's accepted.
pub fn check_change(db: State, actor: Viewer, id: Str, saved: Shipment, change: BookingChange) {
  match change {
    :new_details(wanted) => if wanted.reference != saved.details.reference {
      check_reference_is_free(db, actor, id, wanted.reference)
    }
    :cancellation => if saved.has_moved_money() {
      fail calls.invalid(
        "Money has been paid or collected on this shipment, so it has to be settled."
      )
    }
  }
}

// This ends any proposal that was waiting.
pub fn make_change(
  edit db: State,
  edit tx: Tx,
  actor: Viewer,
  id: Str,
  saved: Shipment,
  change: BookingChange,
  deed: Deed,
) {
  changed = match change {
    :new_details(wanted) => Shipment { ..saved.with_proposal(none), details: wanted }
    :cancellation => saved.canceled()
  }

  // Otherwise the office could book that reference again, with a higher quote.
  if changed.details.reference != saved.details.reference
      and saved.side(saved.booked_by).has_quoted {
    db.hold_reference(saved.details.reference, id)
  }

  db.save_shipment(edit tx, actor, id, changed, deed)
}

// Both offices know of each shipment, so without this they could both book it.
fn check_reference_is_free(db: State, actor: Viewer, id: Str, reference: Str) {
  if db.ids_with_reference(actor, reference).any(holder => holder != id) {
    fail calls.invalid("There's already a shipment with that reference.", field: "reference")
  }

  if db.id_with_former_reference(actor, reference) is some(holder) and holder != id {
    renamed = db.shipment(actor, holder).details.reference
    fail calls.invalid(
      "A quote was given under that reference, for the shipment that's now {renamed}.",
      field: "reference",
    )
  }
}
