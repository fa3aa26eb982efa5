// A shipment's details and its reference, proposals to change it, and canceling and restoring it.
part of state

fn booking_rules(before: State, after: State, edit tx: Tx, actor: Office?) {
  kept_bookings = tx.keeps_rule(
    "a booking only changes as its office wants, and nobody deletes one",
    all_shipment_changes(before, after, (old_row, new_row) => {
      respects_booking(actor, old_row, new_row)
    }),
  )
  proved require kept_bookings

  kept_deals = tx.keeps_rule(
    "the booking office doesn't change or cancel a quoted deal alone",
    all_shipment_changes(before, after, (old_row, new_row) => {
      respects_deal(actor, old_row, new_row)
    }),
  )
  proved require kept_deals

  kept_proposals = tx.keeps_rule(
    "only the booking office proposes, and a proposal ends when its booking changes or is settled",
    all_shipment_changes(before, after, (old_row, new_row) => {
      respects_proposing(actor, old_row, new_row)
    }),
  )
  proved require kept_proposals

  kept_references = tx.keeps_rule(
    "a reference that was quoted under stays with its shipment",
    after.former_references.all_old_rows(before.former_references, _ => false)
      and after.shipments.all_changes(
        before.shipments,
        (id, old_row, new_row) => respects_references(before, after, id, old_row, new_row),
      ),
  )
  proved require kept_references

  // Only its own office makes a side final, so both have to do that before it's settled.
  kept_restoring = tx.keeps_rule(
    "a restored shipment is open on both sides",
    all_shipment_changes(before, after, respects_restoring),
  )
  proved require kept_restoring
}

fn booking_invariants(before: State, after: State, edit checks: saved_state.Checks) {
  kept_canceling = checks.keeps_rule(
    "no money has moved on a canceled shipment",
    all_shipment_changes(before, after, (old_row, new_row) => {
      not strands_money(new_row) or strands_money(old_row)
    }),
  )
  proved require kept_canceling

  kept_quiet = checks.keeps_rule(
    "no requote waits on a canceled shipment",
    all_shipment_changes(before, after, (old_row, new_row) => {
      not strands_requote(new_row) or strands_requote(old_row)
    }),
  )
  proved require kept_quiet
}

// ## Details and proposals

fn respects_booking(actor: Office?, old_row: Shipment?, new_row: Shipment?) -> Bool {
  now = new_row else return false
  was = old_row else return actor == now.booked_by
  is_wanted = actor == was.booked_by or (actor is not none and is_as_proposed(was, now))
  may_edit =
    is_wanted and (was.settled is none or (actor == was.booked_by and is_renamed(was, now)))
  is_edited = now.details != was.details or (now.is_canceled and not was.is_canceled)
  now.booked_by == was.booked_by and (may_edit or not is_edited)
}

fn is_as_proposed(was: Shipment, now: Shipment) -> Bool {
  match was.proposal?.change {
    some(:new_details(wanted)) => now.details == wanted and now.is_canceled == was.is_canceled
    some(:cancellation) => now.is_canceled and now.details == was.details
    none => false
  }
}

// Nothing but the customer's name has changed.
fn is_renamed(was: Shipment, now: Shipment) -> Bool {
  now == Shipment {
    ..was,
    details: Details { ..was.details, customer: now.details.customer },
    former_customers: now.former_customers,
  }
}

// The deal is a shipment's mode, route and month of departure.
fn respects_deal(actor: Office?, old_row: Shipment?, new_row: Shipment?) -> Bool {
  was = old_row else return true
  now = new_row else return true
  if actor == was.booked_by.other() { return true }

  theirs = was.side(was.booked_by.other())
  is_same_deal = now.details.mode == was.details.mode
    and now.details.origin == was.details.origin
    and now.details.destination == was.details.destination
    and now.details.departs_on.year == was.details.departs_on.year
    and now.details.departs_on.month == was.details.departs_on.month
  has_stake =
    theirs.has_quoted or theirs.figures.collected > 0 or is_accepted(was.side(was.booked_by))
  is_at_their_price = theirs.requote?.for_details == now.details
    and is_as_requoted(theirs, now.side(was.booked_by.other()))
  if not is_same_deal and has_stake and not is_at_their_price { return false }
  was.is_canceled or not now.is_canceled or not (was.forwarder.has_quoted or was.partner.has_quoted)
}

fn respects_proposing(actor: Office?, old_row: Shipment?, new_row: Shipment?) -> Bool {
  now = new_row else return true
  if now.proposal is none { return true }
  was = old_row else return false
  (now.proposal == was.proposal or actor == was.booked_by)
    and now.details == was.details
    and (was.is_canceled or not now.is_canceled)
    and now.settled == was.settled
}

// ## References

// A shipment doesn't take another's former reference, and holds on to one that its booking office
// has quoted under.
fn respects_references(
  before: State,
  after: State,
  id: Str,
  old_row: Shipment?,
  new_row: Shipment?,
) -> Bool {
  reference = new_row?.details.reference else return true
  if old_row?.details.reference == reference { return true }
  if before.former_references.get(reading_key(reference)) is some(holder) and holder != id {
    return false
  }

  was = old_row else return true
  given_up = reading_key(was.details.reference)
  not was.side(was.booked_by).has_quoted
    or before.former_references.has(given_up)
    or after.former_references.get(given_up) == id
}

// ## Canceling and restoring

fn respects_restoring(old_row: Shipment?, new_row: Shipment?) -> Bool {
  now = new_row else return true
  not is_restored(old_row, new_row) or not (now.forwarder.is_final or now.partner.is_final)
}

fn is_restored(old_row: Shipment?, new_row: Shipment?) -> Bool {
  old_row?.is_canceled == true and new_row?.is_canceled == false
}

// No statement takes a canceled shipment, so any money on one would never be shared.
fn strands_money(row: Shipment?) -> Bool {
  saved = row else return false
  saved.is_canceled
    and not (is_moneyless(saved.forwarder)
      and is_moneyless(saved.partner)
      and saved.settled is none)
}

fn is_moneyless(side: Side) -> Bool {
  side.figures.collected == 0
    and side.figures.charges.all(charge => charge.paid is none or charge.paid == 0)
}

fn strands_requote(row: Shipment?) -> Bool {
  saved = row else return false
  saved.is_canceled and (saved.forwarder.requote is not none or saved.partner.requote is not none)
}
