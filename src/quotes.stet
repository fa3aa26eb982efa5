// Answering the other office's quote. Each call takes the quote as it was shown, and is refused if
// that has changed.
import calls { Seen }
import server/backend { Tx }
import ../share/details { Deal }
import ../share/figures { QuotedCharge }
import ../share/offices { Office }
import ./model/shipment { Shipment }
import ./model/side { Side }
import ./overruns { Reason }
import ./state { State }

// `office` is its author. What was paid or collected is left out, since it may change meanwhile.
pub data Quote { shipment_id: Text, office: Office, deal: Deal, charges: List<QuotedCharge> }

pub fn Quote.new(shipment_id: Str, saved: Shipment, office: Office) -> Quote {
  charges = saved.side(office).figures.quoted_charges()
  Quote { shipment_id, office, deal: saved.details.deal(), charges }
}

export mutation accept(edit db: State, edit tx: Tx, seen: Seen<Quote>) {
  Quote { shipment_id, office, charges, .. } = seen.value
  actor = db.actor(tx)
  actor.check_may_answer_quote(office)
  saved = db.active_shipment(actor, shipment_id)
  var theirs = side_as_quoted(saved, seen)
  if not theirs.needs_acceptance() { fail calls.invalid(nothing_waits) }

  theirs.accept_quote()
  changed = saved.with_side(office, theirs)
  db.save_shipment(edit tx, actor, shipment_id, changed, :accepted_quote(charges))
}

export mutation decline(edit db: State, edit tx: Tx, seen: Seen<Quote>, reason: Reason) {
  Quote { shipment_id, office, charges, .. } = seen.value
  actor = db.actor(tx)
  actor.check_may_answer_quote(office)
  saved = db.active_shipment(actor, shipment_id)
  var theirs = side_as_quoted(saved, seen)
  if not theirs.is_quote_waiting() { fail calls.invalid(nothing_waits) }

  if edit theirs.open_quote is some(open) { open.refusal = reason }
  changed = saved.with_side(office, theirs)
  db.save_shipment(edit tx, actor, shipment_id, changed, :declined_quote(charges, reason))
}

const nothing_waits = "That quote isn't waiting for an answer."

// Returns the side that has this quote, if it hasn't changed.
pub fn side_as_quoted(saved: Shipment, seen: Seen<Quote>) -> Side {
  seen.check_unchanged(
    Quote(seen.value.shipment_id, saved, seen.value.office),
    message: "This quote or its booking has changed since you saw it. Check it again.",
  )
  saved.side(seen.value.office)
}
