// Answering the other office's quote. Each call takes the quote as it was shown, and is refused if
// that has changed.
import calls { Seen }
import server/backend { Tx }
import ../share/details { Deal, is_deal_of }
import ../share/figures { Money, QuotedCharge, cents_quoted, is_quoted_as }
import ../share/offices { Office }
import ../share/reason { Reason }
import ./model/shipment { Shipment }
import ./model/side { OpenQuote, Side }
import ./state { State }

// `office` is its author. What was paid or collected is left out, since it may change meanwhile.
pub data Quote { shipment_id: Text, office: Office, deal: Deal, charges: List<QuotedCharge> }

pub fn Quote.new(shipment_id: Str, saved: Shipment, office: Office) -> Quote {
  charges = saved.side(office).figures.quoted_charges()
  Quote { shipment_id, office, deal: saved.details.deal(), charges }
}

// `limit` is the most that the office was told that it would share of the other's cost.
export mutation accept(edit db: State, edit tx: Tx, seen: Seen<Quote>, limit: Money) {
  // The other office accepts just the quote that it was shown, and nothing else changes.
  spec shown = seen.value
  spec row = (old db).shipment_row(shown.shipment_id)
  claim if succeeds {
    row is some(was)
      and db.shipment_row(shown.shipment_id)
        == was.with_side(shown.office, Side { ..was.side(shown.office), open_quote: none })
  }

  claim if succeeds {
    shares_at_most(db.shipment_row(shown.shipment_id), shown.office, limit)
  }

  // It can do that just when the quote needs it, even if it was declined, and its limit is no
  // higher than was shown.
  claim succeeds
    == (row is some(was)
      and (old db).office_of(tx.user_id) == shown.office.other()
      and is_quote_as_shown(was, shown)
      and was.side(shown.office).open_quote is not none
      and cents_quoted(was.side(shown.office).figures) > 0
      and cents_quoted(was.side(shown.office).figures) + was.side(shown.office).agreed.units
        <= limit.units)

  Quote { shipment_id, office, charges, .. } = seen.value
  actor = db.actor(tx)
  actor.check_may_answer_quote(office)
  saved = db.active_shipment(actor, shipment_id)
  check_quote_as_shown(saved, seen)
  var theirs = saved.side(office)
  if not theirs.needs_acceptance() { fail calls.invalid(nothing_waits) }

  theirs.accept_quote()
  check_limit(theirs, limit)
  changed = saved.with_side(office, theirs)
  db.save_shipment(edit tx, actor, shipment_id, changed, :accepted_quote(charges))
}

export mutation decline(edit db: State, edit tx: Tx, seen: Seen<Quote>, reason: Reason) {
  // The other office declines just the quote that it was shown, and only its reason is saved.
  spec shown = seen.value
  claim if succeeds {
    (old db).shipment_row(shown.shipment_id) is some(was)
      and (old db).office_of(tx.user_id) == shown.office.other()
      and is_quote_as_shown(was, shown)
      and was.side(shown.office).open_quote is some(open)
      and db.shipment_row(shown.shipment_id) == was.with_side(shown.office, Side {
        ..was.side(shown.office),
        open_quote: OpenQuote { ..open, refusal: reason },
      })
  }

  Quote { shipment_id, office, charges, .. } = seen.value
  actor = db.actor(tx)
  actor.check_may_answer_quote(office)
  saved = db.active_shipment(actor, shipment_id)
  check_quote_as_shown(saved, seen)
  var theirs = saved.side(office)
  if not theirs.is_quote_waiting() { fail calls.invalid(nothing_waits) }

  if edit theirs.open_quote is some(open) { open.refusal = reason }
  changed = saved.with_side(office, theirs)
  db.save_shipment(edit tx, actor, shipment_id, changed, :declined_quote(charges, reason))
}

const nothing_waits = "That quote isn't waiting for an answer."

pub fn check_quote_as_shown(saved: Shipment, seen: Seen<Quote>) {
  seen.check_unchanged(
    Quote(seen.value.shipment_id, saved, seen.value.office),
    message: "This quote or its booking has changed since you saw it. Check it again.",
  )
}

// The limit isn't part of the quote that was seen, since a payment moves it, and only a rise
// matters.
pub fn check_limit(accepted: Side, shown: Money) {
  if accepted.limit().total > shown {
    fail calls.invalid("Your office would now share more than you were shown. Check it again.")
  }
}

// The split has no more of the author's cost than this, and has no room for more if the cost rises.
pub spec fn shares_at_most(row: Shipment?, author: Office, limit: Money) -> Bool {
  saved = row else return false
  theirs = saved.side(author)
  cents_quoted(theirs.figures) + theirs.agreed.units <= limit.units
    and if saved.split() returns split {
      split.share(author).cost.units - split.share(author).own_overrun.units <= limit.units
    }
}

// The shipment isn't canceled, and has the quoted charges, mode, route and month that were shown.
pub spec fn is_quote_as_shown(saved: Shipment, shown: Quote) -> Bool {
  not saved.is_canceled
    and is_deal_of(saved.details, shown.deal)
    and is_quoted_as(saved.side(shown.office).figures, shown.charges)
}
