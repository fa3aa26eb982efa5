// Answering or withdrawing a change that the booking office has proposed. Each call takes the
// proposal as it was shown, and is refused unless that one is still waiting.
import calls { Seen }
import server/backend { Tx }
import ../share/details { Details }
import ../share/figures { Money, total_of }
import ../share/reason { Reason }
import ./bookings { check_change, make_change }
import ./model/shipment { Proposal, Shipment }
import ./model/side { Side }
import ./state { State }

// `booking` is what the proposal would change. `price` is the total that the other office has asked
// for it, which would end along with it.
pub data ProposalFile { shipment_id: Text, booking: Details, proposal: Proposal, price: Money? }

pub fn file_for(shipment_id: Str, saved: Shipment) -> ProposalFile? {
  theirs = saved.side(saved.booked_by.other())
  price = if theirs.has_price() { theirs.requote.map(it => total_of(it.charges)) } else { none }
  ProposalFile { shipment_id, booking: saved.details, proposal: try saved.proposal, price }
}

export mutation accept(edit db: State, edit tx: Tx, seen: Seen<ProposalFile>) {
  // The other office makes just the change that it was shown, and nobody's figures change.
  spec shown = seen.value
  claim if succeeds {
    (old db).shipment_row(shown.shipment_id) is some(was)
      and (old db).office_of(tx.user_id) == was.booked_by.other()
      and was.proposal == shown.proposal
      and was.details == shown.booking
      and db.shipment_row(shown.shipment_id) == match shown.proposal.change {
        :new_details(wanted) => Shipment { ..unproposed(was), details: wanted }
        :cancellation => Shipment {
          ..was,
          forwarder: Side { ..was.forwarder, requote: none },
          partner: Side { ..was.partner, requote: none },
          is_canceled: true,
          proposal: none,
        }
      }
  }

  (id, change) = (seen.value.shipment_id, seen.value.proposal.change)
  actor = db.actor(tx)
  saved = db.others_booking(actor, id)
  check_proposal_as_shown(saved, seen)
  check_change(db, actor, id, saved, change)
  make_change(edit db, edit tx, actor, id, saved, change, :accepted_proposal(saved.details, change))
}

export mutation decline(edit db: State, edit tx: Tx, seen: Seen<ProposalFile>, reason: Reason) {
  claim if succeeds { only_ends(old db, db, seen.value) }

  (id, change) = (seen.value.shipment_id, seen.value.proposal.change)
  actor = db.actor(tx)
  saved = db.others_booking(actor, id)
  check_proposal_as_shown(saved, seen)
  ended = saved.with_proposal(none)
  db.save_shipment(edit tx, actor, id, ended, :declined_proposal(saved.details, change, reason))
}

export mutation withdraw(edit db: State, edit tx: Tx, seen: Seen<ProposalFile>) {
  claim if succeeds { only_ends(old db, db, seen.value) }

  (id, change) = (seen.value.shipment_id, seen.value.proposal.change)
  actor = db.actor(tx)
  saved = db.own_booking(actor, id)
  check_proposal_as_shown(saved, seen)
  ended = saved.with_proposal(none)
  db.save_shipment(edit tx, actor, id, ended, :withdrew_proposal(saved.details, change))
}

pub fn check_proposal_as_shown(saved: Shipment, seen: Seen<ProposalFile>) {
  current = file_for(seen.value.shipment_id, saved)
    else fail calls.invalid("That proposal is no longer waiting.")
  seen.check_unchanged(
    current,
    message: "This proposal has changed since you saw it. Check the new one.",
  )
}

// The proposal that was shown has gone, with any price for it, and its shipment is otherwise as it
// was.
spec fn only_ends(before: State, after: State, shown: ProposalFile) -> Bool {
  before.shipment_row(shown.shipment_id) is some(was)
    and was.proposal == shown.proposal
    and after.shipment_row(shown.shipment_id) == unproposed(was)
}

spec fn unproposed(was: Shipment) -> Shipment {
  Shipment {
    ..was,
    forwarder: unpriced(was.forwarder),
    partner: unpriced(was.partner),
    proposal: none,
  }
}

spec fn unpriced(was: Side) -> Side {
  Side { ..was, requote: if was.requote?.for_details is none { was.requote } else { none } }
}
