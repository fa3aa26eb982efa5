// Asking for a higher quote, and answering or withdrawing that. Each call takes the quote or the
// requote as it was shown, and is refused if that has changed.
import calls { Seen }
import server/backend { Tx }
import ../share/details { Details }
import ../share/figures { Money, NewQuote, cents_quoted, is_quoted_as, total_of }
import ../share/offices { Office }
import ../share/reason { Reason }
import ./bookings { check_change, make_change }
import ./model/event { Deed, Requoting }
import ./model/shipment { Shipment }
import ./model/side { Requote, Side }
import ./proposals { ProposalFile, check_proposal_as_shown }
import ./quotes { Quote, check_limit, check_quote_as_shown, is_quote_as_shown, shares_at_most }
import ./state { State }

// `quote` is what the requote would replace.
pub data RequoteFile { quote: Quote, requote: Requote }

pub fn file_for(shipment_id: Str, saved: Shipment, office: Office) -> RequoteFile? {
  requote = try saved.side(office).requote
  RequoteFile { quote: Quote(shipment_id, saved, office), requote }
}

fn RequoteFile.for_history(self, booking: Details) -> Requoting {
  Requoting { booking, was: @quote.charges, requote: @requote }
}

export mutation ask(
  edit db: State,
  edit tx: Tx,
  seen: Seen<Quote>,
  wanted: NewQuote,
  reason: Reason,
) {
  claim if succeeds { only_asks(old db, db, seen.value, wanted, none) }

  requote = Requote { id: tx.new_id(), charges: wanted.charges, reason, for_details: none }
  save_requote(edit db, edit tx, seen, requote)
}

// Answers a proposal to change the details with "yes, at this price".
export mutation name_price(
  edit db: State,
  edit tx: Tx,
  seen: Seen<Quote>,
  proposed: Seen<ProposalFile>,
  wanted: NewQuote,
  reason: Reason,
) {
  claim if succeeds {
    (old db).shipment_row(seen.value.shipment_id)?.proposal == proposed.value.proposal
      and proposed.value.proposal.change is :new_details(shown)
      and only_asks(old db, db, seen.value, wanted, shown)
  }

  check_proposal_as_shown(db.others_booking(db.actor(tx), seen.value.shipment_id), proposed)
  :new_details(details) = proposed.value.proposal.change
    else fail calls.invalid("A cancellation can't be answered with a price.")
  requote = Requote { id: tx.new_id(), charges: wanted.charges, reason, for_details: details }
  save_requote(edit db, edit tx, seen, requote)
}

// This takes the place of any requote that the office had waiting.
fn save_requote(edit db: State, edit tx: Tx, seen: Seen<Quote>, requote: Requote) {
  Quote { shipment_id, office, charges, .. } = seen.value
  actor = db.actor(tx)
  actor.check_may_requote_for(office)
  saved = db.active_shipment(actor, shipment_id)
  check_quote_as_shown(saved, seen)
  ours = saved.side(office)
  check_requote(ours, requote)

  changed = saved.with_side(office, Side { ..ours, requote })
  requoting = Requoting { booking: saved.details, was: charges, requote }
  db.save_shipment(edit tx, actor, shipment_id, changed, :requoted(requoting))
}

fn check_requote(ours: Side, wanted: Requote) {
  if not ours.has_quoted { fail calls.invalid("Your office hasn't quoted yet.") }
  if not ours.figures.is_kept_by(wanted.charges) {
    fail calls.invalid("A requote can add charges, but can't remove or rename one.")
  }

  if total_of(wanted.charges) <= ours.figures.quoted() {
    fail calls.invalid(
      "A requote has to come to more than your quote of {ours.figures.quoted()}. To lower that, edit your figures."
    )
  }
}

// A price is accepted together with the details that it's for. `limit` is the most that the office
// was told that it would share of the other's cost.
export mutation accept(edit db: State, edit tx: Tx, seen: Seen<RequoteFile>, limit: Money) {
  // The quote becomes just what the other office was shown, and so do the details.
  spec shown = seen.value
  spec author = shown.quote.office
  claim if succeeds {
    (old db).shipment_row(shown.quote.shipment_id) is some(was)
      and db.shipment_row(shown.quote.shipment_id) is some(now)
      and (old db).office_of(tx.user_id) == author.other()
      and is_requote_as_shown(was, shown)
      and is_quoted_as(now.side(author).figures, shown.requote.charges)
      and now.details == (shown.requote.for_details else was.details)
      and now.side(author.other()).figures == was.side(author.other()).figures
  }

  claim if succeeds {
    shares_at_most(db.shipment_row(shown.quote.shipment_id), author, limit)
  }

  Quote { shipment_id, office, .. } = seen.value.quote
  actor = db.actor(tx)
  actor.check_may_answer_quote(office)
  saved = db.active_shipment(actor, shipment_id)
  check_requote_as_shown(saved, seen)
  requoting = seen.value.for_history(saved.details)

  var theirs = saved.side(office)
  was = theirs.totals()
  theirs.accept_requote()
  check_limit(theirs, limit)
  changed = saved.with_side(office, theirs)
  deed: Deed = :accepted_requote(requoting, was, theirs.totals())
  if requoting.requote.for_details is some(wanted) {
    check_change(db, actor, shipment_id, db.own_booking(actor, shipment_id), :new_details(wanted))
    make_change(edit db, edit tx, actor, shipment_id, changed, :new_details(wanted), deed)
  } else {
    db.save_shipment(edit tx, actor, shipment_id, changed, deed)
  }
}

export mutation decline(edit db: State, edit tx: Tx, seen: Seen<RequoteFile>, reason: Reason) {
  claim if succeeds { only_ends(old db, db, seen.value) }

  Quote { shipment_id, office, .. } = seen.value.quote
  actor = db.actor(tx)
  actor.check_may_answer_quote(office)
  saved = db.active_shipment(actor, shipment_id)
  check_requote_as_shown(saved, seen)
  requoting = seen.value.for_history(saved.details)
  ended = saved.with_side(office, Side { ..saved.side(office), requote: none })
  db.save_shipment(edit tx, actor, shipment_id, ended, :declined_requote(requoting, reason))
}

export mutation withdraw(edit db: State, edit tx: Tx, seen: Seen<RequoteFile>) {
  claim if succeeds { only_ends(old db, db, seen.value) }

  Quote { shipment_id, office, .. } = seen.value.quote
  actor = db.actor(tx)
  actor.check_may_requote_for(office)
  saved = db.active_shipment(actor, shipment_id)
  check_requote_as_shown(saved, seen)
  requoting = seen.value.for_history(saved.details)
  ended = saved.with_side(office, Side { ..saved.side(office), requote: none })
  db.save_shipment(edit tx, actor, shipment_id, ended, :withdrew_requote(requoting))
}

fn check_requote_as_shown(saved: Shipment, seen: Seen<RequoteFile>) {
  current = file_for(seen.value.quote.shipment_id, saved, seen.value.quote.office)
    else fail calls.invalid("That requote is no longer waiting.")
  seen.check_unchanged(
    current,
    message: "This requote or its booking has changed since you saw it. Check it again.",
  )
}

// ## What the claims say of a shipment

// Just these charges now wait, for a higher total, and the shipment is otherwise as it was.
spec fn only_asks(
  before: State,
  after: State,
  shown: Quote,
  wanted: NewQuote,
  for_details: Details?,
) -> Bool {
  before.shipment_row(shown.shipment_id) is some(was)
    and after.shipment_row(shown.shipment_id) is some(now)
    and is_quote_as_shown(was, shown)
    and now.side(shown.office).requote is some(requote)
    and requote.charges == wanted.charges
    and requote.for_details == for_details
    and wanted.charges.sum(charge => charge.quoted.units)
      > cents_quoted(was.side(shown.office).figures)
    and now == was.with_side(shown.office, Side { ..was.side(shown.office), requote })
}

spec fn is_requote_as_shown(saved: Shipment, shown: RequoteFile) -> Bool {
  is_quote_as_shown(saved, shown.quote) and saved.side(shown.quote.office).requote == shown.requote
}

// The requote that was shown has gone, and its shipment is otherwise as it was.
spec fn only_ends(before: State, after: State, shown: RequoteFile) -> Bool {
  Quote { shipment_id, office, .. } = shown.quote
  before.shipment_row(shipment_id) is some(was)
    and is_requote_as_shown(was, shown)
    and after.shipment_row(shipment_id)
      == was.with_side(office, Side { ..was.side(office), requote: none })
}
