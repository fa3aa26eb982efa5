// An office's figures, its quote, and its requotes and prices.
part of state

fn quote_rules(before: State, after: State, edit tx: Tx, actor: Office?) {
  kept_own_figures = tx.keeps_rule(
    "only an office changes its own figures, or else the other accepts its requote",
    all_shipment_changes(before, after, (old_row, new_row) => {
      respects_figures(:forwarder, actor, old_row, new_row)
        and respects_figures(:partner, actor, old_row, new_row)
    }),
  )
  proved require kept_own_figures

  kept_quotes = tx.keeps_rule(
    "a quote only rises to a requote that the other office accepts",
    all_side_changes(before, after, (owner, was, now) => {
      respects_quote(was, now) or (actor == owner.other() and is_as_requoted(was, now))
    }),
  )
  proved require kept_quotes

  kept_acceptance = tx.keeps_rule(
    "only the other office accepts a quote, and that's never undone",
    all_side_changes(before, after, (owner, was, now) => {
      respects_acceptance(owner, actor, was, now)
    }),
  )
  proved require kept_acceptance

  kept_requotes = tx.keeps_rule(
    "an office only requotes for itself, and a requote ends when its quote is edited",
    all_side_changes(before, after, (owner, was, now) => {
      respects_requoting(owner, actor, was, now)
    }),
  )
  proved require kept_requotes

  kept_prices = tx.keeps_rule(
    "a price is accepted with the change that it answers, or ends with that proposal",
    all_shipment_changes(before, after, (old_row, new_row) => {
      respects_price(:forwarder, actor, old_row, new_row)
        and respects_price(:partner, actor, old_row, new_row)
    }),
  )
  proved require kept_prices
}

fn quote_invariants(before: State, after: State, edit checks: saved_state.Checks) {
  kept_final_paid = checks.keeps_rule(
    "final figures are all paid, and their quote is given",
    all_sides_keep(before, after, side => not side.is_final or is_complete(side)),
  )
  proved require kept_final_paid
}

// ## Figures

// The other office may also open the side, by restoring the shipment.
fn respects_figures(owner: Office, actor: Office?, old_row: Shipment?, new_row: Shipment?) -> Bool {
  (was, now) = (old_row?.side(owner) else Side {}, new_row?.side(owner) else Side {})
  if actor == owner or (actor == owner.other() and is_as_requoted(was, now)) { return true }
  is_opened = actor == owner.other() and is_restored(old_row, new_row) and not now.is_final
  now.figures == was.figures
    and (now.is_final == was.is_final or is_opened)
    and now.has_quoted == was.has_quoted
}

fn is_complete(side: Side) -> Bool {
  side.has_quoted and not side.figures.charges.any(charge => charge.paid is none)
}

// ## Quotes

fn respects_quote(was: Side, now: Side) -> Bool {
  if was.has_quoted {
    return now.has_quoted and now.figures.quoted() <= was.figures.quoted()
  }

  now.has_quoted or now.figures.charges.is_empty() or now.figures == was.figures
}

fn respects_acceptance(owner: Office, actor: Office?, was: Side, now: Side) -> Bool {
  if is_accepted(was) { return is_accepted(now) }
  not is_accepted(now) or (actor == owner.other() and was.has_quoted)
}

fn is_accepted(side: Side) -> Bool { side.has_quoted and side.open_quote is none }

// ## Requotes and prices

fn respects_requoting(owner: Office, actor: Office?, was: Side, now: Side) -> Bool {
  now.requote is none
    or ((actor == owner or now.requote == was.requote)
      and now.figures.quoted_charges() == was.figures.quoted_charges())
}

// The side has just the quote that it asked for, as accepted, and is open again. What was paid and
// collected stays.
fn is_as_requoted(was: Side, now: Side) -> Bool {
  asked = was.requote else return false
  now.figures.quoted_charges() == asked.charges
    and now.figures.collected == was.figures.collected
    and was.figures.charges.all(charge => now.figures.charges.any(kept => kept.id == charge.id))
    and now.figures.charges.all(
      charge => charge.paid == was.figures.charges.first_where(same => same.id == charge.id)?.paid
    )
    and now.has_quoted == was.has_quoted
    and now.open_quote is none
    and now.requote is none
    and not now.is_final
}

fn respects_price(owner: Office, actor: Office?, old_row: Shipment?, new_row: Shipment?) -> Bool {
  now = new_row else return true
  (was_side, now_side) = (old_row?.side(owner) else Side {}, now.side(owner))
  is_accepted_here = actor != owner and now_side.figures != was_side.figures
  if is_accepted_here and was_side.requote?.for_details is some(priced) and now.details != priced {
    return false
  }

  wanted = now_side.requote?.for_details else return true
  if now_side.requote == was_side.requote { return now.proposal == old_row?.proposal }
  owner != now.booked_by and now.proposal?.change == :new_details(wanted)
}
