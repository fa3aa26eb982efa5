// The rules about saved data. Each is tested after every change, which saves nothing if one is
// broken. `stet prove` also shows that no mutation can break one that has a `proved require`.
part of state

pub State is saved_state.Stored {
  keeps_members = true
  keeps_jobs = true
  staff_role = Role.manager.rank()  // The lowest rank for an export that takes `Staff`.

  fn rules(before: State, after: State, edit tx: Tx) {
    // A new table won't compile until it's listed here, as a reminder to give it a rule.
    State {
      partnership,
      people,
      shipments,
      history,
      statements,
      lines,
      receipts,
      former_partnerships,
      former_references,
      notes,
    } = after

    kept_partnership = tx.keeps_rule(
      "only an admin names the offices",
      tx.role >= Role.admin.rank() or partnership == before.partnership,
    )
    proved require kept_partnership

    kept_offices = tx.keeps_rule(
      "nobody moves to the other office",
      people.all_changes(
        before.people,
        (_, was, now) => was is none or now is none or was?.office == now?.office,
      ),
    )
    proved require kept_offices

    kept_currency = tx.keeps_rule(
      "the currency is fixed once there's a shipment",
      before.shipments.size() == 0 or partnership.currency == before.partnership.currency,
    )
    proved require kept_currency

    office = before.people.get(tx.user_id)?.office
    is_manager = tx.role >= Role.manager.rank()
    kept_staffing = tx.keeps_rule(
      "only an admin or an office's own manager adds or removes its people",
      tx.role >= Role.admin.rank()
        or people.all_changes(
          before.people,
          (_, was, now) => is_manager
            and office is some(own)
            and (was?.office == own or now?.office == own),
        ),
    )
    proved require kept_staffing

    // A proof can't follow the accounts through a change, so this one is only guarded.
    tx.guard_rule(
      "an office's people only change from outside to give it an admin that it lacks",
      office is not some(own) or spares_people(own.other(), before, after, tx.members),
    )

    kept_bookings = tx.keeps_rule(
      "a booking only changes as its office wants, and nobody deletes one",
      shipments.all_changes(before.shipments, (_, was, now) => respects_booking(office, was, now)),
    )
    proved require kept_bookings

    kept_deals = tx.keeps_rule(
      "the booking office doesn't change or cancel a quoted deal alone",
      shipments.all_changes(before.shipments, (_, was, now) => respects_deal(office, was, now)),
    )
    proved require kept_deals

    kept_proposals = tx.keeps_rule(
      "only the booking office proposes, and a proposal ends when its booking changes or is settled",
      shipments.all_changes(
        before.shipments,
        (_, was, now) => respects_proposing(office, was, now),
      ),
    )
    proved require kept_proposals

    kept_prices = tx.keeps_rule(
      "a price is accepted with the change that it answers, or ends with that proposal",
      shipments.all_changes(
        before.shipments,
        (_, was, now) => respects_price(:forwarder, office, was, now)
          and respects_price(:partner, office, was, now),
      ),
    )
    proved require kept_prices

    kept_own_figures = tx.keeps_rule(
      "only an office changes its own figures, or else the other accepts its requote",
      shipments.all_changes(
        before.shipments,
        (_, was, now) => respects_figures(:forwarder, office, was, now)
          and respects_figures(:partner, office, was, now),
      ),
    )
    proved require kept_own_figures

    kept_quotes = tx.keeps_rule(
      "a quote only rises to a requote that the other office accepts",
      all_side_changes(
        before,
        after,
        (owner, was, now) => respects_quote(was, now)
          or (office == owner.other() and is_as_requoted(was, now)),
      ),
    )
    proved require kept_quotes

    kept_requotes = tx.keeps_rule(
      "an office only requotes for itself, and a requote ends when its quote is edited",
      all_side_changes(
        before,
        after,
        (owner, was, now) => now.requote is none
          or ((office == owner or now.requote == was.requote)
            and now.figures.quoted_charges() == was.figures.quoted_charges()),
      ),
    )
    proved require kept_requotes

    kept_acceptance = tx.keeps_rule(
      "only the other office accepts a quote, and that's never undone",
      all_side_changes(
        before,
        after,
        (owner, was, now) => respects_acceptance(office == owner.other(), was, now),
      ),
    )
    proved require kept_acceptance

    kept_references = tx.keeps_rule(
      "a reference that was quoted under stays with its shipment",
      former_references.all_old_rows(before.former_references, _ => false)
        and shipments.all_changes(
          before.shipments,
          (id, was, now) => respects_references(before, after, id, was, now),
        ),
    )
    proved require kept_references

    kept_consent = tx.keeps_rule(
      "only the other office agrees to share an overrun, and never more than there is",
      all_side_changes(before, after, (owner, was, now) => {
        now.agreed <= was.agreed
          or (office == owner.other() and now.agreed <= was.figures.overrun())
      }),
    )
    proved require kept_consent

    kept_agreements = tx.keeps_rule(
      "an agreement is never taken back, and only shrinks with its overrun",
      all_side_changes(
        before,
        after,
        (_, was, now) => now.agreed >= min(was.agreed, now.figures.overrun()),
      ),
    )
    proved require kept_agreements

    kept_history = tx.keeps_rule(
      "the history is only added to, in one's own name",
      history.all_changes(
        before.history,
        (_, was, now) => was is none
          and now is some(entry)
          and entry.author_id == tx.user_id
          and office == entry.office
          and entry.at == tx.now,
      ),
    )
    proved require kept_history

    kept_notes = tx.keeps_rule(
      "only an office writes its own notes",
      notes.all_changes(
        before.notes,
        (_, was, now) => was is none and now is some(note) and office?.name == note.owner,
      ),
    )
    proved require kept_notes

    kept_closing = tx.keeps_rule(
      "only a manager closes a month, once it has ended",
      statements.all_changes(
        before.statements,
        (month, _, _) => is_manager and has_ended(month, tx.now),
      ),
    )
    proved require kept_closing

    kept_order = tx.keeps_rule(
      "months close in order",
      statements.all_changes(
        before.statements,
        (month, _, _) => not before.has_closed_after(month),
      ),
    )
    proved require kept_order

    kept_statements = tx.keeps_rule(
      "a closed statement never changes",
      statements.all_old_rows(before.statements, _ => false)
        and lines.all_changes(before.lines, (key, _, _) => not before.statements.has(key.0)),
    )
    proved require kept_statements

    kept_customers = tx.keeps_rule(
      "a closed statement keeps its customers' names",
      shipments.all_changes(
        before.shipments,
        (_, was, now) => respects_closed_names(before, was, now),
      ),
    )
    proved require kept_customers

    kept_office_names = tx.keeps_rule(
      "a closed statement keeps the offices' names",
      former_partnerships.all_changes(
        before.former_partnerships,
        (month, _, now) => before.statements.has(month) and now == before.partnership_in(month),
      ) and (partnership == before.partnership or has_same_partnerships(before, after)),
    )
    proved require kept_office_names

    kept_settling = tx.keeps_rule(
      "a shipment is only settled at its final figures, with both quotes accepted",
      shipments.all_changes(before.shipments, (_, was, now) => respects_settling(was, now)),
    )
    proved require kept_settling

    // Only its own office makes a side final, so both have to do that before it's settled.
    kept_restoring = tx.keeps_rule(
      "a restored shipment is open on both sides",
      shipments.all_changes(before.shipments, (_, was, now) => respects_restoring(was, now)),
    )
    proved require kept_restoring

    kept_receipts = tx.keeps_rule(
      "only a manager of the office that's due confirms a payment",
      receipts.all_changes(
        before.receipts,
        (month, _, _) => is_manager and is_due(office, statements.get(month)),
      ),
    )
    proved require kept_receipts

    kept_payments = tx.keeps_rule(
      "a confirmed payment is never removed or rewritten",
      receipts.all_old_rows(before.receipts, _ => false),
    )
    proved require kept_payments

    signature = Signature { user_id: tx.user_id, at: tx.now }
    kept_signatures = tx.keeps_rule(
      "a close or a payment is signed by whoever made it, at that time",
      statements.all_changes(before.statements, (_, _, now) => now?.closed == signature)
        and receipts.all_changes(before.receipts, (_, _, now) => now == signature),
    )
    proved require kept_signatures
  }

  // A release also tests these on all the rows that it starts with.
  fn invariants(before: State, after: State, edit checks: saved_state.Checks) {
    kept_within_overrun = checks.keeps_rule(
      "what's agreed lies between zero and the overrun",
      all_sides_keep(before, after, side => 0 <= side.agreed <= side.figures.overrun()),
    )
    proved require kept_within_overrun

    kept_final_paid = checks.keeps_rule(
      "final figures are all paid, and their quote is given",
      all_sides_keep(before, after, side => not side.is_final or is_complete(side)),
    )
    proved require kept_final_paid

    kept_canceling = checks.keeps_rule(
      "no money has moved on a canceled shipment",
      after.shipments.all_changes(
        before.shipments,
        (_, was, now) => not strands_money(now) or strands_money(was),
      ),
    )
    proved require kept_canceling

    kept_quiet = checks.keeps_rule(
      "no requote waits on a canceled shipment",
      after.shipments.all_changes(
        before.shipments,
        (_, was, now) => not strands_requote(now) or strands_requote(was),
      ),
    )
    proved require kept_quiet

    kept_settled_once = checks.keeps_rule("nothing is settled twice", settles_once(before, after))
    proved require kept_settled_once

    kept_sums =
      checks.keeps_rule("a statement's amount is the sum of its lines", lines_add_up(before, after))
    proved require kept_sums
  }
}

fn settles_once(before: State, after: State) -> Bool {
  after.lines.totals_match(
    before.lines,
    key: line => line.shipment_id,
    amount: line => cents_due(line.change),
    totals: after.shipments,
    totals_before: before.shipments,
    total: saved => cents_due(saved.settled else Split {}),
  )
}

fn lines_add_up(before: State, after: State) -> Bool {
  after.lines.totals_match(
    before.lines,
    key: line => line.month,
    amount: line => cents_due(line.change),
    totals: after.statements,
    totals_before: before.statements,
    total: closed => cents_due(closed.total),
  )
}

// The forwarder's due stands for both, since a saved split is balanced.
fn cents_due(saved: Split) -> Int { saved.forwarder.due().units }

// Tests a change that comes from outside this office. `accounts` are as the change left them, so an
// admin whom it has just made doesn't count.
fn spares_people(office: Office, before: State, after: State, accounts: members.Members) -> Bool {
  keeps_rows = after.people.all_changes(before.people, (_, was, now) => {
    (was?.office != office and now?.office != office)
      or admins_of(office, after, accounts).is_empty()
  })

  keeps_roles = accounts.new_roles().all(given => {
    after.people.get(given.id)?.office != office
      or (given.role == Role.admin.rank()
        and admins_of(office, after, accounts).all(admin => admin.id == given.id))
  })

  keeps_rows and keeps_roles
}

// Gives those who can sign in.
fn admins_of(office: Office, db: State, accounts: members.Members) -> List<members.Member> {
  accounts.list().items.filter(member => {
    db.people.get(member.id)?.office == office
      and member.role >= Role.admin.rank()
      and not (member.invited or member.disabled)
  })
}

// `actor` is the office that makes the change. A row is none before it's added, and after it's
// removed.
fn respects_booking(actor: Office?, before: Shipment?, after: Shipment?) -> Bool {
  now = after else return false
  was = before else return actor == now.booked_by
  is_wanted = actor == was.booked_by or (actor is not none and is_as_proposed(was, now))
  may_edit =
    is_wanted and (was.settled is none or (actor == was.booked_by and is_renamed(was, now)))
  is_edited = now.details != was.details or (now.is_canceled and not was.is_canceled)
  now.booked_by == was.booked_by and (may_edit or not is_edited)
}

// Nothing but the customer's name has changed.
fn is_renamed(was: Shipment, now: Shipment) -> Bool {
  now == Shipment {
    ..was,
    details: Details { ..was.details, customer: now.details.customer },
    former_customers: now.former_customers,
  }
}

fn respects_closed_names(db: State, before: Shipment?, after: Shipment?) -> Bool {
  was = before else return true
  now = after else return true
  is_untouched =
    now.details.customer == was.details.customer and now.former_customers == was.former_customers
  if is_untouched or was.settled is none { return true }
  db.has_same_names(was, now)
}

fn State.has_same_names(self, was: Shipment, now: Shipment) -> Bool {
  claim result == every month: YearMonth {
    if @statements.row(month) is not none { now.customer_in(month) == was.customer_in(month) }
  }

  @statements.all().keys().all(month => now.customer_in(month) == was.customer_in(month))
}

fn has_same_partnerships(before: State, after: State) -> Bool {
  claim result == every month: YearMonth {
    if before.statements.row(month) is not none {
      after.partnership_in(month) == before.partnership_in(month)
    }
  }

  before.statements.all()
    .keys()
    .all(month => after.partnership_in(month) == before.partnership_in(month))
}

fn is_as_proposed(was: Shipment, now: Shipment) -> Bool {
  match was.proposal?.change {
    some(:new_details(wanted)) => now.details == wanted and now.is_canceled == was.is_canceled
    some(:cancellation) => now.is_canceled and now.details == was.details
    none => false
  }
}

fn respects_proposing(actor: Office?, before: Shipment?, after: Shipment?) -> Bool {
  now = after else return true
  if now.proposal is none { return true }
  was = before else return false
  (now.proposal == was.proposal or actor == was.booked_by)
    and now.details == was.details
    and (was.is_canceled or not now.is_canceled)
    and now.settled == was.settled
}

// `owner` is the office whose price this tests.
fn respects_price(owner: Office, actor: Office?, before: Shipment?, after: Shipment?) -> Bool {
  now = after else return true
  (earlier, later) = (before?.side(owner) else Side {}, now.side(owner))
  is_accepted_here = actor != owner and later.figures != earlier.figures
  if is_accepted_here and earlier.requote?.for_details is some(priced) and now.details != priced {
    return false
  }

  wanted = later.requote?.for_details else return true
  if later.requote == earlier.requote { return now.proposal == before?.proposal }
  owner != now.booked_by and now.proposal?.change == :new_details(wanted)
}

// `owner` is the office whose side this tests. The other may also open it, by restoring.
fn respects_figures(owner: Office, actor: Office?, before: Shipment?, after: Shipment?) -> Bool {
  (was, now) = (before?.side(owner) else Side {}, after?.side(owner) else Side {})
  if actor == owner or (actor == owner.other() and is_as_requoted(was, now)) { return true }
  is_opened = actor == owner.other() and is_restored(before, after) and not now.is_final
  now.figures == was.figures
    and (now.is_final == was.is_final or is_opened)
    and now.has_quoted == was.has_quoted
}

// The deal is a shipment's mode, route and month of departure.
fn respects_deal(actor: Office?, before: Shipment?, after: Shipment?) -> Bool {
  was = before else return true
  now = after else return true
  if actor == was.booked_by.other() { return true }

  theirs = was.side(was.booked_by.other())
  is_same_deal = now.details.mode == was.details.mode
    and now.details.origin == was.details.origin
    and now.details.destination == was.details.destination
    and now.details.departs_on.year == was.details.departs_on.year
    and now.details.departs_on.month == was.details.departs_on.month
  has_stake =
    theirs.has_quoted or theirs.figures.collected > 0 or is_accepted(was.side(was.booked_by))
  is_at_their_price = theirs.requote?.for_details == now.details
    and is_as_requoted(theirs, now.side(was.booked_by.other()))
  if not is_same_deal and has_stake and not is_at_their_price { return false }
  was.is_canceled or not now.is_canceled or not (was.forwarder.has_quoted or was.partner.has_quoted)
}

// Tests both sides of each shipment that changed. `rule` is given a side's office, what the side
// was and what it is now. A new shipment's sides were blank.
fn all_side_changes(before: State, after: State, rule: fn(Office, Side, Side) -> Bool) -> Bool {
  after.shipments.all_changes(before.shipments, (_, was, now) => {
    rule(:forwarder, was?.forwarder else Side {}, now?.forwarder else Side {})
      and rule(:partner, was?.partner else Side {}, now?.partner else Side {})
  })
}

// Tests that each side that was sound still is. At a start they all count as new, and a blank one
// is sound, so this holds of every saved side.
fn all_sides_keep(before: State, after: State, is_sound: fn(Side) -> Bool) -> Bool {
  all_side_changes(before, after, (_, was, now) => is_sound(now) or not is_sound(was))
}

fn respects_quote(was: Side, now: Side) -> Bool {
  if was.has_quoted {
    return now.has_quoted and now.figures.quoted() <= was.figures.quoted()
  }

  now.has_quoted or now.figures.charges.is_empty() or now.figures == was.figures
}

// The side has just the quote that it asked for, as accepted, and is open again. What was paid and
// collected stays.
fn is_as_requoted(was: Side, now: Side) -> Bool {
  asked = was.requote else return false
  (earlier, later) = (was.figures, now.figures)
  later.quoted_charges() == asked.charges
    and later.collected == earlier.collected
    and earlier.charges.all(charge => later.charges.any(kept => kept.id == charge.id))
    and later.charges.all(
      charge => charge.paid == earlier.charges.first_where(same => same.id == charge.id)?.paid
    )
    and now.has_quoted == was.has_quoted
    and now.open_quote is none
    and now.requote is none
    and not now.is_final
}

// This doesn't call the mutations' helpers, so that a slip in one of those can't loosen a rule.
fn is_accepted(side: Side) -> Bool { side.has_quoted and side.open_quote is none }

fn respects_acceptance(is_other_office: Bool, was: Side, now: Side) -> Bool {
  if is_accepted(was) { return is_accepted(now) }
  not is_accepted(now) or (is_other_office and was.has_quoted)
}

// A shipment doesn't take another's former reference, and holds on to one that its booking office
// has quoted under.
fn respects_references(
  before: State,
  after: State,
  id: Str,
  was: Shipment?,
  now: Shipment?,
) -> Bool {
  reference = now?.details.reference else return true
  if was?.details.reference == reference { return true }
  if before.former_references.get(reading_key(reference)) is some(holder) and holder != id {
    return false
  }

  renamed = was else return true
  given_up = reading_key(renamed.details.reference)
  not renamed.side(renamed.booked_by).has_quoted
    or before.former_references.has(given_up)
    or after.former_references.get(given_up) == id
}

// These three don't call the mutations' helpers, so that a slip in one of those can't loosen a
// rule.
fn is_complete(side: Side) -> Bool {
  side.has_quoted and not side.figures.charges.any(charge => charge.paid is none)
}

fn is_moneyless(side: Side) -> Bool {
  side.figures.collected == 0
    and side.figures.charges.all(charge => charge.paid is none or charge.paid == 0)
}

// No statement takes a canceled shipment, so any money on one would never be shared.
fn strands_money(row: Shipment?) -> Bool {
  saved = row else return false
  saved.is_canceled
    and not (is_moneyless(saved.forwarder)
      and is_moneyless(saved.partner)
      and saved.settled is none)
}

fn strands_requote(row: Shipment?) -> Bool {
  saved = row else return false
  saved.is_canceled and (saved.forwarder.requote is not none or saved.partner.requote is not none)
}

fn respects_settling(was: Shipment?, after: Shipment?) -> Bool {
  now = after else return true
  if now.settled == was?.settled { return true }
  may_settle(now.forwarder) and may_settle(now.partner) and now.settled == now.split()
}

fn respects_restoring(was: Shipment?, after: Shipment?) -> Bool {
  now = after else return true
  not is_restored(was, now) or not (now.forwarder.is_final or now.partner.is_final)
}

fn is_restored(was: Shipment?, now: Shipment?) -> Bool {
  was?.is_canceled == true and now?.is_canceled == false
}

fn may_settle(side: Side) -> Bool {
  side.is_final and (side.open_quote is none or side.figures.quoted() <= 0)
}

fn State.has_closed_after(self, month: YearMonth) -> Bool {
  claim if result {
    any closed: YearMonth { @statements.row(closed) is not none and closed > month }
  }

  @statements.all().keys().any(closed => closed > month)
}

fn is_due(actor: Office?, closed: Statement?) -> Bool {
  actor is some(office) and closed is some(found) and found.total.share(office).due() > 0
}
