// The rules about saved data. Each is tested after every change, which saves nothing if one is
// broken. `stet prove` also shows that no mutation can break one that has a `proved require`.
part of state

pub State is saved_state.Stored {
  keeps_members = true
  keeps_jobs = true
  staff_role = Role.manager.rank()  // The lowest rank for an export that takes `Staff`.

  fn rules(before: State, after: State, edit tx: Tx) {
    // A new table won't compile until it's listed here, as a reminder to give it a rule.
    State { partnership, people, shipments, history } = after

    kept_partnership = tx.keeps_rule(
      "only an admin names the offices",
      tx.role >= Role.admin.rank() or partnership == before.partnership,
    )
    proved require kept_partnership

    kept_offices = tx.keeps_rule(
      "nobody moves to the other office",
      people.all_changes(
        before.people,
        (_, was, now) => was is none or now is none or was?.office == now?.office,
      ),
    )
    proved require kept_offices

    kept_currency = tx.keeps_rule(
      "the currency is fixed once there's a shipment",
      before.shipments.size() == 0 or partnership.currency == before.partnership.currency,
    )
    proved require kept_currency

    office = before.people.get(tx.user_id)?.office
    kept_bookings = tx.keeps_rule(
      "only the booking office changes a booking, and nobody deletes one",
      shipments.all_changes(before.shipments, (_, was, now) => respects_booking(office, was, now)),
    )
    proved require kept_bookings

    kept_own_figures = tx.keeps_rule(
      "only an office changes its own figures",
      all_side_changes(
        before,
        after,
        (owner, was, now) => office == owner
          or (now.figures == was.figures and now.is_final == was.is_final),
      ),
    )
    proved require kept_own_figures

    kept_quotes = tx.keeps_rule(
      "a quote is never raised",
      all_side_changes(before, after, (_, was, now) => respects_quote(was, now)),
    )
    proved require kept_quotes

    kept_consent = tx.keeps_rule(
      "only the other office agrees to share an overrun, and never more than there is",
      all_side_changes(before, after, (owner, was, now) => {
        now.agreed <= was.agreed
          or (office == owner.other() and now.agreed <= was.figures.overrun())
      }),
    )
    proved require kept_consent

    kept_history = tx.keeps_rule(
      "the history is only added to, in one's own name",
      history.all_changes(
        before.history,
        (_, was, now) => was is none and now?.author_id == tx.user_id,
      ),
    )
    proved require kept_history
  }
}

// `actor` is the office that makes the change. A row is none before it's added, and after it's
// removed.
fn respects_booking(actor: Office?, before: Shipment?, after: Shipment?) -> Bool {
  now = after else return false
  was = before else return actor == now.booked_by
  now.booked_by == was.booked_by and (now.details == was.details or actor == was.booked_by)
}

// Tests both sides of each shipment that changed. `rule` is given a side's office, what the side
// was and what it is now. A new shipment's sides were blank.
fn all_side_changes(before: State, after: State, rule: fn(Office, Side, Side) -> Bool) -> Bool {
  after.shipments.all_changes(before.shipments, (_, was, now) => {
    rule(:forwarder, was?.forwarder else Side {}, now?.forwarder else Side {})
      and rule(:partner, was?.partner else Side {}, now?.partner else Side {})
  })
}

fn respects_quote(was: Side, now: Side) -> Bool {
  if was.has_quoted {
    return now.has_quoted and now.figures.quoted() <= was.figures.quoted()
  }

  now.has_quoted or now.figures.charges.is_empty() or now.figures == was.figures
}
