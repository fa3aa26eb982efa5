// The rules about saved data. Each is tested after every change, which saves nothing if one is
// broken. `stet prove` also shows that no mutation can break one that has a `proved require`.
//
// Each file in rules/ has all that guards one subject. Its helpers look like copies of the
// mutations', and are kept apart so that a slip in one of those can't loosen a rule. In all of
// them:
// - `before` and `after` are the whole state.
// - `old_row` and `new_row` are one row, which is none before it's added and after it's removed.
// - `was` and `now` are a shipment or a side that's there. A function that has both of those calls
//   its sides `was_side` and `now_side`.
// - `actor` is the office that makes the change, and `owner` is the office whose side is tested.
part of state

pub State is saved_state.Stored {
  keeps_members = true
  keeps_jobs = true
  staff_role = Role.manager.rank()  // The lowest rank for an export that takes `Staff`.

  // These are about how the data may change.
  fn rules(before: State, after: State, edit tx: Tx) {
    // A new table won't compile until it's listed here, as a reminder to give it a rule.
    State {
      partnership: _,
      people: _,
      shipments: _,
      history: _,
      statements: _,
      lines: _,
      receipts: _,
      former_partnerships: _,
      former_references: _,
      notes: _,
    } = after

    actor = before.people.get(tx.user_id)?.office
    office_rules(before, after, edit tx, actor)
    booking_rules(before, after, edit tx, actor)
    quote_rules(before, after, edit tx, actor)
    overrun_rules(before, after, edit tx, actor)
    history_rules(before, after, edit tx, actor)
    statement_rules(before, after, edit tx, actor)

    // A function only passes its helpers' `proved require`s on to the mutations if it has one too.
    proved require true
  }

  // A release also tests these on all the rows that it starts with.
  fn invariants(before: State, after: State, edit checks: saved_state.Checks) {
    booking_invariants(before, after, edit checks)
    quote_invariants(before, after, edit checks)
    overrun_invariants(before, after, edit checks)
    statement_invariants(before, after, edit checks)
    proved require true  // This passes theirs on, as in `rules`.
  }
}

// Tests each shipment that changed. `rule` is given its old row and its new one.
fn all_shipment_changes(
  before: State,
  after: State,
  rule: fn(Shipment?, Shipment?) -> Bool,
) -> Bool {
  after.shipments.all_changes(before.shipments, (_, old_row, new_row) => rule(old_row, new_row))
}

// Tests both sides of each shipment that changed. `rule` is given a side's owner, what the side
// was and what it is now. A new shipment's sides were blank.
fn all_side_changes(before: State, after: State, rule: fn(Office, Side, Side) -> Bool) -> Bool {
  after.shipments.all_changes(before.shipments, (_, old_row, new_row) => {
    rule(:forwarder, old_row?.forwarder else Side {}, new_row?.forwarder else Side {})
      and rule(:partner, old_row?.partner else Side {}, new_row?.partner else Side {})
  })
}

// Tests that each side that was sound still is. At a start they all count as new, and a blank one
// is sound, so this holds of every saved side.
fn all_sides_keep(before: State, after: State, is_sound: fn(Side) -> Bool) -> Bool {
  all_side_changes(before, after, (_, was, now) => is_sound(now) or not is_sound(was))
}
