// Closing a month, what a closed statement keeps, and its payment.
part of state

fn statement_rules(before: State, after: State, edit tx: Tx, actor: Office?) {
  closing_rules(before, after, edit tx)
  closed_statement_rules(before, after, edit tx)
  payment_rules(before, after, edit tx, actor)

  signature = Signature { user_id: tx.user_id, at: tx.now }
  kept_signatures = tx.keeps_rule(
    "a close or a payment is signed by whoever made it, at that time",
    after.statements.all_changes(before.statements, (_, _, new_row) => new_row?.closed == signature)
      and after.receipts.all_changes(before.receipts, (_, _, new_row) => new_row == signature),
  )
  proved require kept_signatures
}

// ## Closing a month

fn closing_rules(before: State, after: State, edit tx: Tx) {
  is_manager = tx.role >= Role.manager.rank()
  kept_closing = tx.keeps_rule(
    "only a manager closes a month, once it has ended",
    after.statements.all_changes(
      before.statements,
      (month, _, _) => is_manager and has_ended(month, tx.now),
    ),
  )
  proved require kept_closing

  kept_order = tx.keeps_rule(
    "months close in order",
    after.statements.all_changes(
      before.statements,
      (month, _, _) => not before.has_closed_after(month),
    ),
  )
  proved require kept_order

  kept_settling = tx.keeps_rule(
    "a shipment is only settled at its final figures, with both quotes accepted",
    all_shipment_changes(before, after, respects_settling),
  )
  proved require kept_settling
}

fn State.has_closed_after(self, month: YearMonth) -> Bool {
  claim if result {
    any closed: YearMonth { @statements.row(closed) is not none and closed > month }
  }

  @statements.all().keys().any(closed => closed > month)
}

fn respects_settling(old_row: Shipment?, new_row: Shipment?) -> Bool {
  now = new_row else return true
  if now.settled == old_row?.settled { return true }
  may_settle(now.forwarder) and may_settle(now.partner) and now.settled == now.split()
}

fn may_settle(side: Side) -> Bool {
  side.is_final and (side.open_quote is none or side.figures.quoted() <= 0)
}

// ## What a closed statement keeps

fn closed_statement_rules(before: State, after: State, edit tx: Tx) {
  kept_statements = tx.keeps_rule(
    "a closed statement never changes",
    after.statements.all_old_rows(before.statements, _ => false)
      and after.lines.all_changes(before.lines, (key, _, _) => not before.statements.has(key.0)),
  )
  proved require kept_statements

  kept_customers = tx.keeps_rule(
    "a closed statement keeps its customers' names",
    all_shipment_changes(before, after, (old_row, new_row) => {
      respects_closed_names(before, old_row, new_row)
    }),
  )
  proved require kept_customers

  kept_office_names = tx.keeps_rule(
    "a closed statement keeps the offices' names",
    after.former_partnerships.all_changes(
      before.former_partnerships,
      (month, _, new_row) => before.statements.has(month)
        and new_row == before.partnership_in(month),
    ) and (after.partnership == before.partnership or has_same_partnerships(before, after)),
  )
  proved require kept_office_names
}

fn respects_closed_names(before: State, old_row: Shipment?, new_row: Shipment?) -> Bool {
  was = old_row else return true
  now = new_row else return true
  is_untouched =
    now.details.customer == was.details.customer and now.former_customers == was.former_customers
  if is_untouched or was.settled is none { return true }
  before.has_same_names(was, now)
}

fn State.has_same_names(self, was: Shipment, now: Shipment) -> Bool {
  claim result == every month: YearMonth {
    if @statements.row(month) is not none { now.customer_in(month) == was.customer_in(month) }
  }

  @statements.all().keys().all(month => now.customer_in(month) == was.customer_in(month))
}

fn has_same_partnerships(before: State, after: State) -> Bool {
  claim result == every month: YearMonth {
    if before.statements.row(month) is not none {
      after.partnership_in(month) == before.partnership_in(month)
    }
  }

  before.statements.all()
    .keys()
    .all(month => after.partnership_in(month) == before.partnership_in(month))
}

// ## Payments

fn payment_rules(before: State, after: State, edit tx: Tx, actor: Office?) {
  is_manager = tx.role >= Role.manager.rank()
  kept_receipts = tx.keeps_rule(
    "only a manager of the office that's due confirms a payment",
    after.receipts.all_changes(
      before.receipts,
      (month, _, _) => is_manager and is_due(actor, after.statements.get(month)),
    ),
  )
  proved require kept_receipts

  kept_payments = tx.keeps_rule(
    "a confirmed payment is never removed or rewritten",
    after.receipts.all_old_rows(before.receipts, _ => false),
  )
  proved require kept_payments
}

fn is_due(actor: Office?, closed: Statement?) -> Bool {
  actor is some(office) and closed is some(found) and found.total.share(office).due() > 0
}

// ## The sums

fn statement_invariants(before: State, after: State, edit checks: saved_state.Checks) {
  kept_settled_once = checks.keeps_rule("nothing is settled twice", settles_once(before, after))
  proved require kept_settled_once

  kept_sums =
    checks.keeps_rule("a statement's amount is the sum of its lines", lines_add_up(before, after))
  proved require kept_sums
}

fn settles_once(before: State, after: State) -> Bool {
  after.lines.totals_match(
    before.lines,
    key: line => line.shipment_id,
    amount: line => cents_due(line.change),
    totals: after.shipments,
    totals_before: before.shipments,
    total: saved => cents_due(saved.settled else Split {}),
  )
}

fn lines_add_up(before: State, after: State) -> Bool {
  after.lines.totals_match(
    before.lines,
    key: line => line.month,
    amount: line => cents_due(line.change),
    totals: after.statements,
    totals_before: before.statements,
    total: closed => cents_due(closed.total),
  )
}

// The forwarder's due stands for both, since a saved split is balanced.
fn cents_due(saved: Split) -> Int { saved.forwarder.due().units }
