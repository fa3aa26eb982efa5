// What the proofs about closing a month need. None of this is built.
part of state

// The lines of this month have grown by `cents` in all, and those of any other by nothing.
spec fn adds_only_to(before: State, after: State, month: YearMonth, cents: Int) -> Bool {
  every other: YearMonth {
    after.lines.sum_change(before.lines, line => {
      if identical(line.month, other) { cents_due(line.change) } else { 0 }
    }) == if identical(other, month) { cents } else { 0 }
  }
}

proof fn new_statement_adds_up(before: State, after: State, month: YearMonth) {
  require before.statements.row(month) is none
  require after.statements.differs_only_at(before.statements, month)
  require after.statements.row(month) is some(closed)
    and adds_only_to(before, after, month, cents_due(closed.total))

  claim if lines_add_up(before, after) returns is_kept { is_kept }
}

// Each shipment's lines have grown by just as much as what it's settled at.
spec fn lines_follow_shipments(before: State, after: State) -> Bool {
  every id: Text {
    after.lines.sum_change(before.lines, line => {
      if identical(line.shipment_id, id) { cents_due(line.change) } else { 0 }
    }) == cents_settled(after, id) - cents_settled(before, id)
  }
}

spec fn cents_settled(db: State, id: Text) -> Int {
  if db.shipments.row(id) is some(saved) { cents_due(saved.settled else Split {}) } else { 0 }
}

proof fn following_settles_once(before: State, after: State) {
  require lines_follow_shipments(before, after)

  claim if settles_once(before, after) returns is_kept { is_kept }
}

// Settling may end a side's price, but leaves what its office entered.
spec fn keeps_figures(before: State, after: State) -> Bool {
  every id: Text {
    match (before.shipments.row(id), after.shipments.row(id)) {
      (some(was), some(now)) =>
        is_as_entered(was.forwarder, now.forwarder) and is_as_entered(was.partner, now.partner)
      (none, none) => true
      else => false
    }
  }
}

spec fn is_as_entered(was: Side, now: Side) -> Bool {
  identical(now, Side { ..was, requote: now.requote })
}
