// What the proofs about closing a month need. None of this is built.
part of state

// The lines of this month have grown by `cents` in all, and those of any other by nothing.
spec fn adds_only_to(before: State, after: State, month: YearMonth, cents: Int) -> Bool {
  every other: YearMonth {
    after.lines.sum_change(before.lines, line => {
      if identical(line.month, other) { cents_due(line.change) } else { 0 }
    }) == if identical(other, month) { cents } else { 0 }
  }
}

proof fn new_statement_adds_up(before: State, after: State, month: YearMonth) {
  require before.statements.row(month) is none
  require after.statements.differs_only_at(before.statements, month)
  require after.statements.row(month) is some(closed)
    and adds_only_to(before, after, month, cents_due(closed.total))

  claim if lines_add_up(before, after) returns is_kept { is_kept }
}
