// Agreements to share an overrun.
part of state

fn overrun_rules(before: State, after: State, edit tx: Tx, actor: Office?) {
  kept_consent = tx.keeps_rule(
    "only the other office agrees to share an overrun, and never more than there is",
    all_side_changes(before, after, (owner, was, now) => {
      now.agreed <= was.agreed or (actor == owner.other() and now.agreed <= was.figures.overrun())
    }),
  )
  proved require kept_consent

  kept_agreements = tx.keeps_rule(
    "an agreement is never taken back, and only shrinks with its overrun",
    all_side_changes(before, after, (_, was, now) => {
      now.agreed >= min(was.agreed, now.figures.overrun())
    }),
  )
  proved require kept_agreements
}

fn overrun_invariants(before: State, after: State, edit checks: saved_state.Checks) {
  kept_within_overrun = checks.keeps_rule(
    "what's agreed lies between zero and the overrun",
    all_sides_keep(before, after, side => 0 <= side.agreed <= side.figures.overrun()),
  )
  proved require kept_within_overrun
}
