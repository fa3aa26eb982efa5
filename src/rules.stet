// The rules about saved data. Each is tested after every change, which saves nothing if one is
// broken. `stet prove` also shows that no mutation can break one that has a `proved require`.
part of state

pub State is saved_state.Stored {
  keeps_members = true
  keeps_jobs = true
  staff_role = Role.manager.rank()  // The lowest rank for an export that takes `Staff`.

  fn rules(before: State, after: State, edit tx: Tx) {
    // A new table won't compile until it's listed here, as a reminder to give it a rule.
    State { partnership, people } = after

    kept_partnership = tx.keeps_rule(
      "only an admin names the offices",
      tx.role >= Role.admin.rank() or partnership == before.partnership,
    )
    proved require kept_partnership

    kept_offices = tx.keeps_rule(
      "nobody moves to the other office",
      people.all_changes(
        before.people,
        (_, was, now) => was is none or now is none or was?.office == now?.office,
      ),
    )
    proved require kept_offices
  }
}
