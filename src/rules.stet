// The rules about saved data. Each is tested after every change, and `stet prove` shows that no
// mutation can break one that has a `proved require`.
part of state

fn rules_for_people(before: State, after: State, edit tx: Tx) {
  is_admin = tx.role >= Role.admin.rank()
  kept_partnership = tx.keeps_rule(
    "only an admin names the offices",
    is_admin or after.partnership == before.partnership,
  )
  proved require kept_partnership

  nobody_moves = after.people.all_changes(before.people, (_, was, now) => {
    was is none or now is none or was?.office == now?.office
  })

  kept_offices = tx.keeps_rule("nobody moves to the other office", nobody_moves)
  proved require kept_offices
}
