// The offices' names, their currency and their people.
part of state

fn office_rules(before: State, after: State, edit tx: Tx, actor: Office?) {
  kept_partnership = tx.keeps_rule(
    "only an admin names the offices",
    tx.role >= Role.admin.rank() or after.partnership == before.partnership,
  )
  proved require kept_partnership

  kept_currency = tx.keeps_rule(
    "the currency is fixed once there's a shipment",
    before.shipments.size() == 0 or after.partnership.currency == before.partnership.currency,
  )
  proved require kept_currency

  kept_offices = tx.keeps_rule(
    "nobody moves to the other office",
    after.people.all_changes(before.people, (_, old_row, new_row) => {
      old_row is none or new_row is none or old_row?.office == new_row?.office
    }),
  )
  proved require kept_offices

  is_manager = tx.role >= Role.manager.rank()
  kept_staffing = tx.keeps_rule(
    "only an admin or an office's own manager adds or removes its people",
    tx.role >= Role.admin.rank()
      or after.people.all_changes(before.people, (_, old_row, new_row) => {
        is_manager and actor is some(own) and (old_row?.office == own or new_row?.office == own)
      }),
  )
  proved require kept_staffing

  // A proof can't follow the accounts through a change, so this one is only guarded.
  tx.guard_rule(
    "an office's people only change from outside to give it an admin that it lacks",
    actor is not some(own) or spares_people(own.other(), before, after, tx.members),
  )
}

// Tests a change that comes from outside this office. `accounts` are as the change left them, so an
// admin whom it has just made doesn't count.
fn spares_people(office: Office, before: State, after: State, accounts: members.Members) -> Bool {
  keeps_rows = after.people.all_changes(before.people, (_, old_row, new_row) => {
    (old_row?.office != office and new_row?.office != office)
      or admins_of(office, after, accounts).is_empty()
  })

  keeps_roles = accounts.new_roles().all(given => {
    after.people.get(given.id)?.office != office
      or (given.role == Role.admin.rank()
        and admins_of(office, after, accounts).all(admin => admin.id == given.id))
  })

  keeps_rows and keeps_roles
}

// Gives those who can sign in.
fn admins_of(office: Office, after: State, accounts: members.Members) -> List<members.Member> {
  accounts.list().items.filter(member => {
    after.people.get(member.id)?.office == office
      and member.role >= Role.admin.rank()
      and not (member.invited or member.disabled)
  })
}
