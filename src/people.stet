// What managers and admins do to other people's accounts. A manager can change their own office's
// clerks, and an admin can change anyone else. Nobody can change their own, so an admin is always
// left.
//
// Nothing here sets a password or an address, since whoever can do that can sign in as anyone.
// People choose their own passwords, by a link that's mailed to them.
import calls
import fields
import server/backend { After, Staff, Tx, User }
import server/members
import server/password_reset
import ../share/offices { Office }
import ./account_mail
import ./roles { Role }
import ./state { database, Person, State }

pub type UserName = state.UserName

// If the role went to whoever came first, a stranger could take over a new server. If no admin can
// sign in, a new ADMIN_EMAIL adds another, who can then disable the old ones.
pub fn add_first_admin() {
  members.add_admin_from_env_with(
    "ADMIN_EMAIL",
    "ADMIN_PASSWORD",
    database,
    Role.admin.rank(),
    (draft, admin) => {
      if draft.tx.role < Role.admin.rank() {
        panic("the library makes this change as the new admin")
      }

      draft.state.add_person(admin.id, Person { name: "Admin", office: :forwarder })
    },
  )
}

pub type Standing = active | invited | disabled

pub data Account {
  key id: Text,
  name: Text,
  email: Text,
  office: Office,
  role: Role,
  standing: Standing,
  may_change: Bool,
}

pub Account is fields.Fields

export query list(staff: Staff) -> List<Account> {
  db = database.state()
  viewer = db.viewer(User.of_staff(staff))
  database.members().list().items.filter_map(member => {
    person = try db.person(viewer, member.id)
    some(Account {
      id: member.id,
      name: person.name,
      email: member.name,
      office: person.office,
      role: roles.with_rank(member.role),
      standing: if member.disabled {
        :disabled
      } else if member.invited {
        :invited
      } else {
        :active
      },
      may_change: viewer.manages(person.office) and viewer.outranks(member),
    })
  })
}

// Adds someone, and mails them a link. Until they've used it, inviting them again sends a new one.
// Checking the mail settings needs a port, which a transaction can't use. So this returns `After`,
// and Invitation's `save` is the transaction.
export mutation invite(
  _: Staff,
  name: UserName,
  email: Text,
  office: Office,
  role: Role,
) -> After<Invitation, ()> {
  account_mail.check_can_send()
  After(Invitation { name, email, office, role })
}

data Invitation { name: UserName, email: Text, office: Office, role: Role }

Invitation is backend.Change {
  fn save(self, staff: Staff, edit db: State, edit tx: Tx) {
    viewer = db.actor(tx)
    viewer.check_manages(@office)
    if @role is not :clerk { viewer.check_admin() }
    member = password_reset.invite(edit tx, @email, members.as_staff(staff), database)
    if db.person(viewer, member.id) is some(earlier) and earlier.office != @office {
      fail calls.invalid("They've already been invited to the other office.", field: "email")
    }

    members.set_role(edit tx, member.id, @role.rank(), members.as_staff(staff), database)
    db.put_person(member.id, Person { name: @name, office: @office })
  }
}

fn check_manages(db: State, tx: Tx, id: Str) {
  viewer = db.actor(tx)
  person = db.person(viewer, id) else fail calls.not_found("There's no such person.")
  viewer.check_manages(person.office)
}

// Removes someone who hasn't accepted, which ends their link and frees their address.
export mutation withdraw(staff: Staff, edit db: State, edit tx: Tx, id: Text) {
  check_manages(db, tx, id)
  members.withdraw_invitation(edit tx, id, members.as_staff(staff), database)
  db.remove_person(id)
}

export mutation set_role(staff: Staff, edit db: State, edit tx: Tx, id: Text, role: Role) {
  db.actor(tx).check_admin()
  members.set_role(edit tx, id, role.rank(), members.as_staff(staff), database)
}

// For someone who has left. They're signed out and can't sign in, and their rows stay.
export mutation set_disabled(
  staff: Staff,
  edit db: State,
  edit tx: Tx,
  id: Text,
  is_disabled: Bool,
) {
  // Only someone's own office disables or enables them.
  spec own = (old db).office_of((old tx).user_id)
  claim before members.disable(_, member_id, _, _) { (old db).office_of(member_id) == own }
  claim before members.enable(_, member_id, _, _) { (old db).office_of(member_id) == own }

  check_manages(db, tx, id)
  if is_disabled {
    members.disable(edit tx, id, members.as_staff(staff), database)
  } else {
    members.enable(edit tx, id, members.as_staff(staff), database)
  }
}
