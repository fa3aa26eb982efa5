// What managers and admins do to other people's accounts. A manager can change their own office's
// clerks, and an admin anyone else in their own office. Nobody can change their own, so an admin is
// always left. An admin can also give the other office an admin, while it has none.
//
// Nothing here sets a password or an address, since whoever can do that can sign in as anyone.
// People choose their own passwords, by a link that's mailed to them.
import calls
import fields
import server/backend { After, Staff, Tx, User }
import server/members
import server/password_reset
import ../share/offices { Office }
import ./account_mail
import ./roles { Role }
import ./state { database, Person, State, Viewer }

pub type UserName = state.UserName

// If the role went to whoever came first, a stranger could take over a new server. If no admin can
// sign in, a new ADMIN_EMAIL adds another, who can then disable the old ones.
pub fn add_first_admin() {
  members.add_admin_from_env_with(
    "ADMIN_EMAIL",
    "ADMIN_PASSWORD",
    database,
    Role.admin.rank(),
    (draft, admin) => {
      if draft.tx.role < Role.admin.rank() {
        panic("the library makes this change as the new admin")
      }

      draft.state.add_person(admin.id, Person { name: "Admin", office: :forwarder })
    },
  )
}

pub type Standing = active | invited | disabled

pub data Account {
  key id: Text,
  name: Text,
  email: Text,
  office: Office,
  role: Role,
  standing: Standing,
  roles_to_give: List<Role>,
  may_set_disabled: Bool,
  may_withdraw: Bool,  // or resend
}

pub Account is fields.Fields

export query list(staff: Staff) -> List<Account> {
  (db, accounts) = (database.state(), database.members())
  viewer = db.viewer(User.of_staff(staff))
  theirs = db.other_staffing(viewer, accounts)
  accounts.list().items.filter_map(member => {
    person = try db.person(viewer, member.id)
    (role, is_outranked) = (roles.with_rank(member.role), viewer.outranks(member))
    standing: Standing = if member.disabled {
      :disabled
    } else if member.invited {
      :invited
    } else {
      :active
    }

    some(Account {
      id: member.id,
      name: person.name,
      email: member.name,
      office: person.office,
      role,
      standing,
      roles_to_give: Role.all.filter(it => {
        is_outranked and it != role and viewer.may_give_role(person.office, member, it, theirs)
      }),
      may_set_disabled: is_outranked and viewer.manages(person.office),
      may_withdraw: is_outranked
        and standing is :invited
        and viewer.may_withdraw(person.office, member, theirs),
    })
  })
}

pub type Staffing = state.Staffing

export query other_staffing(staff: Staff) -> Staffing {
  db = database.state()
  db.other_staffing(db.viewer(User.of_staff(staff)), database.members())
}

// Adds someone, and mails them a link. Until they've used it, inviting them again sends a new one.
// Checking the mail settings needs a port, which a transaction can't use. So this returns `After`,
// and Invitation's `save` is the transaction.
export mutation invite(
  _: Staff,
  name: UserName,
  email: Text,
  office: Office,
  role: Role,
) -> After<Invitation, ()> {
  account_mail.check_can_send()
  After(Invitation { name, email, office, role })
}

data Invitation { name: UserName, email: Text, office: Office, role: Role }

Invitation is backend.Change {
  fn save(self, staff: Staff, edit db: State, edit tx: Tx) {
    claim if succeeds { is_open_to(old db, old tx, @office) }

    viewer = db.actor(tx)
    if @role is not :clerk { viewer.check_admin() }
    theirs = db.other_staffing(viewer, tx.members)
    if not viewer.may_invite(@office, tx.members.by_name(@email), @role, theirs) {
      fail calls.forbidden(
        if @role is :admin and theirs is :admin_invited { one_at_a_time } else { not_your_office }
      )
    }

    member = password_reset.invite(edit tx, @email, members.as_staff(staff), database)
    if db.person(viewer, member.id) is some(earlier) and earlier.office != @office {
      fail calls.invalid("They've already been invited to the other office.", field: "email")
    }

    members.set_role(edit tx, member.id, @role.rank(), members.as_staff(staff), database)
    db.put_person(member.id, Person { name: @name, office: @office })
  }
}

const not_your_office = "You can only manage your own office's people."
const one_at_a_time = "Their admin has already been invited. Withdraw that invitation first."

fn account_of(db: State, tx: Tx, viewer: Viewer, id: Str) -> (Office, members.Member) {
  person = db.person(viewer, id) else fail calls.not_found("There's no such person.")
  (person.office, tx.members.get(id) else panic("each person has an account"))
}

// Removes someone who hasn't accepted, which ends their link and frees their address.
export mutation withdraw(staff: Staff, edit db: State, edit tx: Tx, id: Text) {
  claim if succeeds {
    (old db).office_of(id) is some(office) and is_open_to(old db, old tx, office)
  }

  viewer = db.actor(tx)
  (office, member) = account_of(db, tx, viewer, id)
  if not viewer.may_withdraw(office, member, db.other_staffing(viewer, tx.members)) {
    fail calls.forbidden(not_your_office)
  }

  members.withdraw_invitation(edit tx, id, members.as_staff(staff), database)
  db.remove_person(id)
}

export mutation set_role(staff: Staff, edit db: State, edit tx: Tx, id: Text, role: Role) {
  claim if succeeds {
    (old db).office_of(id) is some(office) and is_open_to(old db, old tx, office)
  }

  viewer = db.actor(tx)
  viewer.check_admin()
  (office, member) = account_of(db, tx, viewer, id)
  if not viewer.may_give_role(office, member, role, db.other_staffing(viewer, tx.members)) {
    fail calls.forbidden(not_your_office)
  }

  members.set_role(edit tx, id, role.rank(), members.as_staff(staff), database)
}

// For someone who has left. They're signed out and can't sign in, and their rows stay.
export mutation set_disabled(
  staff: Staff,
  edit db: State,
  edit tx: Tx,
  id: Text,
  is_disabled: Bool,
) {
  // Only someone's own office disables or enables them.
  spec own = (old db).office_of((old tx).user_id)
  claim before members.disable(_, member_id, _, _) { (old db).office_of(member_id) == own }
  claim before members.enable(_, member_id, _, _) { (old db).office_of(member_id) == own }

  viewer = db.actor(tx)
  (office, _) = account_of(db, tx, viewer, id)
  if not viewer.manages(office) { fail calls.forbidden(not_your_office) }
  if is_disabled {
    members.disable(edit tx, id, members.as_staff(staff), database)
  } else {
    members.enable(edit tx, id, members.as_staff(staff), database)
  }
}

// The caller works at this office, or else it has no admin who can sign in.
spec fn is_open_to(db: State, tx: Tx, office: Office) -> Bool {
  db.office_of(tx.user_id) == office or not db.has_admin(office, tx.members)
}
