// Plays generated changes to the accounts against the server, beside a plain model of who may make
// them. The partner starts with any accounts that an earlier release could have saved.
import server/scenarios { Checkpoint, anonymous, wait }
import ../share/offices { Office }
import ./main { SavedAccount, play_with_saved }
import ./people
import ./reset
import ./roles { Role }
import ./support/users { id_of, invited, mailed_code, signed_in }

type Choice = Int where 0 <= it <= 3

data PlainAccount {
  name: Text,
  office: Office,
  role: Role,
  is_invited: Bool = false,
  is_disabled: Bool = false,
  has_link: Bool = false,
}

fn PlainAccount.can_sign_in(self) -> Bool { not @is_invited and not @is_disabled }

fn PlainAccount.is_awaited_admin(self) -> Bool {
  @role is :admin and @is_invited and not @is_disabled
}

type Action = invite(Office, Role) | accept | withdraw | set_role(Role) | set_disabled(Bool)

// `actor` chooses among the managers and admins who can sign in, and `subject` among five
// addresses.
data Step { actor: Choice, subject: Choice, action: Action }

// `subject` is their account as it stands, or none if their address is free.
fn is_allowed(
  everyone: [PlainAccount],
  actor: PlainAccount,
  subject: PlainAccount?,
  action: Action,
) -> Bool {
  office = if action is :invite(chosen, _) { chosen } else { subject?.office else return false }
  if subject is some(known) {
    if known.office != office or known.name == actor.name { return false }
    if actor.role is :manager and known.role is not :clerk { return false }
    if action is :invite(_, _) | :withdraw and not known.is_invited { return false }
    if action is :invite(_, _) and known.is_disabled { return false }
  }

  if office == actor.office {
    return actor.role is :admin or action is :invite(_, :clerk) | :withdraw | :set_disabled(_)
  }

  staff = everyone.filter(it => it.office == office)
  present = staff.filter(it => it.can_sign_in())
  is_awaited = subject?.is_awaited_admin() == true
  actor.role is :admin and match action {
    :invite(_, :admin) =>
      present.is_empty() and (is_awaited or not staff.any(it => it.is_awaited_admin()))
    :withdraw => present.is_empty() and is_awaited
    :set_role(:admin) => subject?.can_sign_in() == true and present.all(it => it.role is not :admin)
    else => false
  }
}

// Returns the subject's account once the action has been taken.
fn applied(name: Str, subject: PlainAccount?, action: Action) -> PlainAccount? {
  match action {
    :invite(office, role) => PlainAccount { name, office, role, is_invited: true, has_link: true }
    :accept => PlainAccount { ..try subject, is_invited: false, has_link: false }
    :withdraw => none
    :set_role(role) => PlainAccount { ..try subject, role }
    :set_disabled(true) => PlainAccount { ..try subject, is_disabled: true, has_link: false }
    :set_disabled(false) => PlainAccount { ..try subject, is_disabled: false }
  }
}

fn send(actor: Str, name: Str, has_account: Bool, action: Action) {
  (client, email) = (signed_in(actor), "{name}@example.com")
  id = if has_account { id_of(client, name) } else { "nobody" }
  match action {
    :invite(office, role) => client.send(Server.people.invite(name, email, office, role))
    :accept =>
      anonymous().send(Server.reset.set_password(mailed_code(name, Checkpoint {}), "a-password"))
    :withdraw => client.send(Server.people.withdraw(id))
    :set_role(role) => client.send(Server.people.set_role(id, role))
    :set_disabled(is_disabled) => client.send(Server.people.set_disabled(id, is_disabled))
  }
}

// The list has each account as it stands, and offers its reader just what's allowed.
fn compare_list(everyone: [PlainAccount], reader: PlainAccount) {
  listed = signed_in(reader.name).send(Server.people.list())
  expect listed.size == everyone.size
  for plain in everyone {
    shown =
      listed.first_where(it => it.email == "{plain.name}@example.com") else panic("not listed")
    expect shown.office == plain.office and shown.role == plain.role
    expect (shown.standing is :disabled) == plain.is_disabled
    expect (shown.standing is :active) == plain.can_sign_in()
    expect shown.may_set_disabled == is_allowed(everyone, reader, plain, :set_disabled(true))
    expect shown.may_withdraw
      == is_allowed(everyone, reader, plain, :invite(plain.office, plain.role))
    expect shown.roles_to_give == Role.all.filter(
      it => it != plain.role and is_allowed(everyone, reader, plain, :set_role(it))
    )
  }
}

const names: [Str; 4] = ["admin", "ann", "bo", "cy"]

type Saved = active(Role) | invited(Role) | disabled(Role, is_invited: Bool)

test "an office's people are changed by that office alone, but for getting it an admin" (
  saved: [Saved?; 2],
  steps: [Step; 40],
) with scenarios {
  set_time_limit(5m)
  var accounts = List<SavedAccount>()
  for i, account in saved {
    name = names[i + 1]
    match account {
      some(:active(role)) => accounts.push(SavedAccount { name, role })
      some(:invited(role)) => accounts.push(SavedAccount { name, role, is_invited: true })
      some(:disabled(role, is_invited)) =>
        accounts.push(SavedAccount { name, role, is_invited, is_disabled: true })
      none => {}
    }
  }

  play_with_saved(accounts, () => {
    var everyone = accounts.map(it => PlainAccount {
      name: it.name,
      office: :partner,
      role: it.role,
      is_invited: it.is_invited,
      is_disabled: it.is_disabled,
      has_link: it.is_invited and not it.is_disabled,
    })

    everyone.push(PlainAccount { name: "admin", office: :forwarder, role: :admin })

    for step in steps {
      actors = everyone.filter(it => it.can_sign_in() and it.role is not :clerk)
      (actor, name) = (actors[step.actor % actors.size], names[step.subject])
      subject = copy everyone.first_where(it => it.name == name)
      if step.action is :accept and subject?.has_link != true { continue }

      wait(5s)  // for the last step's mail
      is_refused = send(actor.name, name, subject is not none, step.action) fails _
      expect is_refused
        != (step.action is :accept or is_allowed(everyone, actor, subject, step.action))
      if not is_refused {
        everyone.retain(it => it.name != name)
        if applied(name, subject, step.action) is some(changed) { everyone.push(changed) }
      }

      compare_list(everyone, actor)
    }
  })
}
