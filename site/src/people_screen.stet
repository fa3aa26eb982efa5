// The managers' list of accounts. For a clerk the query is refused, and they get the error page.
import icons { Icon }
import extra/data_table
import widgets/dialog
import widgets/menus
import widgets/toasts
import ../../share/offices { Office }
import ../../src/account { Me }
import ../../src/people { Account, Staffing, UserName }
import ../../src/roles { Role }
import ./layout { Field, Shell }
import ./wording { our_name, their_name }

view PeopleScreen() at "/people" in Shell {
  live me = await Server.account.me()
  live everyone = await Server.people.list()
  live staffing = await Server.people.other_staffing()
  live columns = [
    data_table.column("name", "Name"),
    data_table.column("email", "Email"),
    data_table.column("office", "Office"),
    data_table.column("role", "Role"),
    data_table.column("standing", "Status"),
    data_table.actions_column("Actions"),
  ]
  live table = data_table.table(@everyone, person => person.id, @columns, default_sort: "office")
  var inviting_to: Office? = none

  <title>"People"</title>
  <header>
    <hgroup>
      <h1>"People"</h1>
      <p>"Clerks enter their office's figures. Managers also close the month."</p>
    </hgroup>
    <button class="primary" on.click={@inviting_to = @me.office}>
      <Icon name={icons.user_plus}/>"Invite someone"
    </button>
  </header>
  if @staffing is not :with_admin {
    <div class="alert warning vacancy">
      <span>"{their_name(@me)} still needs an admin. {next_step(@me, @staffing)}"</span>
      if @me.is_admin and @staffing is :empty {
        <button on.click={@inviting_to = @me.office.other()}>"Invite its admin"</button>
      }
    </div>
  }
  <data_table.Table table={@table} label="People">
    view cell(person, field) {
      match field {
        "office" => "{@me.partnership.name(person.office)}"
        "role" => "{person.role.name}"
        "standing" => <span
          class="status"
          class.success={person.standing is :active}
          class.warning={person.standing is :invited}
        >
          {person.standing.name}
        </span>
        "actions" => if has_actions(person) { <PersonMenu person={person}/> }
        else => "{@table.cell_text(person, field)}"
      }
    }
  </data_table.Table>
  <data_table.Footer table={@table}/>
  if @inviting_to is some(office) {
    <InviteDialog me={@me} office={office} on.close={@inviting_to = none}/>
  }
}

fn next_step(me: Me, staffing: Staffing) -> Text {
  if staffing is :admin_invited { return "One has been invited, and hasn't accepted yet." }
  who = if me.is_admin { "You" } else { "Your admin" }
  if staffing is :empty {
    "{who} can invite one."
  } else {
    "{who} can make one of its people its admin."
  }
}

fn has_actions(person: Account) -> Bool {
  person.may_set_disabled or person.may_withdraw or not person.roles_to_give.is_empty()
}

view PersonMenu(person: Account) {
  live is_disabled = person.standing is :disabled

  <menus.Menu class="ghost icon small" aria-label="Change {person.email}">
    view label() { <Icon name={icons.ellipsis}/> }
    for role in person.roles_to_give key role {
      <menus.MenuItem on.click={await Server.people.set_role(person.id, role)}>
        "Make {role.name}"
      </menus.MenuItem>
    }
    if person.may_set_disabled {
      <menus.MenuItem on.click={await Server.people.set_disabled(person.id, not @is_disabled)}>
        if @is_disabled { "Enable" } else { "Disable" }
      </menus.MenuItem>
    }
    if person.may_withdraw {
      <menus.MenuItem
        on.click={await invite(person.name, person.email, person.office, person.role)}
      >
        "Resend the invitation"
      </menus.MenuItem>
      <menus.MenuItem on.click={await Server.people.withdraw(person.id)}>
        "Withdraw the invitation"
      </menus.MenuItem>
    }
  </menus.Menu>
}

fn invite(name: UserName, email: Text, office: Office, role: Role) {
  await Server.people.invite(name, email, office, role)
  toasts.show("The invitation is on its way.", kind: :success)
}

view InviteDialog(me: Me, office: Office, on.close) {
  live is_ours = office == me.office
  live roles =
    Role.all.filter(it => if @is_ours { me.is_admin or it is :clerk } else { it is :admin })

  fn send(name: UserName, email: Text, role: Role) {
    await invite(name, email, office, role)
    await on.close()
  }

  <dialog.AlertDialog aria-label="Invitation" on.close={on.close()}>
    <h2>"Invite someone to {me.partnership.name(office)}"</h2>
    <form on.submit={await send(form)}>
      <Field label="Their name" name="name" required autocomplete="off"/>
      <Field label="Their email" name="email" type="email" required autocomplete="off"/>
      <label>
        "Their role"
        <select name="role" aria-label="Their role">
          for role in @roles key role {
            <option value={role}>{role.name}</option>
          }
        </select>
        if not @is_ours {
          <small>"Once they've accepted, only {their_name(me)} can change its people."</small>
        } else if me.is_admin {
          <small>
            "An admin can demote or disable any other admin of {our_name(me)}, including you."
          </small>
        }
      </label>
      <footer>
        <button type="button" on.click={on.close()}>"Cancel"</button>
        <button class="primary">"Invite"</button>
      </footer>
    </form>
  </dialog.AlertDialog>
}
