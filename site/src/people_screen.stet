// The managers' list of accounts. For a clerk the query is refused, and they get the error page.
import icons { Icon }
import extra/data_table
import widgets/dialog
import widgets/menus
import widgets/toasts
import ../../share/offices { Office }
import ../../src/account { Me }
import ../../src/people { Account }
import ../../src/roles { Role }
import ./layout { Field, Shell }

view PeopleScreen() at "/people" in Shell {
  live me = await Server.account.me()
  live everyone = await Server.people.list()
  live columns = [
    data_table.column("name", "Name"),
    data_table.column("email", "Email"),
    data_table.column("office", "Office"),
    data_table.column("role", "Role"),
    data_table.column("standing", "Status"),
    data_table.actions_column("Actions"),
  ]
  live table = data_table.table(@everyone, person => person.id, @columns, default_sort: "office")
  var is_inviting = false

  <title>"People"</title>
  <header>
    <hgroup>
      <h1>"People"</h1>
      <p>"Clerks enter their office's figures. Managers also close the month."</p>
    </hgroup>
    <button class="primary" on.click={@is_inviting = true}>
      <Icon name={icons.user_plus}/>"Invite someone"
    </button>
  </header>
  <data_table.Table table={@table} label="People">
    view cell(person, field) {
      match field {
        "office" => "{@me.terms.name(person.office)}"
        "role" => "{person.role.name}"
        "standing" => <span
          class="status"
          class.success={person.standing is :active}
          class.warning={person.standing is :invited}
        >
          {person.standing.name}
        </span>
        "actions" => if person.may_change { <PersonMenu me={@me} person={person}/> }
        else => "{@table.cell_text(person, field)}"
      }
    }
  </data_table.Table>
  <data_table.Footer table={@table}/>
  if @is_inviting { <InviteDialog me={@me} on.close={@is_inviting = false}/> }
}

view PersonMenu(me: Me, person: Account) {
  live is_disabled = person.standing is :disabled

  <menus.Menu class="ghost icon small" aria-label="Change {person.email}">
    view label() { <Icon name={icons.ellipsis}/> }
    for role in Role.all.filter(it => me.is_admin and it != person.role) key role {
      <menus.MenuItem on.click={await Server.people.set_role(person.id, role)}>
        "Make {role.name}"
      </menus.MenuItem>
    }
    <menus.MenuItem on.click={await Server.people.set_disabled(person.id, not @is_disabled)}>
      if @is_disabled { "Enable" } else { "Disable" }
    </menus.MenuItem>
    if person.standing is :invited {
      <menus.MenuItem on.click={await Server.people.withdraw(person.id)}>
        "Withdraw the invitation"
      </menus.MenuItem>
    }
  </menus.Menu>
}

view InviteDialog(me: Me, on.close) {
  <dialog.AlertDialog aria-label="Invitation" on.close={on.close()}>
    <h2>"Invite someone"</h2>
    // allow(unchecked-edit): it only suggests the inviter's own office.
    <form
      on.submit={
        await Server.people.invite(form)
        toasts.show("The invitation is on its way.", kind: :success)
        on.close()
      }
    >
      <Field label="Their name" name="name" required autocomplete="off"/>
      <Field label="Their email" name="email" type="email" required autocomplete="off"/>
      <label>
        "Their office"
        <select name="office" aria-label="Their office" value={me.office.name}>
          for office in Office.all.filter(it => me.is_admin or it == me.office) key office {
            <option value={office.name}>{me.terms.name(office)}</option>
          }
        </select>
        <small>"This can't be changed once they've accepted."</small>
      </label>
      <label>
        "Their role"
        <select name="role" aria-label="Their role">
          for role in Role.all.filter(it => me.is_admin or it is :clerk) key role {
            <option value={role}>{role.name}</option>
          }
        </select>
        if me.is_admin {
          <small>"An admin can demote or disable any other admin, including you."</small>
        }
      </label>
      <footer>
        <button type="button" on.click={on.close()}>"Cancel"</button>
        <button class="primary">"Invite"</button>
      </footer>
    </form>
  </dialog.AlertDialog>
}
