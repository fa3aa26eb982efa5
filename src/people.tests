import tasks
import test_tabs { css }
import server/scenarios { TestClient, anonymous, checkpoint, wait }
import ./account
import ./main { SavedAccount, play, play_with_saved }
import ./reset
import ./support/users { id_of, invited, mailed_code, signed_in }

// What the list says that its reader may do to this account.
fn offers(person: Account) -> List<Text> {
  var offered = person.roles_to_give.map(role => "make {role.name}")
  if person.may_set_disabled { offered.push("disable") }
  if person.may_withdraw { offered.push("withdraw") }
  offered
}

test "an admin invites a manager, demotes them, and disables them" with scenarios, test_tabs {
  play(() => {
    (tab, since) = (signed_in("admin").open_tab("/"), checkpoint())
    tab.click("People")
    tab.click("Invite someone")
    tab.type("Their name", "ann")
    tab.type("Their email", "ann@example.com")
    tab.type("Their role", "manager")
    tab.click("Invite")
    expect tab.texts(css("tbody td"))[6..11]
      == ["ann", "ann@example.com", "Forwarder", "manager", "invited"]
    anonymous().send(Server.reset.set_password(mailed_code("ann", since), "a-password"))

    ann = signed_in("ann")
    expect ann.send(Server.people.list()).size == 2
    tab.click("Change ann@example.com")
    tab.click("Make clerk")
    expect ann.send(Server.people.list()) fails e and e.kind is :forbidden
    tab.click("Change ann@example.com")
    tab.click("Disable")
    expect ann.send(Server.people.list()) fails e and e.kind is :signed_out
  })
}

test "a manager can't give a role, or change their equals or an admin" with scenarios {
  play(() => {
    (ann, _) = (invited("ann", role: :manager), invited("bo", role: :manager))
    inviting = Server.people.invite("cy", "cy@example.com", :forwarder, :manager)
    expect ann.send(inviting) fails e and e.kind is :forbidden
    for person in ann.send(Server.people.list()) {
      expect offers(person) == []
      expect ann.send(Server.people.set_disabled(person.id, true)) fails e and e.kind is :forbidden
    }
  })
}

test "a manager can't add, take over or remove the other office's clerks" with scenarios {
  play(() => {
    (admin, mei) = (signed_in("admin"), invited("mei", :partner, :manager))
    admin.send(Server.people.invite("cy", "cy@example.com", :forwarder, :clerk))
    cy = id_of(mei, "cy")
    for call in [
      Server.people.invite("di", "di@example.com", :forwarder, :clerk),
      Server.people.set_disabled(cy, true),
      Server.people.withdraw(cy),
    ] {
      expect mei.send(call) fails e and e.message == "You can only manage your own office's people."
    }

    expect mei.send(Server.people.invite("cy", "cy@example.com", :partner, :clerk)) fails e
      and e.message == "They've already been invited to the other office."
    mei.send(Server.people.invite("di", "di@example.com", :partner, :clerk))
    expect mei.send(Server.people.list()).filter(it => offers(it) != []).map(it => it.name)
      == ["di"]
  })
}

test "an admin can disable another, even the first, but not themselves" with scenarios {
  play(() => {
    (ann, first) = (invited("ann", role: :admin), signed_in("admin"))
    ann.send(Server.people.set_disabled(id_of(ann, "admin"), true))
    expect first.send(Server.people.list()) fails e and e.kind is :signed_out
    expect ann.send(Server.people.set_disabled(id_of(ann, "ann"), true)) fails e
      and e.kind is :forbidden
  })
}

test "an admin can't put a second address in the other office, or disable its manager"
    with scenarios {
  play(() => {
    (admin, _) = (signed_in("admin"), invited("wei", :partner, :manager))
    for call in [
      Server.people.invite("Mei", "admin+2@example.com", :partner, :clerk),
      Server.people.set_disabled(id_of(admin, "wei"), true),
    ] {
      expect admin.send(call) fails e and e.kind is :forbidden
    }
  })
}

fn is_forbidden(caller: TestClient, call: calls.ExportCall<()>) -> Bool {
  caller.send(call) fails e and e.kind is :forbidden
}

// `member` can sign in at that office, and `invitee` is waiting to join it.
fn expect_closed(outsider: TestClient, office: Office, member: Str, invitee: Str) {
  (member_id, invitee_id) = (id_of(outsider, member), id_of(outsider, invitee))
  for role in Role.all {
    expect is_forbidden(outsider, Server.people.invite("Di", "di@example.com", office, role))
    expect is_forbidden(
      outsider,
      Server.people.invite(invitee, "{invitee}@example.com", office, role),
    )
    expect is_forbidden(outsider, Server.people.set_role(member_id, role))
  }

  expect is_forbidden(outsider, Server.people.withdraw(invitee_id))
  expect is_forbidden(outsider, Server.people.set_disabled(member_id, true))
  expect outsider.send(Server.people.list()).all(it => it.office != office or offers(it) == [])
}

test "a new server's admin invites just the partner's admin, and each then runs one office"
    with scenarios {
  play(() => {
    (admin, since) = (signed_in("admin"), checkpoint())
    for role in [Role.clerk, :manager] {
      expect is_forbidden(admin, Server.people.invite("Li", "li@example.com", :partner, role))
    }

    admin.send(Server.people.invite("Li", "li@example.com", :partner, :admin))
    expect admin.send(Server.people.invite("Di", "di@example.com", :partner, :admin)) fails e
      and e.message == "Their admin has already been invited. Withdraw that invitation first."
    anonymous().send(Server.reset.set_password(mailed_code("li", since), "a-password"))

    li = signed_in("li")
    li.send(Server.people.invite("Wei", "wei@example.com", :partner, :clerk))
    admin.send(Server.people.invite("Ann", "ann@example.com", :forwarder, :clerk))
    expect_closed(admin, :partner, "li", "wei")
    expect_closed(li, :forwarder, "admin", "ann")
  })
}

test "the People screen offers to invite the other office's admin, and to resend or withdraw that"
    with scenarios, test_tabs {
  play(() => {
    manager = invited("ann", role: :manager).open_tab("/people")
    expect manager.texts(css(".vacancy"))
      == ["Partner still needs an admin. Your admin can invite one."]

    tab = signed_in("admin").open_tab("/people")
    for name in ["di", "li"] {
      expect tab.is_visible("Partner still needs an admin. You can invite one.")
      tab.click("Invite its admin")
      expect tab.texts(css("dialog option")) == ["admin"]
      tab.type("Their name", name)
      tab.type("Their email", "{name}@example.com")
      tab.click("Invite")
      expect tab.texts(css(".vacancy"))
        == ["Partner still needs an admin. One has been invited, and hasn't accepted yet."]
      tab.click("Change {name}@example.com")
      expect tab.texts(css("[role=menuitem]"))
        == ["Resend the invitation", "Withdraw the invitation"]
      if name == "di" { tab.click("Withdraw the invitation") }
    }

    wait(1m)
    since = checkpoint()
    tab.click("Resend the invitation")
    anonymous().send(Server.reset.set_password(mailed_code("li", since), "a-password"))
    tab.reload()
    expect tab.count(css(".vacancy")) == 0 and not tab.is_visible("Change li@example.com")
  })
}

const staff_with_no_admin: List<SavedAccount> = [
  SavedAccount { name: "li", role: :manager },
  SavedAccount { name: "wei", role: :clerk },
]

test "an office that was saved with no admin can be given one from among its people"
    with scenarios, test_tabs {
  play_with_saved(staff_with_no_admin, () => {
    (admin, li, wei) = (signed_in("admin"), signed_in("li"), signed_in("wei"))
    expect li.send(Server.account.me()).is_manager
      and wei.send(Server.account.me()).office is :partner
    for role in Role.all {
      expect is_forbidden(admin, Server.people.invite("Di", "di@example.com", :partner, role))
    }

    expect is_forbidden(admin, Server.people.set_disabled(id_of(admin, "wei"), true))

    tab = admin.open_tab("/people")
    expect tab.texts(css(".vacancy"))
      == ["Partner still needs an admin. You can make one of its people its admin."]
    tab.click("Change li@example.com")
    expect tab.texts(css("[role=menuitem]")) == ["Make admin"]
    tab.click("Make admin")
    expect tab.count(css(".vacancy")) == 0 and not tab.is_visible("Change wei@example.com")

    promoting = Server.people.set_role(id_of(admin, "wei"), :admin)
    expect is_forbidden(admin, promoting)
    li.send(promoting)
    expect wei.send(Server.account.me()).is_admin
  })
}

test "if two admins give the other office an admin at once, it gets one" with scenarios {
  has_staff = each(true, false)
  play_with_saved(if has_staff { staff_with_no_admin } else { [] }, () => {
    admins = [signed_in("admin"), invited("ann", role: :admin)]
    attempts = List.filled_by(2, i => {
      name = staff_with_no_admin[i].name
      admins[i].new_call(
        if has_staff {
          Server.people.set_role(id_of(admins[i], name), :admin)
        } else {
          Server.people.invite(name, "{name}@example.com", :partner, :admin)
        }
      )
    })

    replies = simulate(only: [], () => tasks.map_index(2, i => attempts[i].send()))
    expect replies.map(reply => reply.status()).sorted() == [200, 403]
    expect admins[0].send(Server.people.list())
        .count(it => it.office is :partner and it.role is :admin)
      == 1
  })
}
