import test_tabs { css, open_tab }
import server/scenarios { TestClient, anonymous, checkpoint }
import ./account { mailed_code, signed_in }
import ./main { play }
import ./people
import ./reset

// Returns someone whom their office's admin has invited, once they've signed in.
pub fn invited(name: Str, office: Office = :forwarder, role: Role = :clerk) -> TestClient {
  invited_by(admin_of(office), name, office, role)
}

fn invited_by(inviter: TestClient, name: Str, office: Office, role: Role) -> TestClient {
  since = checkpoint()
  inviter.send(Server.people.invite(name, "{name.lower_ascii()}@example.com", office, role))
  anonymous().send(Server.reset.set_password(mailed_code(name, since), "a-password"))
  signed_in(name)
}

// The partner's is Li, who is invited when they're first needed.
pub fn admin_of(office: Office) -> TestClient {
  first = signed_in("admin")
  if office is :forwarder { return first }
  if first.send(Server.people.list()).any(it => it.name == "li") { return signed_in("li") }
  invited_by(first, "li", :partner, :admin)
}

pub fn id_of(manager: TestClient, name: Str) -> Text {
  everyone = manager.send(Server.people.list())
  copy (everyone.first_where(it => it.email == "{name}@example.com") else panic("not listed")).id
}

test "an admin invites the partner's manager, demotes them, and disables them"
    with scenarios, test_tabs {
  play(() => {
    (tab, since) = (signed_in("admin").open_tab("/"), checkpoint())
    tab.click("People")
    tab.click("Invite someone")
    tab.type("Their name", "ann")
    tab.type("Their email", "ann@example.com")
    tab.type("Their office", "partner")
    tab.type("Their role", "manager")
    tab.click("Invite")
    expect tab.texts(css("tbody td"))[6..11]
      == ["ann", "ann@example.com", "Partner", "manager", "invited"]
    anonymous().send(Server.reset.set_password(mailed_code("ann", since), "a-password"))

    ann = signed_in("ann")
    expect ann.send(Server.people.list()).size == 2
    tab.click("Change ann@example.com")
    tab.click("Make clerk")
    expect ann.send(Server.people.list()) fails e and e.kind is :forbidden
    tab.click("Change ann@example.com")
    tab.click("Disable")
    expect ann.send(Server.people.list()) fails e and e.kind is :signed_out
  })
}

test "a manager can't give a role, or change their equals or an admin" with scenarios {
  play(() => {
    (ann, _) = (invited("ann", role: :manager), invited("bo", role: :manager))
    inviting = Server.people.invite("cy", "cy@example.com", :forwarder, :manager)
    expect ann.send(inviting) fails e and e.kind is :forbidden
    for person in ann.send(Server.people.list()) {
      expect not person.may_change
      expect ann.send(Server.people.set_disabled(person.id, true)) fails e and e.kind is :forbidden
    }
  })
}

test "a manager can't add, take over or remove the other office's clerks" with scenarios {
  play(() => {
    (admin, mei) = (signed_in("admin"), invited("mei", :partner, :manager))
    admin.send(Server.people.invite("cy", "cy@example.com", :forwarder, :clerk))
    cy = id_of(mei, "cy")
    for call in [
      Server.people.invite("di", "di@example.com", :forwarder, :clerk),
      Server.people.set_disabled(cy, true),
      Server.people.withdraw(cy),
    ] {
      expect mei.send(call) fails e and e.message == "You can only manage your own office's people."
    }

    expect mei.send(Server.people.invite("cy", "cy@example.com", :partner, :clerk)) fails e
      and e.message == "They've already been invited to the other office."
    mei.send(Server.people.invite("di", "di@example.com", :partner, :clerk))
    expect mei.send(Server.people.list()).filter(it => it.may_change).map(it => it.name) == ["di"]
  })
}

test "an admin can disable another, even the first, but not themselves" with scenarios {
  play(() => {
    (ann, first) = (invited("ann", role: :admin), signed_in("admin"))
    ann.send(Server.people.set_disabled(id_of(ann, "admin"), true))
    expect first.send(Server.people.list()) fails e and e.kind is :signed_out
    expect ann.send(Server.people.set_disabled(id_of(ann, "ann"), true)) fails e
      and e.kind is :forbidden
  })
}

test "an admin can't put a second address in the other office, or disable its manager"
    with scenarios {
  play(() => {
    (admin, _) = (signed_in("admin"), invited("wei", :partner, :manager))
    for call in [
      Server.people.invite("Mei", "admin+2@example.com", :partner, :clerk),
      Server.people.set_disabled(id_of(admin, "wei"), true),
    ] {
      expect admin.send(call) fails e and e.kind is :forbidden
    }
  })
}
