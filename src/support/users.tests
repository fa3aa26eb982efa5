// The people in a scene, and how they sign in.
import calls { Edit }
import test_tabs { BrowserTab }
import server/scenarios {
  Checkpoint, TestClient, anonymous, as_user, becomes_true, checkpoint, last_as_reply,
}
import /share/offices { Office, Partnership }
import ../account
import ../partnership
import ../people
import ../reset
import ../roles { Role }

// Names the forwarder Hamburg and the partner Shanghai, and returns Ann and Wei, who work at those.
pub fn two_offices(role: Role = :clerk) -> (TestClient, TestClient) {
  name_offices(signed_in("admin"), "Hamburg", "Shanghai")
  (invited("Ann", :forwarder, role), invited("Wei", :partner, role))
}

pub fn name_offices(admin: TestClient, forwarder: Str, partner: Str) {
  present = admin.send(Server.account.me()).partnership
  _ = admin.send(Server.partnership.update(Edit.of(present, Partnership {
    ..present,
    forwarder,
    partner,
  })))
}

// Returns someone whom their office's admin has invited, once they've signed in.
pub fn invited(name: Str, office: Office = :forwarder, role: Role = :clerk) -> TestClient {
  invited_by(admin_of(office), name, office, role)
}

fn invited_by(inviter: TestClient, name: Str, office: Office, role: Role) -> TestClient {
  since = checkpoint()
  inviter.send(Server.people.invite(name, "{name.lower_ascii()}@example.com", office, role))
  anonymous().send(Server.reset.set_password(mailed_code(name, since), "a-password"))
  signed_in(name)
}

// The partner's is Li, who is invited when they're first needed.
pub fn admin_of(office: Office) -> TestClient {
  first = signed_in("admin")
  if office is :forwarder { return first }
  if first.send(Server.people.list()).any(it => it.name == "li") { return signed_in("li") }
  invited_by(first, "li", :partner, :admin)
}

pub fn id_of(manager: TestClient, name: Str) -> Text {
  everyone = manager.send(Server.people.list())
  copy (everyone.first_where(it => it.email == "{name}@example.com") else panic("not listed")).id
}

// The settings in `play` add an admin, who is `signed_in("admin")`.
pub fn signed_in(name: Str) -> TestClient {
  signing_in = Server.account.sign_in("{name}@example.com", "a-password")
  as_user(name).with_login(anonymous().post_call(signing_in))
}

pub fn sign_in_by_form(tab: BrowserTab, name: Str, password: Str) {
  tab.type("Email", "{name}@example.com")
  tab.type("Password", password)
  tab.click("Sign in")
}

// Returns the code in the newest mail to them, which starts with a link that ends in it.
pub fn mailed_code(name: Str, since: Checkpoint) -> Text {
  to_them: Text = "MAIL {name.lower_ascii()}@example.com"
  expect becomes_true(20s, () => not since.outgoing_calls(to_them).is_empty())
  line = copy last_as_reply(since.outgoing_calls(to_them)).body.lines()[0]
  Text(line.cut('#').1 else line)
}
