// These tests find each route by themselves, so they also cover any that's added later.
import server/access_test { Customer }
import server/scenarios { TestClient, anonymous }
import server/two_worlds
import ../share/figures { Charge }
import ./account { signed_in }
import ./closing { book_ready, close_month, february, january }
import ./main { play }
import ./overruns { book_with_overrun, own_overrun }
import ./sides { one_charge, save_figures }
import ./people { id_of, invited }

// Both offices work on the same books, so what's tested is who is turned away.
test "each route refuses those whom it isn't for" with scenarios {
  set_time_limit(5m)
  access_test.run(play, set_up_users, [:shared("/*")])
}

test "a clerk can't tell what someone's email address is" with scenarios {
  set_time_limit(5m)
  two_worlds.run(play, worlds => {
    (admin, bo) = (signed_in("admin"), invited("bo"))
    _ = worlds.secretly_either(
      owner: admin,
      outsiders: [bo, anonymous()],
      () => admin.post_call(Server.people.invite("Ann", "ann@example.com", :forwarder, :clerk)),
      () => admin.post_call(Server.people.invite("Ann", "amy@example.com", :forwarder, :clerk)),
    )
  })
}

test "the other office can't tell what's in a note, and nor can its admin" with scenarios {
  set_time_limit(5m)
  two_worlds.run(play, worlds => {
    (admin, wei) = (signed_in("admin"), invited("wei", :partner))
    id = book_ready(admin, wei, "HAM-1", "2027-02-10")
    _ = worlds.secretly_either(
      owner: wei,
      outsiders: [admin],
      () => wei.post_call(Server.remarks.add_note(id, "rebate")),
      () => wei.post_call(Server.remarks.add_note(id, "refund")),
    )
    _ = close_month(admin, february)
  })
}

const only_for_admins = """
  /_calls/partnership/* /_calls/people/* except /_calls/people/list /_calls/people/invite
  /_calls/people/withdraw /_calls/people/set_disabled
  """

const only_for_managers =
  "/_calls/partnership/* /_calls/people/* /_calls/closing/close /_calls/payments/*"

const only_for_users =
  "/_calls/* except /_calls/account/sign_in /_calls/reset/* /_calls/session /_calls/sign_out"

// This is called for each of two names, on one server.
fn set_up_users(name: Str) -> Customer {
  (admin, clerk) = (signed_in("admin"), invited(name))
  manager = invited("manager-{name}", :partner, :manager)
  (signed_out, leaver) = (invited("old-{name}"), invited("left-{name}", role: :manager))
  expect signed_out.post("/_calls/sign_out", "").status() == 204
  admin.send(Server.people.set_disabled(id_of(admin, "left-{name}"), true))
  work_on_a_shipment(clerk, manager, name)
  settle_a_month(clerk, manager, name)
  Customer {
    people: [copy clerk],
    staff: [admin, copy manager],
    staff_only: ["/_calls/people/*"],
    refused: [
      (signed_out, only_for_users),
      (leaver, only_for_users),
      (clerk, only_for_managers),
      (manager, only_for_admins),
    ],
  }
}

// The access test can't find these requests by itself, since each depends on the one before.
fn work_on_a_shipment(forwarder: TestClient, partner: TestClient, reference: Str) {
  id = book_with_overrun(forwarder, partner, reference)
  shown = own_overrun(partner, id)
  partner.send(Server.overruns.ask(shown, "Port congestion"))
  forwarder.send(Server.overruns.decline(shown, "It was announced"))
  forwarder.send(Server.overruns.agree(shown))

  var extended = one_charge(2_000, 2_200)
  extended.charges.push(Charge { id: 2, name: "Storage", quoted: 0, paid: 80 })
  save_figures(partner, id, extended)
}

fn settle_a_month(forwarder: TestClient, partner_manager: TestClient, name: Str) {
  month = if name == access_test.names[0] { january } else { february }
  _ = book_ready(forwarder, partner_manager, "{name}-ready", "{month}-10")
  _ = close_month(partner_manager, month)
  partner_manager.send(Server.payments.confirm(month))
  _ = forwarder.send(Server.statements.get(month))
}
