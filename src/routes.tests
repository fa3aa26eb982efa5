// These tests find each route by themselves, so they also cover any that's added later.
import calls { Seen }
import server/access_test { Customer }
import server/scenarios { TestClient, anonymous }
import server/two_worlds
import ../share/figures { Charge }
import ./main { play }
import ./support/example { book_both_quoted, book_ready }
import ./support/samples { by_mode, december, february, in_february, november, one_charge, single }
import ./support/steps {
  answer_with, book, close_month, customer_of, deal_of, edit_details, file_of, make_ready,
  own_overrun, rename_from, requote, requote_of, save_figures, save_final, tally_of, their_overrun,
  their_quote, waiting_on,
}
import ./support/users { admin_of, id_of, invited, signed_in }

// Both offices work on the same books, so what's tested is who is turned away.
test "each route refuses those whom it isn't for" with scenarios {
  set_time_limit(5m)
  access_test.run(play_with_both_admins, set_up_users, [:shared("/*")])
}

// The set-up has to send the same requests each time, so it can't be the one to invite Li.
fn play_with_both_admins(scene: fn()) {
  play(() => {
    _ = admin_of(:partner)
    scene()
  })
}

test "a clerk can't tell what someone's email address is" with scenarios {
  set_time_limit(20m)
  two_worlds.run(play, worlds => {
    (admin, bo, wei) = (signed_in("admin"), invited("bo"), invited("wei", :partner, :manager))
    id = book(bo, "HAM-1")
    overspend_both(bo, wei, id)
    _ = worlds.secretly_either(
      owner: admin,
      outsiders: [bo, anonymous()],
      () => admin.post_call(Server.people.invite("Ann", "ann@example.com", :forwarder, :clerk)),
      () => admin.post_call(Server.people.invite("Ann", "amy@example.com", :forwarder, :clerk)),
    )
    try_each_decision([anonymous(), bo], wei, id)
  })
}

test "the other office can't tell what's in a note, and nor can its admin" with scenarios {
  set_time_limit(20m)
  two_worlds.run(play, worlds => {
    (admin, wei) = (signed_in("admin"), invited("wei", :partner, :manager))
    id = book(admin, "HAM-1")
    overspend_both(admin, wei, id)
    _ = worlds.secretly_either(
      owner: wei,
      outsiders: [admin],
      () => wei.post_call(Server.remarks.add_note(id, "rebate")),
      () => wei.post_call(Server.remarks.add_note(id, "refund")),
    )
    try_each_decision([admin], wei, id)
  })
}

test "nor can it tell whether a shipment has a note" with scenarios {
  set_time_limit(20m)
  two_worlds.run(play, worlds => {
    (admin, wei) = (signed_in("admin"), invited("wei", :partner, :manager))
    (id, other) = (book(admin, "HAM-1"), book(wei, "SHA-2"))
    overspend_both(admin, wei, id)
    _ = worlds.secretly_either(
      owner: wei,
      outsiders: [admin],
      () => wei.post_call(Server.remarks.add_note(id, "rebate")),
      () => wei.post_call(Server.remarks.add_note(other, "rebate")),
    )
    try_each_decision([admin], wei, id)
  })
}

// Makes the shipment ready, with an overrun on each side. The forwarder is then due.
fn overspend_both(forwarder: TestClient, partner: TestClient, id: Str) {
  make_ready(
    forwarder,
    partner,
    id,
    one_charge(400, 450),
    one_charge(2_000, 2_200, collected: 3_000),
  )
}

// The leak tests can't make these requests up, since each has to match what's on the screen. So
// each outsider sends them here, and the replies are compared, whether they're refusals or not. The
// last outsider works at the forwarder.
fn try_each_decision(outsiders: [TestClient], partner_manager: TestClient, id: Str) {
  (forwarders, partners) = (their_overrun(partner_manager, id), own_overrun(partner_manager, id))
  partner_manager.send(Server.overruns.ask(partners, "Congestion"))
  for outsider in outsiders {
    _ = outsider.post_call(Server.overruns.ask(forwarders, "Storage"))
    _ = outsider.post_call(Server.overruns.decline(partners, "Announced"))
    _ = outsider.post_call(Server.overruns.agree(partners))
  }

  expect own_overrun(partner_manager, id).value.unshared == 0

  try_each_answer(outsiders, partner_manager, id)
  try_each_quote(outsiders, partner_manager)

  closing = Server.closing.close(Seen.of(tally_of(partner_manager, february)))
  for caller in outsiders + [partner_manager] {
    _ = caller.post_call(Server.closing.readiness(february))
    _ = caller.post_call(Server.statements.get(february))
    _ = caller.post_call(closing)
  }

  expect partner_manager.send(Server.statements.get(february)).phase is :unpaid

  renaming = Server.customers.rename(customer_of(partner_manager, id), "Baltic Paper")
  for outsider in outsiders {
    _ = outsider.post_call(renaming)
    _ = outsider.post_call(Server.payments.confirm(february))
    _ = outsider.post_call(Server.statements.get(february))
  }
}

// The forwarder withdraws a proposal. On one of the partner's shipments, it declines one and
// accepts the next.
fn try_each_answer(outsiders: [TestClient], partner: TestClient, id: Str) {
  forwarder = outsiders[outsiders.size - 1]
  edit_details(forwarder, id, by_mode(:air))
  ours = waiting_on(partner, id)
  for outsider in outsiders { _ = outsider.post_call(Server.proposals.withdraw(ours)) }

  other = book(partner, "SHA-9")
  save_final(partner, other, one_charge(0, 0))
  for is_accepted in [false, true] {
    partner.send(Server.bookings.cancel(other))
    theirs = waiting_on(partner, other)
    answer = if is_accepted {
      Server.proposals.accept(theirs)
    } else {
      Server.proposals.decline(theirs, "No")
    }

    for outsider in outsiders { _ = outsider.post_call(answer) }
  }
}

// On another of the partner's shipments, the forwarder declines the quote and then accepts it. It
// does the same with two requotes, and withdraws a price of its own.
fn try_each_quote(outsiders: [TestClient], partner: TestClient) {
  id = book(partner, "SHA-8")
  save_figures(partner, id, one_charge(2_000, none))
  quote = Seen.of(file_of(partner, id).ours.quote)
  for outsider in outsiders {
    _ = outsider.post_call(Server.quotes.decline(quote, "Too high"))
    _ = outsider.post_call(Server.quotes.accept(quote, 2_000))
  }

  for is_accepted in [false, true] {
    requote(partner, id, single(2_100))
    theirs = requote_of(partner, id)
    answer = if is_accepted {
      Server.requotes.accept(theirs, 2_100)
    } else {
      Server.requotes.decline(theirs, "No")
    }

    for outsider in outsiders { _ = outsider.post_call(answer) }
  }

  save_figures(outsiders[outsiders.size - 1], id, one_charge(400, none))
  edit_details(partner, id, by_mode(:air, "SHA-8"))
  (quoted, proposed) = (their_quote(partner, id), waiting_on(partner, id))
  for outsider in outsiders {
    _ = outsider.post_call(Server.requotes.ask(quoted, single(450), "Fuel"))
    _ = outsider.post_call(Server.requotes.name_price(quoted, proposed, single(900), "Air"))
  }

  ours = requote_of(partner, id)
  for outsider in outsiders { _ = outsider.post_call(Server.requotes.withdraw(ours)) }
}

const only_for_admins = """
  /_calls/partnership/* /_calls/people/* except /_calls/people/list /_calls/people/invite
  /_calls/people/withdraw /_calls/people/set_disabled /_calls/people/other_staffing
  """

const only_for_managers =
  "/_calls/partnership/* /_calls/people/* /_calls/closing/close /_calls/payments/*"

const only_for_users =
  "/_calls/* except /_calls/account/sign_in /_calls/reset/* /_calls/session /_calls/sign_out"

// This is called for each of two names, on one server.
fn set_up_users(name: Str) -> Customer {
  (admin, clerk) = (signed_in("admin"), invited(name))
  manager = invited("manager-{name}", :partner, :manager)
  (signed_out, leaver) = (invited("old-{name}"), invited("left-{name}", role: :manager))
  expect signed_out.post("/_calls/sign_out", "").status() == 204
  admin.send(Server.people.set_disabled(id_of(admin, "left-{name}"), true))
  work_on_a_shipment(clerk, manager, name)
  settle_a_month(clerk, manager, name)
  Customer {
    people: [copy clerk],
    staff: [admin, copy manager],
    staff_only: ["/_calls/people/*"],
    refused: [
      (signed_out, only_for_users),
      (leaver, only_for_users),
      (clerk, only_for_managers),
      (manager, only_for_admins),
    ],
  }
}

// The access test can't find these requests by itself, since each depends on the one before.
fn work_on_a_shipment(forwarder: TestClient, partner: TestClient, reference: Str) {
  id = book_both_quoted(forwarder, partner, reference, in_february, paid: 2_200)
  forwarder.send(Server.quotes.decline(their_quote(forwarder, id), "It's too high"))
  forwarder.send(Server.quotes.accept(their_quote(forwarder, id), 2_000))

  shown = own_overrun(partner, id)
  partner.send(Server.overruns.ask(shown, "Port congestion"))
  forwarder.send(Server.overruns.decline(shown, "It was announced"))
  forwarder.send(Server.overruns.agree(shown))

  for answer in 0..3 {
    edit_details(forwarder, id, by_mode(:air, reference))
    waiting = waiting_on(partner, id)
    match answer {
      0 => forwarder.send(Server.proposals.withdraw(waiting))
      1 => partner.send(Server.proposals.decline(waiting, "It's too heavy"))
      else => partner.send(Server.proposals.accept(waiting))
    }
  }

  for answer in 0..3 {
    requote(partner, id, single(2_100))
    waiting = requote_of(forwarder, id)
    match answer {
      0 => partner.send(Server.requotes.withdraw(waiting))
      1 => forwarder.send(Server.requotes.decline(waiting, "It was announced"))
      else => forwarder.send(Server.requotes.accept(waiting, 2_200))
    }
  }

  edit_details(forwarder, id, by_mode(:rail, reference))
  answer_with(partner, id, single(2_150))

  var extended = one_charge(2_000, 2_200)
  extended.charges.push(Charge { id: 2, name: "Storage", quoted: 0, paid: 80 })
  save_final(partner, id, extended)
  partner.send(Server.sides.set_final(id, deal_of(partner, id), Seen.of(extended), false))

  _ = rename_from(forwarder, id, "Customer of {reference}")
}

// No other shipment departs in these months, or the test would mix up whose month is whose.
fn settle_a_month(forwarder: TestClient, partner_manager: TestClient, name: Str) {
  month = if name == access_test.names[0] { november } else { december }
  _ = book_ready(forwarder, partner_manager, "{name}-ready", "{month}-10")
  _ = close_month(partner_manager, month)
  partner_manager.send(Server.payments.confirm(month))
  _ = forwarder.send(Server.statements.get(month))
}
