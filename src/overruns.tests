import calls { Edit }
import tasks
import test_tabs { css }
import server/scenarios { becomes_true, wait }
import ./main { play }
import ./sides
import ./support/example { book_both_quoted, book_ready }
import ./support/samples { november, one_charge }
import ./support/steps {
  agree_to_share, close_month, deal_of, file_of, own_overrun, save_figures, shipment_due_to_partner,
  their_overrun,
}
import ./support/users { two_offices }

test "an agreement doesn't cover what the overrun grows by" with scenarios {
  play(() => {
    (ann, wei) = two_offices()
    id = book_both_quoted(ann, wei, paid: 2_200)
    wei.send(Server.overruns.ask(own_overrun(wei, id), "Port congestion"))
    expect shipment_due_to_partner(ann, id) == 2_300
    agree_to_share(ann, id)
    expect shipment_due_to_partner(ann, id) == 2_400

    save_figures(wei, id, one_charge(2_000, 2_900))
    expect shipment_due_to_partner(ann, id) == 2_400
      and their_overrun(ann, id).value.unshared == 700
    agree_to_share(ann, id)
    expect shipment_due_to_partner(ann, id) == 2_750
  })
}

test "an agreement shrinks with its overrun, and doesn't grow back" with scenarios {
  play(() => {
    (ann, wei) = two_offices()
    id = book_both_quoted(ann, wei, paid: 2_200)
    agree_to_share(ann, id)
    save_figures(wei, id, one_charge(2_000, 2_050))
    save_figures(wei, id, one_charge(2_000, 2_200))
    expect file_of(wei, id).ours.agreed == 50
  })
}

test "an answer is refused if the overrun has changed since it was shown" with scenarios {
  play(() => {
    (ann, wei) = two_offices()
    id = book_both_quoted(ann, wei, paid: 2_200)
    wei.send(Server.overruns.ask(own_overrun(wei, id), "Port congestion"))
    shown = their_overrun(ann, id)
    save_figures(wei, id, one_charge(2_000, 9_000))
    expect ann.send(Server.overruns.agree(shown)) fails e
      and e.message.contains("has changed since")
    expect ann.send(Server.overruns.decline(shown, "No")) fails e
      and e.message.contains("has changed since")
    expect shipment_due_to_partner(ann, id) == 2_300 and file_of(wei, id).ours.request is :not_asked
  })
}

test "when two agreements race with a bigger invoice, no more than was shown is agreed"
    with scenarios {
  play(() => {
    (ann, wei) = two_offices()
    id = book_both_quoted(ann, wei, paid: 2_200)
    agreeing = ann.new_call(Server.overruns.agree(their_overrun(ann, id)))
    raising = wei.new_call(
      Server.sides.enter(
        id,
        deal_of(wei, id),
        Edit.of(one_charge(2_000, 2_200), one_charge(2_000, 9_000)),
      )
    )
    replies = simulate(only: [], () => tasks.map_index(3, i => if i == 1 {
      raising.send()
    } else {
      agreeing.send()
    }))

    agreements = [0, 2].count(i => replies[i].status() == 200)
    expect agreements <= 1 and file_of(wei, id).ours.agreed == Money(200) * agreements
    expect file_of(wei, id).ours.overrun.cost == 9_000
  })
}

test "an office can't answer for its own overrun, or ask about the other's" with scenarios {
  play(() => {
    (ann, wei) = two_offices(:admin)
    id = book_both_quoted(ann, wei, paid: 2_200)
    shown = own_overrun(wei, id)
    expect ann.send(Server.overruns.ask(shown, "Please")) fails e and e.kind is :forbidden
    wei.send(Server.overruns.ask(shown, "Please"))
    expect wei.send(Server.overruns.agree(shown)) fails e and e.kind is :forbidden
    expect wei.send(Server.overruns.decline(shown, "No")) fails e and e.kind is :forbidden
    expect wei.send(Server.overruns.agree(their_overrun(wei, id))) fails e
      and e.message == "There's no overrun left to share."
  })
}

test "a declined overrun stays with its author, who may ask again" with scenarios {
  play(() => {
    (ann, wei) = two_offices()
    id = book_both_quoted(ann, wei, paid: 2_200)
    asking = Server.overruns.ask(own_overrun(wei, id), "Please")
    declining = Server.overruns.decline(their_overrun(ann, id), "It was on the rate sheet")
    expect ann.send(declining) fails e and e.message == "There's no request waiting for an answer."
    wei.send(asking)
    expect wei.send(asking) fails e and e.message == "Your office has already asked."
    ann.send(declining)
    expect shipment_due_to_partner(ann, id) == 2_300
      and file_of(wei, id).ours.request is :declined(_)
    wei.send(asking)
  })
}

// ## Through the page

test "one office asks, and the other declines and then thinks again" with scenarios, test_tabs {
  play(() => {
    (ann, wei) = two_offices()
    id = book_both_quoted(ann, wei, paid: 2_200)
    his = wei.open_tab("/shipments/{id}")
    expect his.is_visible("Shanghai is $200.00 over its quote")
      and not his.is_visible("Agree to share $200.00")
    his.click("Ask Hamburg to share $200.00")
    his.type("Why did it cost more than you quoted?", "Port congestion")
    his.click("Send")

    hers = ann.open_tab("/shipments/{id}")
    expect hers.is_visible("Needs your answer")
    expect hers.is_visible("Shanghai asks to share it: “Port congestion”")
    hers.click("Decline")
    hers.type("Why should it stay with Shanghai?", "It was announced")
    hers.click("Send")
    expect becomes_true(15s, () => his.is_visible("Hamburg declined: “It was announced”"))
    expect his.is_visible("Hamburg owes Shanghai $2,300.00")

    hers.click("Agree to share $200.00")
    hers.click("Share it")
    expect becomes_true(15s, () => his.is_visible("Hamburg has agreed to share all of it."))
    expect his.is_visible("Hamburg owes Shanghai $2,400.00")
  })
}

test "an overrun that grows while the question is open isn't agreed to" with scenarios, test_tabs {
  play(() => {
    (ann, wei) = two_offices()
    id = book_both_quoted(ann, wei, paid: 2_200)
    tab = ann.open_tab("/shipments/{id}")
    tab.click("Agree to share $200.00")
    save_figures(wei, id, one_charge(2_000, 9_000))
    expect becomes_true(15s, () => tab.has_text(css("body"), "$7,000.00 over its quote"))
    tab.click("Share it")
    expect tab.has_text(css("body"), "has changed since") and file_of(wei, id).ours.agreed == 0

    tab.click("Agree to share $7,000.00")
    tab.click("Share it")
    save_figures(wei, id, one_charge(2_000, 9_050))
    expect becomes_true(
      15s,
      () => tab.is_visible(
        "Hamburg agreed to share $7,000.00. The other $50.00 stays with Shanghai."
      ),
    )
    expect tab.is_visible("Agree to share $50.00")
  })
}

test "nor is one whose growth arrives with the reply to the clerk's own comment"
    with scenarios, test_tabs {
  play(() => {
    (ann, wei) = two_offices()
    id = book_both_quoted(ann, wei, paid: 2_200)
    tab = ann.open_tab("/shipments/{id}")
    tab.set_network(:late_request(2s))
    tab.type("Your comment", "We'll share it this once")
    tab.click("Comment")
    tab.click("Agree to share $200.00")
    save_figures(wei, id, one_charge(2_000, 9_000))
    tab.set_network(:ok)
    wait(20s)
    tab.click("Share it")
    expect file_of(wei, id).ours.agreed == 0 and tab.has_text(css("body"), "has changed since")
  })
}

test "a settled shipment's history has the request that was declined, with both reasons"
    with scenarios, test_tabs {
  play(() => {
    (ann, wei) = two_offices(:manager)
    id = book_ready(ann, wei, paid: 2_450)
    wei.send(Server.overruns.ask(own_overrun(wei, id), "Storage"))
    ann.send(Server.overruns.decline(their_overrun(ann, id), "It was announced"))
    _ = close_month(ann, november)
    tab = ann.open_tab("/shipments/{id}")
    expect tab.is_visible("Hamburg owed Shanghai $2,300.00")
    expect tab.texts(css(".timeline :is(li > span, p)"))[..5] == [
      "Ann put it on the November 2026 statement",
      "Ann declined to share $450.00",
      "“It was announced”",
      "Wei asked to share $450.00",
      "“Storage”",
    ]
  })
}
