import calls { Edit }
import tasks
import test_tabs { css }
import server/scenarios { TestClient, becomes_true }
import ../share/figures { Charge, Figures, QuotedCharge }
import ./main { play }
import ./sides
import ./statements
import ./support/example { book_quotes_accepted }
import ./support/samples { by_mode, december, in_november, november, one_charge, single }
import ./support/steps {
  accept_quotes, agree_to_share, answer_with, book, cancel_together, close_month, deal_of,
  edit_details, file_of, own_overrun, requote, requote_of, save_figures, save_final, their_quote,
  waiting_on, work_of,
}
import ./support/users { admin_of, two_offices }
import ./overruns

// Gives what Ann's office owes, and what Wei's bears alone.
fn outcome(clerk: TestClient, id: Str) -> (Money, Money) {
  partner = file_of(clerk, id).split?.partner else panic("both have entered figures")
  (partner.due(), partner.own_overrun)
}

const container = QuotedCharge { id: 2, name: "Second container", quoted: 1_800 }

test "a requote adds a charge once it's accepted, and what was paid meanwhile stays"
    with scenarios {
  play(() => {
    (ann, wei) = two_offices()
    id = book_quotes_accepted(ann, wei, collected: 5_500)
    expect save_figures(wei, id, one_charge(2_100, none)) fails e
      and e.message.contains("can't be raised")
    requote(wei, id, NewQuote { charges: single(2_000).charges + [container] })
    expect file_of(wei, id).ours.figures == one_charge(2_000, none)

    shown = requote_of(ann, id)
    save_figures(wei, id, one_charge(2_000, 2_000))
    ann.send(Server.requotes.accept(shown, 3_800))
    var figures = file_of(wei, id).ours.figures
    expect figures.quoted() == 3_800 and figures.charges.map(it => it.paid) == [some(2_000), none]

    figures.charges[1].paid = 1_900
    save_final(wei, id, figures)
    expect outcome(ann, id) == (4_450, 100) and file_of(ann, id).status is :ready
  })
}

test "a requote has to be higher, and ends with another or with a lower quote" with scenarios {
  play(() => {
    (ann, wei) = two_offices()
    id = book_quotes_accepted(ann, wei)
    expect requote(wei, id, single(2_000)) fails e and e.message.contains("has to come to more")
    requote(wei, id, single(2_500))
    first = requote_of(ann, id)
    for quoted in [2_800, 2_500, 2_800] {
      requote(wei, id, single(Money(quoted)))
      expect ann.send(Server.requotes.accept(first, 2_500)) fails e
        and e.code == "changed_elsewhere"
    }

    last = requote_of(ann, id)
    save_figures(wei, id, one_charge(1_900, none))
    expect ann.send(Server.requotes.accept(last, 2_800)) fails e
      and e.message == "That requote is no longer waiting."
    side = file_of(ann, id).theirs
    expect side.requote is none and side.open_quote is none and side.figures.quoted() == 1_900
  })
}

test "a requote that no form would send is refused" with scenarios {
  play(() => {
    (ann, wei) = two_offices()
    id = book(ann, "HAM-1", in_november)
    expect requote(wei, id, single(5)) fails e and e.message == "Your office hasn't quoted yet."
    save_figures(wei, id, one_charge(2, 2))
    for charge in [container, QuotedCharge { ..container, id: 1 }] {
      expect requote(wei, id, NewQuote { charges: [charge] }) fails e
        and e.message.contains("can't remove or rename")
    }

    thirty = List.filled_by(30, i => i + 1)
    expect post_requote(wei, id, thirty, "5", " ") == 400
    expect post_requote(wei, id, thirty, "100000000", "Fuel") == 400
    expect post_requote(wei, id, thirty + [31], "5", "Fuel") == 400
    expect post_requote(wei, id, [1, 1], "5", "Fuel") == 400
    expect post_requote(wei, id, thirty, "99999999.99", "Fuel") == 200
    ann.send(Server.requotes.accept(requote_of(ann, id), 2_999_999_999.70))
  })
}

// Requotes the partner's Freight of 2, with a charge for each id. Returns the reply's status.
fn post_requote(clerk: TestClient, id: Str, ids: [Int], quoted: Str, reason: Str) -> Int {
  charges = ids.map(charge_id => "\{\"id\":{charge_id},\"name\":\"Freight\",\"quoted\":{quoted}}")
  body = """
    \{"seen":\{"shipment_id":"{id}","office":"partner",
    "deal":\{"mode":"sea","origin":"Ningbo","destination":"Bremen","month":"2026-11"},
    "charges":[\{"id":1,"name":"Freight","quoted":2}]},
    "wanted":\{"charges":[{charges.join(",")}]},"reason":"{reason}"}
    """
  clerk.post("/_calls/requotes/ask", body).status()
}

test "an agreement outlasts a requote, and shrinks if the overrun falls below it" with scenarios {
  play(() => {
    (ann, wei) = two_offices()
    id = book_quotes_accepted(ann, wei, paid: 2_200)
    agree_to_share(ann, id)
    save_figures(wei, id, one_charge(2_000, 2_450))
    wei.send(Server.overruns.ask(own_overrun(wei, id), "Congestion"))
    requote(wei, id, single(2_100))
    ann.send(Server.requotes.accept(requote_of(ann, id), 2_300))
    side = file_of(ann, id).theirs
    expect side.figures.overrun() == 350 and side.agreed == 200 and side.request is :not_asked
    expect outcome(ann, id) == (2_450, 150)

    requote(wei, id, single(2_400))
    ann.send(Server.requotes.accept(requote_of(ann, id), 2_450))
    expect file_of(ann, id).theirs.agreed == 50 and outcome(ann, id) == (2_525, 0)
  })
}

test "a requote doesn't hold up a close, and is a correction if it's accepted later"
    with scenarios {
  play(() => {
    (ann, wei) = two_offices(:manager)
    id = book_quotes_accepted(ann, wei)
    save_final(wei, id, one_charge(2_000, 2_450))
    requote(wei, id, single(2_300))
    shown = requote_of(ann, id)
    expect close_month(ann, november) == 2_300
    closed = ann.send(Server.statements.get(november))
    expect work_of(ann) == ([:needs_answer], []) and work_of(wei) == ([], [:requoted])

    ann.send(Server.requotes.accept(shown, 2_300))
    expect work_of(wei) == ([:needs_figures], [])
    expect ann.send(Server.statements.get(december)).lines.is_empty()
    save_final(wei, id, one_charge(2_300, 2_450))
    expect wei.send(Server.statements.get(december)).lines.map(it => (it.is_correction, it.due))
      == [(true, 150)]
    expect ann.send(Server.statements.get(november)) == closed
  })
}

test "only the other office answers a requote, and only its own makes or withdraws one"
    with scenarios {
  play(() => {
    (ann, wei) = two_offices()
    id = book_quotes_accepted(ann, wei)
    expect ann.send(Server.requotes.ask(their_quote(ann, id), single(2_500), "Fuel")) fails e
      and e.kind is :forbidden
    requote(wei, id, single(2_500))
    shown = requote_of(ann, id)
    for call in [Server.requotes.accept(shown, 2_500), Server.requotes.decline(shown, "No")] {
      expect admin_of(:partner).send(call) fails e and e.kind is :forbidden
    }

    expect ann.send(Server.requotes.withdraw(shown)) fails e and e.kind is :forbidden
  })
}

test "an accepted requote is an accepted quote, even if the first was declined" with scenarios {
  play(() => {
    (ann, wei) = two_offices()
    id = book(ann, "HAM-1", in_november)
    save_figures(ann, id, one_charge(400, none))
    wei.send(Server.quotes.decline(their_quote(wei, id), "It leaves out customs"))
    requote(ann, id, single(500))
    by_sea = requote_of(wei, id)
    edit_details(ann, id, by_mode(:rail))
    for call in [Server.requotes.accept(by_sea, 500), Server.requotes.decline(by_sea, "No")] {
      expect wei.send(call) fails e and e.code == "changed_elsewhere"
    }

    wei.send(Server.requotes.accept(requote_of(wei, id), 500))
    file = file_of(wei, id)
    expect file.theirs.open_quote is none and file.theirs.figures == one_charge(500, none)
    expect file.is_deal_fixed
  })
}

test "renaming or adding a charge ends a requote, and canceling ends both offices'" with scenarios {
  play(() => {
    (ann, wei) = two_offices()
    id = book(ann, "HAM-1", in_november)
    save_figures(wei, id, Figures { charges: [Charge { id: 1, name: "Fright", quoted: 400 }] })
    var extended = one_charge(400, none)
    extended.charges.push(Charge { id: 3, name: "Storage", quoted: 0 })
    for figures in [one_charge(400, none), extended] {
      requote(wei, id, NewQuote { charges: file_of(wei, id).ours.quote.charges + [container] })
      save_figures(wei, id, figures)
      expect file_of(wei, id).ours.requote is none
    }

    for clerk in [ann, wei] {
      save_figures(clerk, id, one_charge(400, none))
      requote(clerk, id, single(500))
    }

    shown = requote_of(ann, id)
    cancel_together(ann, wei, id)
    expect requote(wei, id, single(500)) fails e and e.message.contains("Restore it first")
    expect ann.send(Server.requotes.accept(shown, 500)) fails e
      and e.message.contains("Restore it first")
    ann.send(Server.bookings.restore(id))
    expect file_of(ann, id).ours.requote is none and file_of(ann, id).theirs.requote is none
  })
}

test "when an acceptance races with a higher requote and a payment, only what was shown is accepted"
    with scenarios {
  play(() => {
    (ann, wei) = two_offices()
    id = book_quotes_accepted(ann, wei)
    requote(wei, id, single(2_500))
    paying = Edit.of(one_charge(2_000, none), one_charge(2_000, 2_600))
    attempts = [
      ann.new_call(Server.requotes.accept(requote_of(ann, id), 2_500)),
      wei.new_call(Server.requotes.ask(their_quote(ann, id), single(9_000), "Fuel")),
      wei.new_call(Server.sides.enter(id, deal_of(wei, id), paying)),
    ]
    replies = simulate(only: [], () => tasks.map_index(3, i => attempts[i].send()))
    worked = replies.map(reply => reply.status() == 200)
    expect worked[0] != worked[1]
    expect file_of(ann, id).theirs.figures == one_charge(
      if worked[0] { 2_500 } else { 2_000 },
      if worked[2] { some(2_600) } else { none },
    )
  })
}

// ## A new price for a changed booking

// Ann proposes air, and Wei answers with 6,500.
fn price_air(ann: TestClient, wei: TestClient, id: Str) {
  edit_details(ann, id, by_mode(:air))
  answer_with(wei, id, single(6_500))
}

fn mode_and_quote(clerk: TestClient, id: Str) -> Text {
  file = file_of(clerk, id)
  partner = if file.ours.office is :partner { file.ours } else { file.theirs }
  "{file.details.mode.name} {partner.figures.quoted()}"
}

test "the booking office accepts the price and its own change together" with scenarios {
  play(() => {
    (ann, wei) = two_offices()
    id = book_quotes_accepted(ann, wei, collected: 9_000)
    price_air(ann, wei, id)
    expect mode_and_quote(ann, id) == "sea 2000.00"
    expect work_of(ann) == ([:needs_answer], [:waiting])
    expect work_of(wei) == ([:needs_figures], [:requoted])

    ann.send(Server.requotes.accept(requote_of(ann, id), 6_500))
    expect mode_and_quote(ann, id) == "air 6500.00" and file_of(ann, id).proposal is none
    save_final(wei, id, one_charge(6_500, 6_500))
    expect outcome(ann, id) == (7_550, 0) and file_of(ann, id).status is :ready
  })
}

test "a proposal goes on waiting if its price is declined, withdrawn or replaced" with scenarios {
  ending = each(0..4)
  play(() => {
    (ann, wei) = two_offices()
    id = book_quotes_accepted(ann, wei, collected: 9_000)
    price_air(ann, wei, id)
    (price, proposal) = (requote_of(ann, id), waiting_on(ann, id).value.proposal)
    match ending {
      0 => ann.send(Server.requotes.decline(price, "Too much"))
      1 => wei.send(Server.requotes.withdraw(price))
      2 => save_figures(wei, id, one_charge(1_900, none))
      else => requote(wei, id, single(6_500))
    }

    expect ann.send(Server.requotes.accept(price, 6_500)) fails e and e.message.contains("requote")
    expect waiting_on(wei, id).value.proposal == proposal and file_of(wei, id).details.mode is :sea
    expect file_of(wei, id).status is :needs_answer
  })
}

test "a price ends with its proposal, however that ends, and a plain requote doesn't"
    with scenarios {
  (ending, is_price) = (each(0..8), each(true, false))
  play(() => {
    (ann, wei) = two_offices(:manager)
    id = book_quotes_accepted(ann, wei, collected: 9_000)
    price_air(ann, wei, id)
    if not is_price { requote(wei, id, single(6_500)) }
    if ending == 0 { save_final(wei, id, one_charge(2_000, 2_000)) }
    (shown, proposed) = (requote_of(ann, id), waiting_on(wei, id))
    match ending {
      0 => { expect close_month(ann, november) == 5_300 }
      1 => edit_details(ann, id, by_mode(:rail))
      2 => edit_details(ann, id, by_mode(:air))
      3 => edit_details(ann, id, Details { ..by_mode(:sea), customer: "Baltic Paper" })
      4 => {
        save_figures(ann, id, one_charge(400, none))
        ann.send(Server.bookings.cancel(id))
      }
      5 => ann.send(Server.proposals.withdraw(proposed))
      6 => wei.send(Server.proposals.decline(proposed, "It's too heavy"))
      else => wei.send(Server.proposals.accept(proposed))
    }

    expect (file_of(ann, id).theirs.requote is none) == is_price
    if is_price {
      expect ann.send(Server.requotes.accept(shown, 6_500)) fails e
        and e.message == "That requote is no longer waiting."
    }

    expect mode_and_quote(ann, id) == if ending == 7 { "air 2000.00" } else { "sea 2000.00" }
  })
}

test "a colleague who hasn't seen the price can't accept the change without it" with scenarios {
  play(() => {
    (ann, wei) = two_offices()
    id = book_quotes_accepted(ann, wei)
    edit_details(ann, id, by_mode(:air))
    unpriced = waiting_on(wei, id)
    answer_with(wei, id, single(6_500))
    expect admin_of(:partner).send(Server.proposals.accept(unpriced)) fails e
      and e.code == "changed_elsewhere"
  })
}

test "a price needs a quote, and the other office's proposal of new details, as it was shown"
    with scenarios {
  play(() => {
    (ann, wei) = two_offices()
    id = book(ann, "HAM-1", in_november)
    save_figures(ann, id, one_charge(400, none))
    accept_quotes(ann, wei, id)
    edit_details(ann, id, by_mode(:air))
    expect answer_with(wei, id, single(6_500)) fails e and e.message.contains("hasn't quoted")
    expect answer_with(ann, id, single(6_500)) fails e and e.kind is :forbidden

    save_figures(wei, id, one_charge(2_000, none))
    expect answer_with(wei, id, single(2_000)) fails e and e.message.contains("come to more")
    for_air =
      Server.requotes.name_price(their_quote(ann, id), waiting_on(wei, id), single(6_500), "Air")
    edit_details(ann, id, by_mode(:rail))
    expect wei.send(for_air) fails e and e.code == "changed_elsewhere"
    ann.send(Server.bookings.cancel(id))
    expect answer_with(wei, id, single(6_500)) fails e and e.message.contains("A cancellation")
  })
}

test "if the change is no longer allowed, nor is its price accepted" with scenarios {
  play(() => {
    (ann, wei) = two_offices()
    id = book_quotes_accepted(ann, wei)
    edit_details(ann, id, by_mode(:air, "HAM-2"))
    answer_with(wei, id, single(6_500))
    other = book(wei, "HAM-2", in_november)
    shown = requote_of(ann, id)
    expect ann.send(Server.requotes.accept(shown, 6_500)) fails e
      and e.message.contains("already a shipment")
    expect mode_and_quote(ann, id) == "sea 2000.00"

    edit_details(wei, other, by_mode(:sea, "SHA-2"))
    ann.send(Server.requotes.accept(shown, 6_500))
    expect book(ann, "HAM-1") fails e and e.message.contains("now HAM-2")
  })
}

test "when accepting a price races with declining its proposal, both changes are made or neither"
    with scenarios {
  play(() => {
    (ann, wei) = two_offices()
    id = book_quotes_accepted(ann, wei, collected: 9_000)
    price_air(ann, wei, id)
    attempts = [
      ann.new_call(Server.requotes.accept(requote_of(ann, id), 6_500)),
      wei.new_call(Server.proposals.decline(waiting_on(wei, id), "It's too heavy")),
    ]
    replies = simulate(only: [], () => tasks.map_index(2, i => attempts[i].send()))
    expect replies.count(reply => reply.status() == 200) == 1
    expect mode_and_quote(ann, id)
      == if replies[0].status() == 200 { "air 6500.00" } else { "sea 2000.00" }
  })
}

// ## Through the page

test "one office requotes, and the other sees old beside new, and accepts after a payment"
    with scenarios, test_tabs {
  set_time_limit(2m)
  play(() => {
    (ann, wei) = two_offices()
    id = book_quotes_accepted(ann, wei, collected: 5_500)
    his = wei.open_tab("/shipments/{id}")
    his.click("Requote")
    his.click("Send the requote")
    expect file_of(wei, id).ours.requote is none
    his.type("Why has the price gone up?", "It needs two")
    his.click("Send the requote")
    expect his.has_text(css("dialog"), "has to come to more than your quote of 2000.00")

    his.click("Add a charge")
    his.type("Charge 2", "Second container")
    his.type("New quote 2", "1800")
    expect his.texts(css(".preview dd")) == ["$2,000.00", "$3,800.00"]
    expect his.texts(css(".old-quote")) == ["$2,000.00", "—"]
    his.click("Send the requote")
    expect his.texts(css(".requote button")) == ["Withdraw the requote"]
    expect his.texts(css(".office-partner dd"))[0] == "$2,000.00"

    hers = ann.open_tab("/shipments/{id}")
    expect hers.texts(css(".requote :is(h2, .reason)"))
      == ["Shanghai requotes from $2,000.00 to $3,800.00", "“It needs two”"]
    expect hers.texts(css(".requote td"))
      == ["Freight", "$2,000.00", "$2,000.00", "Second container", "—", "$1,800.00"]
    save_figures(wei, id, one_charge(2_000, 1_999))
    expect becomes_true(15s, () => hers.has_text(css("body"), "$1,999.00"))
    hers.click("Accept the requote")
    hers.click("Accept it")
    expect hers.texts(css(".office-partner td"))
      == ["Freight", "$2,000.00", "$1,999.00", "Second container", "$1,800.00", "—"]

    history = hers.texts(css(".timeline :is(li > span, p)"))
    expect history[..2] == [
      "Ann accepted the requote from $2,000.00 to $3,800.00",
      "Quoted: $2,000.00 → $3,800.00 Cost: $1,999.00 → $3,799.00 Second container: $1,800.00, added",
    ]
    expect history[4..6] == [
      "Wei requoted from $2,000.00 to $3,800.00",
      "Second container: $1,800.00, added “It needs two”",
    ]
  })
}

test "the history has a requote that was withdrawn, and one that was declined"
    with scenarios, test_tabs {
  set_time_limit(2m)
  play(() => {
    (ann, wei) = two_offices()
    id = book_quotes_accepted(ann, wei)
    save_final(wei, id, one_charge(2_000, 2_500))
    requote(wei, id, single(2_500))
    his = wei.open_tab("/shipments/{id}")
    expect his.is_visible("You requoted")
    his.click("Withdraw the requote")
    requote(wei, id, single(2_400))
    tab = ann.open_tab("/shipments/{id}")
    tab.click("Decline the requote")
    tab.type("Why should the quote stay as it is?", "Fuel was included")
    tab.click("Send")
    expect tab.count(css(".requote")) == 0 and file_of(ann, id).theirs.figures.quoted() == 2_000
    expect tab.texts(css(".timeline :is(li > span, p)"))[..6] == [
      "Ann declined the requote from $2,000.00 to $2,400.00",
      "Freight: $2,000.00 → $2,400.00 “Fuel was included”",
      "Wei requoted from $2,000.00 to $2,400.00",
      "Freight: $2,000.00 → $2,400.00 “Fuel”",
      "Wei withdrew the requote from $2,000.00 to $2,500.00",
      "Freight: $2,000.00 → $2,500.00",
    ]
  })
}

test "a requote that's replaced while it's on the screen isn't accepted" with scenarios, test_tabs {
  set_time_limit(2m)
  is_confirming = each(true, false)
  play(() => {
    (ann, wei) = two_offices()
    id = book_quotes_accepted(ann, wei)
    requote(wei, id, single(2_500))
    tab = ann.open_tab("/shipments/{id}")
    if is_confirming { tab.click("Accept the requote") }
    requote(wei, id, single(2_800))
    expect becomes_true(15s, () => tab.has_text(css(".requote"), "to $2,800.00"))
    if not is_confirming { tab.click("Accept the requote") }
    tab.click("Accept it")
    expect tab.has_text(css("body"), "changed")
      and file_of(ann, id).theirs.figures.quoted() == 2_000
  })
}

test "a requote's form takes in a colleague's new charge, and keeps what was typed"
    with scenarios, test_tabs {
  set_time_limit(2m)
  play(() => {
    (ann, wei) = two_offices()
    id = book_quotes_accepted(ann, wei)
    tab = wei.open_tab("/shipments/{id}")
    tab.click("Requote")
    tab.type("New quote 1", "2500")
    tab.type("Why has the price gone up?", "Fuel")
    var extended = one_charge(2_000, none)
    extended.charges.push(Charge { id: 2, name: "Storage", quoted: 0, paid: 80 })
    save_figures(wei, id, extended)
    expect becomes_true(15s, () => tab.count(css(".old-quote")) == 2)
    tab.click("Send the requote")
    expect file_of(wei, id).ours.requote is none
    tab.click("Send the requote")
    expect requote_of(wei, id).value.requote.charges.map(it => it.quoted) == [2_500, 0]
  })
}

test "one office names a price for air, and the other declines it and accepts the next"
    with scenarios, test_tabs {
  set_time_limit(2m)
  play(() => {
    (ann, wei) = two_offices()
    id = book_quotes_accepted(ann, wei, collected: 9_000)
    edit_details(ann, id, by_mode(:air))
    for (price, is_accepted) in [("7,000", false), ("6,500", true)] {
      his = wei.open_tab("/shipments/{id}")
      expect his.is_visible("Needs your answer")
      his.click("Name a new price")
      expect his.texts(css("dialog .alert")) == ["Mode: Sea → Air"]
      his.type("New quote 1", price.replace(",", ""))
      his.type("Why has the price gone up?", "Air costs more")
      his.click("Send the requote")
      expect his.is_visible("Your office has answered yes, at a new price of ${price}.00.")

      hers = ann.open_tab("/shipments/{id}")
      expect hers.texts(css(".requote td")) == ["Freight", "$2,000.00", "${price}.00"]
      expect hers.has_text(css(".requote"), "Mode: Sea → Air")
      if is_accepted {
        hers.click("Accept the requote")
        expect hers.has_text(css("dialog"), "the change that you proposed. Mode: Sea → Air.")
        hers.click("Accept it")
      } else {
        hers.click("Decline the requote")
        hers.type("Why should the quote stay as it is?", "Too much")
        hers.click("Send")
        expect hers.is_visible("Nothing changes until Shanghai accepts.")
      }
    }

    tab = ann.open_tab("/shipments/{id}")
    expect tab.count(css(".notice")) == 0 and tab.is_visible("Hamburg owes Shanghai $7,550.00")
    expect tab.texts(css(".timeline :is(li > span, p)"))[..2] == [
      "Ann accepted the requote from $2,000.00 to $6,500.00, for the proposed change",
      "Quoted: $2,000.00 → $6,500.00 Cost: $2,000.00 → $6,500.00 Freight: $2,000.00 → $6,500.00 Mode: Sea → Air",
    ]
  })
}

test "a price that's typed for air isn't sent for rail, until the form has shown that"
    with scenarios, test_tabs {
  set_time_limit(2m)
  play(() => {
    (ann, wei) = two_offices()
    id = book_quotes_accepted(ann, wei)
    edit_details(ann, id, by_mode(:air))
    tab = wei.open_tab("/shipments/{id}")
    tab.click("Name a new price")
    tab.type("New quote 1", "6500")
    tab.type("Why has the price gone up?", "It's faster")
    edit_details(ann, id, by_mode(:rail))
    expect becomes_true(15s, () => tab.has_text(css("dialog"), "Mode: Sea → Rail"))
    tab.click("Send the requote")
    expect tab.has_text(css("dialog"), "changed") and file_of(wei, id).ours.requote is none
    tab.click("Send the requote")
    expect requote_of(wei, id).value.requote.for_details == by_mode(:rail)

    tab.click("Accept the proposal")
    expect tab.has_text(css("dialog"), "This gives up your new price of $6,500.00")
  })
}

test "on a phone, a charge's old and new quotes are side by side, below its name"
    with scenarios, test_tabs {
  set_time_limit(2m)
  play(() => {
    (ann, wei) = two_offices()
    tab = wei.open_tab("/shipments/{book_quotes_accepted(ann, wei)}")
    tab.resize(390, 800)
    tab.click("Requote")
    (name, was) = (tab.bounding_box("Charge 1"), tab.bounding_box(css(".old-quote")))
    now = tab.bounding_box("New quote 1")
    expect was.y == now.y and was.y > name.y and was.x + was.width <= now.x
  })
}

// ## The limit that an acceptance is for

test "when an acceptance races with a payment, no more is shared than its limit" with scenarios {
  play(() => {
    (ann, wei) = two_offices()
    id = book_quotes_accepted(ann, wei, paid: 2_450)
    agree_to_share(ann, id)
    requote(wei, id, single(2_450))
    paying = Edit.of(one_charge(2_000, 2_450), one_charge(2_000, 2_900))
    attempts = [
      ann.new_call(Server.requotes.accept(requote_of(ann, id), 2_450)),
      wei.new_call(Server.sides.enter(id, deal_of(wei, id), paying)),
    ]
    replies = simulate(only: [], () => tasks.map_index(2, i => attempts[i].send()))
    expect replies.count(reply => reply.status() == 200) == 1
    expect outcome(ann, id).0 == 2_525
  })
}

test "the question for a requote or a price counts what will be left of an agreement"
    with scenarios, test_tabs {
  set_time_limit(2m)
  (wanted, earlier) = each((2_450, "$450.00"), (2_700, "$200.00"))
  is_price = each(false, true)
  play(() => {
    (ann, wei) = two_offices()
    id = book_quotes_accepted(ann, wei, paid: 2_450)
    agree_to_share(ann, id)
    save_figures(wei, id, one_charge(2_000, 2_900))
    if is_price {
      edit_details(ann, id, by_mode(:air))
      answer_with(wei, id, single(Money(wanted)))
    } else {
      requote(wei, id, single(Money(wanted)))
    }

    tab = ann.open_tab("/shipments/{id}")
    expect tab.is_visible("Hamburg owes Shanghai $2,525.00")
    tab.click("Accept the requote")
    expect tab.has_text(css("dialog"), "up to $2,900.00, of which {earlier} was agreed earlier.")
    tab.click("Accept it")
    expect tab.is_visible("Hamburg owes Shanghai $2,750.00")
  })
}

test "a payment while the question is open stops the acceptance only if it raises the limit"
    with scenarios, test_tabs {
  set_time_limit(2m)
  is_agreed = each(true, false)
  play(() => {
    (ann, wei) = two_offices()
    id = book_quotes_accepted(ann, wei, paid: 2_450)
    if is_agreed { agree_to_share(ann, id) }
    requote(wei, id, single(2_450))
    tab = ann.open_tab("/shipments/{id}")
    tab.click("Accept the requote")
    save_figures(wei, id, one_charge(2_000, 2_900))
    expect becomes_true(15s, () => tab.has_text(css("body"), "$2,900.00"))
    expect tab.has_text(css("dialog"), "will share the cost up to $2,450.00.")
    tab.click("Accept it")
    expect tab.is_visible("Hamburg owes Shanghai $2,525.00")
    expect (file_of(ann, id).theirs.requote is not none) == is_agreed
    if not is_agreed { return }

    expect tab.has_text(css("body"), "would now share more than you were shown")
    tab.click("Accept the requote")
    expect tab.has_text(css("dialog"), "up to $2,900.00, of which $450.00 was agreed earlier.")
    tab.click("Accept it")
    expect tab.is_visible("Hamburg owes Shanghai $2,750.00")
  })
}
