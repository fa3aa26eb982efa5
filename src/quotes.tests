import calls { Edit }
import tasks
import test_tabs { css }
import server/scenarios { becomes_true, wait }
import ../share/details { Details }
import ../share/figures { Charge, Figures }
import ./bookings
import ./main { play }
import ./proposals
import ./statements
import ./support/example { book_forwarder_ready }
import ./support/samples { by_mode, in_november, november, one_charge, sample_details }
import ./support/steps {
  accept_quotes, book, cancel_together, edit_details, file_of, month_due_to_partner, save_figures,
  save_final, their_overrun, their_quote, waiting_on, work_of,
}
import ./support/users { admin_of, two_offices }
import ./overruns

test "a quote that's entered with its invoice isn't settled until the other office accepts it"
    with scenarios {
  play(() => {
    (ann, wei) = two_offices()
    id = book_forwarder_ready(ann, wei)
    save_final(wei, id, one_charge(2_900, 2_900))
    month = ann.send(Server.statements.get(november))
    expect month.lines.is_empty() and month.waiting.size == 1
    expect file_of(ann, id).split?.partner.due() == 2_750
    expect work_of(ann) == ([:needs_answer], []) and work_of(wei) == ([], [:quoted])

    shown = their_quote(ann, id)
    expect admin_of(:partner).send(Server.quotes.accept(shown, 2_900)) fails e
      and e.kind is :forbidden
    ann.send(Server.quotes.decline(shown, "You quoted 2,000"))
    expect work_of(ann) == ([], [:waiting]) and work_of(wei) == ([:quote_declined], [])

    save_final(wei, id, one_charge(2_000, 2_900))
    expect work_of(ann) == ([:needs_answer], []) and month_due_to_partner(ann, november) == 0
    expect ann.send(Server.quotes.accept(shown, 2_900)) fails e and e.code == "changed_elsewhere"
    ann.send(Server.quotes.accept(their_quote(ann, id), 2_000))
    expect month_due_to_partner(ann, november) == 2_300
      and file_of(ann, id).theirs.overrun.unshared == 900
  })
}

test "an office that has only accepted a quote has a say in the deal, and can finish with nothing"
    with scenarios {
  play(() => {
    (ann, wei) = two_offices()
    id = book_forwarder_ready(ann, wei)
    edit_details(ann, id, by_mode(:air))
    wei.send(Server.proposals.decline(waiting_on(wei, id), "It goes by sea"))
    save_final(wei, id, Figures {})
    expect file_of(ann, id).details.mode is :sea and file_of(ann, id).status is :ready
    expect month_due_to_partner(ann, november) == 1_300
  })
}

test "only the other office answers a quote, and it can accept after declining" with scenarios {
  play(() => {
    (ann, wei) = two_offices()
    id = book(ann, "HAM-1")
    save_figures(wei, id, one_charge(2_900, 2_900))
    shown = their_quote(ann, id)
    (accepting, declining) =
      (Server.quotes.accept(shown, 2_900), Server.quotes.decline(shown, "Too high"))
    for call in [accepting, declining] {
      expect admin_of(:partner).send(call) fails e and e.kind is :forbidden
    }

    ann.send(declining)
    expect file_of(wei, id).ours.open_quote?.refusal == "Too high"
    expect ann.send(declining) fails e and e.message == nothing_waits
    ann.send(accepting)
    for call in [accepting, declining] {
      expect ann.send(call) fails e and e.message == nothing_waits
    }

    save_figures(wei, id, one_charge(2_800, 3_000))
    expect file_of(wei, id).ours.open_quote is none
  })
}

test "only a lower total makes a declined quote wait again, and zero needs no answer"
    with scenarios {
  play(() => {
    (ann, wei) = two_offices()
    id = book(ann, "HAM-1")
    save_figures(wei, id, one_charge(2_900, none))
    ann.send(Server.quotes.decline(their_quote(ann, id), "Too high"))
    save_figures(wei, id, Figures { charges: [Charge { id: 2, name: "Ocean", quoted: 2_900 }] })
    expect file_of(wei, id).ours.open_quote?.refusal == "Too high"

    save_figures(wei, id, one_charge(2_899.99, none))
    expect file_of(wei, id).ours.open_quote is some(open) and open.refusal is none
    ann.send(Server.quotes.decline(their_quote(ann, id), "Still too high"))
    save_figures(wei, id, one_charge(0, 2_900))
    expect file_of(wei, id).ours.open_quote is none
    expect ann.send(Server.quotes.accept(their_quote(ann, id), 0)) fails e
      and e.message == nothing_waits
  })
}

test "an answer is refused once the charges, mode, route or month are no longer those shown"
    with scenarios {
  play(() => {
    (ann, wei) = two_offices()
    id = book(ann, "HAM-1", in_november)
    save_figures(ann, id, one_charge(400, none))
    shown = their_quote(wei, id)
    answers = [Server.quotes.accept(shown, 400), Server.quotes.decline(shown, "No")]
    booked = by_mode(:sea)
    for changed in [
      by_mode(:air),
      Details { ..booked, origin: "Xiamen" },
      Details { ..booked, destination: "Kiel" },
      sample_details("HAM-1", "2026-12-10"),
      sample_details("HAM-1", "2027-11-10"),
    ] {
      edit_details(ann, id, changed)
      for call in answers {
        expect wei.send(call) fails e and e.code == "changed_elsewhere"
      }
    }

    edit_details(ann, id, Details { ..sample_details("HAM-2", "2026-11-30"), customer: "Baltic" })
    save_figures(ann, id, Figures { charges: [Charge { id: 1, name: "Bribe", quoted: 400 }] })
    for call in answers {
      expect wei.send(call) fails e and e.code == "changed_elsewhere"
    }

    // None of what differs now is part of the quote or the deal.
    save_final(ann, id, one_charge(400, 450, collected: 3_000))
    wei.send(Server.quotes.accept(shown, 400))
  })
}

test "a quote on a canceled shipment can't be answered until that's restored" with scenarios {
  play(() => {
    (ann, wei) = two_offices()
    id = book(ann, "HAM-1")
    save_figures(wei, id, one_charge(2_000, none))
    cancel_together(ann, wei, id)
    shown = their_quote(ann, id)
    for call in [Server.quotes.accept(shown, 2_000), Server.quotes.decline(shown, "No")] {
      expect ann.send(call) fails e and e.message.contains("Restore it first")
    }

    wei.send(Server.bookings.restore(id))
    ann.send(Server.quotes.accept(shown, 2_000))
  })
}

test "when an acceptance races with a change of mode, only the deal that was shown is accepted"
    with scenarios {
  play(() => {
    (ann, wei) = two_offices()
    id = book(ann, "HAM-1", in_november)
    save_figures(ann, id, one_charge(400, none))
    attempts = [
      wei.new_call(Server.quotes.accept(their_quote(wei, id), 400)),
      ann.new_call(Server.bookings.update(id, Edit.of(by_mode(:sea), by_mode(:air)))),
    ]
    replies = simulate(only: [], () => tasks.map_index(2, i => attempts[i].send()))
    is_accepted = replies[0].status() == 200
    expect is_accepted or replies[0].contains("changed_elsewhere")

    file = file_of(wei, id)
    expect (file.theirs.open_quote is none) == is_accepted
    expect file.details == by_mode(if is_accepted { :sea } else { :air })
  })
}

test "the other office's acceptance fixes the deal, which a refusal or a total of zero doesn't"
    with scenarios {
  play(() => {
    (ann, wei) = two_offices()
    (id, free) = (book(ann, "HAM-1", in_november), book(ann, "HAM-2", in_november))
    save_final(ann, free, Figures {})
    edit_details(ann, free, by_mode(:air, "HAM-2"))
    expect file_of(wei, free).details.mode is :air

    save_figures(ann, id, one_charge(400, none))
    wei.send(Server.quotes.decline(their_quote(wei, id), "Too high"))
    edit_details(ann, id, by_mode(:rail))
    accept_quotes(ann, wei, id)

    // Lowering it to nothing isn't a way out.
    save_figures(ann, id, Figures {})
    edit_details(ann, id, by_mode(:air))
    expect file_of(wei, id).details.mode is :rail and file_of(wei, id).proposal is not none
  })
}

// ## Through the page

test "one office finds a quote and declines it, and accepts it once it's lowered"
    with scenarios, test_tabs {
  set_time_limit(2m)
  play(() => {
    (ann, wei) = two_offices()
    id = book_forwarder_ready(ann, wei)
    save_final(wei, id, one_charge(2_900, 2_900))
    hers = ann.open_tab("/statements/2026-11")
    expect hers.count(css(".lines a")) == 0
    expect hers.texts(css(".list :is(.remark, .badge)"))
      == ["Shanghai's quote isn't accepted.", "Needs your answer"]
    hers.click("HAM-1")
    expect hers.texts(css(".verdict :is(strong, small)")) == [
      "Hamburg owes Shanghai $2,750.00",
      "This goes on the November 2026 statement once both sides are final and both quotes are accepted",
    ]
    expect hers.texts(css(".quote :is(h2, p)")) == [
      "Shanghai quotes $2,900.00",
      "Freight: $2,900.00",
      "Given on Mar 1, 2027, 9:00 AM. The shipment can't be settled until Hamburg accepts it.",
    ]

    his = wei.open_tab("/shipments/{id}")
    expect his.is_visible("You gave a quote") and his.count(css(".quote button")) == 0
    hers.click("Decline the quote")
    hers.type("What's wrong with this quote?", "You quoted 2,000")
    hers.click("Send")
    expect hers.texts(css(".quote button")) == ["Accept the quote"]
    expect becomes_true(15s, () => his.is_visible("Hamburg declined: “You quoted 2,000”"))
    expect his.is_visible("Your quote was declined")

    wait(1h)
    save_final(wei, id, one_charge(2_000, 2_900))
    hers.reload()
    expect hers.has_text(css(".quote"), "9:00 AM, and last changed on Mar 1, 2027, 10:00 AM.")
    expect hers.count(css(".office-partner .badge")) == 0
    hers.click("Accept the quote")
    expect hers.has_text(css("dialog"), "Ningbo → Bremen by sea, in November 2026")
    hers.click("Accept it")
    expect hers.is_visible("Hamburg owes Shanghai $2,300.00") and hers.is_visible("Ready to settle")
    expect hers.texts(css(".office-partner .badge")) == ["Quote accepted"]
    expect hers.count(css(".quote")) == 0

    history = hers.texts(css(".timeline :is(li > span, p)"))
    expect history[..2] == ["Ann accepted the quote of $2,000.00", "Freight: $2,000.00"]
    expect history[5..7]
      == ["Ann declined the quote of $2,900.00", "Freight: $2,900.00 “You quoted 2,000”"]
  })
}

test "a quote that changes on the screen isn't accepted, but one that's only paid is"
    with scenarios, test_tabs {
  (is_confirming, is_lowered) = (each(true, false), each(true, false))
  play(() => {
    (ann, wei) = two_offices()
    id = book_forwarder_ready(ann, wei)
    save_figures(wei, id, one_charge(2_900, none))
    tab = ann.open_tab("/shipments/{id}")
    if is_confirming { tab.click("Accept the quote") }
    save_figures(wei, id, one_charge(if is_lowered { 2_000 } else { 2_900 }, 2_950))
    expect becomes_true(15s, () => tab.has_text(css("body"), "$2,950.00"))
    if not is_confirming { tab.click("Accept the quote") }
    tab.click("Accept it")
    expect (file_of(ann, id).theirs.open_quote is not none) == is_lowered
  })
}

test "the question for a first quote counts an agreement, and is out of date once that grows"
    with scenarios, test_tabs {
  set_time_limit(2m)
  play(() => {
    (ann, wei) = two_offices()
    id = book_forwarder_ready(ann, wei)
    save_figures(wei, id, one_charge(2_000, 2_450))
    tab = ann.open_tab("/shipments/{id}")
    tab.click("Accept the quote")
    admin_of(:forwarder).send(Server.overruns.agree(their_overrun(ann, id)))
    expect becomes_true(15s, () => tab.has_text(css("body"), "has agreed to share all of it"))
    tab.click("Accept it")
    expect file_of(ann, id).theirs.open_quote is not none

    tab.click("Accept the quote")
    expect tab.has_text(css("dialog"), "up to $2,450.00, of which $450.00 was agreed earlier.")
    tab.click("Accept it")
    expect file_of(ann, id).theirs.open_quote is none
  })
}

test "a statement gives every reason for leaving a shipment out, and a canceled one asks nothing"
    with scenarios, test_tabs {
  set_time_limit(2m)
  play(() => {
    (ann, wei) = two_offices()
    id = book(ann, "HAM-1", in_november)
    save_figures(ann, id, one_charge(400, none))
    save_final(wei, id, one_charge(2_000, 0))
    tab = wei.open_tab("/statements/2026-11")
    expect tab.texts(css(".remark")) == [
      "Hamburg's quote isn't accepted. Shanghai's quote isn't accepted. Hamburg's side isn't final.",
    ]

    cancel_together(ann, wei, id)
    tab.visit("/shipments/{id}")
    expect tab.is_visible("Canceled") and tab.count(css(".quote")) == 0
  })
}
