import calls { Edit }
import tasks
import test_tabs { css }
import server/scenarios { becomes_true }
import ./main { play }
import ./quotes { Quote }
import ./shipments { SideFile }
import ./support/example { book_partner_quoted, book_ready }
import ./support/samples { by_mode, december, in_november, november, one_charge, sample_details }
import ./support/steps {
  accept_quotes, book, cancel_together, close_month, edit_details, file_of, month_due_to_partner,
  save_figures, tally_of, waiting_on,
}
import ./support/users { admin_of, two_offices }

test "moving a departure to 2099 doesn't empty its month's statement, or hold up the close"
    with scenarios {
  play(() => {
    (ann, wei) = two_offices(:manager)
    id = book_ready(ann, wei)
    tally = tally_of(wei, november)
    edit_details(ann, id, sample_details("HAM-1", "2099-01-01"))
    expect month_due_to_partner(wei, november) == 2_300 and tally_of(wei, november) == tally

    shown = waiting_on(wei, id)
    expect close_month(wei, november) == 2_300
    expect file_of(wei, id).proposal is none and file_of(wei, id).status is :settled
    expect wei.send(Server.proposals.accept(shown)) fails e
      and e.message.contains("closed statement")
  })
}

test "a move within the month works at once, and one to another waits for the other office"
    with scenarios {
  play(() => {
    (ann, wei) = two_offices()
    id = book_ready(ann, wei)
    (later, next_month) =
      (sample_details("HAM-1", "2026-11-25"), sample_details("HAM-1", "2026-12-03"))
    edit_details(ann, id, later)
    edit_details(ann, id, next_month)
    before = file_of(wei, id)
    expect before.details == later and before.status is :needs_answer
    expect file_of(ann, id).status is :proposed

    shown = waiting_on(wei, id)
    for call in [Server.proposals.accept(shown), Server.proposals.decline(shown, "No")] {
      expect admin_of(:forwarder).send(call) fails e and e.kind is :forbidden
    }

    expect wei.send(Server.proposals.withdraw(shown)) fails e and e.kind is :forbidden
    wei.send(Server.proposals.accept(shown))
    after = file_of(wei, id)
    expect after.details == next_month and after.status is :ready
    for (was, now) in [(before.ours, after.ours), (before.theirs, after.theirs)] {
      expect now == SideFile { ..was, quote: Quote { ..was.quote, deal: next_month.deal() } }
    }

    expect month_due_to_partner(wei, november) == 0 and month_due_to_partner(wei, december) == 2_300
  })
}

test "sea doesn't become air after the other office has quoted" with scenarios {
  play(() => {
    (ann, wei) = two_offices()
    id = book_partner_quoted(ann, wei)
    edit_details(ann, id, by_mode(:air))
    expect file_of(wei, id).details.mode is :sea

    air = waiting_on(wei, id)
    edit_details(ann, id, by_mode(:rail))
    expect wei.send(Server.proposals.accept(air)) fails e and e.code == "changed_elsewhere"
    wei.send(Server.proposals.decline(waiting_on(wei, id), "We quoted for sea"))
    expect file_of(ann, id).details.mode is :sea and file_of(ann, id).proposal is none

    // The same change, proposed again, is another proposal.
    edit_details(ann, id, by_mode(:air))
    expect wei.send(Server.proposals.accept(air)) fails e and e.code == "changed_elsewhere"

    other = book(ann, "HAM-2", in_november)
    save_figures(ann, other, one_charge(400, none))
    edit_details(ann, other, by_mode(:air, "HAM-2"))
    expect file_of(wei, other).details.mode is :air
  })
}

test "an office can't cancel what it has quoted alone" with scenarios {
  play(() => {
    (ann, wei) = two_offices()
    (id, second, blank) = (
      book(ann, "HAM-1", in_november),
      book(ann, "HAM-2", in_november),
      book(ann, "HAM-3", in_november),
    )
    for quoted in [id, second] { save_figures(ann, quoted, one_charge(400, none)) }
    ann.send(Server.bookings.cancel(id))
    expect file_of(wei, id).status is not :canceled

    save_figures(wei, id, one_charge(50, 50))
    expect wei.send(Server.proposals.accept(waiting_on(wei, id))) fails e
      and e.message.contains("has to be settled")

    accept_quotes(ann, wei, second)
    cancel_together(ann, wei, second)
    expect file_of(wei, second).status is :canceled
    ann.send(Server.bookings.restore(second))
    expect file_of(wei, second).status is :needs_figures

    ann.send(Server.bookings.cancel(blank))
    expect file_of(wei, blank).status is :canceled
  })
}

test "a proposed reference has to be free, both when it's proposed and when it's accepted"
    with scenarios {
  play(() => {
    (ann, wei) = two_offices()
    id = book_partner_quoted(ann, wei)
    edit_details(ann, id, by_mode(:air, "HAM-2"))
    _ = book(wei, "ham-2")
    expect wei.send(Server.proposals.accept(waiting_on(wei, id))) fails e
      and e.message.contains("already a shipment")
    expect edit_details(ann, id, by_mode(:rail, "HAM-2")) fails e
      and e.message.contains("already a shipment")

    // A quote that's given while the renaming waits still holds the old reference.
    edit_details(ann, id, by_mode(:air, "HAM-3"))
    save_figures(ann, id, one_charge(400, none))
    wei.send(Server.proposals.accept(waiting_on(wei, id)))
    expect book(ann, "HAM-1") fails e and e.message.contains("now HAM-3")
  })
}

test "when an acceptance races with a new proposal, only what was shown is accepted"
    with scenarios {
  play(() => {
    (ann, wei) = two_offices()
    id = book_partner_quoted(ann, wei)
    edit_details(ann, id, by_mode(:air))
    attempts = [
      wei.new_call(Server.proposals.accept(waiting_on(wei, id))),
      ann.new_call(Server.bookings.update(id, Edit.of(by_mode(:sea), by_mode(:rail)))),
    ]
    replies = simulate(only: [], () => tasks.map_index(2, i => attempts[i].send()))
    expect replies.count(reply => reply.contains("changed_elsewhere")) == 1

    file = file_of(wei, id)
    if replies[0].status() == 200 {
      expect file.details == by_mode(:air) and file.proposal is none
    } else {
      expect file.details == by_mode(:sea)
        and file.proposal?.proposal.change == :new_details(by_mode(:rail))
    }
  })
}

// ## Through the page

test "one office proposes, and the other finds it, declines, and accepts the next"
    with scenarios, test_tabs {
  play(() => {
    (ann, wei) = two_offices()
    id = book_ready(ann, wei)
    hers = ann.open_tab("/shipments/{id}")
    hers.click("Edit details")
    hers.type("Customer", "Baltic Paper")
    expect hers.is_visible("Save")
    hers.type("Departure", "2026-12-03")
    hers.click("Propose")
    values: List<Text> = [
      "Customer: Nordic Tools → Baltic Paper",
      "Departure: Nov 10, 2026 → Dec 3, 2026",
    ]
    expect hers.texts(css(".proposal p")) == values + ["Nothing changes until Shanghai accepts."]
    expect hers.texts(css(".proposal button")) == ["Withdraw the proposal"]
    expect hers.is_visible("You proposed a change") and hers.is_visible("Nordic Tools")

    his = wei.open_tab("/")
    expect his.texts(css(".queue :is(h2, a, .badge)"))
      == ["Needs your office", "HAM-1", "Answer their proposal", "Needs Hamburg"]
    his.click("HAM-1")
    expect his.is_visible("Hamburg proposes to change the details")
    expect his.texts(css(".proposal .reason")) == values
    his.click("Decline the proposal")
    his.type("Why should it stay as it is?", "It has sailed")
    his.click("Send")
    expect becomes_true(15s, () => hers.count(css(".proposal")) == 0)
    expect hers.texts(css(".timeline p"))[0] == "{values.join(" ")} “It has sailed”"

    hers.click("Edit details")
    expect hers.value("Customer") == "Nordic Tools"
    hers.type("To", "Kiel")
    hers.click("Propose")
    his.reload()
    his.click("Accept the proposal")
    expect his.has_text(css("dialog"), "To: Bremen → Kiel")
    his.click("Accept it")
    expect his.is_visible("Ningbo → Kiel") and his.is_visible("Ready to settle")
    expect his.texts(css(".timeline li > span"))[..4] == [
      "Wei accepted the proposal to change the details",
      "Ann proposed to change the details",
      "Wei declined the proposal to change the details",
      "Ann proposed to change the details",
    ]
  })
}

test "a proposal that's replaced while it's on the screen isn't accepted"
    with scenarios, test_tabs {
  is_confirming = each(true, false)
  play(() => {
    (ann, wei) = two_offices()
    id = book_partner_quoted(ann, wei)
    edit_details(ann, id, by_mode(:air))
    tab = wei.open_tab("/shipments/{id}")
    expect tab.texts(css(".proposal .reason")) == ["Mode: Sea → Air"]
    if is_confirming { tab.click("Accept the proposal") }
    edit_details(ann, id, by_mode(:rail))
    expect becomes_true(15s, () => tab.has_text(css(".proposal"), "Mode: Sea → Rail"))
    if not is_confirming { tab.click("Accept the proposal") }
    tab.click("Accept it")
    expect tab.has_text(css("body"), "changed") and file_of(wei, id).details.mode is :sea
  })
}

test "an office asks to cancel, withdraws that, and asks again" with scenarios, test_tabs {
  play(() => {
    (ann, wei) = two_offices()
    id = book_partner_quoted(ann, wei)
    hers = ann.open_tab("/shipments/{id}")
    for is_withdrawn in [true, false] {
      hers.click("Cancel shipment")
      hers.click("Propose it")
      expect hers.is_visible("Hamburg proposes to cancel the shipment")
        and not hers.is_visible("Cancel shipment")
      if is_withdrawn { hers.click("Withdraw the proposal") }
    }

    his = wei.open_tab("/shipments/{id}")
    his.click("Accept the proposal")
    his.click("Accept it")
    expect his.is_visible("Canceled") and his.count(css(".proposal")) == 0
    expect his.texts(css(".timeline li > span"))[..4] == [
      "Wei accepted the proposal to cancel the shipment",
      "Ann proposed to cancel the shipment",
      "Ann withdrew the proposal to cancel the shipment",
      "Ann proposed to cancel the shipment",
    ]
  })
}

test "the page says why a proposal can no longer be accepted" with scenarios, test_tabs {
  play(() => {
    (ann, wei) = two_offices()
    id = book_partner_quoted(ann, wei)
    edit_details(ann, id, by_mode(:air, "HAM-2"))
    _ = book(wei, "HAM-2")
    tab = wei.open_tab("/shipments/{id}")
    tab.click("Accept the proposal")
    tab.click("Accept it")
    expect tab.has_text(css("body"), "There's already a shipment with that reference.")
  })
}
