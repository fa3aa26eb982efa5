import test_tabs { css }
import server/scenarios
import ../share/details { Details }
import ../share/figures { Charge, Figures, Money }
import ./bookings
import ./main { play }
import ./support/example { book_both_quoted }
import ./support/samples { by_mode, in_november, one_charge }
import ./support/steps {
  agree_to_share, book, cancel_together, edit_details, save_figures, save_final,
}
import ./support/users { two_offices }

test "both offices read a comment, but only one reads its note" with scenarios, test_tabs {
  play(() => {
    (ann, wei) = two_offices()
    id = book(ann, "HAM-1")
    his = wei.open_tab("/shipments/{id}")
    his.type("Your comment", "The invoice comes on Friday")
    his.click("Comment")
    his.click("Our notes (0)")
    his.type("Your note", "Try another trucker")
    his.click("Add note")
    expect not his.is_visible("Your comment")
    expect his.texts(css(".timeline p")) == ["Try another trucker"]

    hers = ann.open_tab("/shipments/{id}")
    expect hers.texts(css(".timeline p")) == ["“The invoice comes on Friday”"]
    hers.click("Our notes (0)")
    expect not hers.received_text().contains("another trucker")
  })
}

test "a comment that's half written is still there after a look at the notes"
    with scenarios, test_tabs {
  play(() => {
    (ann, _) = two_offices()
    tab = ann.open_tab("/shipments/{book(ann, "HAM-1")}")
    tab.type("Your comment", "The invoice comes on")
    tab.click("Our notes (0)")
    tab.click("History")
    expect tab.value("Your comment") == "The invoice comes on"
    tab.click("Comment")
    expect tab.texts(css(".timeline p")) == ["“The invoice comes on”"]
    expect tab.value("Your comment") == ""
  })
}

test "the history says who changed what, with the newest first" with scenarios, test_tabs {
  play(() => {
    (ann, wei) = two_offices()
    id = book_both_quoted(ann, wei, paid: 2_200)
    agree_to_share(ann, id)
    save_figures(wei, id, one_charge(2_000, 2_050))
    tab = ann.open_tab("/shipments/{id}")
    expect tab.texts(css(".timeline li > span")) == [
      "Wei entered figures",
      "Ann agreed to share $200.00",
      "Wei entered figures",
      "Ann entered figures",
      "Ann booked the shipment",
    ]
    expect tab.texts(css(".timeline p"))[0]
      == "Cost: $2,200.00 → $2,050.00 Shared overrun: $200.00 → $50.00 "
        + "Freight (quoted $2,000.00, paid $2,200.00) → Freight (quoted $2,000.00, paid $2,050.00)"
  })
}

test "the history has an edit, a cancellation, a restore, and a side that's finished and reopened"
    with scenarios, test_tabs {
  play(() => {
    (ann, _) = two_offices(:manager)
    id = book(ann, "HAM-1", in_november)
    edit_details(ann, id, Details { ..by_mode(:sea), destination: "Kiel" })
    ann.send(Server.bookings.cancel(id))
    ann.send(Server.bookings.restore(id))
    save_final(ann, id, Figures {})
    tab = ann.open_tab("/shipments/{id}")
    tab.click("Reopen")
    expect tab.texts(css(".timeline :is(li > span, p)")) == [
      "Ann reopened their figures",
      "Ann marked their figures final",
      "Ann restored the shipment",
      "Ann canceled the shipment",
      "Ann changed the details",
      "To: Bremen → Kiel",
      "Ann booked the shipment",
    ]
  })
}

test "the history shows a payment that was entered at its quote, and taken out again"
    with scenarios, test_tabs {
  play(() => {
    (ann, wei) = two_offices()
    id = book(ann, "HAM-1")
    save_figures(ann, id, one_charge(400, 400))
    save_figures(ann, id, one_charge(400, none))
    cancel_together(ann, wei, id)
    expect wei.open_tab("/shipments/{id}").texts(css(".timeline p"))[0]
      == "Freight (quoted $400.00, paid $400.00) → Freight (quoted $400.00, not paid)"
  })
}

// With so few amounts, many edits leave the totals as they were.
type Dollars = Int where 0 <= it <= 1

data PlainCharge { is_renamed: Bool, quoted: Dollars, paid: Dollars? }

// The first charge takes what's left of a quote of 3, so every edit is allowed.
fn charges_of(slots: [PlainCharge?]) -> List<Charge> {
  rest = 3 - slots.sum(slot => Int(slot?.quoted else 0))
  var charges: List<Charge> = [Charge { id: -1, name: "Freight", quoted: Money(rest) }]
  for id, slot in slots {
    plain = slot else continue
    charges.push(Charge {
      id,
      name: if plain.is_renamed { "Toll {id}" } else { "Fee {id}" },
      quoted: Money(plain.quoted),
      paid: plain.paid.map(dollars => Money(dollars)),
    })
  }

  charges
}

test "the other office can read each charge that an edit changed, as it was and as it is" (
  edits: [[PlainCharge?; 3]; 6],
) with scenarios, test_tabs {
  set_time_limit(15m)
  play(() => {
    (ann, wei) = two_offices()
    id = book(ann, "HAM-1")
    tab = wei.open_tab("/shipments/{id}")
    var was = List<Charge>()
    for slots in edits {
      now = charges_of(slots)
      if now == was { continue }
      save_figures(ann, id, Figures { charges: now })
      tab.reload()
      newest = copy tab.texts(css(".timeline li"))[0]
      for charge in was + now {
        payment = if charge.paid is some(paid) { "paid ${paid}" } else { "not paid" }
        expect newest.contains("{charge.name} (quoted ${charge.quoted}, {payment})")
          == (was.has(charge) != now.has(charge))
      }

      was = now
    }
  })
}
