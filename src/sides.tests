import tasks
import test_tabs { BoundingBox, BrowserTab, css }
import server/scenarios { TestClient, becomes_true, wait }
import ../share/details { Details }
import ../share/figures { Charge }
import ./bookings
import ./main { play }
import ./shipments
import ./statements
import ./support/samples { by_mode, in_november, one_charge, sample_details }
import ./support/steps {
  accept_quotes, book, cancel_together, deal_of, edit_details, file_of, save_figures, save_final,
}
import ./support/users { two_offices }

test "each office's figures go on its own side, and both see the same split" with scenarios {
  play(() => {
    (ann, wei) = two_offices()
    id = book(ann, "HAM-1")
    save_figures(ann, id, one_charge(400, 400, collected: 3_000))
    save_figures(wei, id, one_charge(2_000, 2_500))
    (hers, his) = (file_of(ann, id), file_of(wei, id))
    expect hers.theirs.figures == one_charge(2_000, 2_500) and hers.theirs == his.ours
    expect hers.split == his.split and his.split?.partner.due() == 2_300
  })
}

test "a quote can't be raised, by editing a charge, adding one or starting again" with scenarios {
  play(() => {
    (ann, wei) = two_offices()
    id = book(ann, "HAM-1")
    save_figures(wei, id, Figures { collected: 50 })
    save_figures(wei, id, one_charge(2_000, none))
    expect save_figures(wei, id, one_charge(2_000.01, 2_500)) fails e
      and e.message.starts_with("Your quote came to 2000.00, and can't be raised.")

    var extended = one_charge(2_000, 2_000)
    extended.charges.push(Charge { id: 2, name: "Storage", quoted: 500, paid: 500 })
    expect save_figures(wei, id, extended) fails e and e.message.contains("can't be raised")

    save_figures(wei, id, Figures {})
    expect save_figures(wei, id, one_charge(2_500, 2_500)) fails e
      and e.message.contains("can't be raised")
  })
}

test "figures are final only when they're all paid, and until they change" with scenarios {
  play(() => {
    (ann, wei) = two_offices()
    id = book(ann, "HAM-1")
    save_final(ann, id, Figures { collected: 3_000 })
    expect save_final(wei, id, one_charge(2_000, none)) fails e
      and e.message == "Enter what you paid for every charge first."
    save_final(wei, id, one_charge(2_000, 2_000))
    accept_quotes(ann, wei, id)
    save_figures(wei, id, one_charge(2_000, 2_000))
    expect file_of(ann, id).status is :ready
    save_figures(wei, id, one_charge(2_000, 1_900))
    expect file_of(ann, id).status is :waiting and file_of(wei, id).status is :needs_figures
  })
}

test "a screen that's behind can't overwrite a colleague's figures, or make them final"
    with scenarios {
  play(() => {
    (ann, _) = two_offices()
    id = book(ann, "HAM-1")
    save_figures(ann, id, one_charge(400, 450))
    deal = deal_of(ann, id)
    expect ann.send(Server.sides.enter(id, deal, Edit.of(Figures {}, one_charge(400, 400)))) fails e
      and e.code == "changed_elsewhere"
    expect ann.send(Server.sides.set_final(id, deal, Seen.of(Figures {}), true)) fails e
      and e.code == "changed_elsewhere"
  })
}

test "a first quote is refused if the mode, route or month isn't the one that its form showed"
    with scenarios {
  play(() => {
    (ann, wei) = two_offices()
    id = book(ann, "HAM-1", in_november)
    (booked, shown) = (by_mode(:sea), deal_of(wei, id))
    quoting = Server.sides.enter(id, shown, Edit.of(Figures {}, one_charge(2_000, none)))
    finishing = Server.sides.set_final(id, shown, Seen.of(Figures {}), true)
    for changed in [
      by_mode(:air),
      Details { ..booked, origin: "Xiamen" },
      Details { ..booked, destination: "Kiel" },
      sample_details("HAM-1", "2027-11-10"),
      sample_details("HAM-1", "2026-12-10"),
    ] {
      edit_details(ann, id, changed)
      for clerk in [ann, wei] {
        expect clerk.send(quoting) fails e and e.code == deal_changed
        expect clerk.send(finishing) fails e and e.code == deal_changed
      }
    }

    // What was collected isn't a quote, and a later edit isn't a first one.
    _ = ann.send(Server.sides.enter(id, shown, Edit.of(Figures {}, Figures { collected: 5 })))
    save_figures(ann, id, one_charge(400, none))
    _ = ann.send(
      Server.sides.enter(id, shown, Edit.of(one_charge(400, none), one_charge(400, 400)))
    )
    ann.send(Server.sides.set_final(id, shown, Seen.of(one_charge(400, 400)), true))

    edit_details(ann, id, Details { ..sample_details("HAM-2", "2026-11-30"), customer: "Baltic" })
    _ = wei.send(quoting)
  })
}

test "when a first quote races with a change of mode, it's never saved for the new one"
    with scenarios {
  play(() => {
    (ann, wei) = two_offices()
    id = book(ann, "HAM-1", in_november)
    quoting = Server.sides.enter(id, deal_of(wei, id), Edit.of(Figures {}, one_charge(2_000, none)))
    attempts = [
      wei.new_call(quoting),
      ann.new_call(Server.bookings.update(id, Edit.of(by_mode(:sea), by_mode(:air)))),
    ]
    _ = simulate(only: [], () => tasks.map_index(2, i => attempts[i].send()))
    file = file_of(wei, id)
    expect file.ours.has_quoted == (file.details.mode is :sea)
  })
}

test "a booking can be canceled until money has moved, and either office can restore it"
    with scenarios {
  play(() => {
    (ann, wei) = two_offices()
    id = book(ann, "HAM-1")
    save_figures(wei, id, one_charge(2_000, none))
    expect wei.send(Server.bookings.cancel(id)) fails e and e.kind is :forbidden
    cancel_together(ann, wei, id)
    expect save_figures(wei, id, one_charge(2_000, 80)) fails e
      and e.message.contains("Restore it first")

    wei.send(Server.bookings.restore(id))
    save_figures(wei, id, one_charge(2_000, 80))
    expect not file_of(ann, id).may_cancel
    expect ann.send(Server.bookings.cancel(id)) fails e and e.message.contains("has to be settled")
  })
}

test "a cent that either office has paid or collected is enough to stop a cancellation"
    with scenarios {
  entered = each(Figures { collected: 0.01 }, one_charge(0, 0.01))
  is_bookers = each(true, false)
  play(() => {
    (ann, wei) = two_offices()
    id = book(ann, "HAM-1")
    save_figures(if is_bookers { ann } else { wei }, id, entered)
    expect not file_of(ann, id).may_cancel
    expect ann.send(Server.bookings.cancel(id)) fails e and e.message.contains("has to be settled")
  })
}

test "a canceled shipment has no split, and is on no statement" with scenarios {
  play(() => {
    (ann, wei) = two_offices()
    id = book(ann, "HAM-1")
    save_figures(ann, id, one_charge(400, none))
    save_figures(wei, id, one_charge(2_000, none))
    cancel_together(ann, wei, id)
    expect file_of(wei, id).split is none and wei.send(Server.statements.list()).is_empty()
  })
}

test "figures that no form would send are refused" with scenarios {
  play(() => {
    (ann, _) = two_offices()
    id = book(ann, "HAM-1")
    charge = `{"id":1,"name":"Freight","quoted":5}`
    attempts: List<Text> = [
      `"collected":-1`,
      `"collected":0.001`,
      `"collected":100000000`,
      "\"charges\":[{charge},{charge}]",
    ]
    for fields in attempts { expect post_figures(ann, id, fields) == 400 }
    expect post_figures(ann, id, "\"charges\":[{charge}]") == 200
  })
}

// Returns the reply's status.
fn post_figures(clerk: TestClient, id: Str, fields: Str) -> Int {
  deal = `{"mode":"sea","origin":"Ningbo","destination":"Bremen","month":"2027-02"}`
  body = `{"id":"ID","deal":DEAL,"change":{"was":{},"now":{FIELDS}}}`
    .replace("DEAL", deal)
    .replace("FIELDS", fields)
    .replace("ID", id)
  clerk.post("/_calls/sides/enter", body).status()
}

// ## Through the page

fn add_charge(tab: BrowserTab, number: Int, name: Str, quoted: Str, paid: Str) {
  tab.click("Add a charge")
  tab.type("Charge {number}", name)
  tab.type("Quoted {number}", quoted)
  tab.type("Paid {number}", paid)
}

test "a clerk enters figures that make a loss, and the other office's screen follows"
    with scenarios, test_tabs {
  play(() => {
    (ann, wei) = two_offices()
    id = book(ann, "HAM-1")
    save_final(ann, id, one_charge(400, 380, collected: 2_000))
    (hers, his) = (ann.open_tab("/shipments/{id}"), wei.open_tab("/shipments/{id}"))
    expect his.count(css(".worksheet")) == 0 and his.count(css(".office-forwarder button")) == 0

    his.click("Enter figures")
    add_charge(his, 1, "Ocean freight", "1800", "2050.50")
    add_charge(his, 2, "Trucking", "300", "")
    his.type("Collected from the customer", "100")
    expect his.texts(css(".preview dd")) == ["$2,100.00", "$2,350.50", "$250.50"]
    his.click("Save figures")
    expect his.is_visible("Is $2,100.00 your whole quote?")
    his.click("Save this quote")
    expect not his.is_visible("Mark as final")
    expect his.texts(css(".worksheet .ours"))
      == ["$100.00", "-$2,350.50", "-$2,250.50", "-$190.00", "-$250.50", "-$440.50", "$1,810.00"]
    expect his.texts(css(".worksheet .theirs"))
      == ["$2,000.00", "-$380.00", "$1,620.00", "-$190.00", "$0.00", "-$190.00", "-$1,810.00"]
    expect his.texts(css(".worksheet .together"))[3..]
      == ["-$380.00", "-$250.50", "-$630.50", "$0.00"]
    expect his.is_visible("Hamburg owes Shanghai $1,810.00")

    expect becomes_true(15s, () => hers.is_visible("Hamburg owes Shanghai $1,810.00"))
    expect hers.is_visible("Shared loss of $380.00, on the figures so far")
    expect hers.texts(css(".office-partner dd")) == ["$2,100.00", "$2,350.50", "$100.00"]
    expect hers.texts(css(".office-partner td"))
      == ["Ocean freight", "$1,800.00", "$2,050.50", "Trucking", "$300.00", "—"]
  })
}

test "mistakes are explained, and figures whose reply is lost are saved once"
    with scenarios, test_tabs {
  play(() => {
    (ann, _) = two_offices()
    id = book(ann, "HAM-1")
    save_figures(ann, id, one_charge(400, none))
    tab = ann.open_tab("/shipments/{id}")
    tab.click("Edit figures")
    tab.type("Paid 1", "-450")
    tab.click("Save figures")
    expect tab.is_visible("Enter an amount from 0 to 99,999,999.99.")
    tab.type("Paid 1", "450")
    tab.type("Quoted 1", "450")
    tab.click("Save figures")
    expect tab.has_text(css("dialog"), "Your quote came to 400.00, and can't be raised.")

    tab.type("Quoted 1", "40")
    tab.click("Save figures")
    tab.click("Keep editing")

    tab.type("Quoted 1", "400")
    tab.set_network(:lost_reply(1))
    tab.click("Save figures")
    wait(20s)
    tab.click("Mark as final")
    expect file_of(ann, id).ours.is_final and file_of(ann, id).ours.figures == one_charge(400, 450)
    expect ann.send(Server.shipments.history(id)).size == 4
  })
}

test "a first quote that's typed while sea becomes air is refused once, and the form says why"
    with scenarios, test_tabs {
  has_followed = each(true, false)
  play(() => {
    (ann, wei) = two_offices()
    id = book(ann, "HAM-1", in_november)
    tab = wei.open_tab("/shipments/{id}")
    tab.click("Enter figures")
    add_charge(tab, 1, "Freight", "2000", "")
    edit_details(ann, id, by_mode(:air))
    if has_followed {
      expect becomes_true(15s, () => tab.has_text(css("body"), "Mode: Sea → Air"))
    }

    tab.click("Save figures")
    tab.click("Save this quote")
    expect not file_of(wei, id).ours.has_quoted and tab.value("Quoted 1") == "2000"
    expect tab.has_text(css("dialog"), "so nothing was saved")
    expect tab.texts(css("dialog .alert")) == [
      "This shipment is now Ningbo → Bremen by air, in November 2026. It was Ningbo → Bremen by sea, in November 2026.",
    ]

    tab.click("Save figures")
    tab.click("Save this quote")
    expect file_of(wei, id).ours.figures.quoted() == 2_000 and tab.count(css("dialog")) == 0
  })
}

test "nor can an office finish with no charges if sea becomes air while it's being asked"
    with scenarios, test_tabs {
  play(() => {
    (ann, wei) = two_offices()
    id = book(ann, "HAM-1", in_november)
    tab = wei.open_tab("/shipments/{id}")
    tab.click("Mark as final")
    edit_details(ann, id, by_mode(:air))
    expect becomes_true(15s, () => tab.has_text(css("body"), "Mode: Sea → Air"))
    tab.click("We had no costs")
    expect tab.has_text(css("body"), "so nothing was saved")
      and not file_of(wei, id).ours.has_quoted
    tab.click("Mark as final")
    tab.click("We had no costs")
    expect file_of(wei, id).ours.is_final
  })
}

test "an office is warned before it finishes with no quote" with scenarios, test_tabs {
  play(() => {
    (ann, _) = two_offices()
    id = book(ann, "HAM-1")
    tab = ann.open_tab("/shipments/{id}")
    tab.click("Mark as final")
    expect not file_of(ann, id).ours.is_final
    tab.click("We had no costs")
    expect save_figures(ann, id, one_charge(1, 1)) fails e and e.message.contains("can't be raised")
  })
}

test "removing a charge lowers the quote once that's confirmed, and goes in the history"
    with scenarios, test_tabs {
  play(() => {
    (ann, wei) = two_offices(:manager)
    id = book(ann, "HAM-1", in_november)
    freight = Charge { id: 1, name: "Freight", quoted: 1_800 }
    trucking = Charge { id: 2, name: "Trucking", quoted: 200 }
    save_figures(wei, id, Figures { charges: [freight, trucking] })
    tab = wei.open_tab("/shipments/{id}")
    tab.click("Edit figures")
    tab.click("Remove charge 1")
    tab.click("Save figures")
    expect tab.is_visible("Is $200.00 your whole quote?")
    tab.click("Save this quote")
    expect file_of(wei, id).ours.figures.charges == [trucking]
    expect tab.texts(css(".office-partner td")) == ["Trucking", "$200.00", "—"]
    expect tab.texts(css(".timeline p"))[0]
      .ends_with("Removed Freight (quoted $1,800.00, not paid)")
  })
}

test "both forms stop at 30 charges, and a requote can only name or remove one that it adds"
    with scenarios, test_tabs {
  set_time_limit(2m)
  is_requote = each(false, true)
  play(() => {
    (ann, wei) = two_offices(:manager)
    id = book(ann, "HAM-1", in_november)
    charges = List.filled_by(29, i => Charge { id: i, name: "Fee {i}", quoted: 10 })
    save_figures(wei, id, Figures { charges })
    tab = wei.open_tab("/shipments/{id}")
    tab.click(if is_requote { "Requote" } else { "Edit figures" })
    expect not tab.is_disabled("Add a charge")
    tab.click("Add a charge")
    expect tab.is_disabled("Add a charge") and tab.is_focused("Charge 30")
    for number in 1..=30 {
      is_fixed = is_requote and number < 30
      expect tab.is_visible("Remove charge {number}") != is_fixed
      expect (tab.attribute("Charge {number}", "readonly") is not none) == is_fixed
    }

    tab.click("Remove charge 30")
    expect not tab.is_disabled("Add a charge") and not tab.is_visible("Charge 30")
  })
}

test "on a phone, Quoted and Paid come below the charge's name" with scenarios, test_tabs {
  play(() => {
    (ann, _) = two_offices()
    id = book(ann, "HAM-1")
    save_figures(ann, id, one_charge(400, 450))
    tab = ann.open_tab("/shipments/{id}")
    tab.resize(390, 800)
    tab.click("Edit figures")
    for word in ["Quoted", "Paid"] {
      expect captions(tab, word).map(caption => caption.y > tab.bounding_box("Charge 1").y)
        == [true]
    }
  })
}

// Gives those that show.
fn captions(tab: BrowserTab, word: Str) -> List<BoundingBox> {
  tab.bounding_boxes(css(".charge-rows span", text: word))
}

test "at any width, the nearest thing above an amount is its caption, or an amount of its kind"
    with scenarios, test_tabs {
  set_time_limit(2m)
  play(() => {
    (ann, _) = two_offices()
    tab = ann.open_tab("/shipments/{book(ann, "HAM-1")}")
    tab.click("Enter figures")
    for number in 1..=3 { add_charge(tab, number, "Freight", "400", "450") }

    var misplaced = List<Text>()
    for width in [320, 390, 640, 641, 768, 1_280] {
      tab.resize(width, 1_200)
      var boxes = List<(Text, BoundingBox)>()
      for word in ["Charge", "Quoted", "Paid"] {
        for number in 1..=3 { boxes.push((word, tab.bounding_box("{word} {number}"))) }
        if word != "Charge" {
          boxes.append(captions(tab, word).map(box => (Text(word), box)))
        }
      }

      for word in ["Quoted", "Paid"] {
        for number in 1..=3 {
          field = tab.bounding_box("{word} {number}")
          above = boxes.filter(((_, box)) => {
            box.y < field.y and box.x < field.x + field.width and field.x < box.x + box.width
          })

          if above.max_by(((_, box)) => box.y.to_int() else 0)?.0 != word {
            misplaced.push("{word} {number} at {width}")
          }
        }
      }
    }

    expect misplaced == []
  })
}
