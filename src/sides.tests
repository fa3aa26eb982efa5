import server/scenarios { TestClient }
import ../share/figures { Amount, Charge }
import ./bookings { book }
import ./main { play }
import ./partnership { two_offices }
import ./shipments { ShipmentFile }

pub fn one_charge(quoted: Amount, paid: Amount?, collected: Amount = 0) -> Figures {
  Figures { charges: [Charge { id: 1, name: "Freight", quoted, paid }], collected }
}

pub fn file_of(clerk: TestClient, id: Str) -> ShipmentFile { clerk.send(Server.shipments.get(id)) }

pub fn save_figures(clerk: TestClient, id: Str, entered: Figures) {
  _ = clerk.send(Server.sides.enter(id, Edit.of(file_of(clerk, id).ours.figures, entered)))
}

pub fn save_final(clerk: TestClient, id: Str, entered: Figures) {
  save_figures(clerk, id, entered)
  clerk.send(Server.sides.set_final(id, Seen.of(entered), true))
}

test "each office's figures go on its own side, and both see the same split" with scenarios {
  play(() => {
    (ann, wei) = two_offices()
    id = book(ann, "HAM-1")
    save_figures(ann, id, one_charge(400, 400, collected: 3_000))
    save_figures(wei, id, one_charge(2_000, 2_500))
    (hers, his) = (file_of(ann, id), file_of(wei, id))
    expect hers.theirs.figures == one_charge(2_000, 2_500) and hers.theirs == his.ours
    expect hers.split == his.split and his.split.partner.due() == 2_300
  })
}

test "a quote can't be raised, by editing a charge, adding one or starting again" with scenarios {
  play(() => {
    (ann, wei) = two_offices()
    id = book(ann, "HAM-1")
    save_figures(wei, id, Figures { collected: 50 })
    save_figures(wei, id, one_charge(2_000, none))
    expect save_figures(wei, id, one_charge(2_000.01, 2_500)) fails e
      and e.message.starts_with("Your quote came to 2000.00, and can't be raised.")

    var extended = one_charge(2_000, 2_000)
    extended.charges.push(Charge { id: 2, name: "Storage", quoted: 500, paid: 500 })
    expect save_figures(wei, id, extended) fails e and e.message.contains("can't be raised")

    save_figures(wei, id, Figures {})
    expect save_figures(wei, id, one_charge(2_500, 2_500)) fails e
      and e.message.contains("can't be raised")
  })
}

test "figures are final only when they're all paid, and until they change" with scenarios {
  play(() => {
    (ann, wei) = two_offices()
    id = book(ann, "HAM-1")
    save_final(ann, id, Figures { collected: 3_000 })
    expect save_final(wei, id, one_charge(2_000, none)) fails e
      and e.message == "Enter what you paid for every charge first."
    save_final(wei, id, one_charge(2_000, 2_000))
    save_figures(wei, id, one_charge(2_000, 2_000))
    expect file_of(ann, id).status is :ready
    save_figures(wei, id, one_charge(2_000, 1_900))
    expect file_of(ann, id).status is :waiting and file_of(wei, id).status is :needs_figures
  })
}

test "a screen that's behind can't overwrite a colleague's figures, or make them final"
    with scenarios {
  play(() => {
    (ann, _) = two_offices()
    id = book(ann, "HAM-1")
    save_figures(ann, id, one_charge(400, 450))
    expect ann.send(Server.sides.enter(id, Edit.of(Figures {}, one_charge(400, 400)))) fails e
      and e.code == "changed_elsewhere"
    expect ann.send(Server.sides.set_final(id, Seen.of(Figures {}), true)) fails e
      and e.code == "changed_elsewhere"
  })
}

test "a booking can be canceled until money has moved, and either office can restore it"
    with scenarios {
  play(() => {
    (ann, wei) = two_offices()
    id = book(ann, "HAM-1")
    save_figures(wei, id, one_charge(2_000, none))
    expect wei.send(Server.bookings.cancel(id)) fails e and e.kind is :forbidden
    ann.send(Server.bookings.cancel(id))
    expect save_figures(wei, id, one_charge(2_000, 80)) fails e
      and e.message.contains("Restore it first")

    wei.send(Server.bookings.restore(id))
    save_figures(wei, id, one_charge(2_000, 80))
    expect not file_of(ann, id).may_cancel
    expect ann.send(Server.bookings.cancel(id)) fails e and e.message.contains("has to be settled")
  })
}
