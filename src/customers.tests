import tasks
import test_tabs { css }
import extra/data_table { Query }
import server/scenarios { TestClient, becomes_true, kill, start }
import ./bookings
import ./main { play }
import ./proposals
import ./requotes
import ./shipment_list
import ./shipments
import ./statements
import ./support/example { book_ready }
import ./support/samples { december, in_november, november, one_charge, single }
import ./support/steps {
  book, close_month, customer_of, edit_details, file_of, rename_from, requote, save_figures,
  save_final, waiting_on,
}
import ./support/users { admin_of, two_offices }

fn names_on(clerk: TestClient, ids: [Text]) -> List<Text> {
  ids.map(id => file_of(clerk, id).details.customer)
}

// Gives each rename in the history, with the latest first.
fn renames_of(clerk: TestClient, id: Str) -> List<Text> {
  clerk.send(Server.shipments.history(id)).filter_map(entry => match entry.deed {
    :renamed_customer(was, now) => some("{entry.author}: {was} → {now}")
    else => none
  })
}

fn propose_air(ann: TestClient, wei: TestClient, id: Str) {
  save_figures(wei, id, one_charge(2_000, none))
  edit_details(ann, id, Details { ..file_of(ann, id).details, mode: :air })
}

test "a rename covers the names that read the same, and the search finds them at once"
    with scenarios {
  play(() => {
    (ann, wei) = two_offices()
    ids = [
      book(ann, "HAM-1", customer: "Nordik Tools"),
      book(ann, "HAM-2", customer: "NORDIK TOOLS"),
      book(ann, "HAM-3", customer: "Nordik Tools Asia"),
    ]
    before = file_of(ann, ids[2])
    expect rename_from(ann, ids[0], "Nordic Tools") == (2, [])
    expect file_of(ann, ids[2]) == before and renames_of(ann, ids[2]) == []
    for clerk in [ann, wei] {
      found = clerk.send(Server.shipment_list.search(Query { search: "Nordic", sort: "reference" }))
      expect found.rows.map(row => "{row.reference} {row.customer}")
        == ["HAM-1 Nordic Tools", "HAM-2 Nordic Tools"]
      expect renames_of(clerk, ids[1]) == ["Ann: NORDIK TOOLS → Nordic Tools"]
    }
  })
}

test "each office renames only its own bookings, even if it's an admin who asks" with scenarios {
  play(() => {
    (ann, wei) = two_offices()
    admin = admin_of(:forwarder)
    ids = [
      book(ann, "HAM-1", customer: "Nordik Tools"),
      book(wei, "SHA-1", customer: "Nordik Tools"),
    ]
    expect rename_from(admin, ids[1], "Nordic Tools") fails e and e.kind is :forbidden
    expect names_on(ann, ids) == ["Nordik Tools", "Nordik Tools"]
    expect rename_from(admin, ids[0], "Nordic Tools") == (1, [])
    expect names_on(ann, ids) == ["Nordic Tools", "Nordik Tools"]
    expect rename_from(wei, ids[1], "Nordic Tools") == (1, [])
    expect names_on(ann, ids) == ["Nordic Tools", "Nordic Tools"]
  })
}

test "a rename leaves a shipment ready, at the same amount, with its requote waiting"
    with scenarios {
  play(() => {
    (ann, wei) = two_offices()
    id = book_ready(ann, wei, paid: 2_450)
    requote(wei, id, single(2_300))
    var expected = file_of(ann, id)
    expect rename_from(ann, id, "Baltic Paper") == (1, [])
    expected.details.customer = "Baltic Paper"
    expected.customer.name = "Baltic Paper"
    expect file_of(ann, id) == expected

    lines = ann.send(Server.statements.get(november)).lines
    expect lines.map(line => "{line.customer} {line.due}") == ["Baltic Paper -2300.00"]
    waiting = expected.theirs.requote else panic("it was asked for")
    ann.send(Server.requotes.accept(Seen.of(waiting), 2_300))
  })
}

test "a canceled shipment is renamed, and one with a proposal is left until that's answered"
    with scenarios {
  play(() => {
    (ann, wei) = two_offices()
    ids = [1, 2, 3].map(number => book(ann, "HAM-{number}", customer: "Nordik Tools"))
    ann.send(Server.bookings.cancel(ids[1]))
    propose_air(ann, wei, ids[2])
    (before, shown) = (file_of(ann, ids[2]), waiting_on(wei, ids[2]))
    expect rename_from(ann, ids[0], "Nordic Tools") == (2, ["HAM-3"])
    expect names_on(ann, ids) == ["Nordic Tools", "Nordic Tools", "Nordik Tools"]
    expect file_of(ann, ids[1]).status is :canceled and file_of(ann, ids[2]) == before
    expect rename_from(ann, ids[2], "Nordic Tools") == (0, ["HAM-3"])
    expect rename_from(ann, ids[2], "Nordik Tools") == (0, [])

    wei.send(Server.proposals.accept(shown))
    expect rename_from(ann, ids[2], "Nordic Tools") == (1, [])
    expect rename_from(ann, ids[1], " Nordic  AB") == (3, [])
    expect names_on(ann, ids).all(name => name == " Nordic  AB")
  })
}

test "a shipment that has exactly the new name is left alone" with scenarios {
  play(() => {
    (ann, _) = two_offices()
    ids = [
      book(ann, "HAM-1", customer: "nordic tools"),
      book(ann, "HAM-2", customer: "Nordic Tools"),
    ]
    expect rename_from(ann, ids[0], "Nordic Tools") == (1, [])
    expect rename_from(ann, ids[0], "Nordic Tools") == (0, [])
    expect ids.map(id => ann.send(Server.shipments.history(id)).size) == [2, 1]
  })
}

test "a rename is refused if its shipment has since been given to another customer" with scenarios {
  play(() => {
    (ann, _) = two_offices()
    ids = [
      book(ann, "HAM-1", customer: "Nordik Tools"),
      book(ann, "HAM-2", customer: "Baltic Paper"),
    ]
    shown = customer_of(ann, ids[0])
    edit_details(ann, ids[0], Details { ..file_of(ann, ids[0]).details, customer: "Baltic Paper" })
    expect ann.send(Server.customers.rename(shown, "Nordic Tools")) fails e
      and e.message.contains("has changed since")
    expect names_on(ann, ids) == ["Baltic Paper", "Baltic Paper"]
  })
}

test "a settled shipment is renamed, and each closed statement keeps the name that it had"
    with scenarios {
  play(() => {
    (ann, wei) = two_offices(:manager)
    id = book_ready(ann, wei)
    _ = close_month(ann, november)
    closed = wei.send(Server.statements.get(november))
    for name in ["Second", "Third"] { expect rename_from(ann, id, name) == (1, []) }
    file = file_of(ann, id)
    expect file.details.customer == "Third" and file.status is :settled
    expect edit_details(ann, id, Details { ..file.details, customer: "Edited" }) fails e
      and e.kind is :forbidden

    save_final(wei, id, one_charge(2_000, 1_900))
    expect wei.send(Server.statements.get(december)).lines[0].customer == "Third"
    _ = close_month(ann, december)
    expect rename_from(ann, id, "Fourth") == (1, [])
    kill()
    start([])
    expect wei.send(Server.statements.get(november)) == closed
    expect wei.send(Server.statements.get(december)).lines[0].customer == "Third"
  })
}

test "whatever fails during a rename, it's saved on every shipment or on none, and only once"
    with scenarios {
  play(() => {
    (ann, _) = two_offices()
    ids = [1, 2, 3].map(number => book(ann, "HAM-{number}", customer: "Old"))
    call = Server.customers.rename(customer_of(ann, ids[0]), "New")
    same_call = ann.with_header("idempotency-key", "rename")
    _ = simulate(() => same_call.post_call(call))
    expect Set.of(names_on(ann, ids)).size == 1
    expect same_call.send(call).renamed == 3
    for id in ids { expect renames_of(ann, id) == ["Ann: Old → New"] }
  })
}

test "if two people rename a customer at once, all of its shipments get one of the names"
    with scenarios {
  play(() => {
    clerks = [two_offices().0, admin_of(:forwarder)]
    ids = [1, 2, 3].map(number => book(clerks[0], "HAM-{number}", customer: "Old"))
    attempts = [0, 1].map(i => {
      clerks[i].new_call(Server.customers.rename(customer_of(clerks[i], ids[i]), "New {i}"))
    })

    replies = simulate(only: [], () => tasks.map_index(2, i => attempts[i].send()))
    winner = if replies[0].status() == 200 { 0 } else { 1 }
    expect replies[winner].status() == 200 and replies[1 - winner].contains("changed_elsewhere")
    expect names_on(clerks[0], ids).all(name => name == "New {winner}")
  })
}

// ## The page

test "a clerk renames a customer, and reads how many were renamed and which were left"
    with scenarios, test_tabs {
  play(() => {
    (ann, wei) = two_offices()
    ids = [
      book(ann, "HAM-1", customer: "Nordik Tools"),
      book(ann, "HAM-2", customer: "NORDIK TOOLS"),
      book(ann, "HAM-3", customer: "Nordik Tools"),
    ]
    propose_air(ann, wei, ids[2])
    tab = ann.open_tab("/shipments/{ids[0]}")
    reports: List<List<Text>> = [
      ["Renamed the customer on 2 shipments", "HAM-3"],
      ["Renamed the customer on 0 shipments"],
    ]
    for report in reports {
      tab.click("Rename this customer")
      tab.type("New name", "Nordic Tools")
      tab.click("Rename")
      expect tab.count(css("dialog")) == 0 and tab.texts(css(".facts > span"))[1] == "Nordic Tools"
      expect tab.texts(css(".renaming :is(h2, a)")) == report
      if report.has("HAM-3") {
        expect tab.attribute("HAM-3", "href") == "/shipments/{ids[2]}"
      }
    }

    tab.visit("/shipments/{ids[2]}")
    expect tab.is_visible("Nordik Tools") and tab.count(css(".renaming")) == 0
    tab.visit("/shipments")
    expect tab.texts(css(".under")).sorted() == ["Nordic Tools", "Nordic Tools", "Nordik Tools"]

    for clerk in [ann, wei] {
      expect clerk.open_tab("/shipments/{ids[1]}").texts(css(".timeline li > :is(span, p)"))[..2]
        == ["Ann renamed the customer", "Customer: NORDIK TOOLS → Nordic Tools"]
    }
  })
}

test "a rename is offered on each of an office's own bookings, and on no other"
    with scenarios, test_tabs {
  play(() => {
    (ann, wei) = two_offices(:manager)
    (settled, canceled) = (book_ready(ann, wei), book(ann, "HAM-2", in_november, customer: "Old"))
    _ = close_month(ann, november)
    ann.send(Server.bookings.cancel(canceled))
    ids = [settled, canceled, book(wei, "SHA-1", in_november, customer: "Old")]
    for (clerk, is_offered) in [
      (admin_of(:forwarder), [true, true, false]),
      (wei, [false, false, true]),
    ] {
      tab = clerk.open_tab("/")
      for i, id in ids {
        tab.visit("/shipments/{id}")
        expect tab.is_visible("Rename this customer") == is_offered[i]
      }
    }
  })
}

test "the new name can't be blank, or longer than 60 characters" with scenarios, test_tabs {
  play(() => {
    (ann, _) = two_offices()
    id = book(ann, "HAM-1", customer: "nordic tools")
    tab = ann.open_tab("/shipments/{id}")
    tab.click("Rename this customer")
    for name in [" ", "𠮷".repeat(61)] {
      tab.type("New name", name)
      tab.click("Rename")
      expect tab.is_visible("Enter a name of up to 60 characters.")
      expect names_on(ann, [id]) == ["nordic tools"]
    }

    tab.type("New name", "𠮷".repeat(60))
    tab.click("Rename")
    expect tab.texts(css(".renaming")) == ["Renamed the customer on 1 shipment"]
    expect names_on(ann, [id]) == ["𠮷".repeat(60)]
  })
}

test "if the customer changes while the dialog is open, the rename stops and keeps what was typed"
    with scenarios, test_tabs {
  play(() => {
    (ann, _) = two_offices()
    id = book(ann, "HAM-1", customer: "Nordik Tools")
    tab = ann.open_tab("/shipments/{id}")
    tab.click("Rename this customer")
    tab.type("New name", "Nordic Tools")
    changed = Details { ..file_of(ann, id).details, customer: "Baltic Paper" }
    edit_details(admin_of(:forwarder), id, changed)
    expect becomes_true(15s, () => tab.is_visible("Rename Baltic Paper"))
    tab.click("Rename")
    expect tab.has_text(css("dialog"), "changed") and tab.value("New name") == "Nordic Tools"
    expect names_on(ann, [id]) == ["Baltic Paper"]
  })
}
