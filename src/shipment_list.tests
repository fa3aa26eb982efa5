import test_tabs { css }
import server/scenarios { TestClient }
import ../share/details { Details }
import ./bookings
import ./main { play }
import ./support/samples { one_charge, sample_details }
import ./support/steps { accept_quotes, book, save_figures, save_final }
import ./support/users { two_offices }

// A makes 600 and is ready, B loses 100 and is waiting for Wei, and C has only Ann's figures.
fn three_shipments() -> (TestClient, TestClient) {
  (ann, wei) = two_offices()
  (a, b, c) =
    (book(ann, "A-1", "2027-02-20"), book(wei, "B-2", "2027-02-03"), book(ann, "C-3", "2027-03-05"))
  save_final(ann, a, one_charge(400, 400, collected: 3_000))
  save_final(wei, a, one_charge(2_000, 2_200))
  save_final(ann, b, one_charge(700, 700))
  save_figures(wei, b, one_charge(300, none, collected: 900))
  save_figures(ann, c, one_charge(50, none))
  for id in [a, b, c] { accept_quotes(ann, wei, id) }
  (ann, wei)
}

test "each office sees the list from its own side, latest departure first"
    with scenarios, test_tabs {
  play(() => {
    (ann, wei) = three_shipments()
    hers = ann.open_tab("/shipments")
    expect hers.texts(css(".row-link")) == ["C-3", "A-1", "B-2"]
    expect hers.texts(css("td .badge"))
      == ["Needs your figures", "Ready to settle", "Waiting for Shanghai"]
    expect hers.texts(css("td .figure")) == ["$600.00", "-$2,300.00", "-$100.00", "$650.00"]

    hers.type("Needs", "partner")
    expect hers.texts(css(".row-link")) == ["C-3", "B-2"]

    his = wei.open_tab("/shipments?filter=status:needs_figures")
    expect his.texts(css(".row-link")) == ["C-3", "B-2"]
    expect his.texts(css("td .figure")) == ["-$100.00", "-$650.00"]
  })
}

fn references(clerk: TestClient, query: Query) -> List<Text> {
  clerk.send(Server.shipment_list.search(query)).rows.map(row => row.reference)
}

test "the list can be searched, sorted and paged" with scenarios {
  play(() => {
    (ann, _) = three_shipments()
    expect references(ann, Query { search: "nordic b-2 ningbo" }) == ["B-2"]
    expect references(ann, Query { sort: "-due" }) == ["B-2", "C-3", "A-1"]
    expect references(ann, Query { sort: "-profit" }) == ["A-1", "C-3", "B-2"]
    expect references(ann, Query { sort: "reference", page: 2, page_size: 2 }) == ["C-3"]
  })
}

test "a search of thousands of words is refused" with scenarios {
  play(() => {
    search = List.filled_by(2_000, number => "s{number}").join(" ")
    expect references(two_offices().0, Query { search }) fails e
      and e.message == "That search is too long."
  })
}

test "a search can have all of the longest booking, and every status" with scenarios {
  play(() => {
    (ann, _) = two_offices()
    (reference, name) = ("𠮷".repeat(30), "𠮷".repeat(60))
    longest = Details {
      ..sample_details(reference),
      customer: name,
      origin: name,
      destination: name,
    }

    _ = ann.send(Server.bookings.add(longest))
    filter = Status.all.map(status => "status:{status.name}").join(",")
    search = "{reference} {name} {longest.route()}"
    expect references(ann, Query { search, filter, sort: "-departs_on" }) == [reference]
  })
}
