// One shipment, at each stage that a scene starts from. Ann books it, quotes and pays 400, and
// collects 3,000. Wei quotes 2,000, so it makes 600 as quoted, and her office owes his 2,300.
//
//                          Ann's side            Wei's side
//   book_partner_quoted    blank                 quoted
//   book_both_quoted       quoted                quoted
//   book_forwarder_ready   accepted and final    blank
//   book_quotes_accepted   accepted and final    accepted
//   book_ready             accepted and final    accepted and final
//
// `paid` is what Wei has paid, and `collected` is what Ann has collected.
import server/scenarios { TestClient }
import /share/figures { Amount }
import ../overruns
import ./samples { in_november, january, one_charge }
import ./steps {
  accept_quotes, book, close_month, make_ready, own_overrun, save_figures, save_final,
}
import ./users { two_offices }

pub fn book_partner_quoted(ann: TestClient, wei: TestClient) -> Text {
  id = book(ann, "HAM-1", in_november)
  save_figures(wei, id, one_charge(2_000, none))
  id
}

pub fn book_both_quoted(
  ann: TestClient,
  wei: TestClient,
  reference: Str = "HAM-1",
  departs_on: Str = in_november,
  paid: Amount? = none,
) -> Text {
  id = book(ann, reference, departs_on)
  save_figures(ann, id, one_charge(400, 400, collected: 3_000))
  save_figures(wei, id, one_charge(2_000, paid))
  id
}

pub fn book_forwarder_ready(ann: TestClient, wei: TestClient, collected: Amount = 3_000) -> Text {
  id = book(ann, "HAM-1", in_november)
  save_final(ann, id, one_charge(400, 400, collected: collected))
  accept_quotes(ann, wei, id)
  id
}

pub fn book_quotes_accepted(
  ann: TestClient,
  wei: TestClient,
  paid: Amount? = none,
  collected: Amount = 3_000,
) -> Text {
  id = book_forwarder_ready(ann, wei, collected: collected)
  save_figures(wei, id, one_charge(2_000, paid))
  accept_quotes(ann, wei, id)
  id
}

pub fn book_ready(
  ann: TestClient,
  wei: TestClient,
  reference: Str = "HAM-1",
  departs_on: Str = in_november,
  paid: Amount = 2_000,
) -> Text {
  id = book(ann, reference, departs_on)
  make_ready(ann, wei, id, one_charge(400, 400, collected: 3_000), one_charge(2_000, paid))
  id
}

// January is closed, with 2,300 due to Shanghai. In February, Hamburg is due 40 from a refund on
// that shipment, owes 2,300 on one with an overrun, and is due 650 on one that lost 100 and went 30
// over Hamburg's own quote. A fourth is waiting for Hamburg's figures. Ann and Wei are managers.
pub fn two_months() -> (TestClient, TestClient) {
  (ann, wei) = two_offices(:manager)
  refunded = book_ready(ann, wei, "HAM-1", "2027-01-10")
  _ = close_month(ann, january)
  save_final(wei, refunded, one_charge(2_000, 1_920))

  overspent = book_ready(ann, wei, "HAM-2", "2027-02-05", paid: 2_200)
  wei.send(Server.overruns.ask(own_overrun(wei, overspent), "Port congestion"))
  losing = book(wei, "SHA-3", "2027-02-20")
  save_final(ann, losing, one_charge(700, 730))
  save_final(wei, losing, one_charge(300, 300, collected: 900))
  slow = book(wei, "SHA-4", "2027-02-25")
  save_final(wei, slow, one_charge(50, 50))
  for id in [losing, slow] { accept_quotes(ann, wei, id) }
  (ann, wei)
}
