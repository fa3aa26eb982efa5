// What someone reads or does in a scene, by the calls that their screen would make.
import calls { Edit, Seen }
import time { YearMonth }
import server/scenarios { TestClient }
import /share/details { Deal, Details, Name }
import /share/figures { Figures, Money, NewQuote }
import ../bookings
import ../closing { Tally }
import ../customers { Customer }
import ../overruns { Overrun }
import ../overview
import ../proposals { ProposalFile }
import ../quotes { Quote }
import ../requotes { RequoteFile }
import ../shipment_list { Status }
import ../shipments { ShipmentFile }
import ../sides
import ../statements
import ./samples { in_february, sample_details }

// ## Reading

pub fn file_of(clerk: TestClient, id: Str) -> ShipmentFile { clerk.send(Server.shipments.get(id)) }

pub fn deal_of(clerk: TestClient, id: Str) -> Deal { file_of(clerk, id).details.deal() }

pub fn shipment_due_to_partner(clerk: TestClient, id: Str) -> Money? {
  file_of(clerk, id).split?.partner.due()
}

// Gives what the overview says that the clerk's office has to do, and then what it's waiting for.
pub fn work_of(clerk: TestClient) -> (List<Status>, List<Status>) {
  queues = clerk.send(Server.overview.queues())
  (queues.ours.first.map(row => row.status), queues.theirs.first.map(row => row.status))
}

// ## Bookings and proposals

// Returns the shipment's id.
pub fn book(
  clerk: TestClient,
  reference: Str,
  departs_on: Str = in_february,
  customer: Name = "Nordic Tools",
) -> Text {
  clerk.send(Server.bookings.add(Details { ..sample_details(reference, departs_on), customer }))
}

pub fn edit_details(clerk: TestClient, id: Str, wanted: Details) {
  saved = clerk.send(Server.bookings.update(id, Edit.of(file_of(clerk, id).details, wanted)))
  expect saved == file_of(clerk, id).details
}

pub fn waiting_on(clerk: TestClient, id: Str) -> Seen<ProposalFile> {
  Seen.of(file_of(clerk, id).proposal else panic("no proposal is waiting"))
}

pub fn cancel_together(booker: TestClient, other: TestClient, id: Str) {
  booker.send(Server.bookings.cancel(id))
  other.send(Server.proposals.accept(waiting_on(other, id)))
}

// ## Customers

pub fn customer_of(clerk: TestClient, id: Str) -> Seen<Customer> {
  Seen.of(file_of(clerk, id).customer)
}

// Returns how many were renamed, and the references of those that were left for a proposal.
pub fn rename_from(clerk: TestClient, id: Str, name: Name) -> (Int, List<Text>) {
  outcome = clerk.send(Server.customers.rename(customer_of(clerk, id), name))
  (outcome.renamed, outcome.left.map(left => left.reference))
}

// ## Figures and quotes

pub fn save_figures(clerk: TestClient, id: Str, entered: Figures) {
  file = file_of(clerk, id)
  _ = clerk.send(Server.sides.enter(id, file.details.deal(), Edit.of(file.ours.figures, entered)))
}

pub fn save_final(clerk: TestClient, id: Str, entered: Figures) {
  save_figures(clerk, id, entered)
  clerk.send(Server.sides.set_final(id, deal_of(clerk, id), Seen.of(entered), true))
}

pub fn their_quote(clerk: TestClient, id: Str) -> Seen<Quote> {
  Seen.of(file_of(clerk, id).theirs.quote)
}

// Each office accepts the other's quote, if that needs it.
pub fn accept_quotes(ann: TestClient, wei: TestClient, id: Str) {
  for clerk in [ann, wei] {
    theirs = file_of(clerk, id).theirs
    if theirs.open_quote is not none {
      clerk.send(Server.quotes.accept(Seen.of(theirs.quote), theirs.limit.total))
    }
  }
}

// Both offices make these their final figures, and accept each other's quotes.
pub fn make_ready(ann: TestClient, wei: TestClient, id: Str, hers: Figures, his: Figures) {
  save_final(ann, id, hers)
  save_final(wei, id, his)
  accept_quotes(ann, wei, id)
}

// ## Requotes

pub fn requote(clerk: TestClient, id: Str, wanted: NewQuote) {
  clerk.send(Server.requotes.ask(Seen.of(file_of(clerk, id).ours.quote), wanted, "Fuel"))
}

pub fn answer_with(clerk: TestClient, id: Str, wanted: NewQuote) {
  quote = Seen.of(file_of(clerk, id).ours.quote)
  clerk.send(Server.requotes.name_price(quote, waiting_on(clerk, id), wanted, "Air costs more"))
}

// Gives either office's.
pub fn requote_of(clerk: TestClient, id: Str) -> Seen<RequoteFile> {
  file = file_of(clerk, id)
  Seen.of(file.theirs.requote else file.ours.requote else panic("no requote is waiting"))
}

// ## Overruns

pub fn own_overrun(clerk: TestClient, id: Str) -> Seen<Overrun> {
  Seen.of(file_of(clerk, id).ours.overrun)
}

pub fn their_overrun(clerk: TestClient, id: Str) -> Seen<Overrun> {
  Seen.of(file_of(clerk, id).theirs.overrun)
}

pub fn agree_to_share(clerk: TestClient, id: Str) {
  clerk.send(Server.overruns.agree(their_overrun(clerk, id)))
}

// ## Months

pub fn tally_of(manager: TestClient, month: YearMonth) -> Tally {
  match manager.send(Server.closing.readiness(month)) {
    :closable(tally) => tally
    :blocked(reason) => fail calls.invalid(reason)
  }
}

// Returns what the partner is due.
pub fn close_month(manager: TestClient, month: YearMonth) -> Money {
  tally = tally_of(manager, month)
  manager.send(Server.closing.close(Seen.of(tally)))
  tally.total.partner.due()
}

pub fn month_due_to_partner(clerk: TestClient, month: YearMonth) -> Money {
  clerk.send(Server.statements.get(month)).total.partner.due()
}
