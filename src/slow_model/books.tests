// The plain books of the slow model. They share none of the server's sums, so that one slip can't
// change both. Offices and shipments are numbered, and the forwarder is office 0.
import time { YearMonth }
import /share/details { Details }
import /share/figures { Charge, Figures, Money }
import ../support/samples { sample_details }

// Small amounts make ties, losses and odd cents common.
pub type Cents = Int where 0 <= it <= 9

pub data PlainCharge { quoted: Cents, paid: Cents? }
pub data Entry { charges: List<PlainCharge> = [], collected: Cents = 0 } where @charges.size <= 4

pub fn Entry.quoted(self) -> Int { @charges.sum(charge => charge.quoted) }

// Only an invoice can differ from the quote. This is negative for a saving.
fn Entry.excess(self) -> Int {
  @charges.sum(charge => if charge.paid is some(paid) { paid - charge.quoted } else { 0 })
}

pub fn Entry.quotes(self) -> List<Cents> { @charges.map(charge => charge.quoted) }

pub fn Entry.requoted(self, amounts: [Cents]) -> Entry {
  charges = List.filled_by(amounts.size, i => PlainCharge {
    quoted: amounts[i],
    paid: @charges.get(i)?.paid,
  })

  Entry { ..self, charges }
}

pub type Verdict = unanswered | declined | accepted

// `serial` counts the side's requotes from 1.
pub data PlainRequote { serial: Int, amounts: List<Cents>, is_price: Bool }

// `approved` is the total that the other office last accepted, as its screen had it.
pub data PlainSide {
  entry: Entry = Entry {},
  has_quoted: Bool = false,
  verdict: Verdict = :unanswered,
  approved: Int = 0,
  requote: PlainRequote? = none,
  requote_count: Int = 0,
  is_final: Bool = false,
  agreed: Int = 0,
}

pub fn PlainSide.is_cleared(self) -> Bool { @verdict is :accepted or @entry.quoted() == 0 }

pub fn PlainSide.overrun(self) -> Int { max(@entry.excess(), 0) }

// How much would be left of the agreement, if these were the quoted amounts.
pub fn PlainSide.agreed_under(self, amounts: [Cents]) -> Int {
  min(@agreed, max(@entry.requoted(amounts).excess(), 0))
}

pub fn PlainSide.limit_under(self, amounts: [Cents]) -> Int {
  @entry.requoted(amounts).quoted() + @agreed_under(amounts)
}

// An office gets its cost back, up to its quote and what was agreed.
fn PlainSide.surplus(self) -> Int {
  @entry.collected - @entry.quoted() - min(@entry.excess(), @agreed)
}

fn PlainSide.money_moved(self) -> Int {
  @entry.collected + @entry.charges.sum(charge => charge.paid else 0)
}

// The last two aren't part of the deal.
pub type Detail = mode | origin | destination | month | year | day | customer

// `departure` is a month's number. Each detail in `altered` has its second value. Only a rename
// puts the customer's name in capitals.
pub data PlainBooking { departure: Int, altered: List<Detail> = [], is_in_capitals: Bool = false }

pub fn PlainBooking.customer(self) -> Text {
  name: Text = if @altered.has(:customer) { "Baltic Paper" } else { "Nordic Tools" }
  if @is_in_capitals { name.upper_ascii() } else { name }
}

pub fn PlainBooking.toggled(self, details: [Detail]) -> PlainBooking {
  PlainBooking { ..self, altered: Detail.all.filter(it => @altered.has(it) != details.has(it)) }
}

fn PlainBooking.month(self) -> Int {
  @departure + @altered.count(it => it is :month) + 12 * @altered.count(it => it is :year)
}

pub fn PlainBooking.deal(self) -> List<Detail> { @altered.filter(it => it is not :day | :customer) }

pub type PlainProposal = rebook(PlainBooking) | cancel

pub data PlainShipment {
  booked_by: Int,
  booking: PlainBooking,
  proposal: PlainProposal? = none,
  sides: List<PlainSide> = [PlainSide {}, PlainSide {}],
  is_canceled: Bool = false,
  settled_figures: List<Int> = [],
  settled_due: Int = 0,
}

// Whether its booking can still be edited or canceled.
pub fn PlainShipment.is_changeable(self) -> Bool {
  not @is_canceled and @settled_figures.is_empty()
}

pub fn PlainShipment.is_moneyless(self) -> Bool { @sides.all(side => side.money_moved() == 0) }

// What's due to the forwarder. The office with the larger surplus hands over half of the
// difference.
pub fn PlainShipment.due(self) -> Int {
  gap = @sides[1].surplus() - @sides[0].surplus()
  if @booked_by == 0 { gap.ceil_div(2) } else { gap.floor_div(2) }
}

// A change to any of these is a correction, even one that leaves the same amount due.
pub fn PlainShipment.figures(self) -> List<Int> {
  @sides.flat_map(side => [
    side.entry.collected,
    side.entry.quoted() + side.entry.excess(),
    side.surplus(),
  ])
}

fn PlainShipment.is_ready(self) -> Bool {
  not @is_canceled
    and @sides.all(side => side.is_final and side.is_cleared())
    and @figures() != @settled_figures
}

pub fn PlainShipment.is_priced(self) -> Bool { @sides[1 - @booked_by].requote?.is_price == true }

pub fn PlainShipment.end_proposal(edit self) {
  @proposal = none
  if @is_priced() { @sides[1 - @booked_by].requote = none }
}

pub fn PlainShipment.to_answer(self, office: Int) -> List<Text> {
  theirs = @sides[1 - office]
  var questions = List<Text>()
  if @is_canceled { return questions }
  if @proposal is not none and office != @booked_by and not @is_priced() {
    questions.push("proposal")
  }

  if theirs.requote is not none { questions.push("requote") }
  if not theirs.is_cleared() and theirs.verdict is :unanswered { questions.push("quote") }
  questions
}

pub fn PlainShipment.needs(self, office: Int) -> Bool {
  ours = @sides[office]
  has_own_work = not ours.is_final or (not ours.is_cleared() and ours.verdict is :declined)
  not @is_canceled and (has_own_work or not @to_answer(office).is_empty())
}

// `lines` has each shipment's number, and what's due to the forwarder on it. `customers` has their
// names, and `offices` has the forwarder's and the partner's.
pub data PlainStatement {
  month: Int,
  lines: List<(Int, Int)>,
  customers: List<Text>,
  offices: List<Text>,
}

pub data Books {
  shipments: List<PlainShipment>,
  offices: List<Text> = ["Hamburg", "Shanghai"],
  closed: List<PlainStatement> = [],
}

// Gives what each open month would settle, with the earliest first.
pub fn Books.drafts(self) -> List<PlainStatement> {
  first_open = (@closed.last()?.month else -1) + 1
  var drafts = List<PlainStatement>()
  for month in first_open..first_open + 16 {
    var lines = List<(Int, Int)>()
    for number, plain in @shipments {
      if plain.is_ready() and max(plain.booking.month(), first_open) == month {
        lines.push((number, plain.due() - plain.settled_due))
      }
    }

    customers = lines.map(line => @shipments[line.0].booking.customer())
    if not lines.is_empty() {
      drafts.push(PlainStatement { month, lines, customers, offices: @offices })
    }
  }

  drafts
}

// ## The same values in the server's types

// Months count from January 2020.
pub fn month_at(number: Int) -> YearMonth {
  YearMonth { year: 2020 + number / 12, month: number % 12 + 1 }
}

pub fn PlainBooking.details(self, number: Int) -> Details {
  day = if @altered.has(:day) { 20 + number } else { 10 + number }
  var details = sample_details("{number}", "{month_at(@month())}-{day}")
  if @altered.has(:mode) { details.mode = :air }
  if @altered.has(:origin) { details.origin = "Xiamen" }
  if @altered.has(:destination) { details.destination = "Kiel" }
  details.customer = @customer()
  details
}

pub fn Entry.figures(self) -> Figures {
  charges = List.filled_by(@charges.size, id => Charge {
    id,
    name: "Freight",
    quoted: Money.units(@charges[id].quoted),
    paid: @charges[id].paid.map(cents => Money.units(cents)),
  })

  Figures { charges, collected: Money.units(@collected) }
}
