// Plays generated histories against the server, beside a plain model that shares none of its sums.
import calls { Seen }
import server/scenarios { TestClient }
import /share/details { BookingChange, Details }
import /share/figures { Charge, Figures, Money, NewQuote }
import ../bookings
import ../main { play }
import ../overruns
import ../overview
import ../proposals { ProposalFile }
import ../quotes { Quote }
import ../requotes { RequoteFile }
import ../sides
import ../statements
import ../support/samples { sample_details }
import ../support/steps {
  answer_with, book, close_month, edit_details, file_of, rename_from, requote, save_figures,
  their_overrun,
}
import ../support/users { admin_of, name_offices, two_offices }

// ## The model

// The forwarder is office 0, and books shipments 0 and 2.
type OfficeNumber = Int where 0 <= it <= 1
type ShipmentNumber = Int where 0 <= it <= 2

// Months count from January 2020. Two shipments share one, and the next has none of its own.
const departures = [0, 0, 2]

// Small amounts make ties, losses and odd cents common.
type Cents = Int where 0 <= it <= 9

data PlainCharge { quoted: Cents, paid: Cents? }
data Entry { charges: List<PlainCharge> = [], collected: Cents = 0 } where @charges.size <= 4

fn Entry.quoted(self) -> Int { @charges.sum(charge => charge.quoted) }

// Only an invoice can differ from the quote. This is negative for a saving.
fn Entry.excess(self) -> Int {
  @charges.sum(charge => if charge.paid is some(paid) { paid - charge.quoted } else { 0 })
}

fn Entry.quotes(self) -> List<Cents> { @charges.map(charge => charge.quoted) }

fn Entry.requoted(self, amounts: [Cents]) -> Entry {
  charges = List.filled_by(amounts.size, i => PlainCharge {
    quoted: amounts[i],
    paid: @charges.get(i)?.paid,
  })

  Entry { ..self, charges }
}

type Verdict = unanswered | declined | accepted

// `serial` counts the side's requotes from 1.
data PlainRequote { serial: Int, amounts: List<Cents>, is_price: Bool }

// `approved` is the total that the other office last accepted, as its screen had it.
data PlainSide {
  entry: Entry = Entry {},
  has_quoted: Bool = false,
  verdict: Verdict = :unanswered,
  approved: Int = 0,
  requote: PlainRequote? = none,
  requote_count: Int = 0,
  is_final: Bool = false,
  agreed: Int = 0,
}

fn PlainSide.is_cleared(self) -> Bool { @verdict is :accepted or @entry.quoted() == 0 }

fn PlainSide.overrun(self) -> Int { max(@entry.excess(), 0) }

// How much would be left of the agreement, if these were the quoted amounts.
fn PlainSide.agreed_under(self, amounts: [Cents]) -> Int {
  min(@agreed, max(@entry.requoted(amounts).excess(), 0))
}

fn PlainSide.limit_under(self, amounts: [Cents]) -> Int {
  @entry.requoted(amounts).quoted() + @agreed_under(amounts)
}

// An office gets its cost back, up to its quote and what was agreed.
fn PlainSide.surplus(self) -> Int {
  @entry.collected - @entry.quoted() - min(@entry.excess(), @agreed)
}

fn PlainSide.money_moved(self) -> Int {
  @entry.collected + @entry.charges.sum(charge => charge.paid else 0)
}

// The last two aren't part of the deal.
type Detail = mode | origin | destination | month | year | day | customer

// `departure` is a month's number. Each detail in `altered` has its second value. Only a rename
// puts the customer's name in capitals.
data PlainBooking { departure: Int, altered: List<Detail> = [], is_in_capitals: Bool = false }

fn PlainBooking.customer(self) -> Text {
  name: Text = if @altered.has(:customer) { "Baltic Paper" } else { "Nordic Tools" }
  if @is_in_capitals { name.upper_ascii() } else { name }
}

fn PlainBooking.toggled(self, details: [Detail]) -> PlainBooking {
  PlainBooking { ..self, altered: Detail.all.filter(it => @altered.has(it) != details.has(it)) }
}

fn PlainBooking.month(self) -> Int {
  @departure + @altered.count(it => it is :month) + 12 * @altered.count(it => it is :year)
}

fn PlainBooking.deal(self) -> List<Detail> { @altered.filter(it => it is not :day | :customer) }

type PlainProposal = rebook(PlainBooking) | cancel

data PlainShipment {
  booked_by: Int,
  booking: PlainBooking,
  proposal: PlainProposal? = none,
  sides: List<PlainSide> = [PlainSide {}, PlainSide {}],
  is_canceled: Bool = false,
  settled_figures: List<Int> = [],
  settled_due: Int = 0,
}

// What's due to the forwarder. The office with the larger surplus hands over half of the
// difference.
fn PlainShipment.due(self) -> Int {
  gap = @sides[1].surplus() - @sides[0].surplus()
  if @booked_by == 0 { gap.ceil_div(2) } else { gap.floor_div(2) }
}

// A change to any of these is a correction, even one that leaves the same amount due.
fn PlainShipment.figures(self) -> List<Int> {
  @sides.flat_map(side => [
    side.entry.collected,
    side.entry.quoted() + side.entry.excess(),
    side.surplus(),
  ])
}

fn PlainShipment.is_ready(self) -> Bool {
  not @is_canceled
    and @sides.all(side => side.is_final and side.is_cleared())
    and @figures() != @settled_figures
}

fn PlainShipment.is_priced(self) -> Bool { @sides[1 - @booked_by].requote?.is_price == true }

fn PlainShipment.end_proposal(edit self) {
  @proposal = none
  if @is_priced() { @sides[1 - @booked_by].requote = none }
}

fn PlainShipment.to_answer(self, office: Int) -> List<Text> {
  theirs = @sides[1 - office]
  var questions = List<Text>()
  if @is_canceled { return questions }
  if @proposal is not none and office != @booked_by and not @is_priced() {
    questions.push("proposal")
  }

  if theirs.requote is not none { questions.push("requote") }
  if not theirs.is_cleared() and theirs.verdict is :unanswered { questions.push("quote") }
  questions
}

fn PlainShipment.needs(self, office: Int) -> Bool {
  ours = @sides[office]
  has_own_work = not ours.is_final or (not ours.is_cleared() and ours.verdict is :declined)
  not @is_canceled and (has_own_work or not @to_answer(office).is_empty())
}

// `lines` has each shipment's number, and what's due to the forwarder on it. `customers` has their
// names, and `offices` has the forwarder's and the partner's.
data PlainStatement {
  month: Int,
  lines: List<(Int, Int)>,
  customers: List<Text>,
  offices: List<Text>,
}

data Books {
  shipments: List<PlainShipment>,
  offices: List<Text> = ["Hamburg", "Shanghai"],
  closed: List<PlainStatement> = [],
}

// Gives what each open month would settle, with the earliest first.
fn Books.drafts(self) -> List<PlainStatement> {
  first_open = (@closed.last()?.month else -1) + 1
  var drafts = List<PlainStatement>()
  for month in first_open..first_open + 16 {
    var lines = List<(Int, Int)>()
    for number, plain in @shipments {
      if plain.is_ready() and max(plain.booking.month(), first_open) == month {
        lines.push((number, plain.due() - plain.settled_due))
      }
    }

    customers = lines.map(line => @shipments[line.0].booking.customer())
    if not lines.is_empty() {
      drafts.push(PlainStatement { month, lines, customers, offices: @offices })
    }
  }

  drafts
}

// ## Taking a step in both

type Answer = accept | decline | withdraw

// A requote has a new amount for the last charge, and may add one.
data Raise { last: Cents, added: Cents? }

// An answer `is_late` if it's to the first proposal that the shipment had, and not to the latest.
// One to a quote or a requote is then from the screen on which the side's first showed.
type Action =
  | enter(Entry)
  | set_final(Bool)
  | agree
  | rebook(Detail, Detail)
  | cancel
  | answer(Answer, is_late: Bool)
  | restore
  | answer_quote(is_yes: Bool, is_late: Bool)
  | requote(Raise, is_price: Bool)
  | answer_requote(Answer, is_late: Bool)

// `correct` changes one invoice and finishes the side again, with its quote accepted, and
// `negotiate` has the booking office ask for a change that the other accepts. In `bargain` an
// office requotes, as its price if there's a `detail` to change, and the other accepts. Single
// actions would seldom do those.
type Step =
  | act(shipment: ShipmentNumber, office: OfficeNumber, action: Action)
  | correct(shipment: ShipmentNumber, office: OfficeNumber, paid: Cents, is_agreed: Bool)
  | negotiate(shipment: ShipmentNumber, detail: Detail?, meanwhile: (OfficeNumber, Action)?)
  | bargain(
    shipment: ShipmentNumber,
    office: OfficeNumber,
    raise: Raise,
    detail: Detail?,
    meanwhile: (OfficeNumber, Action)?,
  )
  | rename(shipment: ShipmentNumber, is_booker: Bool, is_other_name: Bool, is_in_capitals: Bool)
  | name_offices(is_swapped: Bool)
  | close(OfficeNumber)

// A quote on somebody's screen, beside what the model had then.
data QuoteScreen { quote: Quote, amounts: List<Cents>, deal: List<Detail>, limit: Int }
data RequoteScreen { file: RequoteFile, serial: Int, deal: List<Detail>, limit: Int }

// `shown` has each shipment's proposals so far. The maps are by shipment and office.
data Trial {
  managers: List<TestClient>,
  ids: List<Text>,
  books: Books,
  shown: List<List<ProposalFile>> = [[], [], []],
  first_quotes: Map<(Int, Int), QuoteScreen> = Map(),
  first_requotes: Map<(Int, Int), RequoteScreen> = Map(),
}

fn month_at(number: Int) -> YearMonth {
  YearMonth { year: 2020 + number / 12, month: number % 12 + 1 }
}

fn Trial.new() -> Trial {
  (ann, wei) = two_offices(:manager)
  var trial = Trial { managers: [ann, wei], ids: [], books: Books { shipments: [] } }
  for number, departure in departures {
    booked_by = number % 2
    booking = PlainBooking { departure }
    trial.ids.push(
      book(trial.managers[booked_by], "{number}", "{booking.details(number).departs_on}")
    )
    trial.books.shipments.push(PlainShipment { booked_by, booking })
  }

  trial
}

fn PlainBooking.details(self, number: Int) -> Details {
  day = if @altered.has(:day) { 20 + number } else { 10 + number }
  var details = sample_details("{number}", "{month_at(@month())}-{day}")
  if @altered.has(:mode) { details.mode = :air }
  if @altered.has(:origin) { details.origin = "Xiamen" }
  if @altered.has(:destination) { details.destination = "Kiel" }
  details.customer = @customer()
  details
}

fn Entry.figures(self) -> Figures {
  charges = List.filled_by(@charges.size, id => Charge {
    id,
    name: "Freight",
    quoted: Money.units(@charges[id].quoted),
    paid: @charges[id].paid.map(cents => Money.units(cents)),
  })

  Figures { charges, collected: Money.units(@collected) }
}

// Expects the server to refuse just what the model does.
fn Trial.act(edit self, number: Int, office: Int, action: Action) {
  (manager, id) = (copy @managers[office], copy @ids[number])
  var plain = @books.shipments[number]
  entry = copy plain.sides[office].entry
  is_changeable = not plain.is_canceled and plain.settled_figures.is_empty()
  is_moneyless = plain.sides.all(side => side.money_moved() == 0)
  match action {
    :enter(entered) => {
      edit ours = plain.sides[office]
      is_refused = save_figures(manager, id, entered.figures()) fails _
      expect is_refused
        == (plain.is_canceled or (ours.has_quoted and entered.quoted() > entry.quoted()))
      if is_refused or entered == entry { return }
      if ours.verdict is :declined and entered.quoted() < entry.quoted() {
        ours.verdict = :unanswered
      }

      if entered.quotes() != entry.quotes() { ours.requote = none }
      ours.entry = entered
      ours.has_quoted = ours.has_quoted or entered.charges.size > 0
      ours.is_final = false
      ours.agreed = min(ours.agreed, ours.overrun())
    }
    :set_final(is_final) => {
      edit ours = plain.sides[office]
      is_unpaid = entry.charges.any(charge => charge.paid is none)
      deal = plain.booking.details(number).deal()
      is_refused =
        manager.send(Server.sides.set_final(id, deal, Seen.of(entry.figures()), is_final)) fails _
      expect is_refused == (plain.is_canceled or (is_final and is_unpaid))
      if is_refused { return }
      ours.is_final = is_final
      ours.has_quoted = ours.has_quoted or is_final
    }
    :agree => {
      edit theirs = plain.sides[1 - office]
      is_refused = manager.send(Server.overruns.agree(their_overrun(manager, id))) fails _
      expect is_refused == (theirs.agreed == theirs.overrun())
      theirs.agreed = theirs.overrun()
    }
    :rebook(first, second) => {
      wanted = plain.booking.toggled([first, second])
      is_refused = edit_details(manager, id, wanted.details(number)) fails _
      expect is_refused == (office != plain.booked_by or not is_changeable)
      if is_refused { return }
      plain.end_proposal()
      theirs = plain.sides[1 - office]
      if (theirs.has_quoted
            or theirs.entry.collected > 0
            or plain.sides[office].verdict is :accepted)
          and [first, second].any(it => it is not :day | :customer) {
        plain.proposal = :rebook(wanted)
        @note_proposal(number)
      } else {
        plain.booking = wanted
      }
    }
    :cancel => {
      is_refused = manager.send(Server.bookings.cancel(id)) fails _
      expect is_refused == (office != plain.booked_by or not is_changeable or not is_moneyless)
      if is_refused { return }
      plain.end_proposal()
      if plain.sides.any(side => side.has_quoted) {
        plain.proposal = :cancel
        @note_proposal(number)
      } else {
        plain.is_canceled = true
      }
    }
    :answer(answer, is_late) => {
      shown = @shown[number]
      if shown.is_empty() { return }
      latest = file_of(manager, id).proposal else shown[shown.size - 1]
      seen = Seen.of(if is_late { shown[0] } else { latest })
      is_refused = manager.send(match answer {
        :accept => Server.proposals.accept(seen)
        :decline => Server.proposals.decline(seen, "No")
        :withdraw => Server.proposals.withdraw(seen)
      }) fails _

      is_waiting =
        plain.proposal is not none and (not is_late or (shown.size == 1 and not plain.is_priced()))
      is_theirs = (office == plain.booked_by) == (answer is :withdraw)
      would_strand_money =
        answer is :accept and plain.proposal is some(:cancel) and not is_moneyless
      expect is_refused == (not is_waiting or not is_theirs or would_strand_money)
      if is_refused { return }
      proposal = copy plain.proposal
      plain.end_proposal()
      if answer is :accept {
        if proposal is some(:rebook(wanted)) {
          plain.booking = wanted
        } else {
          plain.is_canceled = true
          for edit side in plain.sides { side.requote = none }
        }
      }
    }
    :restore => {
      manager.send(Server.bookings.restore(id))
      if plain.is_canceled {
        for edit side in plain.sides { side.is_final = false }
      }

      plain.is_canceled = false
    }
    :answer_quote(is_yes, is_late) => {
      fresh = @quote_screen(number, 1 - office)
      screen = if is_late { @first_quotes.get((number, 1 - office)) else fresh } else { fresh }
      seen = Seen.of(screen.quote)
      is_refused = manager.send(
        if is_yes {
          Server.quotes.accept(seen, Money.units(screen.limit))
        } else {
          Server.quotes.decline(seen, "No")
        }
      ) fails _

      edit theirs = plain.sides[1 - office]
      is_as_shown = screen.amounts == fresh.amounts and screen.deal == fresh.deal
      is_open = not theirs.is_cleared() and (is_yes or theirs.verdict is :unanswered)
      is_over_limit = is_yes and fresh.limit > screen.limit
      expect is_refused == (plain.is_canceled or not is_as_shown or not is_open or is_over_limit)
      if is_refused { return }
      theirs.verdict = if is_yes { :accepted } else { :declined }
      if is_yes {
        theirs.approved = screen.quote.charges.sum(charge => charge.quoted.units)
      }
    }
    :requote(raise, is_price) => {
      @requote(number, office, raise, is_price)
      return
    }
    :answer_requote(answer, is_late) => {
      @answer_requote(number, office, answer, is_late)
      return
    }
  }

  @books.shipments[number] = plain
  if plain.sides[office].has_quoted and not @first_quotes.has((number, office)) {
    @first_quotes[(number, office)] = @quote_screen(number, office)
  }
}

fn Trial.requote(edit self, number: Int, office: Int, raise: Raise, is_price: Bool) {
  (manager, id) = (copy @managers[office], copy @ids[number])
  plain = copy @books.shipments[number]
  if is_price and plain.proposal is none { return }
  entry = plain.sides[office].entry
  var amounts = entry.quotes()
  if amounts.pop() is not none { amounts.push(raise.last) }
  if raise.added is some(added) and amounts.size < 4 { amounts.push(added) }

  wanted = NewQuote { charges: entry.requoted(amounts).figures().quoted_charges() }
  is_refused = if is_price {
    answer_with(manager, id, wanted) fails _
  } else {
    requote(manager, id, wanted) fails _
  }

  may_price = office != plain.booked_by and plain.proposal is some(:rebook(_))
  is_higher = plain.sides[office].has_quoted and entry.requoted(amounts).quoted() > entry.quoted()
  expect is_refused == (plain.is_canceled or not is_higher or (is_price and not may_price))
  if is_refused { return }

  edit ours = @books.shipments[number].sides[office]
  ours.requote_count += 1
  ours.requote = PlainRequote { serial: ours.requote_count, amounts, is_price }
  if not @first_requotes.has((number, office)) and @requote_screen(number, office) is some(screen) {
    @first_requotes[(number, office)] = screen
  }
}

fn Trial.answer_requote(edit self, number: Int, office: Int, answer: Answer, is_late: Bool) {
  author = if answer is :withdraw { office } else { 1 - office }
  first = @first_requotes.get((number, author)) else return
  screen = if is_late { first } else { @requote_screen(number, author) else first }
  seen = Seen.of(screen.file)
  is_refused = @managers[office].send(match answer {
    :accept => Server.requotes.accept(seen, Money.units(screen.limit))
    :decline => Server.requotes.decline(seen, "No")
    :withdraw => Server.requotes.withdraw(seen)
  }) fails _

  edit plain = @books.shipments[number]
  edit side = plain.sides[author]
  is_as_shown = side.requote?.serial == screen.serial and plain.booking.deal() == screen.deal
  is_over_limit = answer is :accept
    and side.requote is some(asked)
    and side.limit_under(asked.amounts) > screen.limit
  expect is_refused == (not is_as_shown or is_over_limit)
  if is_refused { return }
  waiting = side.requote.take() else panic("it has that serial")
  if answer is not :accept { return }

  side.entry = side.entry.requoted(waiting.amounts)
  side.verdict = :accepted
  side.approved = screen.file.requote.charges.sum(charge => charge.quoted.units)
  side.is_final = false
  side.agreed = min(side.agreed, side.overrun())
  if waiting.is_price and plain.proposal.take() is some(:rebook(wanted)) { plain.booking = wanted }
}

fn Trial.rename(edit self, from: Int, is_booker: Bool, is_other_name: Bool, is_in_capitals: Bool) {
  start = copy @books.shipments[from]
  change: List<Detail> = if is_other_name { [:customer] } else { [] }
  name = PlainBooking { ..start.booking.toggled(change), is_in_capitals }.customer()
  if not is_booker {
    expect rename_from(@managers[1 - start.booked_by], @ids[from], name) fails _
    return
  }

  var renamed = 0, left = List<Text>()
  for number in 0..3 {
    edit plain = @books.shipments[number]
    is_same_customer = plain.booking.altered.has(:customer) == start.booking.altered.has(:customer)
    if plain.booked_by != start.booked_by or not is_same_customer { continue }
    if plain.booking.customer() == name { continue }
    if plain.proposal is none {
      plain.booking = PlainBooking { ..plain.booking.toggled(change), is_in_capitals }
      renamed += 1
    } else {
      left.push("{number}")
    }
  }

  expect rename_from(@managers[start.booked_by], @ids[from], name) == (renamed, left)
}

fn Trial.requote_screen(self, number: Int, author: Int) -> RequoteScreen? {
  plain = @books.shipments[number]
  RequoteScreen {
    file: try file_of(@managers[author], @ids[number]).ours.requote,
    serial: plain.sides[author].requote_count,
    deal: plain.booking.deal(),
    limit: plain.sides[author].limit_under(try plain.sides[author].requote?.amounts),
  }
}

fn Trial.quote_screen(self, number: Int, author: Int) -> QuoteScreen {
  plain = @books.shipments[number]
  QuoteScreen {
    quote: file_of(@managers[1 - author], @ids[number]).theirs.quote,
    amounts: plain.sides[author].entry.quotes(),
    deal: plain.booking.deal(),
    limit: plain.sides[author].entry.quoted() + plain.sides[author].agreed,
  }
}

fn Trial.note_proposal(edit self, number: Int) {
  @shown[number].push(
    file_of(@managers[0], @ids[number]).proposal else panic("it should be waiting")
  )
}

// Pays this for the side's last charge and for any that's unpaid, and marks it final. The other
// office accepts its quote.
fn Trial.finish(edit self, number: Int, office: Int, paid: Cents) {
  var entry = @books.shipments[number].sides[office].entry
  for i in 0..entry.charges.size {
    if entry.charges[i].paid is none or i == entry.charges.size - 1 { entry.charges[i].paid = paid }
  }

  @act(number, office, :enter(entry))
  @act(number, office, :set_final(true))
  @act(number, 1 - office, :answer_quote(true, is_late: false))
}

fn Trial.close_earliest(edit self, office: Int) {
  drafts = @books.drafts()
  earliest = drafts.first() else return
  for later in drafts[1..] {
    expect close_month(@managers[office], month_at(later.month)) fails _
  }

  _ = close_month(@managers[office], month_at(earliest.month))
  for (number, _) in earliest.lines {
    edit plain = @books.shipments[number]
    plain.settled_figures = plain.figures()
    plain.settled_due = plain.due()
    plain.end_proposal()

    // Whatever the rules, nobody shares more of a cost than they accepted and agreed to.
    settled = file_of(@managers[0], @ids[number]).settled else panic("it has just been settled")
    for author, share in [settled.forwarder, settled.partner] {
      side = plain.sides[author]
      expect (share.cost - share.own_overrun).units <= side.approved + side.agreed
    }
  }

  @books.closed.push(earliest)
}

// ## Comparing them

fn Trial.compare_shipment(self, number: Int) {
  plain = @books.shipments[number]
  file = file_of(@managers[0], @ids[number])
  for office, shown in [file.ours, file.theirs] {
    side = plain.sides[office]
    expect shown.figures == side.entry.figures() and shown.is_final == side.is_final
    expect shown.agreed.units == side.agreed
    expect (shown.open_quote is none) == side.is_cleared()
    expect (shown.open_quote?.refusal is not none)
      == (not side.is_cleared() and side.verdict is :declined)
    expect shown.requote?.requote.charges.map(charge => charge.quoted.units)
      == side.requote?.amounts.map(cents => Int(cents))
    expect (shown.limit.total.units, shown.limit.agreed.units)
      == (side.entry.quoted() + side.agreed, side.agreed)
    expect shown.requote_limit.map(limit => (limit.total.units, limit.agreed.units))
      == side.requote.map(
        asked => (side.limit_under(asked.amounts), side.agreed_under(asked.amounts))
      )
    expect shown.overrun.unshared.units == side.overrun() - side.agreed
  }

  expect file.details == plain.booking.details(number)
  expect (file.status is :canceled) == plain.is_canceled
  expect file.proposal?.proposal.change == plain.proposal.map(proposal => match proposal {
    :rebook(booking) => BookingChange.new_details(booking.details(number))
    :cancel => :cancellation
  })

  has_split =
    not plain.is_canceled and plain.sides.all(side => side.has_quoted or side.entry.collected > 0)
  expect file.split?.forwarder.due().units == if has_split { some(plain.due()) } else { none }
}

fn Trial.compare_statements(self) {
  expected = @books.closed + @books.drafts()
  for office, manager in @managers {
    sign = 1 - 2 * office
    rows = manager.send(Server.statements.list()).filter(row => row.shipments > 0).reversed()
    expect rows.map(row => (row.month, row.due.units))
      == expected.map(plain => (month_at(plain.month), sign * plain.lines.sum(line => line.1)))
  }
}

fn Trial.compare_queues(self) {
  queues = @managers[0].send(Server.overview.queues())
  for office, queue in [queues.ours, queues.theirs] {
    needing = [0, 1, 2].filter(number => @books.shipments[number].needs(office))
    expect queue.first.map(row => row.id).sorted() == needing.map(number => @ids[number]).sorted()
  }

  for row in queues.ours.first {
    plain = @books.shipments[@ids.find(row.id) else panic("it's one of the three")]
    expect row.to_answer.map(question => Text(question.name)) == plain.to_answer(0)
  }
}

fn Trial.compare_lines(self) {
  for plain in @books.closed + @books.drafts() {
    file = @managers[0].send(Server.statements.get(month_at(plain.month)))
    expect (file.closed is not none) == @books.closed.has(plain)
    expect Office.all.map(office => file.partnership.name(office)) == plain.offices

    // A closed statement is in the order of booking, and an open one in the order of departure.
    var lines = List.filled_by(plain.lines.size, i => (plain.lines[i], copy plain.customers[i]))
    if file.closed is none {
      lines.sort_by(
        (((number, _), _)) => @books.shipments[number].booking.details(number).departs_on
      )
    }

    expect file.lines.map(line => (line.shipment_id, line.due.units, line.customer))
      == lines.map((((number, due), customer)) => (@ids[number], due, customer))
  }
}

fn Trial.take_step(edit self, step: Step) {
  match step {
    :act(number, office, action) => {
      @act(number, office, action)
      @compare_shipment(number)
    }
    :correct(number, office, paid, is_agreed) => {
      @finish(number, office, paid)
      if is_agreed { @act(number, 1 - office, :agree) }
      @compare_shipment(number)
    }
    :negotiate(number, detail, meanwhile) => {
      booker = @books.shipments[number].booked_by
      @act(number, booker, if detail is some(chosen) { :rebook(chosen, chosen) } else { :cancel })
      if meanwhile is some((office, action)) { @act(number, office, action) }
      @compare_shipment(number)
      @act(number, 1 - booker, :answer(:accept, is_late: false))
      @compare_shipment(number)
    }
    :bargain(number, office, raise, detail, meanwhile) => {
      if detail is some(chosen) { @act(number, 1 - office, :rebook(chosen, chosen)) }
      @act(number, office, :requote(raise, is_price: detail is not none))
      if meanwhile is some((actor, action)) { @act(number, actor, action) }
      @compare_shipment(number)
      @compare_queues()
      @act(number, 1 - office, :answer_requote(:accept, is_late: false))
      @compare_shipment(number)
    }
    :rename(from, is_booker, is_other_name, is_in_capitals) => {
      @rename(from, is_booker, is_other_name, is_in_capitals)
      @compare_lines()
      for number in 0..3 { @compare_shipment(number) }
    }
    :name_offices(is_swapped) => {
      if is_swapped {
        @books.offices.reverse()
      } else {
        @books.offices[1] = if @books.offices[0] == "Ningbo" { "Xiamen" } else { "Ningbo" }
      }

      name_offices(admin_of(:partner), @books.offices[0], @books.offices[1])
      @compare_lines()
    }
    :close(office) => {
      @close_earliest(office)
      @compare_lines()
      for number in 0..3 { @compare_shipment(number) }
    }
  }

  @compare_statements()
  @compare_queues()
}

test "however they're corrected, the statements add up to what the shipments come to" (
  first: [(Entry, Cents); 4],
  steps: [Step; 24],
) with scenarios {
  set_time_limit(10m)
  play(() => {
    var trial = Trial()

    // Shipment 0 starts blank, and the others start ready.
    for i, (entry, paid) in first {
      trial.take_step(:act(1 + i / 2, i % 2, :enter(entry)))
      trial.take_step(:correct(1 + i / 2, i % 2, paid, is_agreed: false))
    }

    for step in steps { trial.take_step(step) }

    // Once everything is finished and closed, nothing has been lost or settled twice.
    for number in 0..3 {
      trial.act(number, 0, :restore)
      for office in 0..2 { trial.finish(number, office, 5) }
    }

    for turn in 0..3 { trial.take_step(:close(turn % 2)) }
    rows = trial.managers[0].send(Server.statements.list())
    expect rows.all(row => row.phase is :unpaid | :even)
    expect rows.sum(row => row.due).units == trial.books.shipments.sum(plain => plain.due())
  })
}

// The charge is quoted at 2. Its payment changes after the agreement, and again once the requote is
// on the other office's screen.
data Haggle { paid: [Cents; 3], raise: Raise, is_price: Bool, is_quote_answered: Bool }

// A generated history seldom has an agreement, a payment and a late answer on one side.
test "however the payment moves, an acceptance is refused just if its limit has risen" (
  haggles: [Haggle; 6],
) with scenarios {
  set_time_limit(5m)
  play(() => {
    var trial = Trial()
    for i, haggle in haggles {
      (number, author, other) = (i / 2, i % 2, 1 - i % 2)
      payments =
        haggle.paid.map(paid => Action.enter(Entry { charges: [PlainCharge { quoted: 2, paid }] }))

      var actions: List<(Int, Action)> = [
        (author, payments[0]),
        (other, :agree),
        (author, payments[1]),
      ]
      if haggle.is_quote_answered { actions.push((other, :answer_quote(true, is_late: true))) }
      if haggle.is_price { actions.push((other, :rebook(:mode, :mode))) }
      actions.push((author, :requote(haggle.raise, haggle.is_price)))
      actions.push((author, payments[2]))
      for is_late in [true, false] { actions.push((other, :answer_requote(:accept, is_late))) }
      for (office, action) in actions {
        trial.act(number, office, action)
        trial.compare_shipment(number)
      }
    }
  })
}

// A generated history seldom cancels a shipment that's final.
test "a shipment that was canceled is only settled once it's restored, and both are final again"
    with scenarios {
  (restorer, first) = (each(0, 1), each(0, 1))
  play(() => {
    var trial = Trial()
    for number in 0..2 {
      for office in 0..2 { trial.take_step(:act(number, office, :set_final(true))) }
    }

    steps: List<Step> = [
      :negotiate(0, none, none),
      :close(0),
      :act(0, restorer, :restore),
      :act(0, first, :set_final(true)),
      :close(first),
    ]
    for step in steps { trial.take_step(step) }
    expect trial.books.closed.map(plain => plain.lines) == [[(1, 0)]]

    // Restoring it again does nothing, since it's no longer canceled.
    trial.take_step(:act(0, restorer, :restore))
    trial.take_step(:act(0, 1 - first, :set_final(true)))
    trial.take_step(:close(1))
    expect trial.books.closed.map(plain => plain.lines) == [[(1, 0)], [(0, 0)]]
  })
}

test "each closed month has the offices' names from its own close" with scenarios {
  play(() => {
    var trial = Trial()
    for number in 0..3 {
      for office in 0..2 { trial.take_step(:act(number, office, :set_final(true))) }
    }

    steps: List<Step> = [
      :name_offices(is_swapped: true),
      :close(0),
      :name_offices(is_swapped: true),
      :name_offices(is_swapped: false),
      :close(1),
      :name_offices(is_swapped: true),
    ]
    for step in steps { trial.take_step(step) }
    expect trial.books.closed.map(plain => plain.offices.join(", "))
      == ["Shanghai, Hamburg", "Hamburg, Ningbo"]
  })
}

// A generated history seldom moves a departure past another's, and then puts both on one statement.
test "corrections that depart out of their booking order keep their own customers" with scenarios {
  play(() => {
    var trial = Trial()
    for number in 1..3 {
      for office in 0..2 {
        trial.take_step(:act(number, office, :enter(Entry {
          charges: [PlainCharge { quoted: 1, paid: 1 }],
        })))

        trial.take_step(:correct(number, office, 1, is_agreed: false))
      }
    }

    steps: List<Step> = [
      :negotiate(1, :year, none),
      :close(0),
      :close(0),
      :correct(1, 0, 2, is_agreed: false),
      :correct(2, 1, 0, is_agreed: false),
      :rename(0, is_booker: true, is_other_name: true, is_in_capitals: false),
      :close(1),
    ]
    for step in steps { trial.take_step(step) }
    expect trial.books.closed.map(plain => plain.customers.join(", "))
      == ["Nordic Tools", "Nordic Tools", "Nordic Tools, Baltic Paper"]
  })
}
