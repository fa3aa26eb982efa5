// The slow model's driver. Each action is sent to the server, which has to refuse just what the
// plain books do, and is then entered in those.
import calls { Seen }
import server/scenarios { TestClient }
import /share/figures { Money, NewQuote }
import ../bookings
import ../proposals { ProposalFile }
import ../quotes { Quote }
import ../requotes { RequoteFile }
import ../sides
import ../support/steps {
  agree_to_share, answer_with, book, close_month, edit_details, file_of, rename_from, requote,
  save_figures,
}
import ../support/users { admin_of, name_offices, two_offices }
import ./books { Books, Cents, Detail, Entry, PlainBooking, PlainRequote, PlainShipment, month_at }

// The forwarder books shipments 0 and 2. Two of the three depart in one month,
// and the next has none of its own.
const departures = [0, 0, 2]

// A quote on somebody's screen, beside what the model had then.
pub data QuoteScreen { quote: Quote, amounts: List<Cents>, deal: List<Detail>, limit: Int }
pub data RequoteScreen { file: RequoteFile, serial: Int, deal: List<Detail>, limit: Int }

// `shown` has each shipment's proposals so far. The maps are by shipment and office.
pub data Trial {
  managers: List<TestClient>,
  ids: List<Text>,
  books: Books,
  shown: List<List<ProposalFile>> = [[], [], []],
  first_quotes: Map<(Int, Int), QuoteScreen> = Map(),
  first_requotes: Map<(Int, Int), RequoteScreen> = Map(),
}

pub fn Trial.new() -> Trial {
  (ann, wei) = two_offices(:manager)
  var trial = Trial { managers: [ann, wei], ids: [], books: Books { shipments: [] } }
  for number, departure in departures {
    booked_by = number % 2
    booking = PlainBooking { departure }
    trial.ids.push(
      book(trial.managers[booked_by], "{number}", "{booking.details(number).departs_on}")
    )
    trial.books.shipments.push(PlainShipment { booked_by, booking })
  }

  trial
}

pub type Answer = accept | decline | withdraw

// A requote has a new amount for the last charge, and may add one.
pub data Raise { last: Cents, added: Cents? }

// An answer `is_late` if it's to the first proposal that the shipment had, and not to the latest.
// One to a quote or a requote is then from the screen on which the side's first showed.
pub type Action =
  | enter(Entry)
  | set_final(Bool)
  | agree
  | rebook(Detail, Detail)
  | cancel
  | answer_proposal(Answer, is_late: Bool)
  | restore
  | answer_quote(is_yes: Bool, is_late: Bool)
  | requote(Raise, is_price: Bool)
  | answer_requote(Answer, is_late: Bool)

pub fn Trial.act(edit self, number: Int, office: Int, action: Action) {
  match action {
    :enter(entered) => @enter(number, office, entered)
    :set_final(is_final) => @set_final(number, office, is_final)
    :agree => @agree(number, office)
    :rebook(first, second) => @rebook(number, office, [first, second])
    :cancel => @cancel(number, office)
    :answer_proposal(answer, is_late) => @answer_proposal(number, office, answer, is_late)
    :restore => @restore(number, office)
    :answer_quote(is_yes, is_late) => @answer_quote(number, office, is_yes, is_late)
    :requote(raise, is_price) => @requote(number, office, raise, is_price)
    :answer_requote(answer, is_late) => @answer_requote(number, office, answer, is_late)
  }
}

// ## Figures and overruns

fn Trial.enter(edit self, number: Int, office: Int, entered: Entry) {
  is_refused = save_figures(@managers[office], @ids[number], entered.figures()) fails _

  edit plain = @books.shipments[number]
  edit ours = plain.sides[office]
  entry = copy ours.entry
  expect is_refused
    == (plain.is_canceled or (ours.has_quoted and entered.quoted() > entry.quoted()))
  if is_refused or entered == entry { return }
  if ours.verdict is :declined and entered.quoted() < entry.quoted() { ours.verdict = :unanswered }
  if entered.quotes() != entry.quotes() { ours.requote = none }
  ours.entry = entered
  ours.has_quoted = ours.has_quoted or entered.charges.size > 0
  ours.is_final = false
  ours.agreed = min(ours.agreed, ours.overrun())
  @note_first_quote(number, office)
}

fn Trial.set_final(edit self, number: Int, office: Int, is_final: Bool) {
  edit plain = @books.shipments[number]
  edit ours = plain.sides[office]
  (deal, seen) = (plain.booking.details(number).deal(), Seen.of(ours.entry.figures()))
  is_refused =
    @managers[office].send(Server.sides.set_final(@ids[number], deal, seen, is_final)) fails _

  is_unpaid = ours.entry.charges.any(charge => charge.paid is none)
  expect is_refused == (plain.is_canceled or (is_final and is_unpaid))
  if is_refused { return }
  ours.is_final = is_final
  ours.has_quoted = ours.has_quoted or is_final
  @note_first_quote(number, office)
}

fn Trial.agree(edit self, number: Int, office: Int) {
  is_refused = agree_to_share(@managers[office], @ids[number]) fails _

  edit theirs = @books.shipments[number].sides[1 - office]
  expect is_refused == (theirs.agreed == theirs.overrun())
  theirs.agreed = theirs.overrun()
}

// Pays this for the side's last charge and for any that's unpaid, and marks it final. The other
// office accepts its quote.
pub fn Trial.finish(edit self, number: Int, office: Int, paid: Cents) {
  var entry = @books.shipments[number].sides[office].entry
  for i in 0..entry.charges.size {
    if entry.charges[i].paid is none or i == entry.charges.size - 1 { entry.charges[i].paid = paid }
  }

  @act(number, office, :enter(entry))
  @act(number, office, :set_final(true))
  @act(number, 1 - office, :answer_quote(true, is_late: false))
}

// ## Bookings and proposals

fn Trial.rebook(edit self, number: Int, office: Int, details: [Detail]) {
  edit plain = @books.shipments[number]
  wanted = plain.booking.toggled(details)
  is_refused = edit_details(@managers[office], @ids[number], wanted.details(number)) fails _

  expect is_refused == (office != plain.booked_by or not plain.is_changeable())
  if is_refused { return }
  plain.end_proposal()
  theirs = plain.sides[1 - office]
  has_stake =
    theirs.has_quoted or theirs.entry.collected > 0 or plain.sides[office].verdict is :accepted
  if has_stake and details.any(it => it is not :day | :customer) {
    plain.proposal = :rebook(wanted)
    @note_proposal(number)
  } else {
    plain.booking = wanted
  }
}

fn Trial.cancel(edit self, number: Int, office: Int) {
  is_refused = @managers[office].send(Server.bookings.cancel(@ids[number])) fails _

  edit plain = @books.shipments[number]
  expect is_refused
    == (office != plain.booked_by or not plain.is_changeable() or not plain.is_moneyless())
  if is_refused { return }
  plain.end_proposal()
  if plain.sides.any(side => side.has_quoted) {
    plain.proposal = :cancel
    @note_proposal(number)
  } else {
    plain.is_canceled = true
  }
}

fn Trial.note_proposal(edit self, number: Int) {
  @shown[number].push(
    file_of(@managers[0], @ids[number]).proposal else panic("it should be waiting")
  )
}

fn Trial.answer_proposal(edit self, number: Int, office: Int, answer: Answer, is_late: Bool) {
  shown = @shown[number]
  if shown.is_empty() { return }
  latest = file_of(@managers[office], @ids[number]).proposal else shown[shown.size - 1]
  seen = Seen.of(if is_late { shown[0] } else { latest })
  is_refused = @managers[office].send(match answer {
    :accept => Server.proposals.accept(seen)
    :decline => Server.proposals.decline(seen, "No")
    :withdraw => Server.proposals.withdraw(seen)
  }) fails _

  edit plain = @books.shipments[number]
  is_waiting =
    plain.proposal is not none and (not is_late or (shown.size == 1 and not plain.is_priced()))
  is_theirs = (office == plain.booked_by) == (answer is :withdraw)
  would_strand_money =
    answer is :accept and plain.proposal is some(:cancel) and not plain.is_moneyless()
  expect is_refused == (not is_waiting or not is_theirs or would_strand_money)
  if is_refused { return }
  proposal = copy plain.proposal
  plain.end_proposal()
  if answer is not :accept { return }

  if proposal is some(:rebook(wanted)) {
    plain.booking = wanted
  } else {
    plain.is_canceled = true
    for edit side in plain.sides { side.requote = none }
  }
}

fn Trial.restore(edit self, number: Int, office: Int) {
  @managers[office].send(Server.bookings.restore(@ids[number]))

  edit plain = @books.shipments[number]
  if plain.is_canceled {
    for edit side in plain.sides { side.is_final = false }
  }

  plain.is_canceled = false
}

// ## Quotes

fn Trial.answer_quote(edit self, number: Int, office: Int, is_yes: Bool, is_late: Bool) {
  fresh = @quote_screen(number, 1 - office)
  screen = if is_late { @first_quotes.get((number, 1 - office)) else fresh } else { fresh }
  seen = Seen.of(screen.quote)
  is_refused = @managers[office].send(
    if is_yes {
      Server.quotes.accept(seen, Money.units(screen.limit))
    } else {
      Server.quotes.decline(seen, "No")
    }
  ) fails _

  edit plain = @books.shipments[number]
  edit theirs = plain.sides[1 - office]
  is_as_shown = screen.amounts == fresh.amounts and screen.deal == fresh.deal
  is_open = not theirs.is_cleared() and (is_yes or theirs.verdict is :unanswered)
  is_over_limit = is_yes and fresh.limit > screen.limit
  expect is_refused == (plain.is_canceled or not is_as_shown or not is_open or is_over_limit)
  if is_refused { return }
  theirs.verdict = if is_yes { :accepted } else { :declined }
  if is_yes {
    theirs.approved = screen.quote.charges.sum(charge => charge.quoted.units)
  }
}

fn Trial.note_first_quote(edit self, number: Int, author: Int) {
  if @books.shipments[number].sides[author].has_quoted and not @first_quotes.has((number, author)) {
    @first_quotes[(number, author)] = @quote_screen(number, author)
  }
}

fn Trial.quote_screen(self, number: Int, author: Int) -> QuoteScreen {
  plain = @books.shipments[number]
  QuoteScreen {
    quote: file_of(@managers[1 - author], @ids[number]).theirs.quote,
    amounts: plain.sides[author].entry.quotes(),
    deal: plain.booking.deal(),
    limit: plain.sides[author].entry.quoted() + plain.sides[author].agreed,
  }
}

// ## Requotes

fn Trial.requote(edit self, number: Int, office: Int, raise: Raise, is_price: Bool) {
  (manager, id) = (copy @managers[office], copy @ids[number])
  plain = copy @books.shipments[number]
  if is_price and plain.proposal is none { return }
  entry = plain.sides[office].entry
  var amounts = entry.quotes()
  if amounts.pop() is not none { amounts.push(raise.last) }
  if raise.added is some(added) and amounts.size < 4 { amounts.push(added) }

  wanted = NewQuote { charges: entry.requoted(amounts).figures().quoted_charges() }
  is_refused = if is_price {
    answer_with(manager, id, wanted) fails _
  } else {
    requote(manager, id, wanted) fails _
  }

  may_price = office != plain.booked_by and plain.proposal is some(:rebook(_))
  is_higher = plain.sides[office].has_quoted and entry.requoted(amounts).quoted() > entry.quoted()
  expect is_refused == (plain.is_canceled or not is_higher or (is_price and not may_price))
  if is_refused { return }

  edit ours = @books.shipments[number].sides[office]
  ours.requote_count += 1
  ours.requote = PlainRequote { serial: ours.requote_count, amounts, is_price }
  if not @first_requotes.has((number, office)) and @requote_screen(number, office) is some(screen) {
    @first_requotes[(number, office)] = screen
  }
}

fn Trial.answer_requote(edit self, number: Int, office: Int, answer: Answer, is_late: Bool) {
  author = if answer is :withdraw { office } else { 1 - office }
  first = @first_requotes.get((number, author)) else return
  screen = if is_late { first } else { @requote_screen(number, author) else first }
  seen = Seen.of(screen.file)
  is_refused = @managers[office].send(match answer {
    :accept => Server.requotes.accept(seen, Money.units(screen.limit))
    :decline => Server.requotes.decline(seen, "No")
    :withdraw => Server.requotes.withdraw(seen)
  }) fails _

  edit plain = @books.shipments[number]
  edit side = plain.sides[author]
  is_as_shown = side.requote?.serial == screen.serial and plain.booking.deal() == screen.deal
  is_over_limit = answer is :accept
    and side.requote is some(asked)
    and side.limit_under(asked.amounts) > screen.limit
  expect is_refused == (not is_as_shown or is_over_limit)
  if is_refused { return }
  waiting = side.requote.take() else panic("it has that serial")
  if answer is not :accept { return }

  side.entry = side.entry.requoted(waiting.amounts)
  side.verdict = :accepted
  side.approved = screen.file.requote.charges.sum(charge => charge.quoted.units)
  side.is_final = false
  side.agreed = min(side.agreed, side.overrun())
  if waiting.is_price and plain.proposal.take() is some(:rebook(wanted)) { plain.booking = wanted }
}

fn Trial.requote_screen(self, number: Int, author: Int) -> RequoteScreen? {
  plain = @books.shipments[number]
  RequoteScreen {
    file: try file_of(@managers[author], @ids[number]).ours.requote,
    serial: plain.sides[author].requote_count,
    deal: plain.booking.deal(),
    limit: plain.sides[author].limit_under(try plain.sides[author].requote?.amounts),
  }
}

// ## Names and months

pub fn Trial.rename_customer(
  edit self,
  from: Int,
  is_booker: Bool,
  is_other_name: Bool,
  is_in_capitals: Bool,
) {
  start = copy @books.shipments[from]
  change: List<Detail> = if is_other_name { [:customer] } else { [] }
  name = PlainBooking { ..start.booking.toggled(change), is_in_capitals }.customer()
  if not is_booker {
    expect rename_from(@managers[1 - start.booked_by], @ids[from], name) fails _
    return
  }

  var renamed = 0, left = List<Text>()
  for number in 0..3 {
    edit plain = @books.shipments[number]
    is_same_customer = plain.booking.altered.has(:customer) == start.booking.altered.has(:customer)
    if plain.booked_by != start.booked_by or not is_same_customer { continue }
    if plain.booking.customer() == name { continue }
    if plain.proposal is none {
      plain.booking = PlainBooking { ..plain.booking.toggled(change), is_in_capitals }
      renamed += 1
    } else {
      left.push("{number}")
    }
  }

  expect rename_from(@managers[start.booked_by], @ids[from], name) == (renamed, left)
}

pub fn Trial.rename_offices(edit self, is_swapped: Bool) {
  if is_swapped {
    @books.offices.reverse()
  } else {
    @books.offices[1] = if @books.offices[0] == "Ningbo" { "Xiamen" } else { "Ningbo" }
  }

  name_offices(admin_of(:partner), @books.offices[0], @books.offices[1])
}

pub fn Trial.close_earliest(edit self, office: Int) {
  drafts = @books.drafts()
  earliest = drafts.first() else return
  for later in drafts[1..] {
    expect close_month(@managers[office], month_at(later.month)) fails _
  }

  _ = close_month(@managers[office], month_at(earliest.month))
  for (number, _) in earliest.lines {
    edit plain = @books.shipments[number]
    plain.settled_figures = plain.figures()
    plain.settled_due = plain.due()
    plain.end_proposal()

    // Whatever the rules, nobody shares more of a cost than they accepted and agreed to.
    settled = file_of(@managers[0], @ids[number]).settled else panic("it has just been settled")
    for author, share in [settled.forwarder, settled.partner] {
      side = plain.sides[author]
      expect (share.cost - share.own_overrun).units <= side.approved + side.agreed
    }
  }

  @books.closed.push(earliest)
}
