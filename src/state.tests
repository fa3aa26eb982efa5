// These tests break each rule on purpose, in the order of rules/. The mutations never do, so
// nothing else would notice if a rule were weakened or removed.
import system { FakeDisk }
import ../share/details { BookingChange }
import ../share/figures { Amount, Charge, Figures, Money }
import ./model/shipment { Proposal }
import ./model/side { OpenQuote, Requote }
import ./support/samples { december, february, january, march, one_charge, sample_details }

// ## Breaking a rule

// Returns the name of the first rule that refuses this change, or none if it's allowed.
fn broken_by(before: State, user_id: Str, role: Role, make_change: fn(edit State)) -> Text? {
  var after = copy before
  var tx = saved_state.fake_tx(user_id, signed_by(user_id).at, role.rank())
  make_change(edit after)
  saved_state.run_rules(before, after, edit tx)
  tx.broken_rule.map(rule => "{rule.text()}")
}

// The same for an edit of shipment 1, where the editor's role must make no difference.
fn broken_by_edit(before: State, user_id: Str, make_edit: fn(edit Shipment)) -> Text? {
  answers = Role.all.map(role => broken_by(before, user_id, role, db => {
    _ = db.shipments.update("1", saved => make_edit(edit saved))
  }))

  expect answers.all(answer => answer == answers[0])
  answers[0]
}

// The forwarder's admin edits the rows, and gives these roles to Li and Bo. Those two can sign in
// at the partner, and each begins as a clerk.
fn broken_from_outside(given: [Role], make_change: fn(edit State)) -> Text? {
  with saved_state.Store = database.open(store_options) {
    var before = sample()
    var tx = saved_state.fake_tx("ann", signed_by("ann").at, Role.admin.rank())
    password = members.hash_password("a-password", database)
    for i, name in ["li", "bo"] {
      id = members.add_account(edit tx, "{name}@example.com", password, database).id
      before.people.put(id, Person { name, office: :partner })
      if given.get(i) is some(role) {
        members.set_role(edit tx, id, role.rank(), members.allowed_by_app(), database)
      }
    }

    var after = copy before
    make_change(edit after)
    saved_state.run_rules(before, after, edit tx)
    tx.broken_rule.map(rule => "{rule.text()}")
  }
}

const own_figures_rule =
  "only an office changes its own figures, or else the other accepts its requote"

const rising_rule = "a quote only rises to a requote that the other office accepts"

// ## The states that a change starts from

// Ann works at the forwarder, which has booked shipment 1, and Wei works at the partner, which has
// paid 200 over its quote.
fn sample() -> State {
  var db = State {}
  db.people.put("ann", Person { name: "Ann", office: :forwarder })
  db.people.put("wei", Person { name: "Wei", office: :partner })
  partner = Side { figures: one_charge(1_000, 1_200), has_quoted: true }
  db.shipments.put("1", Shipment {
    details: sample_details("HAM-1"),
    booked_by: :forwarder,
    partner,
  })

  db.history.put(("1", "a"), booking_by("ann", :forwarder))
  db
}

const unanswered = OpenQuote { given_at: Moment.epoch() }

// Every edit is made in the first moment of March 2027.
fn signed_by(user_id: Str) -> Signature {
  Signature { user_id, at: march.first_day().start_of_day() }
}

fn booking_by(author_id: Str, office: Office) -> Event {
  Event { author_id, office, at: signed_by(author_id).at, deed: :booked }
}

fn edited(take db: State, make_edit: fn(edit Shipment)) -> State {
  _ = db.shipments.update("1", saved => make_edit(edit saved))
  db
}

fn with_sides(forwarder: Side, partner: Side) -> State {
  edited(sample(), saved => { saved = Shipment { ..saved, forwarder, partner } })
}

fn with_proposal(take db: State, change: BookingChange) -> State {
  edited(db, saved => { saved.proposal = Proposal { id: "a", change } })
}

// Shipment 1 has just these figures, on this office's side.
fn quoted_state(office: Office, figures: Figures) -> State {
  quoted = Side { figures, has_quoted: true }
  edited(with_sides(Side {}, Side {}), saved => { saved = saved.with_side(office, quoted) })
}

// The same, and the forwarder has proposed to cancel it.
fn canceling_state(office: Office, figures: Figures) -> State {
  with_proposal(quoted_state(office, figures), :cancellation)
}

// Shipment 1 is canceled, and both sides are final with no charges.
fn canceled_state() -> State {
  finished = Side { has_quoted: true, is_final: true }
  edited(with_sides(finished, finished), saved => cancel(edit saved))
}

// The partner asks to raise its quote on shipment 1 to 1,100.
fn requoted_state() -> State {
  edited(sample(), saved => { saved.partner.requote = requote_to(1_100) })
}

fn requote_to(quoted: Amount) -> Requote {
  charges = one_charge(quoted, none).quoted_charges()
  Requote { id: "a", charges, reason: "Fuel", for_details: none }
}

// The forwarder has agreed to share all of the 200.
fn agreed_state() -> State {
  edited(sample(), saved => { saved.partner.agreed = 200 })
}

// Both sides of shipment 1 are final.
fn ready_state() -> State {
  edited(sample(), saved => {
    saved.forwarder.is_final = true
    saved.partner.is_final = true
  })
}

// The same, but this office's quote hasn't been accepted.
fn unaccepted_state(office: Office, quoted: Amount) -> State {
  figures = one_charge(quoted, 50)
  unaccepted = Side { figures, has_quoted: true, is_final: true, open_quote: unanswered }
  edited(ready_state(), saved => { saved = saved.with_side(office, unaccepted) })
}

// Shipment 1 was settled in January, and the partner is due 500.
fn closed_state() -> State {
  var db = ready_state()
  force_close(edit db, january)
  db
}

// ## Edits, made with none of the mutations' care

fn rebook(edit saved: Shipment, details: Details) {
  saved = Shipment { ..saved, details, proposal: none }
}

fn cancel(edit saved: Shipment) {
  saved = Shipment { ..saved, is_canceled: true, proposal: none }
}

fn take_price(edit saved: Shipment, partner: Side, details: Details) {
  saved = Shipment { ..saved, partner, details, proposal: none }
}

fn set_overrun(edit saved: Shipment, paid: Amount, agreed: Money) {
  saved.partner = Side { ..saved.partner, figures: one_charge(1_000, paid), agreed }
}

// Puts all of shipment 1 on a statement.
fn force_close(edit db: State, month: YearMonth) {
  saved = db.shipments.get("1") else panic("it's in the sample")
  total = saved.split()
  db.statements.put(month, Statement { closed: signed_by("ann"), total })
  db.lines.put((month, "1"), Line { month, shipment_id: "1", change: total, is_correction: false })
  db.shipments.put("1", Shipment { ..saved, settled: total })
}

// ## Offices

test "only an admin names the offices" {
  expect broken_by(sample(), "ann", :admin, db => { db.partnership.partner = "Ningbo" }) is none
  expect broken_by(sample(), "ann", :manager, db => { db.partnership.partner = "Ningbo" })
    == "only an admin names the offices"
}

test "the currency is fixed once there's a shipment" {
  expect broken_by(sample(), "ann", :admin, db => { db.partnership.currency = :eur })
    == "the currency is fixed once there's a shipment"
}

test "nobody moves to the other office" {
  moved = Person { name: "Ann", office: :partner }
  expect broken_by(sample(), "ann", :admin, db => db.people.put("ann", moved))
    == "nobody moves to the other office"
}

test "only an admin or an office's own manager adds or removes its people" {
  rule = "only an admin or an office's own manager adds or removes its people"
  mei = Person { name: "Mei", office: :partner }
  expect broken_by(sample(), "wei", :manager, db => db.people.put("mei", mei)) is none
  expect broken_by(sample(), "ann", :admin, db => db.people.put("mei", mei)) is none
  expect broken_by(sample(), "wei", :clerk, db => db.people.put("mei", mei)) == rule
  expect broken_by(sample(), each("ann", ""), :manager, db => db.people.put("mei", mei)) == rule
  expect broken_by(sample(), "ann", :manager, db => db.people.remove("wei")) == rule
}

test "an office's people only change from outside to give it an admin that it lacks"
    with Fs, Disk = FakeDisk() {
  rule = "an office's people only change from outside to give it an admin that it lacks"
  mei = Person { name: "Mei", office: :partner }
  expect broken_from_outside([], db => db.people.put("mei", mei)) is none
  expect broken_from_outside([:admin], _ => {}) is none
  expect broken_from_outside([:manager], _ => {}) == rule
  expect broken_from_outside([:admin, :admin], _ => {}) == rule
  expect broken_from_outside([:admin], db => db.people.put("mei", mei)) == rule
  expect broken_from_outside([:admin], db => db.people.remove("wei")) == rule
}

// ## Bookings

test "a booking only changes as its office wants, and nobody deletes one" {
  rule = "a booking only changes as its office wants, and nobody deletes one"
  expect broken_by_edit(sample(), "ann", saved => { saved.details.customer = "Other" }) is none
  expect broken_by_edit(sample(), "wei", saved => { saved.details.customer = "Other" }) == rule
  expect broken_by_edit(sample(), "wei", saved => { saved.is_canceled = true }) == rule
  expect broken_by_edit(sample(), each("ann", "wei"), saved => { saved.booked_by = :partner })
    == rule
  expect broken_by(sample(), "ann", :admin, db => db.shipments.remove("1")) == rule

  booked = Shipment { details: sample_details("SHA-2"), booked_by: :partner }
  expect broken_by(sample(), "wei", :clerk, db => db.shipments.put("2", booked)) is none
  expect broken_by(sample(), "ann", :admin, db => db.shipments.put("2", booked)) == rule
}

test "the other office can make the change that was proposed, and no other" {
  rule = "a booking only changes as its office wants, and nobody deletes one"
  by_air = Details { ..sample_details("HAM-1"), mode: :air }
  by_rail = Details { ..by_air, mode: :rail }
  editing = with_proposal(sample(), :new_details(by_air))
  expect broken_by_edit(editing, "wei", saved => rebook(edit saved, by_air)) is none
  expect broken_by_edit(editing, "", saved => rebook(edit saved, by_air)) == rule
  expect broken_by_edit(editing, "wei", saved => rebook(edit saved, by_rail)) == rule
  expect broken_by_edit(editing, "ann", saved => rebook(edit saved, by_air))
    == "the booking office doesn't change or cancel a quoted deal alone"

  either = each(editing, with_proposal(sample(), :cancellation))
  both = broken_by_edit(either, "wei", saved => {
    rebook(edit saved, by_air)
    cancel(edit saved)
  })

  expect both == rule
}

test "a settled shipment's booking is fixed, but for its office renaming the customer" {
  rule = "a booking only changes as its office wants, and nobody deletes one"
  settled = closed_state().shipments.get("1") else panic("it's in the sample")
  renamed = settled.with_customer("Other", january)
  expect broken_by_edit(closed_state(), "ann", saved => { saved = copy renamed }) is none
  expect broken_by_edit(closed_state(), each("wei", ""), saved => { saved = copy renamed }) == rule

  start = each(settled, renamed)
  changed = each(
    Shipment { ..start, is_canceled: true },
    Shipment { ..start, details: Details { ..start.details, reference: "HAM-2" } },
    Shipment { ..start, details: Details { ..start.details, mode: :air } },
    Shipment { ..renamed, forwarder: Side { ..renamed.forwarder, is_final: false } },
  )
  expect broken_by_edit(closed_state(), "ann", saved => { saved = copy changed }) == rule
}

test "the booking office doesn't change or cancel a quoted deal alone" {
  rule = "the booking office doesn't change or cancel a quoted deal alone"
  booked = sample_details("HAM-1")
  changed = each(
    Details { ..booked, mode: :air },
    Details { ..booked, origin: "Xiamen" },
    Details { ..booked, destination: "Kiel" },
    sample_details("HAM-1", "2027-03-10"),
    sample_details("HAM-1", "2028-02-10"),
  )
  (quoted, collected) = (Side { has_quoted: true }, Side { figures: Figures { collected: 0.01 } })
  expect broken_by_edit(with_sides(Side {}, each(quoted, collected)), "ann", saved => {
    saved.details = changed
  }) == rule

  expect broken_by_edit(with_sides(quoted, Side {}), "ann", saved => { saved.details = changed })
    == rule

  unaccepted = Side { has_quoted: true, open_quote: unanswered }
  expect broken_by_edit(with_sides(unaccepted, Side {}), "ann", saved => {
    saved.details = changed
  }) is none

  expect broken_by_edit(with_sides(Side {}, unaccepted), "ann", saved => {
    saved.details = changed
  }) == rule

  later = sample_details("HAM-1", "2027-02-28")
  expect broken_by_edit(with_sides(quoted, quoted), "ann", saved => { saved.details = later })
    is none
  expect broken_by_edit(with_sides(quoted, Side {}), "ann", saved => { saved.is_canceled = true })
    == rule
  expect broken_by_edit(with_sides(Side {}, quoted), "ann", saved => { saved.is_canceled = true })
    == rule
  expect broken_by_edit(with_sides(Side {}, Side {}), "ann", saved => { saved.is_canceled = true })
    is none
}

test "only the booking office proposes, and a proposal ends when its booking changes or is settled" {
  rule =
    "only the booking office proposes, and a proposal ends when its booking changes or is settled"
  proposal = Proposal { id: "b", change: :cancellation }
  expect broken_by_edit(sample(), "ann", saved => { saved.proposal = proposal }) is none
  expect broken_by_edit(sample(), each("wei", ""), saved => { saved.proposal = proposal }) == rule

  waiting = with_proposal(ready_state(), :cancellation)
  expect broken_by(waiting, "ann", :manager, db => force_close(edit db, february)) == rule
  expect broken_by_edit(waiting, "ann", saved => { saved.details.customer = "Other" }) == rule
  expect broken_by_edit(waiting, "wei", saved => { saved.is_canceled = true }) == rule
}

test "a reference that was quoted under stays with its shipment" {
  rule = "a reference that was quoted under stays with its shipment"
  quoted = quoted_state(:forwarder, one_charge(400, none))
  var renamed = copy quoted
  _ = renamed.shipments.update("1", saved => { saved.details.reference = "VOID" })
  expect broken_by(quoted, "ann", :admin, db => { db = copy renamed }) == rule

  var misheld = copy renamed
  misheld.hold_reference("HAM-1", "2")
  expect broken_by(quoted, "ann", :admin, db => { db = copy misheld }) == rule

  renamed.hold_reference("HAM-1", "1")
  expect broken_by(quoted, "ann", :clerk, db => { db = copy renamed }) is none

  again = Shipment { details: sample_details("ham-1"), booked_by: :forwarder }
  expect broken_by(renamed, "ann", :admin, db => db.shipments.put("2", again)) == rule
  expect broken_by(renamed, "ann", :admin, db => db.former_references.remove("ham-1")) == rule
}

test "a restored shipment is open on both sides" {
  rule = "a restored shipment is open on both sides"
  is_own_side_opened = each(false, true)
  broken = broken_by_edit(canceled_state(), "wei", saved => {
    saved.is_canceled = false
    saved.partner.is_final = not is_own_side_opened
  })

  expect broken == rule
}

test "no money has moved on a canceled shipment" {
  rule = "no money has moved on a canceled shipment"
  office = each(Office.forwarder, Office.partner)
  unspent = canceling_state(office, each(one_charge(1_000, none), one_charge(1_000, 0)))
  expect broken_by_edit(unspent, "wei", saved => cancel(edit saved)) is none
  spent = canceling_state(office, each(one_charge(1_000, 0.01), Figures { collected: 0.01 }))
  expect broken_by_edit(spent, "wei", saved => cancel(edit saved)) == rule

  canceled = edited(quoted_state(office, Figures {}), saved => cancel(edit saved))
  expect broken_by_edit(canceled, "wei", saved => { saved.partner.figures.collected = 0.01 })
    == rule
}

test "no requote waits on a canceled shipment" {
  canceled = edited(quoted_state(:partner, one_charge(1_000, none)), saved => cancel(edit saved))
  expect broken_by_edit(canceled, "wei", saved => { saved.partner.requote = requote_to(1_100) })
    == "no requote waits on a canceled shipment"
}

// ## Quotes

test "only an office changes its own figures" {
  rule = own_figures_rule
  expect broken_by_edit(sample(), "wei", saved => { saved.partner.figures.collected = 5 }) is none
  expect broken_by_edit(sample(), each("ann", ""), saved => { saved.partner.figures.collected = 5 })
    == rule
  expect broken_by_edit(sample(), "wei", saved => { saved.forwarder.figures.collected = 5 }) == rule
  expect broken_by_edit(sample(), "ann", saved => { saved.partner.is_final = true }) == rule

  // This would fix the forwarder's quote at nothing.
  expect broken_by_edit(sample(), "wei", saved => { saved.forwarder.has_quoted = true }) == rule
}

test "only restoring lets an office open the other's side, and that leaves its figures" {
  restored = (canceled_state().shipments.get("1") else panic("it's in the sample")).restored()
  expect broken_by_edit(canceled_state(), each("ann", "wei"), saved => { saved = copy restored })
    is none
  expect broken_by_edit(canceled_state(), "", saved => { saved = copy restored })
    == own_figures_rule

  var changed = copy restored
  changed.forwarder.figures.collected = 5
  expect broken_by_edit(canceled_state(), "wei", saved => { saved = copy changed })
    == own_figures_rule

  before = each(canceled_state(), ready_state())
  expect broken_by_edit(before, "wei", saved => { saved.forwarder.is_final = false })
    == own_figures_rule
}

test "the other office can put in place just the requote that was asked for" {
  raised = Side { figures: one_charge(1_100, 1_200), has_quoted: true }
  expect broken_by_edit(requoted_state(), "ann", saved => { saved.partner = raised }) is none
  expect broken_by_edit(requoted_state(), "wei", saved => { saved.partner = raised }) == rising_rule
  expect broken_by_edit(requoted_state(), "", saved => { saved.partner = raised })
    == own_figures_rule
  expect broken_by_edit(sample(), "ann", saved => { saved.partner = raised }) == own_figures_rule

  other = each(
    Side { ..raised, figures: one_charge(1_100.01, 1_200) },
    Side { ..raised, figures: one_charge(1_099.99, 1_200) },
    Side { ..raised, figures: one_charge(1_100, 1_100) },
    Side { ..raised, figures: one_charge(1_100, none) },
    Side { ..raised, figures: one_charge(1_100, 1_200, collected: 5) },
    Side { ..raised, is_final: true },
    Side { ..raised, open_quote: unanswered },
    Side { ..raised, requote: requote_to(1_100) },
  )
  expect broken_by_edit(requoted_state(), "ann", saved => { saved.partner = other })
    == own_figures_rule
}

test "nor can it drop a charge that was paid, even if the requote lacks it" {
  before = edited(requoted_state(), saved => {
    saved.partner.figures.charges.push(Charge { id: 2, name: "Storage", quoted: 0, paid: 80 })
  })

  raised = Side { figures: one_charge(1_100, 1_200), has_quoted: true }
  expect broken_by_edit(before, "ann", saved => { saved.partner = raised }) == own_figures_rule
}

test "an office never raises its quote alone" {
  rule = rising_rule
  expect broken_by_edit(sample(), "wei", saved => {
    saved.partner.figures = one_charge(999.99, 1_200)
  }) is none

  expect broken_by_edit(sample(), "wei", saved => {
    saved.partner.figures = one_charge(1_000.01, 1_200)
  }) == rule

  expect broken_by_edit(sample(), "wei", saved => { saved.partner.has_quoted = false }) == rule
  expect broken_by_edit(sample(), "ann", saved => { saved.forwarder.figures = one_charge(5, 5) })
    == rule
}

test "only the other office accepts a quote, and that's never undone" {
  rule = "only the other office accepts a quote, and that's never undone"
  waiting = edited(sample(), saved => { saved.partner.open_quote = unanswered })
  expect broken_by_edit(waiting, "ann", saved => { saved.partner.open_quote = none }) is none
  expect broken_by_edit(waiting, each("wei", ""), saved => { saved.partner.open_quote = none })
    == rule
  expect broken_by_edit(sample(), each("ann", "wei"), saved => {
    saved.partner.open_quote = unanswered
  }) == rule

  // A first quote can't pass for one that an earlier release saved.
  first = Side { figures: one_charge(400, none), has_quoted: true }
  expect broken_by_edit(sample(), "ann", saved => { saved.forwarder = first }) == rule
  expect broken_by_edit(sample(), "ann", saved => {
    saved.forwarder = Side { ..first, open_quote: unanswered }
  }) is none
}

test "an office only requotes for itself, and a requote ends when its quote is edited" {
  rule = "an office only requotes for itself, and a requote ends when its quote is edited"
  before = each(sample(), requoted_state())
  expect broken_by_edit(before, "wei", saved => { saved.partner.requote = requote_to(1_150) })
    is none
  expect broken_by_edit(before, "ann", saved => { saved.partner.requote = requote_to(1_150) })
    == rule

  (paid, lowered) = (one_charge(1_000, 1_300), one_charge(900, 1_200))
  expect broken_by_edit(requoted_state(), "wei", saved => { saved.partner.figures = paid }) is none
  expect broken_by_edit(requoted_state(), "wei", saved => { saved.partner.figures = lowered })
    == rule
}

test "a price is accepted with the change that it answers, or ends with that proposal" {
  rule = "a price is accepted with the change that it answers, or ends with that proposal"
  by_air = Details { ..sample_details("HAM-1"), mode: :air }
  (by_sea, by_rail) = (sample_details("HAM-1"), Details { ..by_air, mode: :rail })
  price = Requote { ..requote_to(1_100), for_details: by_air }
  var priced = with_proposal(sample(), :new_details(by_air))
  expect broken_by_edit(priced, "wei", saved => { saved.partner.requote = price }) is none
  expect broken_by_edit(priced, "ann", saved => { saved.forwarder.requote = price }) == rule
  unasked = each(sample(), with_proposal(sample(), :cancellation))
  expect broken_by_edit(unasked, "wei", saved => { saved.partner.requote = price }) == rule

  _ = priced.shipments.update("1", saved => { saved.partner.requote = price })
  expect broken_by_edit(priced, "ann", saved => { saved.proposal = none }) == rule
  again = Proposal { id: "b", change: :new_details(by_air) }
  expect broken_by_edit(priced, "ann", saved => { saved.proposal = again }) == rule

  raised = Side { figures: one_charge(1_100, 1_200), has_quoted: true }
  expect broken_by_edit(priced, "ann", saved => take_price(edit saved, raised, by_air)) is none
  expect broken_by_edit(priced, "ann", saved => take_price(edit saved, raised, by_sea)) == rule

  deal_rule = "the booking office doesn't change or cancel a quoted deal alone"
  unraised = Side { ..raised, figures: one_charge(1_000, 1_200) }
  expect broken_by_edit(priced, "ann", saved => take_price(edit saved, unraised, by_air))
    == deal_rule
  expect broken_by_edit(priced, "ann", saved => take_price(edit saved, raised, by_rail))
    == deal_rule
  expect broken_by_edit(requoted_state(), "ann", saved => take_price(edit saved, raised, by_air))
    == deal_rule
}

test "final figures are all paid, and their quote is given" {
  rule = "final figures are all paid, and their quote is given"
  unpaid = Side { figures: one_charge(1_000, none), has_quoted: true, is_final: true }
  expect broken_by_edit(sample(), "wei", saved => { saved.partner.is_final = true }) is none
  expect broken_by_edit(sample(), "wei", saved => { saved.partner = unpaid }) == rule
  expect broken_by_edit(sample(), "ann", saved => { saved.forwarder.is_final = true }) == rule
}

// ## Overruns

test "only the other office agrees to share an overrun, and never more than there is" {
  rule = "only the other office agrees to share an overrun, and never more than there is"
  expect broken_by_edit(sample(), "ann", saved => { saved.partner.agreed = 200 }) is none
  expect broken_by_edit(sample(), "ann", saved => { saved.partner.agreed = 200.01 }) == rule
  expect broken_by_edit(sample(), each("wei", ""), saved => { saved.partner.agreed = 200 }) == rule
}

test "an agreement is never taken back, and only shrinks with its overrun" {
  rule = "an agreement is never taken back, and only shrinks with its overrun"
  anyone = each("ann", "wei", "")
  expect broken_by_edit(agreed_state(), anyone, saved => set_overrun(edit saved, 1_200, 199.99))
    == rule
  expect broken_by_edit(agreed_state(), "wei", saved => set_overrun(edit saved, 1_900, 0)) == rule
  expect broken_by_edit(agreed_state(), "wei", saved => set_overrun(edit saved, 1_050, 49.99))
    == rule
  expect broken_by_edit(agreed_state(), "wei", saved => set_overrun(edit saved, 1_050, 50)) is none
}

test "what's agreed lies between zero and the overrun" {
  rule = "what's agreed lies between zero and the overrun"
  expect broken_by_edit(agreed_state(), "wei", saved => set_overrun(edit saved, 1_050, 50.01))
    == rule
  expect broken_by_edit(agreed_state(), "wei", saved => set_overrun(edit saved, 900, 200)) == rule
  expect broken_by_edit(agreed_state(), "wei", saved => set_overrun(edit saved, 900, 0)) is none
}

// ## History

test "the history is only added to, in one's own name" {
  rule = "the history is only added to, in one's own name"
  honest = booking_by("wei", :partner)
  forged = each(booking_by("ann", :partner), booking_by("wei", :forwarder), Event {
    ..honest,
    at: Moment.epoch(),
  })

  expect broken_by(sample(), "wei", :clerk, db => db.history.put(("1", "b"), honest)) is none
  expect broken_by(sample(), "wei", :clerk, db => db.history.put(("1", "b"), forged)) == rule
  expect broken_by(sample(), "wei", :clerk, db => db.history.put(("1", "a"), honest)) == rule
  expect broken_by(sample(), "ann", :admin, db => db.history.remove(("1", "a"))) == rule
}

test "only an office writes its own notes" {
  note =
    Private("partner", Note { author_id: "wei", at: Moment.epoch(), text: "Chase the trucker" })
  expect broken_by(sample(), "wei", :clerk, db => db.notes.put(("1", "a"), note)) is none
  rule = "only an office writes its own notes"
  expect broken_by(sample(), "ann", :admin, db => db.notes.put(("1", "a"), note)) == rule

  var noted = sample()
  noted.notes.put(("1", "a"), note)
  hers = Private("forwarder", Note { author_id: "ann", at: Moment.epoch(), text: "Mine now" })
  expect broken_by(noted, "ann", :admin, db => db.notes.put(("1", "a"), hers)) == rule
  expect broken_by(noted, "ann", :admin, db => db.notes.remove(("1", "a"))) == rule
}

// ## Statements

test "only a manager closes a month, once it has ended" {
  rule = "only a manager closes a month, once it has ended"
  expect broken_by(ready_state(), "ann", :manager, db => force_close(edit db, february)) is none
  expect broken_by(ready_state(), "ann", :clerk, db => force_close(edit db, february)) == rule
  expect broken_by(ready_state(), "ann", :manager, db => force_close(edit db, march)) == rule
}

test "months close in order" {
  var before = ready_state()
  before.statements.put(january, Statement { closed: signed_by("ann"), total: Split {} })
  expect broken_by(before, "ann", :manager, db => force_close(edit db, february)) is none
  expect broken_by(before, "ann", :manager, db => force_close(edit db, december))
    == "months close in order"
}

test "a shipment is only settled at its final figures, with both quotes accepted" {
  rule = "a shipment is only settled at its final figures, with both quotes accepted"
  expect broken_by(sample(), "ann", :manager, db => force_close(edit db, february)) == rule

  half_final = edited(ready_state(), saved => {
    if each(true, false) {
      saved.forwarder.is_final = false
    } else {
      saved.partner.is_final = false
    }
  })

  expect broken_by(half_final, "ann", :manager, db => force_close(edit db, february)) == rule

  expect broken_by_edit(ready_state(), "ann", saved => { saved.settled = Split {} }) == rule

  office = each(Office.forwarder, Office.partner)
  (at_a_cent, at_zero) = (unaccepted_state(office, 0.01), unaccepted_state(office, 0))
  expect broken_by(at_a_cent, "ann", :manager, db => force_close(edit db, february)) == rule
  expect broken_by(at_zero, "ann", :manager, db => force_close(edit db, february)) is none
}

test "a closed statement never changes" {
  rule = "a closed statement never changes"
  expect broken_by(closed_state(), "ann", :admin, db => db.statements.remove(january)) == rule
  expect broken_by(closed_state(), "ann", :admin, db => db.lines.remove((january, "1"))) == rule

  late = Line { month: january, shipment_id: "2", change: Split {}, is_correction: false }
  expect broken_by(closed_state(), "ann", :admin, db => db.lines.put((january, "2"), late)) == rule
}

test "a closed statement keeps its customers' names" {
  rule = "a closed statement keeps its customers' names"
  var db = closed_state()
  expect broken_by_edit(db, "ann", saved => { saved.details.customer = "Other" }) == rule

  _ = db.shipments.update("1", saved => { saved = saved.with_customer("Other", january) })
  expect broken_by_edit(db, "ann", saved => { saved.details.customer = "Third" }) is none
  expect broken_by_edit(db, each("ann", "wei"), saved => saved.former_customers.clear()) == rule

  db.statements.put(february, Statement { closed: signed_by("ann"), total: Split {} })
  expect broken_by_edit(db, "ann", saved => { saved = saved.with_customer("Third", january) })
    == rule
  expect broken_by_edit(db, "ann", saved => { saved = saved.with_customer("Third", february) })
    is none
}

test "a closed statement keeps the offices' names" {
  rule = "a closed statement keeps the offices' names"
  (first, second) =
    (State {}.partnership, Partnership { ..State {}.partnership, partner: "Ningbo" })
  expect broken_by(closed_state(), "ann", :admin, db => { db.partnership = second }) == rule
  expect broken_by(closed_state(), "ann", :admin, db => db.set_partnership(second)) is none

  var renamed = closed_state()
  renamed.set_partnership(second)
  expect broken_by(renamed, "ann", :admin, db => db.former_partnerships.remove(january)) == rule
  expect broken_by(renamed, "ann", :admin, db => db.former_partnerships.put(january, second))
    == rule

  // This month would close under names that the offices may no longer have.
  early = each(first, second)
  expect broken_by(renamed, "ann", :admin, db => db.former_partnerships.put(february, early))
    == rule
}

test "only a manager of the office that's due confirms a payment" {
  rule = "only a manager of the office that's due confirms a payment"
  receipt = signed_by("wei")
  expect broken_by(closed_state(), "wei", :manager, db => db.receipts.put(january, receipt)) is none
  expect broken_by(closed_state(), "wei", :clerk, db => db.receipts.put(january, receipt)) == rule
  expect broken_by(closed_state(), "ann", :admin, db => db.receipts.put(january, receipt)) == rule
}

test "a confirmed payment is never removed or rewritten" {
  rule = "a confirmed payment is never removed or rewritten"
  var paid = closed_state()
  paid.receipts.put(january, Signature { user_id: "mei", at: Moment.epoch() })
  expect broken_by(paid, "wei", :admin, db => db.receipts.remove(january)) == rule
  expect broken_by(paid, "wei", :admin, db => db.receipts.put(january, signed_by("wei"))) == rule
}

test "a close or a payment is signed by whoever made it, at that time" {
  rule = "a close or a payment is signed by whoever made it, at that time"
  forged = each(signed_by("ann"), Signature { user_id: "wei", at: Moment.epoch() })
  expect broken_by(closed_state(), "wei", :manager, db => db.receipts.put(january, forged)) == rule
  expect broken_by(ready_state(), "wei", :manager, db => force_close(edit db, february)) == rule
}

test "nothing is settled twice" {
  expect broken_by(closed_state(), "ann", :manager, db => force_close(edit db, february))
    == "nothing is settled twice"
}

test "a statement's amount is the sum of its lines" {
  broken = broken_by(ready_state(), "ann", :manager, db => {
    force_close(edit db, february)
    _ = db.statements.update(february, closed => { closed.total = Split {} })
  })

  expect broken == "a statement's amount is the sum of its lines"
}
