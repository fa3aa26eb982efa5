// These tests break each rule in rules.stet on purpose. The mutations never do, so nothing else
// would notice if a rule were weakened or removed.
import system { FakeDisk }
import ../share/details { BookingChange }
import ../share/figures { Amount, Charge, Figures, Money }
import ./model/shipment { Proposal }
import ./model/side { OpenQuote, Requote }
import ./support/samples { december, february, january, march, one_charge, sample_details }

// Ann works at the forwarder, which has booked shipment 1, and Wei works at the partner, which has
// paid 200 over its quote.
fn sample_state() -> State {
  var sample = State {}
  sample.people.put("ann", Person { name: "Ann", office: :forwarder })
  sample.people.put("wei", Person { name: "Wei", office: :partner })
  partner = Side { figures: one_charge(1_000, 1_200), has_quoted: true }
  sample.shipments.put("1", Shipment {
    details: sample_details("HAM-1"),
    booked_by: :forwarder,
    partner,
  })

  sample.history.put(("1", "a"), booking_by("ann", :forwarder))
  sample
}

const unanswered = OpenQuote { given_at: Moment.epoch() }

fn booking_by(author_id: Str, office: Office) -> Event {
  Event { author_id, office, at: signed_by(author_id).at, deed: :booked }
}

// Returns the name of the rule that refuses this edit, or none if it's allowed.
fn broken_rule(user_id: Str, role: Role, make_edit: fn(edit State)) -> Text? {
  broken_from(sample_state(), user_id, role, db => make_edit(edit db))
}

// Every edit is made in the first moment of March 2027.
fn signed_by(user_id: Str) -> Signature {
  Signature { user_id, at: march.first_day().start_of_day() }
}

fn broken_from(before: State, user_id: Str, role: Role, make_edit: fn(edit State)) -> Text? {
  var after = copy before
  var tx = saved_state.fake_tx(user_id, signed_by(user_id).at, role.rank())
  make_edit(edit after)
  saved_state.run_rules(before, after, edit tx)
  tx.broken_rule.map(rule => "{rule.text()}")
}

// The same for a clerk's edit to shipment 1.
fn broken_by_edit(user_id: Str, make_edit: fn(edit Shipment)) -> Text? {
  broken_rule(user_id, :clerk, db => {
    _ = db.shipments.update("1", saved => make_edit(edit saved))
  })
}

test "only an admin names the offices" {
  expect broken_rule("ann", :admin, db => { db.partnership.partner = "Ningbo" }) is none
  expect broken_rule("ann", :manager, db => { db.partnership.partner = "Ningbo" })
    == "only an admin names the offices"
}

test "nobody moves to the other office" {
  moved = Person { name: "Ann", office: :partner }
  expect broken_rule("ann", :admin, db => db.people.put("ann", moved))
    == "nobody moves to the other office"
}

test "only an admin or an office's own manager adds or removes its people" {
  rule = "only an admin or an office's own manager adds or removes its people"
  mei = Person { name: "Mei", office: :partner }
  expect broken_rule("wei", :manager, db => db.people.put("mei", mei)) is none
  expect broken_rule("ann", :admin, db => db.people.put("mei", mei)) is none
  expect broken_rule("wei", :clerk, db => db.people.put("mei", mei)) == rule
  expect broken_rule(each("ann", ""), :manager, db => db.people.put("mei", mei)) == rule
  expect broken_rule("ann", :manager, db => db.people.remove("wei")) == rule
}

// The forwarder's admin edits the rows, and gives these roles to Li and Bo. Those two can sign in
// at the partner, and each begins as a clerk.
fn broken_from_outside(given: [Role], make_edit: fn(edit State)) -> Text? {
  with saved_state.Store = database.open(store_options) {
    var before = sample_state()
    var tx = saved_state.fake_tx("ann", signed_by("ann").at, Role.admin.rank())
    password = members.hash_password("a-password", database)
    for i, name in ["li", "bo"] {
      id = members.add_account(edit tx, "{name}@example.com", password, database).id
      before.people.put(id, Person { name, office: :partner })
      if given.get(i) is some(role) {
        members.set_role(edit tx, id, role.rank(), members.allowed_by_app(), database)
      }
    }

    var after = copy before
    make_edit(edit after)
    saved_state.run_rules(before, after, edit tx)
    tx.broken_rule.map(rule => "{rule.text()}")
  }
}

test "an office's people only change from outside to give it an admin that it lacks"
    with Fs, Disk = FakeDisk() {
  rule = "an office's people only change from outside to give it an admin that it lacks"
  mei = Person { name: "Mei", office: :partner }
  expect broken_from_outside([], db => db.people.put("mei", mei)) is none
  expect broken_from_outside([:admin], _ => {}) is none
  expect broken_from_outside([:manager], _ => {}) == rule
  expect broken_from_outside([:admin, :admin], _ => {}) == rule
  expect broken_from_outside([:admin], db => db.people.put("mei", mei)) == rule
  expect broken_from_outside([:admin], db => db.people.remove("wei")) == rule
}

test "the currency is fixed once there's a shipment" {
  expect broken_rule("ann", :admin, db => { db.partnership.currency = :eur })
    == "the currency is fixed once there's a shipment"
}

test "a booking only changes as its office wants, and nobody deletes one" {
  rule = "a booking only changes as its office wants, and nobody deletes one"
  expect broken_by_edit("ann", saved => { saved.details.customer = "Other" }) is none
  expect broken_by_edit("wei", saved => { saved.details.customer = "Other" }) == rule
  expect broken_by_edit("wei", saved => { saved.is_canceled = true }) == rule
  expect broken_by_edit(each("ann", "wei"), saved => { saved.booked_by = :partner }) == rule
  expect broken_rule("ann", :admin, db => db.shipments.remove("1")) == rule

  booked = Shipment { details: sample_details("SHA-2"), booked_by: :partner }
  expect broken_rule("wei", :clerk, db => db.shipments.put("2", booked)) is none
  expect broken_rule("ann", :admin, db => db.shipments.put("2", booked)) == rule
}

test "the booking office doesn't change or cancel a quoted deal alone" {
  rule = "the booking office doesn't change or cancel a quoted deal alone"
  booked = sample_details("HAM-1")
  changed = each(
    Details { ..booked, mode: :air },
    Details { ..booked, origin: "Xiamen" },
    Details { ..booked, destination: "Kiel" },
    sample_details("HAM-1", "2027-03-10"),
    sample_details("HAM-1", "2028-02-10"),
  )
  (quoted, collected) = (Side { has_quoted: true }, Side { figures: Figures { collected: 0.01 } })
  expect broken_by_booker(Side {}, each(quoted, collected), saved => { saved.details = changed })
    == rule
  expect broken_by_booker(quoted, Side {}, saved => { saved.details = changed }) == rule

  unaccepted = Side { has_quoted: true, open_quote: unanswered }
  expect broken_by_booker(unaccepted, Side {}, saved => { saved.details = changed }) is none
  expect broken_by_booker(Side {}, unaccepted, saved => { saved.details = changed }) == rule

  later = sample_details("HAM-1", "2027-02-28")
  expect broken_by_booker(quoted, quoted, saved => { saved.details = later }) is none
  expect broken_by_booker(quoted, Side {}, saved => { saved.is_canceled = true }) == rule
  expect broken_by_booker(Side {}, quoted, saved => { saved.is_canceled = true }) == rule
  expect broken_by_booker(Side {}, Side {}, saved => { saved.is_canceled = true }) is none
}

// Ann edits shipment 1, which has these sides.
fn broken_by_booker(forwarder: Side, partner: Side, make_edit: fn(edit Shipment)) -> Text? {
  var before = sample_state()
  before.shipments.put("1", Shipment {
    details: sample_details("HAM-1"),
    booked_by: :forwarder,
    forwarder,
    partner,
  })

  broken_from(before, "ann", :admin, db => {
    _ = db.shipments.update("1", saved => make_edit(edit saved))
  })
}

fn with_proposal(take db: State, change: BookingChange) -> State {
  _ = db.shipments.update("1", saved => { saved.proposal = Proposal { id: "a", change } })
  db
}

// Someone edits shipment 1, and ends its proposal.
fn broken_by_ending(before: State, user_id: Str, make_edit: fn(edit Shipment)) -> Text? {
  broken_from(before, user_id, :clerk, db => {
    _ = db.shipments.update("1", saved => {
      make_edit(edit saved)
      saved.proposal = none
    })
  })
}

test "the other office can make the change that was proposed, and no other" {
  rule = "a booking only changes as its office wants, and nobody deletes one"
  by_air = Details { ..sample_details("HAM-1"), mode: :air }
  editing = with_proposal(sample_state(), :new_details(by_air))
  expect broken_by_ending(editing, "wei", saved => { saved.details = by_air }) is none
  expect broken_by_ending(editing, "", saved => { saved.details = by_air }) == rule
  expect broken_by_ending(editing, "wei", saved => { saved.details.mode = :rail }) == rule
  expect broken_by_ending(editing, "ann", saved => { saved.details = by_air })
    == "the booking office doesn't change or cancel a quoted deal alone"

  either = each(editing, with_proposal(sample_state(), :cancellation))
  both = broken_by_ending(either, "wei", saved => {
    saved.details = by_air
    saved.is_canceled = true
  })

  expect both == rule
}

test "only the booking office proposes, and a proposal ends when its booking changes or is settled" {
  rule =
    "only the booking office proposes, and a proposal ends when its booking changes or is settled"
  proposal = Proposal { id: "b", change: :cancellation }
  expect broken_by_edit("ann", saved => { saved.proposal = proposal }) is none
  expect broken_by_edit(each("wei", ""), saved => { saved.proposal = proposal }) == rule

  waiting = with_proposal(ready_state(), :cancellation)
  expect broken_from(waiting, "ann", :manager, db => force_close(edit db, february)) == rule
  for (user_id, is_canceling) in [("ann", false), ("wei", true)] {
    broken = broken_from(waiting, user_id, :clerk, db => {
      _ = db.shipments.update("1", saved => {
        if is_canceling { saved.is_canceled = true } else { saved.details.customer = "Other" }
      })
    })

    expect broken == rule
  }
}

test "the history is only added to, in one's own name" {
  rule = "the history is only added to, in one's own name"
  honest = booking_by("wei", :partner)
  forged = each(booking_by("ann", :partner), booking_by("wei", :forwarder), Event {
    ..honest,
    at: Moment.epoch(),
  })

  expect broken_rule("wei", :clerk, db => db.history.put(("1", "b"), honest)) is none
  expect broken_rule("wei", :clerk, db => db.history.put(("1", "b"), forged)) == rule
  expect broken_rule("wei", :clerk, db => db.history.put(("1", "a"), honest)) == rule
  expect broken_rule("ann", :admin, db => db.history.remove(("1", "a"))) == rule
}

const own_figures_rule =
  "only an office changes its own figures, or else the other accepts its requote"

const rising_rule = "a quote only rises to a requote that the other office accepts"

test "only an office changes its own figures" {
  rule = own_figures_rule
  expect broken_by_edit("wei", saved => { saved.partner.figures.collected = 5 }) is none
  expect broken_by_edit(each("ann", ""), saved => { saved.partner.figures.collected = 5 }) == rule
  expect broken_by_edit("wei", saved => { saved.forwarder.figures.collected = 5 }) == rule
  expect broken_by_edit("ann", saved => { saved.partner.is_final = true }) == rule

  // This would fix the forwarder's quote at nothing.
  expect broken_by_edit("wei", saved => { saved.forwarder.has_quoted = true }) == rule
}

test "an office never raises its quote alone" {
  rule = rising_rule
  expect broken_by_edit("wei", saved => { saved.partner.figures = one_charge(999.99, 1_200) })
    is none
  expect broken_by_edit("wei", saved => { saved.partner.figures = one_charge(1_000.01, 1_200) })
    == rule
  expect broken_by_edit("wei", saved => { saved.partner.has_quoted = false }) == rule
  expect broken_by_edit("ann", saved => { saved.forwarder.figures = one_charge(5, 5) }) == rule
}

// Someone edits shipment 1, which is as `before` has it.
fn broken_in(before: State, user_id: Str, make_edit: fn(edit Shipment)) -> Text? {
  broken_from(before, user_id, :admin, db => {
    _ = db.shipments.update("1", saved => make_edit(edit saved))
  })
}

test "only the other office accepts a quote, and that's never undone" {
  rule = "only the other office accepts a quote, and that's never undone"
  var waiting = sample_state()
  _ = waiting.shipments.update("1", saved => { saved.partner.open_quote = unanswered })
  expect broken_in(waiting, "ann", saved => { saved.partner.open_quote = none }) is none
  expect broken_in(waiting, each("wei", ""), saved => { saved.partner.open_quote = none }) == rule
  expect broken_by_edit(each("ann", "wei"), saved => { saved.partner.open_quote = unanswered })
    == rule

  // A first quote can't pass for one that an earlier release saved.
  first = Side { figures: one_charge(400, none), has_quoted: true }
  expect broken_by_edit("ann", saved => { saved.forwarder = first }) == rule
  expect broken_by_edit("ann", saved => {
    saved.forwarder = Side { ..first, open_quote: unanswered }
  }) is none
}

fn requote_to(quoted: Amount) -> Requote {
  charges = one_charge(quoted, none).quoted_charges()
  Requote { id: "a", charges, reason: "Fuel", for_details: none }
}

// The partner asks to raise its quote on shipment 1 to 1,100.
fn requoted_state() -> State {
  var db = sample_state()
  _ = db.shipments.update("1", saved => { saved.partner.requote = requote_to(1_100) })
  db
}

test "the other office can put in place just the requote that was asked for" {
  raised = Side { figures: one_charge(1_100, 1_200), has_quoted: true }
  expect broken_in(requoted_state(), "ann", saved => { saved.partner = raised }) is none
  expect broken_in(requoted_state(), "wei", saved => { saved.partner = raised }) == rising_rule
  expect broken_in(requoted_state(), "", saved => { saved.partner = raised }) == own_figures_rule
  expect broken_by_edit("ann", saved => { saved.partner = raised }) == own_figures_rule

  other = each(
    Side { ..raised, figures: one_charge(1_100.01, 1_200) },
    Side { ..raised, figures: one_charge(1_099.99, 1_200) },
    Side { ..raised, figures: one_charge(1_100, 1_100) },
    Side { ..raised, figures: one_charge(1_100, none) },
    Side { ..raised, figures: one_charge(1_100, 1_200, collected: 5) },
    Side { ..raised, is_final: true },
    Side { ..raised, open_quote: unanswered },
    Side { ..raised, requote: requote_to(1_100) },
  )
  expect broken_in(requoted_state(), "ann", saved => { saved.partner = other }) == own_figures_rule
}

test "nor can it drop a charge that was paid, even if the requote lacks it" {
  var before = requoted_state()
  _ = before.shipments.update("1", saved => {
    saved.partner.figures.charges.push(Charge { id: 2, name: "Storage", quoted: 0, paid: 80 })
  })

  raised = Side { figures: one_charge(1_100, 1_200), has_quoted: true }
  expect broken_in(before, "ann", saved => { saved.partner = raised }) == own_figures_rule
}

test "an office only requotes for itself, and a requote ends when its quote is edited" {
  rule = "an office only requotes for itself, and a requote ends when its quote is edited"
  before = each(sample_state(), requoted_state())
  expect broken_in(before, "wei", saved => { saved.partner.requote = requote_to(1_150) }) is none
  expect broken_in(before, "ann", saved => { saved.partner.requote = requote_to(1_150) }) == rule

  (paid, lowered) = (one_charge(1_000, 1_300), one_charge(900, 1_200))
  expect broken_in(requoted_state(), "wei", saved => { saved.partner.figures = paid }) is none
  expect broken_in(requoted_state(), "wei", saved => { saved.partner.figures = lowered }) == rule
}

test "a price is accepted with the change that it answers, or ends with that proposal" {
  rule = "a price is accepted with the change that it answers, or ends with that proposal"
  by_air = Details { ..sample_details("HAM-1"), mode: :air }
  price = Requote { ..requote_to(1_100), for_details: by_air }
  var priced = with_proposal(sample_state(), :new_details(by_air))
  expect broken_in(priced, "wei", saved => { saved.partner.requote = price }) is none
  expect broken_in(priced, "ann", saved => { saved.forwarder.requote = price }) == rule
  unasked = each(sample_state(), with_proposal(sample_state(), :cancellation))
  expect broken_in(unasked, "wei", saved => { saved.partner.requote = price }) == rule

  _ = priced.shipments.update("1", saved => { saved.partner.requote = price })
  expect broken_by_ending(priced, "ann", _ => {}) == rule
  again = Proposal { id: "b", change: :new_details(by_air) }
  expect broken_in(priced, "ann", saved => { saved.proposal = again }) == rule

  raised = Side { figures: one_charge(1_100, 1_200), has_quoted: true }
  expect broken_by_accepting(priced, raised, by_air) is none
  expect broken_by_accepting(priced, raised, sample_details("HAM-1")) == rule

  deal_rule = "the booking office doesn't change or cancel a quoted deal alone"
  unraised = Side { ..raised, figures: one_charge(1_000, 1_200) }
  expect broken_by_accepting(priced, unraised, by_air) == deal_rule
  expect broken_by_accepting(priced, raised, Details { ..by_air, mode: :rail }) == deal_rule
  expect broken_by_accepting(requoted_state(), raised, by_air) == deal_rule
}

// Ann leaves shipment 1 with this side and these details, and no proposal.
fn broken_by_accepting(before: State, partner: Side, details: Details) -> Text? {
  broken_by_ending(before, "ann", saved => { saved = Shipment { ..saved, partner, details } })
}

test "no requote waits on a canceled shipment" {
  canceled = state_with(:partner, one_charge(1_000, none), is_canceled: true)
  expect broken_in(canceled, "wei", saved => { saved.partner.requote = requote_to(1_100) })
    == "no requote waits on a canceled shipment"
}

test "a reference that was quoted under stays with its shipment" {
  rule = "a reference that was quoted under stays with its shipment"
  quoted = state_with(:forwarder, one_charge(400, none), is_canceled: false)
  var renamed = copy quoted
  _ = renamed.shipments.update("1", saved => { saved.details.reference = "VOID" })
  expect broken_from(quoted, "ann", :admin, db => { db = copy renamed }) == rule

  var misheld = copy renamed
  misheld.hold_reference("HAM-1", "2")
  expect broken_from(quoted, "ann", :admin, db => { db = copy misheld }) == rule

  renamed.hold_reference("HAM-1", "1")
  expect broken_from(quoted, "ann", :clerk, db => { db = copy renamed }) is none

  again = Shipment { details: sample_details("ham-1"), booked_by: :forwarder }
  expect broken_from(renamed, "ann", :admin, db => db.shipments.put("2", again)) == rule
  expect broken_from(renamed, "ann", :admin, db => db.former_references.remove("ham-1")) == rule
}

test "only the other office agrees to share an overrun, and never more than there is" {
  rule = "only the other office agrees to share an overrun, and never more than there is"
  expect broken_by_edit("ann", saved => { saved.partner.agreed = 200 }) is none
  expect broken_by_edit("ann", saved => { saved.partner.agreed = 200.01 }) == rule
  expect broken_by_edit(each("wei", ""), saved => { saved.partner.agreed = 200 }) == rule
}

// The same as `broken_by_edit`, once the forwarder has agreed to share all of the 200.
fn broken_once_agreed(user_id: Str, figures: Figures, agreed: Money) -> Text? {
  var before = sample_state()
  _ = before.shipments.update("1", saved => { saved.partner.agreed = 200 })
  broken_from(before, user_id, :admin, db => {
    _ = db.shipments.update("1", saved => {
      saved.partner = Side { ..saved.partner, figures, agreed }
    })
  })
}

test "an agreement is never taken back, and only shrinks with its overrun" {
  rule = "an agreement is never taken back, and only shrinks with its overrun"
  expect broken_once_agreed(each("ann", "wei", ""), one_charge(1_000, 1_200), 199.99) == rule
  expect broken_once_agreed("wei", one_charge(1_000, 1_900), 0) == rule
  expect broken_once_agreed("wei", one_charge(1_000, 1_050), 49.99) == rule
  expect broken_once_agreed("wei", one_charge(1_000, 1_050), 50) is none
}

test "what's agreed lies between zero and the overrun" {
  rule = "what's agreed lies between zero and the overrun"
  expect broken_once_agreed("wei", one_charge(1_000, 1_050), 50.01) == rule
  expect broken_once_agreed("wei", one_charge(1_000, 900), 200) == rule
  expect broken_once_agreed("wei", one_charge(1_000, 900), 0) is none
}

test "final figures are all paid, and their quote is given" {
  rule = "final figures are all paid, and their quote is given"
  unpaid = Side { figures: one_charge(1_000, none), has_quoted: true, is_final: true }
  expect broken_by_edit("wei", saved => { saved.partner.is_final = true }) is none
  expect broken_by_edit("wei", saved => { saved.partner = unpaid }) == rule
  expect broken_by_edit("ann", saved => { saved.forwarder.is_final = true }) == rule
}

// Shipment 1 has just these figures, on this office's side.
fn state_with(office: Office, figures: Figures, is_canceled: Bool) -> State {
  var db = sample_state()
  blank = Shipment { details: sample_details("HAM-1"), booked_by: :forwarder, is_canceled }
  db.shipments.put("1", blank.with_side(office, Side { figures, has_quoted: true }))
  db
}

fn broken_by_canceling(office: Office, figures: Figures) -> Text? {
  before = with_proposal(state_with(office, figures, is_canceled: false), :cancellation)
  broken_by_ending(before, "wei", saved => { saved.is_canceled = true })
}

test "no money has moved on a canceled shipment" {
  rule = "no money has moved on a canceled shipment"
  office = each(Office.forwarder, Office.partner)
  expect broken_by_canceling(office, one_charge(1_000, none)) is none
  expect broken_by_canceling(office, one_charge(1_000, 0)) is none
  expect broken_by_canceling(office, one_charge(1_000, 0.01)) == rule
  expect broken_by_canceling(office, Figures { collected: 0.01 }) == rule

  broken = broken_from(state_with(office, Figures {}, is_canceled: true), "wei", :clerk, db => {
    _ = db.shipments.update("1", saved => { saved.partner.figures.collected = 0.01 })
  })

  expect broken == rule
}

// Shipment 1 is canceled, and both sides are final with no charges.
fn canceled_state() -> State {
  var db = sample_state()
  finished = Side { has_quoted: true, is_final: true }
  _ = db.shipments.update("1", saved => {
    saved = Shipment { ..saved, forwarder: finished, partner: finished, is_canceled: true }
  })

  db
}

test "a restored shipment is open on both sides" {
  rule = "a restored shipment is open on both sides"
  is_own_side_opened = each(false, true)
  broken = broken_in(canceled_state(), "wei", saved => {
    saved.is_canceled = false
    saved.partner.is_final = not is_own_side_opened
  })

  expect broken == rule
}

test "only restoring lets an office open the other's side, and that leaves its figures" {
  restored = (canceled_state().shipments.get("1") else panic("it's in the sample")).restored()
  expect broken_in(canceled_state(), each("ann", "wei"), saved => { saved = copy restored }) is none
  expect broken_in(canceled_state(), "", saved => { saved = copy restored }) == own_figures_rule

  var edited = copy restored
  edited.forwarder.figures.collected = 5
  expect broken_in(canceled_state(), "wei", saved => { saved = copy edited }) == own_figures_rule

  before = each(canceled_state(), ready_state())
  expect broken_in(before, "wei", saved => { saved.forwarder.is_final = false }) == own_figures_rule
}

// ## Closing

// Both sides of shipment 1 are final.
fn ready_state() -> State {
  var db = sample_state()
  _ = db.shipments.update("1", saved => {
    saved.forwarder.is_final = true
    saved.partner.is_final = true
  })

  db
}

// Puts all of shipment 1 on a statement, with none of close_month's care.
fn force_close(edit db: State, month: YearMonth) {
  saved = db.shipments.get("1") else panic("it's in the sample")
  total = saved.split()
  db.statements.put(month, Statement { closed: signed_by("ann"), total })
  db.lines.put((month, "1"), Line { month, shipment_id: "1", change: total, is_correction: false })
  db.shipments.put("1", Shipment { ..saved, settled: total })
}

// Shipment 1 was settled in January, and the partner is due 500.
fn closed_state() -> State {
  var db = ready_state()
  force_close(edit db, january)
  db
}

test "only a manager closes a month, once it has ended" {
  rule = "only a manager closes a month, once it has ended"
  expect broken_from(ready_state(), "ann", :manager, db => force_close(edit db, february)) is none
  expect broken_from(ready_state(), "ann", :clerk, db => force_close(edit db, february)) == rule
  expect broken_from(ready_state(), "ann", :manager, db => force_close(edit db, march)) == rule
}

test "months close in order" {
  var before = ready_state()
  before.statements.put(january, Statement { closed: signed_by("ann"), total: Split {} })
  expect broken_from(before, "ann", :manager, db => force_close(edit db, february)) is none
  expect broken_from(before, "ann", :manager, db => force_close(edit db, december))
    == "months close in order"
}

test "a shipment is only settled at its final figures, with both quotes accepted" {
  rule = "a shipment is only settled at its final figures, with both quotes accepted"
  expect broken_rule("ann", :manager, db => force_close(edit db, february)) == rule

  var half_final = ready_state()
  _ = half_final.shipments.update("1", saved => {
    if each(true, false) {
      saved.forwarder.is_final = false
    } else {
      saved.partner.is_final = false
    }
  })

  expect broken_from(half_final, "ann", :manager, db => force_close(edit db, february)) == rule

  at_nothing = broken_from(ready_state(), "ann", :manager, db => {
    _ = db.shipments.update("1", saved => { saved.settled = Split {} })
  })

  expect at_nothing == rule

  office = each(Office.forwarder, Office.partner)
  expect broken_by_settling_unaccepted(office, 0.01) == rule
  expect broken_by_settling_unaccepted(office, 0) is none
}

fn broken_by_settling_unaccepted(office: Office, quoted: Amount) -> Text? {
  var before = ready_state()
  figures = one_charge(quoted, 50)
  unaccepted = Side { figures, has_quoted: true, is_final: true, open_quote: unanswered }
  _ = before.shipments.update("1", saved => { saved = saved.with_side(office, unaccepted) })
  broken_from(before, "ann", :manager, db => force_close(edit db, february))
}

test "a closed statement never changes" {
  rule = "a closed statement never changes"
  expect broken_from(closed_state(), "ann", :admin, db => db.statements.remove(january)) == rule
  expect broken_from(closed_state(), "ann", :admin, db => db.lines.remove((january, "1"))) == rule

  late = Line { month: january, shipment_id: "2", change: Split {}, is_correction: false }
  expect broken_from(closed_state(), "ann", :admin, db => db.lines.put((january, "2"), late))
    == rule
}

test "a settled shipment's booking is fixed, but for its office renaming the customer" {
  rule = "a booking only changes as its office wants, and nobody deletes one"
  settled = closed_state().shipments.get("1") else panic("it's in the sample")
  renamed = settled.with_customer("Other", january)
  expect broken_in(closed_state(), "ann", saved => { saved = copy renamed }) is none
  expect broken_in(closed_state(), each("wei", ""), saved => { saved = copy renamed }) == rule

  start = each(settled, renamed)
  changed = each(
    Shipment { ..start, is_canceled: true },
    Shipment { ..start, details: Details { ..start.details, reference: "HAM-2" } },
    Shipment { ..start, details: Details { ..start.details, mode: :air } },
    Shipment { ..renamed, forwarder: Side { ..renamed.forwarder, is_final: false } },
  )
  expect broken_in(closed_state(), "ann", saved => { saved = copy changed }) == rule
}

test "a closed statement keeps its customers' names" {
  rule = "a closed statement keeps its customers' names"
  var db = closed_state()
  expect broken_in(db, "ann", saved => { saved.details.customer = "Other" }) == rule

  _ = db.shipments.update("1", saved => { saved = saved.with_customer("Other", january) })
  expect broken_in(db, "ann", saved => { saved.details.customer = "Third" }) is none
  expect broken_in(db, each("ann", "wei"), saved => saved.former_customers.clear()) == rule

  db.statements.put(february, Statement { closed: signed_by("ann"), total: Split {} })
  expect broken_in(db, "ann", saved => { saved = saved.with_customer("Third", january) }) == rule
  expect broken_in(db, "ann", saved => { saved = saved.with_customer("Third", february) }) is none
}

test "a closed statement keeps the offices' names" {
  rule = "a closed statement keeps the offices' names"
  (first, second) =
    (State {}.partnership, Partnership { ..State {}.partnership, partner: "Ningbo" })
  expect broken_from(closed_state(), "ann", :admin, db => { db.partnership = second }) == rule
  expect broken_from(closed_state(), "ann", :admin, db => db.set_partnership(second)) is none

  var renamed = closed_state()
  renamed.set_partnership(second)
  expect broken_from(renamed, "ann", :admin, db => db.closed_terms.remove(january)) == rule
  expect broken_from(renamed, "ann", :admin, db => db.closed_terms.put(january, second)) == rule

  // This month would close under names that the offices may no longer have.
  terms = each(first, second)
  expect broken_from(renamed, "ann", :admin, db => db.closed_terms.put(february, terms)) == rule
}

test "nothing is settled twice" {
  expect broken_from(closed_state(), "ann", :manager, db => force_close(edit db, february))
    == "nothing is settled twice"
}

test "a statement's amount is the sum of its lines" {
  broken = broken_from(ready_state(), "ann", :manager, db => {
    force_close(edit db, february)
    _ = db.statements.update(february, closed => { closed.total = Split {} })
  })

  expect broken == "a statement's amount is the sum of its lines"
}

test "only a manager of the office that's due confirms a payment" {
  rule = "only a manager of the office that's due confirms a payment"
  receipt = signed_by("wei")
  expect broken_from(closed_state(), "wei", :manager, db => db.receipts.put(january, receipt))
    is none
  expect broken_from(closed_state(), "wei", :clerk, db => db.receipts.put(january, receipt)) == rule
  expect broken_from(closed_state(), "ann", :admin, db => db.receipts.put(january, receipt)) == rule
}

test "a confirmed payment is never removed or rewritten" {
  rule = "a confirmed payment is never removed or rewritten"
  var paid = closed_state()
  paid.receipts.put(january, Signature { user_id: "mei", at: Moment.epoch() })
  expect broken_from(paid, "wei", :admin, db => db.receipts.remove(january)) == rule
  expect broken_from(paid, "wei", :admin, db => db.receipts.put(january, signed_by("wei"))) == rule
}

test "a close or a payment is signed by whoever made it, at that time" {
  rule = "a close or a payment is signed by whoever made it, at that time"
  forged = each(signed_by("ann"), Signature { user_id: "wei", at: Moment.epoch() })
  expect broken_from(closed_state(), "wei", :manager, db => db.receipts.put(january, forged))
    == rule
  expect broken_from(ready_state(), "wei", :manager, db => force_close(edit db, february)) == rule
}

// ## Notes

test "only an office writes its own notes" {
  note =
    Private("partner", Note { author_id: "wei", at: Moment.epoch(), text: "Chase the trucker" })
  expect broken_rule("wei", :clerk, db => db.notes.put(("1", "a"), note)) is none
  rule = "only an office writes its own notes"
  expect broken_rule("ann", :admin, db => db.notes.put(("1", "a"), note)) == rule

  var noted = sample_state()
  noted.notes.put(("1", "a"), note)
  hers = Private("forwarder", Note { author_id: "ann", at: Moment.epoch(), text: "Mine now" })
  expect broken_from(noted, "ann", :admin, db => db.notes.put(("1", "a"), hers)) == rule
  expect broken_from(noted, "ann", :admin, db => db.notes.remove(("1", "a"))) == rule
}
