// A shipment, as it's saved.
import time { YearMonth }
import /share/details { BookingChange, Details, Name }
import /share/figures { Figures, cents_quoted, cents_spent }
import /share/offices { Office }
import /share/split { BalancedSplit, Share, Split }
import ./side { Side }

// A change that waits for the other office. Its id tells it from an earlier one that reads the
// same.
pub data Proposal { id: Text, change: BookingChange }

// A name that a settled shipment was renamed from. `through` was then the last closed month.
pub data FormerCustomer { name: Name, through: YearMonth }

pub data Shipment {
  details: Details,
  booked_by: Office,
  forwarder: Side = Side {},
  partner: Side = Side {},
  is_canceled: Bool = false,
  settled: BalancedSplit? = none,  // what it came to when a statement last took it
  proposal: Proposal? = none,
  former_customers: List<FormerCustomer> = [],  // with the earliest first
}

pub fn Shipment.side(self, office: Office) -> Side {
  match office {
    :forwarder => @forwarder
    :partner => @partner
  }
}

pub fn Shipment.with_side(self, office: Office, take changed: Side) -> Shipment {
  match office {
    :forwarder => Shipment { ..self, forwarder: changed }
    :partner => Shipment { ..self, partner: changed }
  }
}

pub fn Shipment.split(self) -> Split {
  // Each office's part comes from its own charges.
  claim follows_charges(result.forwarder, @forwarder) and follows_charges(result.partner, @partner)

  // What's halved is what the two have left after their costs, but for an overrun that isn't
  // shared.
  claim result.forwarder.half.units + result.partner.half.units
    == cents_left(@forwarder) + cents_left(@partner)

  // The halves are equal, or else the booking office has the odd cent.
  spec lead = result.forwarder.half.units - result.partner.half.units
  claim lead == 0 or lead == if @booked_by is :forwarder { 1 } else { -1 }

  Split(@forwarder.totals(), @partner.totals(), @booked_by)
}

spec fn follows_charges(share: Share, entered: Side) -> Bool {
  share.collected == entered.figures.collected
    and share.cost.units == cents_spent(entered.figures)
    and share.own_overrun.units == cents_spent(entered.figures) - cents_covered(entered)
}

// An office gets its cost back, up to its quote and what was agreed.
spec fn cents_covered(entered: Side) -> Int {
  min(cents_spent(entered.figures), cents_quoted(entered.figures) + entered.agreed.units)
}

spec fn cents_left(entered: Side) -> Int {
  entered.figures.collected.units - cents_covered(entered)
}

// None until both offices have entered something, since half of a split would only mislead.
pub fn Shipment.split_so_far(self) -> Split? {
  if @is_canceled or @forwarder.is_blank() or @partner.is_blank() { none } else { @split() }
}

pub fn Shipment.has_request(self) -> Bool {
  @forwarder.request is :asked(_) or @partner.request is :asked(_)
}

pub fn Shipment.has_requote(self) -> Bool {
  @forwarder.requote is not none or @partner.requote is not none
}

// A price ends with the proposal that it answers.
pub fn Shipment.with_proposal(self, take proposal: Proposal?) -> Shipment {
  Shipment {
    ..self,
    forwarder: @forwarder.without_price(),
    partner: @partner.without_price(),
    proposal,
  }
}

// The statements that are closed by now keep the name that they have.
pub fn Shipment.with_customer(self, name: Name, last_closed: YearMonth?) -> Shipment {
  claim every month: YearMonth {
    if @settled is not none and last_closed is some(last) and month <= last {
      result.customer_in(month) == @customer_in(month)
    }
  }

  var renamed = Shipment { ..self, details: Details { ..@details, customer: name } }
  if @settled is not none
      and last_closed is some(through)
      and not @former_customers.any(former => former.through == through) {
    renamed.former_customers.push(FormerCustomer { name: @details.customer, through })
  }

  renamed
}

// Gives the customer's name for this month's statement. Once that's closed, it's the name that the
// shipment had at the close.
pub fn Shipment.customer_in(self, month: YearMonth) -> Text {
  @former_customers.first_where(former => month <= former.through)?.name else @details.customer
}

// Gives it as it would be once canceled, when nothing waits on it.
pub fn Shipment.canceled(self) -> Shipment {
  Shipment {
    ..self,
    forwarder: Side { ..@forwarder, requote: none },
    partner: Side { ..@partner, requote: none },
    is_canceled: true,
    proposal: none,
  }
}

// A side that was final before the cancellation says nothing about the job as it goes ahead.
pub fn Shipment.restored(self) -> Shipment {
  Shipment {
    ..self,
    forwarder: Side { ..@forwarder, is_final: false },
    partner: Side { ..@partner, is_final: false },
    is_canceled: false,
  }
}

pub fn Shipment.has_moved_money(self) -> Bool {
  @forwarder.figures.has_moved_money() or @partner.figures.has_moved_money()
}

// Whether the other office has a stake in the mode, the route and the month.
pub fn Shipment.is_deal_fixed(self) -> Bool {
  not @side(@booked_by.other()).is_blank() or @side(@booked_by).is_quote_accepted()
}

pub fn Shipment.needs_consent(self, change: BookingChange) -> Bool {
  match change {
    :new_details(wanted) => @is_deal_fixed() and not wanted.has_same_deal(@details)
    :cancellation => @forwarder.has_quoted or @partner.has_quoted
  }
}

// A settled shipment goes round again if it's corrected.
pub type Stage = open | ready | settled | canceled

pub fn Shipment.stage(self) -> Stage {
  // It's ready once both sides are final and both quotes are accepted, for as long as some of it is
  // left to settle.
  claim (result is :ready)
    == (is_finished(@forwarder)
      and is_finished(@partner)
      and not @is_canceled
      and @settled != @split())

  if @is_canceled { return :canceled }
  if not (@forwarder.is_ready() and @partner.is_ready()) { return :open }
  if @settled == @split() { :settled } else { :ready }
}

spec fn is_finished(entered: Side) -> Bool {
  entered.is_final and (entered.open_quote is none or cents_quoted(entered.figures) <= 0)
}

// ## The harm that must never happen

// Once an office has spent its quote and whatever was agreed, nothing that it does to its charges
// can cost the other office a cent. It may raise, add, remove or lower any of them. Nothing calls
// this, which is here to be proved.
pub fn editing_charges_never_costs_the_other(
  saved: Shipment,
  author: Office,
  entered: Figures,
  at: Moment,
) -> ProofOnly<Bool> {
  claim result

  var theirs = saved.side(author)
  spec has_spent_it_all =
    cents_spent(theirs.figures) >= cents_quoted(theirs.figures) + theirs.agreed.units
  if not theirs.has_quoted or entered.collected != theirs.figures.collected {
    return proof_only(true)
  }

  theirs.enter(entered, at) catch _ { return proof_only(true) }

  was = saved.split().share(author.other())
  now = saved.with_side(author, theirs).split().share(author.other())
  is_unharmed = now.earned() >= was.earned() and now.due() >= was.due()
  proof_only(is_unharmed or not has_spent_it_all)
}

// Nothing that a statement can take has an office share more of the other's cost than a quote
// that's accepted, and the overrun that it agreed to. Nothing calls this either.
pub fn only_accepted_costs_are_shared(saved: Shipment, author: Office) -> ProofOnly<Bool> {
  claim result

  if saved.stage() is not :ready { return proof_only(true) }
  (theirs, share) = (saved.side(author), saved.split().share(author))
  spec accepted = if theirs.open_quote is none { cents_quoted(theirs.figures) } else { 0 }
  proof_only(share.cost.units - share.own_overrun.units <= accepted + theirs.agreed.units)
}
