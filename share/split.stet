// How a shipment's profit is split. The server settles by this, and the page shows the working.
import ./figures { Figures, Money }
import ./offices { Office }

// One office's totals for a shipment. `agreed` is how much of its overrun the other will share.
pub data Totals { quoted: Money, cost: Money, collected: Money, agreed: Money = 0 }

pub fn Totals.new(figures: Figures, agreed: Money) -> Totals {
  Totals { quoted: figures.quoted(), cost: figures.cost(), collected: figures.collected, agreed }
}

// The part of an overrun that its author bears alone.
pub fn Totals.own_overrun(self) -> Money { max(@cost - @quoted - @agreed, 0) }

// One office's part of a shipment, or of several. `half` is its half of the shared profit.
pub data Share { collected: Money = 0, cost: Money = 0, half: Money = 0, own_overrun: Money = 0 }

pub fn Share.earned(self) -> Money { @half - @own_overrun }
pub fn Share.in_hand(self) -> Money { @collected - @cost }

// What the other office has to pay this one. It's negative if this one owes.
pub fn Share.due(self) -> Money { @earned() - @in_hand() }

pub data Split { forwarder: Share = Share {}, partner: Share = Share {} }

pub fn Split.share(self, office: Office) -> Share {
  match office {
    :forwarder => @forwarder
    :partner => @partner
  }
}

pub fn Split.profit(self) -> Money { @forwarder.half + @partner.half }

// Each office's due is worked out from its own share, so it takes a proof to know that they agree.
pub fn Split.is_balanced(self) -> Bool { @forwarder.due() == -@partner.due() }

pub fn Split.new(forwarder: Totals, partner: Totals, booked_by: Office) -> Split {
  // What one office is due, the other owes, whether the shipment made money or lost it.
  claim result.forwarder.due() == -result.partner.due()

  // No cent is made or lost.
  claim result.forwarder.earned() + result.partner.earned()
    == forwarder.collected + partner.collected - forwarder.cost - partner.cost

  // The halves are equal, but for an odd cent.
  claim -0.01 <= result.forwarder.half - result.partner.half <= 0.01

  // That cent falls in the booking office's favor, in a profit or a loss.
  claim match booked_by {
    :forwarder => result.forwarder.half >= result.partner.half
    :partner => result.partner.half >= result.forwarder.half
  }

  profit = contribution(forwarder) + contribution(partner)
  (forwarder_half, partner_half) = halve(profit, booked_by)
  Split {
    forwarder: share_for(forwarder, forwarder_half),
    partner: share_for(partner, partner_half),
  }
}

// What an office adds to the shared profit, which leaves out the overrun that it bears alone.
fn contribution(totals: Totals) -> Money { totals.collected - totals.cost + totals.own_overrun() }

// Gives the forwarder's half first. The favored office's is rounded up, and the other's down.
fn halve(profit: Money, favored: Office) -> (Money, Money) {
  lesser = Money.units(profit.units.floor_div(2))
  if favored is :forwarder { (profit - lesser, lesser) } else { (lesser, profit - lesser) }
}

fn share_for(totals: Totals, half: Money) -> Share {
  Share { collected: totals.collected, cost: totals.cost, half, own_overrun: totals.own_overrun() }
}

// ## Adding shipments up

// Whatever is saved has this type, so that it's tested again on the way in and out of the store.
pub type BalancedSplit = Split where it.is_balanced()

pub fn Split.plus(self, other: Split) -> Split {
  claim if @is_balanced() and other.is_balanced() { result.is_balanced() }

  Split { forwarder: @forwarder.plus(other.forwarder), partner: @partner.plus(other.partner) }
}

pub fn Split.minus(self, other: Split) -> Split {
  claim if @is_balanced() and other.is_balanced() { result.is_balanced() }

  @plus(Split { forwarder: other.forwarder.negated(), partner: other.partner.negated() })
}

fn Share.plus(self, other: Share) -> Share {
  Share {
    collected: @collected + other.collected,
    cost: @cost + other.cost,
    half: @half + other.half,
    own_overrun: @own_overrun + other.own_overrun,
  }
}

fn Share.negated(self) -> Share {
  Share { collected: -@collected, cost: -@cost, half: -@half, own_overrun: -@own_overrun }
}

// ## The harm that must never happen

// Once an office's cost has reached its quote and whatever was agreed, no further overspending can
// cost the other office a cent.
pub proof fn overrun_stays_with_its_author(
  author: Totals,
  other: Totals,
  higher_cost: Money,
  booked_by: Office,
) {
  require author.quoted + author.agreed <= author.cost <= higher_cost

  spec worse = Totals { ..author, cost: higher_cost }
  claim Split(worse, other, booked_by).partner.earned()
    == Split(author, other, booked_by).partner.earned()
  claim Split(other, worse, booked_by).forwarder.earned()
    == Split(other, author, booked_by).forwarder.earned()
}

// Agreeing to share an amount costs an office at most half of it, rounded up, whatever the author
// goes on to pay.
pub proof fn agreeing_costs_at_most_half(
  author: Totals,
  other: Totals,
  agreed: Money,
  booked_by: Office,
) {
  require agreed >= author.agreed

  spec helped = Totals { ..author, agreed }
  claim (
    Split(author, other, booked_by).partner.earned()
      - Split(helped, other, booked_by).partner.earned()
  ) * 2 <= agreed - author.agreed + 0.01
  claim (
    Split(other, author, booked_by).forwarder.earned()
      - Split(other, helped, booked_by).forwarder.earned()
  ) * 2 <= agreed - author.agreed + 0.01
}
