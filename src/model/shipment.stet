// A shipment, as it's saved.
import /share/details { Details }
import /share/offices { Office }
import /share/split { BalancedSplit, Split }
import ./side { Side }

pub data Shipment {
  details: Details,
  booked_by: Office,
  forwarder: Side = Side {},
  partner: Side = Side {},
  is_canceled: Bool = false,
  settled: BalancedSplit? = none,  // what it came to when a statement last took it
}

pub fn Shipment.side(self, office: Office) -> Side {
  match office {
    :forwarder => @forwarder
    :partner => @partner
  }
}

pub fn Shipment.with_side(self, office: Office, take changed: Side) -> Shipment {
  match office {
    :forwarder => Shipment { ..self, forwarder: changed }
    :partner => Shipment { ..self, partner: changed }
  }
}

pub fn Shipment.split(self) -> Split { Split(@forwarder.totals(), @partner.totals(), @booked_by) }

// None until both offices have entered something, since half of a split would only mislead.
pub fn Shipment.split_so_far(self) -> Split? {
  if @is_canceled or @forwarder.is_blank() or @partner.is_blank() { none } else { @split() }
}

pub fn Shipment.has_request(self) -> Bool {
  @forwarder.request is :asked(_) or @partner.request is :asked(_)
}

pub fn Shipment.has_moved_money(self) -> Bool {
  @forwarder.figures.has_moved_money() or @partner.figures.has_moved_money()
}

// A settled shipment goes round again if it's corrected.
pub type Stage = open | ready | settled | canceled

pub fn Shipment.stage(self) -> Stage {
  if @is_canceled { return :canceled }
  if not (@forwarder.is_final and @partner.is_final) { return :open }
  if @settled == @split() { :settled } else { :ready }
}
