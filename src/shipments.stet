// One shipment, with all that its screen shows.
import time { YearMonth }
import server/backend { User }
import ../share/details { Details }
import ../share/figures { Figures, Money }
import ../share/offices { Office }
import ../share/split { Split }
import ./customers { Customer }
import ./model/event
import ./model/shipment { Shipment }
import ./model/side { Request }
import ./model/statement { month_for }
import ./overruns { Overrun }
import ./proposals { ProposalFile }
import ./quotes { Quote }
import ./requotes { RequoteFile }
import ./shipment_list { Status, status_for }
import ./state { State }

pub type OpenQuote = side.OpenQuote
pub type SharingLimit = side.SharingLimit

pub data SideFile {
  office: Office,
  figures: Figures,
  has_quoted: Bool,
  is_final: Bool,
  agreed: Money,
  request: Request,
  overrun: Overrun,
  quote: Quote,
  open_quote: OpenQuote?,  // none unless the quote still has to be accepted
  limit: SharingLimit,
  requote: RequoteFile?,
  requote_limit: SharingLimit?,
}

fn SideFile.new(id: Str, saved: Shipment, office: Office) -> SideFile {
  entered = saved.side(office)
  SideFile {
    office,
    figures: entered.figures,
    has_quoted: entered.has_quoted,
    is_final: entered.is_final,
    agreed: entered.agreed,
    request: entered.request,
    overrun: Overrun(id, saved, office),
    quote: Quote(id, saved, office),
    open_quote: if entered.needs_acceptance() { entered.open_quote } else { none },
    limit: entered.limit(),
    requote: requotes.file_for(id, saved, office),
    requote_limit: entered.requote_limit(),
  }
}

pub data ShipmentFile {
  id: Text,
  details: Details,
  customer: Customer,
  booked_by: Office,
  status: Status,
  ours: SideFile,
  theirs: SideFile,
  split: Split?,
  settled: Split?,             // what closed statements have taken so far
  next_statement: YearMonth?,  // none if there's nothing left to settle
  may_edit_details: Bool,
  may_cancel: Bool,
  may_rename_customer: Bool,
  is_deal_fixed: Bool,
  canceling_needs_consent: Bool,
  proposal: ProposalFile?,
}

export query get(user: User, db: State, id: Text) -> ShipmentFile {
  viewer = db.viewer(user)
  saved = db.shipment(viewer, id)
  month = month_for(saved.details.departs_on, db.last_closed_month(viewer))
  may_edit_details = not saved.is_canceled and viewer.booking_refusal(saved) is none
  ShipmentFile {
    id,
    details: saved.details,
    customer: Customer(id, saved),
    booked_by: saved.booked_by,
    status: status_for(viewer.office, saved),
    ours: SideFile(id, saved, viewer.office),
    theirs: SideFile(id, saved, viewer.office.other()),
    split: saved.split_so_far(),
    settled: saved.settled,
    next_statement: if saved.stage() is :open | :ready { month } else { none },
    may_edit_details,
    may_cancel: may_edit_details and not saved.has_moved_money(),
    may_rename_customer: viewer.may_rename_customer(saved),
    is_deal_fixed: saved.is_deal_fixed(),
    canceling_needs_consent: saved.needs_consent(:cancellation),
    proposal: proposals.file_for(id, saved),
  }
}

pub type Deed = event.Deed
pub type Requoting = event.Requoting

pub data HistoryEntry { author: Text, office: Office, at: Moment, deed: Deed }

// Gives the newest entry first.
export query history(user: User, db: State, id: Text) -> List<HistoryEntry> {
  viewer = db.viewer(user)
  db.history_of(viewer, id).map(entry => HistoryEntry {
    author: db.name_of(viewer, entry.author_id),
    office: entry.office,
    at: entry.at,
    deed: entry.deed,
  })
}
