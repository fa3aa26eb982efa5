// Reading the months' statements. One that's still open shows what closing it now would settle.
import calls
import fields
import json { Json }
import time { YearMonth }
import server/backend { Now, User }
import ../share/figures { Money }
import ../share/offices { Office, Partnership }
import ../share/split { Split }
import ./closing { OpenMonth, open_months }
import ./model/shipment { Shipment }
import ./model/statement { Line, Signature, has_ended, net, title_of }
import ./shipment_list { ShipmentRow }
import ./state { State, Viewer }

// The last three are closed. An even month came to nothing, so there's no payment to wait for.
pub type Phase = running | ended | unpaid | paid | even

fn phase_of(db: State, viewer: Viewer, month: YearMonth, now: Moment) -> Phase {
  if db.receipt(viewer, month) is not none { return :paid }
  if db.statement(viewer, month) is some(closed) {
    return if closed.total.forwarder.due() == 0 { :even } else { :unpaid }
  }

  if has_ended(month, now) { :ended } else { :running }
}

// In these rows, `earned` and `due` are from the reader's side.
pub data MonthRow {
  month: YearMonth,
  phase: Phase,
  shipments: Int,
  profit: Money,
  earned: Money,
  due: Money,
}

pub MonthRow is fields.Fields

// Gives each month that has shipments, with the latest first.
export query list(user: User, now: Now, db: State) -> List<MonthRow> {
  viewer = db.viewer(user)
  var months =
    db.closed_months(viewer).map(((month, total)) => (month, total, db.line_count(viewer, month)))
  for month, open in open_months(db, viewer) {
    months.push((month, net(open.lines), open.lines.size))
  }

  months.reversed().map(((month, total, shipments)) => MonthRow {
    month,
    phase: phase_of(db, viewer, month, now),
    shipments,
    profit: total.profit(),
    earned: total.share(viewer.office).earned(),
    due: total.share(viewer.office).due(),
  })
}

pub data LineRow {
  shipment_id: Text,
  reference: Text,
  customer: Text,
  departs_on: time.Date,
  is_correction: Bool,
  profit: Money,
  own_overrun: Money,
  their_overrun: Money,
  earned: Money,
  in_hand: Money,
  due: Money,
}

pub LineRow is fields.Fields

fn LineRow.new(db: State, viewer: Viewer, line: Line) -> LineRow {
  saved = db.shipment(viewer, line.shipment_id)
  ours = line.change.share(viewer.office)
  LineRow {
    shipment_id: line.shipment_id,
    reference: saved.details.reference,
    customer: saved.customer_in(line.month),
    departs_on: saved.details.departs_on,
    is_correction: line.is_correction,
    profit: line.change.profit(),
    own_overrun: ours.own_overrun,
    their_overrun: line.change.share(viewer.office.other()).own_overrun,
    earned: ours.earned(),
    in_hand: ours.in_hand(),
    due: ours.due(),
  }
}

// A shipment that an open month leaves out, with the offices whose sides or quotes are the reason.
pub data WaitingRow { shipment: ShipmentRow, not_final: List<Office>, not_accepted: List<Office> }

fn WaitingRow.new(reader: Office, id: Str, saved: Shipment) -> WaitingRow {
  WaitingRow {
    shipment: ShipmentRow(reader, id, saved),
    not_final: Office.all.filter(office => not saved.side(office).is_final),
    not_accepted: Office.all.filter(office => saved.side(office).needs_acceptance()),
  }
}

pub data Signed { name: Text, at: Moment }

fn Signed.new(db: State, viewer: Viewer, signature: Signature) -> Signed {
  Signed { name: db.name_of(viewer, signature.user_id), at: signature.at }
}

pub data StatementFile {
  month: YearMonth,
  phase: Phase,
  partnership: Partnership,
  total: Split,
  lines: List<LineRow>,
  closed: Signed? = none,
  paid: Signed? = none,
  may_confirm_payment: Bool = false,
  waiting: List<WaitingRow> = [],
  unanswered: List<Text> = [],  // the references of the lines that have a request to share
  requoted: List<Text> = [],    // of those that have a requote which would outlast the close
  priced: List<Text> = [],      // and of those that have a price, which wouldn't
}

// The reply has the field under its first name.
pub StatementFile is Json { partnership as "terms" }

export query get(user: User, now: Now, db: State, month: YearMonth) -> StatementFile {
  viewer = db.viewer(user)
  phase = phase_of(db, viewer, month, now)
  closed = db.statement(viewer, month) else return open_statement(db, viewer, month, phase)
  StatementFile {
    month,
    phase,
    partnership: db.statement_partnership(viewer, month),
    total: closed.total,
    lines: db.lines_of(viewer, month).map(line => LineRow(db, viewer, line)),
    closed: Signed(db, viewer, closed.closed),
    paid: db.receipt(viewer, month).map(receipt => Signed(db, viewer, receipt)),
    may_confirm_payment: phase is :unpaid and viewer.may_confirm_payment(closed),
  }
}

fn open_statement(db: State, viewer: Viewer, month: YearMonth, phase: Phase) -> StatementFile {
  if db.last_closed_month(viewer) is some(last) and month < last {
    fail calls.not_found("Nothing was settled in {title_of(month)}.")
  }

  open = open_months(db, viewer).get(month) else OpenMonth {}
  var file = StatementFile {
    month,
    phase,
    partnership: db.statement_partnership(viewer, month),
    total: net(open.lines),
    lines: open.lines.map(line => LineRow(db, viewer, line)),
    waiting: open.waiting.map(id => WaitingRow(viewer.office, id, db.shipment(viewer, id))),
  }

  for line in open.lines {
    saved = db.shipment(viewer, line.shipment_id)
    reference = saved.details.reference
    if saved.has_request() { file.unanswered.push(reference) }
    if saved.forwarder.has_plain_requote() or saved.partner.has_plain_requote() {
      file.requoted.push(reference)
    }

    if saved.forwarder.has_price() or saved.partner.has_price() { file.priced.push(reference) }
  }

  file
}
