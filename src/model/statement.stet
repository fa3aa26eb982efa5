// A month's statement, which nets the shipments that it settles into one amount.
import time { YearMonth }
import /share/offices { Office }
import /share/split { BalancedSplit, Share, Split }
import ./shipment { Shipment }

// What a statement settles for one shipment. A correction has only what has changed since the
// shipment was last settled.
pub data Line { month: YearMonth, shipment_id: Text, change: BalancedSplit, is_correction: Bool }

pub fn Line.new(month: YearMonth, shipment_id: Str, saved: Shipment) -> Line {
  claim result.month == month and result.shipment_id == shipment_id

  // With what was settled before, it makes up all that the shipment comes to.
  claim makes_up(
    saved.split().forwarder,
    saved.settled?.forwarder else Share {},
    result.change.forwarder,
  )
  claim makes_up(saved.split().partner, saved.settled?.partner else Share {}, result.change.partner)

  change = saved.split().minus(saved.settled else Split {})
  Line { month, shipment_id, change, is_correction: saved.settled is not none }
}

spec fn makes_up(whole: Share, earlier: Share, rest: Share) -> Bool {
  earlier.collected + rest.collected == whole.collected
    and earlier.cost + rest.cost == whole.cost
    and earlier.half + rest.half == whole.half
    and earlier.own_overrun + rest.own_overrun == whole.own_overrun
}

pub data Signature { user_id: Text, at: Moment }

pub data Statement { closed: Signature, total: BalancedSplit }

pub fn net(lines: [Line]) -> Split {
  claim result.forwarder.due() == -result.partner.due()
  claim result.forwarder.due() == lines.sum(line => line.change.forwarder.due())

  // Every other figure on the statement's worksheet is a sum of the lines too.
  claim is_sum_for(:forwarder, lines, result.forwarder)
    and is_sum_for(:partner, lines, result.partner)

  var total = Split {}
  for line in lines { total = total.plus(line.change) }
  total
}

spec fn is_sum_for(office: Office, lines: [Line], total: Share) -> Bool {
  total.collected == lines.sum(line => line.change.share(office).collected)
    and total.cost == lines.sum(line => line.change.share(office).cost)
    and total.half == lines.sum(line => line.change.share(office).half)
    and total.own_overrun == lines.sum(line => line.change.share(office).own_overrun)
}

// Claims count months by this, and not by the calendar's code.
pub spec fn month_number(month: YearMonth) -> Int { month.year * 12 + month.month }

// Returns the month whose statement will take a shipment, if it's ready by then.
pub fn month_for(departs_on: time.Date, last_closed: YearMonth?) -> YearMonth {
  spec departure = departs_on.year * 12 + departs_on.month
  claim month_number(result)
    == if last_closed is some(closed) {
      max(departure, month_number(closed) + 1)
    } else {
      departure
    }

  own_month = departs_on.year_month()
  closed = last_closed else return own_month
  if own_month > closed { return own_month }
  closed.plus_months(1) else panic("a closed month has ended, so another follows it")
}

pub fn has_ended(month: YearMonth, now: Moment) -> Bool { month < time.date(now).year_month() }

pub fn title_of(month: YearMonth) -> Text { "{time.month_names[month.month - 1]} {month.year}" }
