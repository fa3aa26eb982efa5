// A month's statement, which nets the shipments that it settles into one amount.
import time { YearMonth }
import /share/split { BalancedSplit, Split }
import ./shipment { Shipment }

// What a statement settles for one shipment. A correction has only what has changed since the
// shipment was last settled.
pub data Line { month: YearMonth, shipment_id: Text, change: BalancedSplit, is_correction: Bool }

pub fn Line.new(month: YearMonth, shipment_id: Str, saved: Shipment) -> Line {
  claim result.month == month and result.shipment_id == shipment_id

  change = saved.split().minus(saved.settled else Split {})
  Line { month, shipment_id, change, is_correction: saved.settled is not none }
}

pub data Signature { user_id: Text, at: Moment }

pub data Statement { closed: Signature, total: BalancedSplit }

pub fn net(lines: [Line]) -> Split {
  claim result.forwarder.due() == -result.partner.due()
  claim result.forwarder.due() == lines.sum(line => line.change.forwarder.due())

  var total = Split {}
  for line in lines { total = total.plus(line.change) }
  total
}

// Claims count months by this, and not by the calendar's code.
pub spec fn month_number(month: YearMonth) -> Int { month.year * 12 + month.month }

// Returns the month whose statement will take a shipment, if it's ready by then.
pub fn month_for(departs_on: time.Date, last_closed: YearMonth?) -> YearMonth {
  spec departure = departs_on.year * 12 + departs_on.month
  claim month_number(result)
    == if last_closed is some(closed) {
      max(departure, month_number(closed) + 1)
    } else {
      departure
    }

  own_month = departs_on.year_month()
  closed = last_closed else return own_month
  if own_month > closed { return own_month }
  closed.plus_months(1) else panic("a closed month has ended, so another follows it")
}

pub fn has_ended(month: YearMonth, now: Moment) -> Bool { month < time.date(now).year_month() }

pub fn title_of(month: YearMonth) -> Text { "{time.month_names[month.month - 1]} {month.year}" }
