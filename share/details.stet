// What a shipment is, as the office that books it describes it.
import time { YearMonth }

pub type Reference = Text
  where not it.is_blank() and it.char_count() <= 30, "Enter a reference of up to 30 characters."

pub type Name = Text
  where not it.is_blank() and it.char_count() <= 60, "Enter a name of up to 60 characters."

pub type DepartureDate = time.Date where 2000 <= it.year <= 2099, "Enter a date from 2000 to 2099."

pub table Mode | title: Str {
  sea          | "Sea"
  air          | "Air"
  rail         | "Rail"
  road         | "Road"
}

pub data Details {
  reference: Reference,
  customer: Name,
  origin: Name,
  destination: Name,
  mode: Mode = :sea,
  departs_on: DepartureDate,
}

pub fn Details.route(self) -> Text { "{@origin} → {@destination}" }

// The deal is what an office quotes for, and the month in which it's paid.
pub data Deal { mode: Mode, origin: Name, destination: Name, month: YearMonth }

pub fn Details.deal(self) -> Deal {
  Deal { mode: @mode, origin: @origin, destination: @destination, month: @departs_on.year_month() }
}

// Claims compare by this, so that a slip in `deal` can't loosen them.
pub spec fn is_deal_of(booking: Details, shown: Deal) -> Bool {
  shown.mode == booking.mode
    and shown.origin == booking.origin
    and shown.destination == booking.destination
    and shown.month.year == booking.departs_on.year
    and shown.month.month == booking.departs_on.month
}

pub fn Details.has_same_deal(self, other: Details) -> Bool { @deal() == other.deal() }

pub type BookingChange = new_details(Details) | cancellation

// The code of the error that refuses a first quote, if its deal is no longer the one that was
// shown.
pub const deal_changed = "deal_changed"
