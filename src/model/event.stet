// An entry in a shipment's history.
import time { YearMonth }
import /share/details { BookingChange, Details }
import /share/figures { ChargeChange, Money, QuotedCharge }
import /share/offices { Office }
import /share/split { Totals }
import ./side { Requote }

// A requote, beside the booking and the quote as they were.
pub data Requoting { booking: Details, was: List<QuotedCharge>, requote: Requote }

pub type Deed =
  | booked
  | changed_details(was: Details, now: Details)
  | canceled
  | restored
  | entered_figures(was: Totals, now: Totals)  // Only earlier releases saved this.
  | changed_figures(was: Totals, now: Totals, charges: List<ChargeChange>)
  | marked_final
  | reopened
  | asked(amount: Money, reason: Text)
  | agreed(amount: Money)
  | declined(amount: Money, reason: Text)
  | settled(month: YearMonth)
  | commented(text: Text)
  | proposed(booking: Details, change: BookingChange)
  | accepted(booking: Details, change: BookingChange)
  | turned_down(booking: Details, change: BookingChange, reason: Text)
  | withdrew(booking: Details, change: BookingChange)
  | accepted_quote(charges: List<QuotedCharge>)
  | declined_quote(charges: List<QuotedCharge>, reason: Text)
  | requoted(Requoting)
  | accepted_requote(requoting: Requoting, was: Totals, now: Totals)
  | declined_requote(requoting: Requoting, reason: Text)
  | withdrew_requote(Requoting)
  | renamed_customer(was: Text, now: Text)

pub data Event { author_id: Text, office: Office, at: Moment, deed: Deed }
