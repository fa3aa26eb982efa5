// An entry in a shipment's history.
import json { Json }
import time { YearMonth }
import server/store
import /share/details { BookingChange, Details }
import /share/figures { ChargeChange, Money, QuotedCharge }
import /share/offices { Office }
import /share/split { Totals }
import ./side { Requote }

// A requote, beside the booking and the quote as they were.
pub data Requoting { booking: Details, was: List<QuotedCharge>, requote: Requote }

pub type Deed =
  | booked
  | changed_details(was: Details, now: Details)
  | canceled
  | restored
  | entered_figures(was: Totals, now: Totals)  // Only earlier releases saved this.
  | changed_figures(was: Totals, now: Totals, charges: List<ChargeChange>)
  | marked_final
  | reopened
  | asked_to_share(amount: Money, reason: Text)
  | agreed_to_share(amount: Money)
  | declined_to_share(amount: Money, reason: Text)
  | settled(month: YearMonth)
  | commented(text: Text)
  | proposed(booking: Details, change: BookingChange)
  | accepted_proposal(booking: Details, change: BookingChange)
  | declined_proposal(booking: Details, change: BookingChange, reason: Text)
  | withdrew_proposal(booking: Details, change: BookingChange)
  | accepted_quote(charges: List<QuotedCharge>)
  | declined_quote(charges: List<QuotedCharge>, reason: Text)
  | requoted(Requoting)
  | accepted_requote(requoting: Requoting, was: Totals, now: Totals)
  | declined_requote(requoting: Requoting, reason: Text)
  | withdrew_requote(Requoting)
  | renamed_customer(was: Text, now: Text)

// Saved histories have these six under their first names, and so do replies.
pub Deed is store.Row {
  asked_to_share as "asked"
  agreed_to_share as "agreed"
  declined_to_share as "declined"
  accepted_proposal as "accepted"
  declined_proposal as "turned_down"
  withdrew_proposal as "withdrew"
}

pub Deed is Json {
  asked_to_share as "asked"
  agreed_to_share as "agreed"
  declined_to_share as "declined"
  accepted_proposal as "accepted"
  declined_proposal as "turned_down"
  withdrew_proposal as "withdrew"
}

pub data Event { author_id: Text, office: Office, at: Moment, deed: Deed }
