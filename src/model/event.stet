// An entry in a shipment's history.
import /share/details { Details }
import /share/offices { Office }
import /share/split { Totals }

pub type Deed =
  | booked
  | changed_details(was: Details, now: Details)
  | canceled
  | restored
  | entered_figures(was: Totals, now: Totals)
  | marked_final
  | reopened

pub data Event { author_id: Text, office: Office, at: Moment, deed: Deed }
