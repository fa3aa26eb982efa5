// An entry in a shipment's history.
import /share/details { Details }
import /share/offices { Office }

pub type Deed = booked | changed_details(was: Details, now: Details)

pub data Event { author_id: Text, office: Office, at: Moment, deed: Deed }
