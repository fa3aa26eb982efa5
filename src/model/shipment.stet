// A shipment, as it's saved.
import /share/details { Details }
import /share/offices { Office }

pub data Shipment { details: Details, booked_by: Office }
