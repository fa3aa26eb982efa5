// One shipment, with all that its screen shows.
import server/backend { User }
import ../share/details { Details }
import ../share/offices { Office }
import ./model/event { Deed }
import ./state { State }

pub data ShipmentFile { id: Text, details: Details, booked_by: Office, may_edit_details: Bool }

export query get(user: User, db: State, id: Text) -> ShipmentFile {
  viewer = db.viewer(user)
  saved = db.shipment(viewer, id)
  ShipmentFile {
    id,
    details: saved.details,
    booked_by: saved.booked_by,
    may_edit_details: viewer.booking_refusal(saved) is none,
  }
}

pub data HistoryEntry { author: Text, office: Office, at: Moment, deed: Deed }

// Gives the newest entry first.
export query history(user: User, db: State, id: Text) -> List<HistoryEntry> {
  viewer = db.viewer(user)
  db.history_of(viewer, id).map(entry => HistoryEntry {
    author: db.name_of(viewer, entry.author_id),
    office: entry.office,
    at: entry.at,
    deed: entry.deed,
  })
}
