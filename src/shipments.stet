// One shipment, with all that its screen shows.
import server/backend { User }
import ../share/details { Details }
import ../share/offices { Office }
import ../share/split { Split }
import ./model/event { Deed }
import ./model/shipment { Stage }
import ./model/side { Side }
import ./state { State }

pub data ShipmentFile {
  id: Text,
  details: Details,
  booked_by: Office,
  stage: Stage,
  ours: Side,
  theirs: Side,
  split: Split,
  may_edit_details: Bool,
  may_cancel: Bool,
}

export query get(user: User, db: State, id: Text) -> ShipmentFile {
  viewer = db.viewer(user)
  saved = db.shipment(viewer, id)
  may_edit_details = not saved.is_canceled and viewer.booking_refusal(saved) is none
  ShipmentFile {
    id,
    details: saved.details,
    booked_by: saved.booked_by,
    stage: saved.stage(),
    ours: saved.side(viewer.office),
    theirs: saved.side(viewer.office.other()),
    split: saved.split(),
    may_edit_details,
    may_cancel: may_edit_details and not saved.has_moved_money(),
  }
}

pub data HistoryEntry { author: Text, office: Office, at: Moment, deed: Deed }

// Gives the newest entry first.
export query history(user: User, db: State, id: Text) -> List<HistoryEntry> {
  viewer = db.viewer(user)
  db.history_of(viewer, id).map(entry => HistoryEntry {
    author: db.name_of(viewer, entry.author_id),
    office: entry.office,
    at: entry.at,
    deed: entry.deed,
  })
}
