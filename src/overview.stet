// The shipments that each office is waiting on the other for.
import server/backend { User }
import ./shipment_list { ShipmentRow }
import ./state { State }

const rows_shown = 6

// `first` has only the most urgent of the `count` shipments.
pub data Queue { first: List<ShipmentRow>, count: Int }

fn Queue.new(take rows: List<ShipmentRow>) -> Queue {
  count = rows.size
  rows.sort_by(row => (Int(row.status), row.departs_on))
  rows.truncate(rows_shown)
  Queue { first: rows, count }
}

pub data Queues { ours: Queue, theirs: Queue }

export query queues(user: User, db: State) -> Queues {
  viewer = db.viewer(user)
  rows = db.unfinished_shipments(viewer).map(((id, saved)) => ShipmentRow(viewer.office, id, saved))
  Queues {
    ours: Queue(rows.filter(row => row.status is :needs_answer | :needs_figures)),
    theirs: Queue(rows.filter(row => row.status is :asked | :proposed | :waiting)),
  }
}
