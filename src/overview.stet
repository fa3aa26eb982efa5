// The shipments that each office is waiting on the other for. One can be in both lists.
import server/backend { User }
import ./shipment_list { ShipmentRow, questions_from, task_for, wait_for }
import ./state { State }

const rows_shown = 6

// `first` has only the most urgent of the `count` shipments.
pub data Queue { first: List<ShipmentRow>, count: Int }

fn Queue.new(take rows: List<ShipmentRow>) -> Queue {
  count = rows.size
  rows.sort_by(row => (Int(row.status), row.departs_on))
  rows.truncate(rows_shown)
  Queue { first: rows, count }
}

pub data Queues { ours: Queue, theirs: Queue }

export query queues(user: User, db: State) -> Queues {
  viewer = db.viewer(user)
  var ours = List<ShipmentRow>(), theirs = List<ShipmentRow>()
  for (id, saved) in db.unfinished_shipments(viewer) {
    row = ShipmentRow(viewer.office, id, saved)
    if wait_for(viewer.office, saved) is some(status) { theirs.push(ShipmentRow { ..row, status }) }
    if task_for(viewer.office, saved) is not none {
      ours.push(ShipmentRow { ..row, to_answer: questions_from(viewer.office.other(), saved) })
    }
  }

  Queues { ours: Queue(ours), theirs: Queue(theirs) }
}
