// The months that are still open, and closing one.
import calls { Seen }
import codec
import sha256
import time { YearMonth }
import server/backend { Now, Tx, User }
import ../share/split { Share, Split }
import ./model/statement { Line, has_ended, month_for, net, title_of }
import ./state { State, Viewer }

// `lines` is what closing the month now would settle, and `waiting` has the ids of the shipments
// that it would leave for the next.
pub data OpenMonth { lines: List<Line> = [], waiting: List<Text> = [] }

// Gives those that have any shipments, with the earliest first.
pub fn open_months(db: State, viewer: Viewer) -> Map<YearMonth, OpenMonth> {
  last_closed = db.last_closed_month(viewer)
  var months = Map<YearMonth, OpenMonth>()
  for (id, saved) in db.unfinished_shipments(viewer) {
    if saved.stage() is :settled { continue }
    month = month_for(saved.details.departs_on, last_closed)
    edit open = months.get_or_insert(month, OpenMonth {})
    if saved.stage() is :ready {
      open.lines.push(Line(month, id, saved))
    } else {
      open.waiting.push(id)
    }
  }

  months
}

// What a manager decides on. The fingerprint stands for all the lines, so that two changes that
// cancel out are still noticed.
pub data Tally { month: YearMonth, total: Split, fingerprint: Text }

fn Tally.new(month: YearMonth, lines: [Line]) -> Tally {
  listing = lines.map(
    line => "{line.shipment_id} {listed(line.change.forwarder)} {listed(line.change.partner)}"
  )
  Tally { month, total: net(lines), fingerprint: codec.hex(sha256.sha256(listing.join("\n"))) }
}

fn listed(share: Share) -> Text {
  "{share.collected} {share.cost} {share.half} {share.own_overrun}"
}

pub type Readiness = closable(Tally) | blocked(reason: Text)

fn readiness_of(db: State, viewer: Viewer, month: YearMonth, now: Moment) -> Readiness {
  claim if result is :closable(_) { has_ended(month, now) }

  title = title_of(month)
  if db.last_closed_month(viewer) is some(last) and month <= last {
    return :blocked("{title} is already closed.")
  }

  if not has_ended(month, now) {
    return :blocked("{title} can be closed once it has ended, by UTC.")
  }

  months = open_months(db, viewer)
  for earlier, open in months {
    if earlier < month and not open.lines.is_empty() {
      return :blocked("{title_of(earlier)} has to be closed first.")
    }
  }

  lines = months.get(month)?.lines else []
  if lines.is_empty() {
    return :blocked("{title} has nothing that's ready to settle.")
  }

  :closable(Tally(month, lines))
}

export query readiness(user: User, now: Now, db: State, month: YearMonth) -> Readiness {
  readiness_of(db, db.viewer(user), month, now)
}

export mutation close(edit db: State, edit tx: Tx, seen: Seen<Tally>) {
  month = seen.value.month
  actor = db.actor(tx)
  actor.check_may_close()
  match readiness_of(db, actor, month, tx.now) {
    :blocked(reason) => fail calls.invalid(reason)
    :closable(tally) => seen.check_unchanged(
      tally,
      message: "This statement has changed since you saw it. Check it again.",
    )
  }

  lines = open_months(db, actor).get(month)?.lines else panic("a closable month has lines")
  db.close_month(edit tx, actor, month, lines.map(line => line.shipment_id))
}
