// The months that are still open, and closing one.
import calls { Seen }
import codec
import sha256
import time { YearMonth }
import server/backend { Now, Tx, User }
import ../share/split { Share, Split }
import ./model/shipment { Shipment }
import ./model/statement { Line, has_ended, month_for, month_number, net, title_of }
import ./state { State, Viewer, is_current, lists, settles_just }

// `lines` is what closing the month now would settle, and `waiting` has the ids of the shipments
// that it would leave for the next.
pub data OpenMonth { lines: List<Line> = [], waiting: List<Text> = [] }

// Gives those that have any shipments, with the earliest first.
pub fn open_months(db: State, viewer: Viewer) -> Map<YearMonth, OpenMonth> {
  // A month has a line for each of its ready shipments, and for no other.
  claim every month, open in result {
    every line in open.lines { is_pending(db, month, line) }
  }

  claim every month: YearMonth {
    every id: Text {
      if is_ready_in(db, month, id) { result.get(month) is some(open) and lists(open.lines, id) }
    }
  }

  last_closed = db.last_closed_month(viewer)
  var months = Map<YearMonth, OpenMonth>()
  unfinished = db.unfinished_shipments(viewer)
  for done, (id, saved) in unfinished {
    invariant every month, open in months {
      every line in open.lines { is_pending(db, month, line) }
    }

    invariant every month: YearMonth {
      every i in 0..done {
        if is_ready_in(db, month, unfinished[i].0) {
          months.get(month) is some(open) and lists(open.lines, unfinished[i].0)
        }
      }
    }

    if saved.stage() is :settled { continue }
    month = month_for(saved.details.departs_on, last_closed)
    prove every other: YearMonth { falls_in(db, saved, other) == (other == month) }
    edit open = months.get_or_insert(month, OpenMonth {})
    if saved.stage() is :ready {
      open.lines.push(Line(month, id, saved))
    } else {
      open.waiting.push(id)
    }
  }

  months
}

// What a manager decides on. The fingerprint stands for all the lines, so that two changes that
// cancel out are still noticed.
pub data Tally { month: YearMonth, total: Split, fingerprint: Text }

fn Tally.new(month: YearMonth, lines: [Line]) -> Tally {
  claim result.month == month and result.total == net(lines)

  listing = lines.map(
    line => "{line.shipment_id} {listed(line.change.forwarder)} {listed(line.change.partner)}"
  )
  Tally { month, total: net(lines), fingerprint: codec.hex(sha256.sha256(listing.join("\n"))) }
}

fn listed(share: Share) -> Text {
  "{share.collected} {share.cost} {share.half} {share.own_overrun}"
}

pub type Readiness = closable(Tally) | blocked(reason: Text)

fn readiness_of(db: State, viewer: Viewer, month: YearMonth, now: Moment) -> Readiness {
  claim if result is :closable(_) { has_ended(month, now) }
  claim if result is :closable(_) {
    every closed: YearMonth { db.statement_row(closed) is none or closed < month }
  }

  claim if result is :closable(tally) {
    open_months(db, viewer).get(month) is some(open) and tally == Tally(month, open.lines)
  }

  // A month can be closed just when it has ended, and is the earliest that has a ready shipment.
  spec has_ready = any id: Text { is_ready_in(db, month, id) }
  spec is_first = every earlier: YearMonth {
    every id: Text {
      if is_ready_in(db, earlier, id) { earlier >= month }
    }
  }

  claim (result is :closable(_)) == (has_ended(month, now) and has_ready and is_first)

  title = title_of(month)
  if db.last_closed_month(viewer) is some(last) and month <= last {
    return :blocked("{title} is already closed.")
  }

  if not has_ended(month, now) {
    return :blocked("{title} can be closed once it has ended, by UTC.")
  }

  months = open_months(db, viewer)
  for earlier, open in months {
    if earlier < month and not open.lines.is_empty() {
      return :blocked("{title_of(earlier)} has to be closed first.")
    }
  }

  lines = months.get(month)?.lines else []
  if lines.is_empty() {
    return :blocked("{title} has nothing that's ready to settle.")
  }

  :closable(Tally(month, lines))
}

export query readiness(user: User, now: Now, db: State, month: YearMonth) -> Readiness {
  readiness_of(db, db.viewer(user), month, now)
}

export mutation close(edit db: State, edit tx: Tx, seen: Seen<Tally>) {
  spec shown = seen.value

  // What's saved has just the totals and the fingerprint that the manager was shown.
  claim if succeeds { db.statement_row(shown.month)?.total == shown.total }
  claim before State.close_month(_, _, _, month, lines) { Tally(month, lines) == shown }

  // It takes every ready shipment of the month, and no other.
  claim if succeeds {
    every id: Text {
      if is_ready_in(old db, shown.month, id) {
        db.line_row(shown.month, id) is some(line)
          and line.shipment_id == id
          and is_current(old db, shown.month, line)
      } else {
        db.line_row(shown.month, id) == (old db).line_row(shown.month, id)
          and db.shipment_row(id) == (old db).shipment_row(id)
      }
    }
  }

  // It's refused unless it comes from a manager whose screen is up to date, and never otherwise.
  claim if (old db).office_of(tx.user_id) is not none {
    succeeds
      == ((old db).actor(old tx).is_manager()
        and readiness_of(old db, (old db).actor(old tx), shown.month, tx.now) == :closable(shown))
  }

  month = seen.value.month
  actor = db.actor(tx)
  actor.check_may_close()
  match readiness_of(db, actor, month, tx.now) {
    :blocked(reason) => fail calls.invalid(reason)
    :closable(tally) => seen.check_unchanged(
      tally,
      message: "This statement has changed since you saw it. Check it again.",
    )
  }

  lines = open_months(db, actor).get(month)?.lines else panic("a closable month has lines")
  prove Tally(month, lines) == shown  // These are the lines that `readiness_of` tallied.
  db.close_month(edit tx, actor, month, lines)
}

// ## What the claims mean by a month's shipments

// A shipment belongs to the month that it departs in. If that's closed, it goes to the month after
// the last closed one.
spec fn falls_in(db: State, saved: Shipment, month: YearMonth) -> Bool {
  departure = saved.details.departs_on.year * 12 + saved.details.departs_on.month
  is_open = every closed: YearMonth {
    db.statement_row(closed) is none or month_number(closed) < month_number(month)
  }

  is_next = any closed: YearMonth {
    db.statement_row(closed) is not none and month_number(closed) + 1 == month_number(month)
  }

  is_open and (departure == month_number(month) or (departure < month_number(month) and is_next))
}

spec fn is_ready_in(db: State, month: YearMonth, id: Text) -> Bool {
  db.shipment_row(id) is some(saved) and saved.stage() is :ready and falls_in(db, saved, month)
}

// Whether this is the line that the month would have for one of its shipments.
spec fn is_pending(db: State, month: YearMonth, line: Line) -> Bool {
  is_ready_in(db, month, line.shipment_id) and is_current(db, month, line)
}
