import tasks
import server/scenarios { TestClient }
import ../share/figures { Figures }
import ./bookings
import ./main { play }
import ./overruns
import ./shipments
import ./sides
import ./statements
import ./support/example { book_ready }
import ./support/samples { february, january, march, one_charge }
import ./support/steps {
  agree_to_share, book, close_month, deal_of, file_of, save_figures, save_final, tally_of,
  their_overrun,
}
import ./support/users { two_offices }

fn refusal_to_close(caller: TestClient, month: YearMonth) -> Text {
  made_up = Tally { month, total: Split {}, fingerprint: "" }
  caller.send(Server.closing.close(Seen.of(made_up))) catch e { return e.message }
  ""
}

test "a month closes once, in its turn, after it has ended" with scenarios {
  play(() => {
    (ann, wei) = two_offices(:manager)
    expect refusal_to_close(ann, january) == "January 2027 has nothing that's ready to settle."
    for day in ["2027-01-31", "2027-02-01", "2027-02-28", "2027-03-01"] {
      _ = book_ready(ann, wei, day, day)
    }

    expect refusal_to_close(ann, february) == "January 2027 has to be closed first."
    expect close_month(ann, january) == 2_300 and close_month(wei, february) == 4_600
    expect refusal_to_close(ann, february) == "February 2027 is already closed."
    expect refusal_to_close(ann, march) == "March 2027 can be closed once it has ended, by UTC."
  })
}

test "a clerk can't close a month" with scenarios {
  play(() => {
    (ann, wei) = two_offices()
    _ = book_ready(ann, wei, "HAM-1", "2027-02-10")
    expect close_month(ann, february) fails e and e.message == "Only a manager can close a month."
  })
}

test "a shipment that isn't final, or is booked late, goes to the next month" with scenarios {
  play(() => {
    (ann, wei) = two_offices(:manager)
    _ = book_ready(ann, wei, "HAM-1", "2027-01-10")
    slow = book(ann, "HAM-2", "2026-11-10")
    save_final(ann, slow, Figures { collected: 100 })
    expect close_month(ann, january) == 2_300

    save_final(wei, slow, Figures {})
    _ = book_ready(ann, wei, "HAM-3", "2027-01-20")
    expect close_month(ann, february) == 2_350
  })
}

test "what changes after a close is settled next month, as a difference" with scenarios {
  play(() => {
    (ann, wei) = two_offices(:manager)
    refunded = book_ready(ann, wei, "HAM-1", "2027-01-10")
    overspent = book_ready(ann, wei, "HAM-2", "2027-01-11", paid: 2_300)
    expect close_month(ann, january) == 4_600 and file_of(ann, refunded).status is :settled
    expect not file_of(ann, refunded).may_edit_details
    expect ann.send(Server.bookings.cancel(refunded)) fails e
      and e.message.contains("closed statement")

    save_figures(wei, refunded, one_charge(2_000, 1_920))
    expect refusal_to_close(ann, february).contains("nothing that's ready")
    save_final(wei, refunded, one_charge(2_000, 1_920))
    agree_to_share(ann, overspent)
    expect close_month(ann, february) == 110  // half of the 300, less half of the 80
    expect file_of(ann, refunded).status is :settled
  })
}

test "a close is refused if the lines have changed, even to the same total" with scenarios {
  play(() => {
    (ann, wei) = two_offices(:manager)
    first = book_ready(ann, wei, "HAM-1", "2027-02-10")
    shown = tally_of(ann, february)
    wei.send(
      Server.sides.set_final(first, deal_of(wei, first), Seen.of(one_charge(2_000, 2_000)), false)
    )
    _ = book_ready(ann, wei, "HAM-2", "2027-02-10")
    expect tally_of(ann, february).total == shown.total
    expect ann.send(Server.closing.close(Seen.of(shown))) fails e and e.code == "changed_elsewhere"
  })
}

test "a tally changes when a cent of any figure moves from one line to another" {
  // Moving two figures together keeps a split balanced.
  cent = each(
    Share { collected: 0.01, cost: 0.01 },
    Share { half: 0.01, own_overrun: 0.01 },
    Share { collected: 0.01, half: 0.01 },
    Share { cost: 0.01, own_overrun: 0.01 },
  )
  moved = each(Split { forwarder: cent }, Split { partner: cent })
  first = Tally(february, [line_of("1", moved), line_of("2", Split {})])
  second = Tally(february, [line_of("1", Split {}), line_of("2", moved)])
  expect first.total == second.total and first != second
}

fn line_of(shipment_id: Str, change: Split) -> Line {
  Line { month: february, shipment_id, change, is_correction: false }
}

test "a month ends at midnight by UTC" {
  (month, next) = each((february, march), (YearMonth { year: 2026, month: 12 }, january))
  midnight = next.first_day().start_of_day()
  expect has_ended(month, midnight) and not has_ended(month, midnight - 1ms)
}

test "a close that races with a correction saves what was shown, or nothing" with scenarios {
  play(() => {
    (ann, wei) = two_offices(:manager)
    id = book_ready(ann, wei, "HAM-1", "2027-02-10", paid: 2_200)
    attempts = [
      ann.new_call(Server.overruns.agree(their_overrun(ann, id))),
      wei.new_call(Server.closing.close(Seen.of(tally_of(wei, february)))),
    ]
    replies = simulate(only: [], () => tasks.map_index(2, i => attempts[i].send()))
    expect replies[0].status() == 200
    is_closed = replies[1].status() == 200
    expect is_closed or replies[1].contains("changed_elsewhere")

    months = wei.send(Server.statements.list())
      .map(row => "{row.month} {row.phase.name} {row.due}")
      .join(", ")
    expect months
      == if is_closed {
        "2027-03 running 100.00, 2027-02 unpaid 2300.00"
      } else {
        "2027-02 ended 2400.00"
      }
  })
}

test "if both managers close at once, one is told that it's already closed" with scenarios {
  play(() => {
    (ann, wei) = two_offices(:manager)
    _ = book_ready(ann, wei, "HAM-1", "2027-02-10")
    call = Server.closing.close(Seen.of(tally_of(ann, february)))
    attempts = [ann.new_call(call), wei.new_call(call)]
    replies = tasks.map_index(2, i => attempts[i].send())
    expect replies.count(reply => reply.status() == 200) == 1
    expect replies.count(reply => reply.contains("already closed")) == 1
  })
}

test "a month is closed whole and once, even if the server crashes or its disk fails"
    with scenarios {
  set_time_limit(5m)
  play(() => {
    (ann, wei) = two_offices(:manager)
    ids = ["HAM-1", "HAM-2"].map(reference => book_ready(ann, wei, reference, "2027-02-10"))
    call = Server.closing.close(Seen.of(tally_of(ann, february)))
    same_call = ann.with_header("idempotency-key", "close")
    _ = simulate(() => same_call.post_call(call))
    same_call.send(call)
    for id in ids {
      expect ann.send(Server.shipments.history(id)).count(entry => entry.deed is :settled(_)) == 1
    }
  })
}
