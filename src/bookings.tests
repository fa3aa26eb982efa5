import tasks
import time
import server/scenarios { TestClient, kill, start }
import ./main { play }
import ./partnership { two_offices }
import ./shipments

// A scene starts on March 1, 2027, so by default the shipment's month has just ended.
pub fn sample_details(reference: Str, departs_on: Str = "2027-02-10") -> Details {
  Details {
    reference,
    customer: "Nordic Tools",
    origin: "Ningbo",
    destination: "Bremen",
    departs_on: time.Date.parse(departs_on) else panic("that's a date"),
  }
}

// Returns the shipment's id.
pub fn book(clerk: TestClient, reference: Str, departs_on: Str = "2027-02-10") -> Text {
  clerk.send(Server.bookings.add(sample_details(reference, departs_on)))
}

test "if both offices book a shipment at once, only one booking is saved" with scenarios {
  play(() => {
    (ann, wei) = two_offices()
    attempts = [
      ann.new_call(Server.bookings.add(sample_details("HAM-1"))),
      wei.new_call(Server.bookings.add(sample_details("ham-1 "))),
    ]
    replies = tasks.map_index(2, i => attempts[i].send())
    expect replies.count(reply => reply.status() == 200) == 1
    expect replies.count(reply => reply.contains("already a shipment with that reference")) == 1
  })
}

test "a booking that's sent again after a crash is saved once" with scenarios {
  play(() => {
    same_call = two_offices().0.with_header("idempotency-key", "k1")
    id = book(same_call, "HAM-1")
    kill()
    start([])
    expect book(same_call, "HAM-1") == id
  })
}

test "only the booking office changes the details, which both can see" with scenarios {
  play(() => {
    (ann, wei) = two_offices()
    (id, _) = (book(wei, "SHA-1"), book(wei, "SHA-3"))
    renaming = Server.bookings.update(id, Edit.of(sample_details("SHA-1"), sample_details("SHA-2")))
    expect not ann.send(Server.shipments.get(id)).may_edit_details
    expect ann.send(renaming) fails e and e.kind is :forbidden
    _ = wei.send(renaming)
    expect ann.send(Server.shipments.get(id)).details.reference == "SHA-2"
    expect ann.send(Server.shipments.history(id)).map(entry => entry.author) == ["Wei", "Wei"]

    clashing = Edit.of(sample_details("SHA-2"), sample_details("SHA-3"))
    expect wei.send(Server.bookings.update(id, clashing)) fails e
      and e.message == "There's already a shipment with that reference."
  })
}
