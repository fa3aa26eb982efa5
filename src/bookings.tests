import tasks
import test_tabs { css }
import server/scenarios { TestClient, kill, start }
import ../share/figures { Figures }
import ./main { play }
import ./shipments
import ./support/samples { in_november, one_charge, sample_details }
import ./support/steps { accept_quotes, book, cancel_together, file_of, save_figures, save_final }
import ./support/users { two_offices }

test "if both offices book a shipment at once, only one booking is saved" with scenarios {
  play(() => {
    (ann, wei) = two_offices()
    attempts = [
      ann.new_call(Server.bookings.add(sample_details("HAM-1"))),
      wei.new_call(Server.bookings.add(sample_details("ham-1 "))),
    ]
    replies = tasks.map_index(2, i => attempts[i].send())
    expect replies.count(reply => reply.status() == 200) == 1
    expect replies.count(reply => reply.contains("already a shipment with that reference")) == 1
  })
}

test "a reference that's typed on a Chinese keyboard, or pasted from a mail, is still taken"
    with scenarios {
  play(() => {
    (ann, wei) = two_offices()
    _ = book(ann, "HAM-1")
    for reference in ["ＨＡＭ－１", "HAM-1\u{200b}", "HAM\u{2011}1", "HAM-1\u{0}"] {
      expect book(wei, reference) fails e and e.message.contains("already a shipment")
    }
  })
}

test "a booking that's sent again after a crash is saved once" with scenarios {
  play(() => {
    same_call = two_offices().0.with_header("idempotency-key", "k1")
    id = book(same_call, "HAM-1")
    kill()
    start([])
    expect book(same_call, "HAM-1") == id
  })
}

test "only the booking office changes the details, which both can see" with scenarios {
  play(() => {
    (ann, wei) = two_offices()
    (id, _) = (book(wei, "SHA-1"), book(wei, "SHA-3"))
    renaming = Server.bookings.update(id, Edit.of(sample_details("SHA-1"), sample_details("SHA-2")))
    expect not ann.send(Server.shipments.get(id)).may_edit_details
    expect ann.send(renaming) fails e and e.kind is :forbidden
    _ = wei.send(renaming)
    expect ann.send(Server.shipments.get(id)).details.reference == "SHA-2"
    expect ann.send(Server.shipments.history(id)).map(entry => entry.author) == ["Wei", "Wei"]

    clashing = Edit.of(sample_details("SHA-2"), sample_details("SHA-3"))
    expect wei.send(Server.bookings.update(id, clashing)) fails e
      and e.message == "There's already a shipment with that reference."
  })
}

fn rename(clerk: TestClient, id: Str, reference: Str) {
  saved = clerk.send(Server.shipments.get(id)).details
  _ = clerk.send(Server.bookings.update(id, Edit.of(saved, sample_details(reference))))
}

test "an office can't quote again by setting a booking aside and reusing its reference"
    with scenarios {
  play(() => {
    (ann, wei) = two_offices()
    id = book(ann, "HAM-1")
    save_figures(ann, id, one_charge(400, none))
    rename(ann, id, "VOID")
    cancel_together(ann, wei, id)
    expect book(ann, "ham-1") fails e
      and e.message == "A quote was given under that reference, for the shipment that's now VOID."
  })
}

type Choice = Int where 0 <= it <= 3

// Either office may quote just before a shipment is renamed.
type Step =
  | book(reference: Choice)
  | rename(shipment: Choice, reference: Choice, booker_quotes: Bool, other_quotes: Bool)

// `quoted_under` has each reference that it has had since its booking office quoted.
data PlainBooking { id: Text, reference: Choice, quoted_under: List<Choice> = [] }

fn PlainBooking.holds(self, reference: Choice) -> Bool {
  @reference == reference or @quoted_under.has(reference)
}

test "a reference that has led to the booking office's quote never leads to another" (
  steps: [Step; 24],
) with scenarios {
  set_time_limit(2m)
  is_forwarders = each(true, false)
  play(() => {
    (ann, wei) = two_offices()
    (booker, other) = if is_forwarders { (ann, wei) } else { (wei, ann) }
    var booked: List<PlainBooking> = [PlainBooking { id: book(booker, "R-0"), reference: 0 }]
    for step in steps {
      match step {
        :book(reference) => if booked.any(plain => plain.holds(reference)) {
          expect book(booker, "R-{reference}") fails e and e.message.contains("that reference")
        } else {
          booked.push(PlainBooking { id: book(booker, "R-{reference}"), reference })
        }
        :rename(choice, reference, booker_quotes, other_quotes) => {
          var plain = booked.remove(choice % booked.size)
          if other_quotes { save_figures(other, plain.id, one_charge(400, none)) }
          if booker_quotes { save_figures(booker, plain.id, one_charge(400, none)) }
          if booker_quotes or not plain.quoted_under.is_empty() {
            plain.quoted_under.push(plain.reference)
          }

          is_refused = rename(booker, plain.id, "r-{reference}") fails _
          expect is_refused == booked.any(rest => rest.holds(reference))
          if not is_refused { plain.reference = reference }
          booked.push(plain)
        }
      }
    }
  })
}

test "a clerk books a shipment, mends its details, cancels it and restores it"
    with scenarios, test_tabs {
  play(() => {
    (ann, wei) = two_offices()
    _ = book(wei, "HAM-1")
    tab = ann.open_tab("/shipments")
    tab.click("Book a shipment")
    tab.type("Reference", "ham-1")
    tab.type("Customer", "Baltic Paper")
    tab.type("From", "Bremen")
    tab.type("To", "Ningbo")
    tab.type("Departure", "2027-03-09")
    tab.click("Book it")
    expect tab.is_visible("There's already a shipment with that reference.")
    tab.type("Reference", "HAM-2")
    tab.click("Book it")

    tab.click("Edit details")
    tab.type("To", "Qingdao")
    tab.click("Save")
    expect tab.texts(css(".facts > span"))
      == ["Bremen → Qingdao", "Baltic Paper", "Departs Mar 9, 2027", "Booked by Hamburg"]

    tab.click("Cancel shipment")
    tab.click("Cancel it")
    expect tab.is_visible("Canceled") and not tab.is_visible("Edit details")
    tab.click("Restore")
    expect tab.is_visible("Needs your figures")
  })
}

test "a restored shipment waits for the office that was final when it was canceled"
    with scenarios, test_tabs {
  set_time_limit(2m)
  play(() => {
    (ann, wei) = two_offices()
    id = book(ann, "HAM-1", in_november)
    save_final(ann, id, Figures {})
    save_figures(wei, id, one_charge(2_000, none))
    accept_quotes(ann, wei, id)
    cancel_together(ann, wei, id)
    wei.send(Server.bookings.restore(id))
    save_final(wei, id, one_charge(2_000, 2_000))
    expect file_of(wei, id).ours.open_quote is none

    tab = ann.open_tab("/statements/2026-11")
    expect tab.texts(css(".lines a")).is_empty()
    expect tab.texts(css(".remark")) == ["Hamburg's side isn't final."]
    tab.visit("/")
    expect tab.texts(css(".queue :is(h2, a)")) == ["Needs your office", "HAM-1", "Needs Shanghai"]
    tab.click("HAM-1")
    tab.click("Mark as final")
    expect tab.is_visible("Ready to settle") and tab.is_visible("Hamburg owes Shanghai $1,000.00")
  })
}
