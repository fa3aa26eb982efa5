// Plays generated histories against the server, beside a plain model that shares none of its sums.
import server/scenarios { TestClient }
import /share/figures { Figures, Money }
import ../bookings { book }
import ../closing { close_month }
import ../main { play }
import ../overruns { their_overrun }
import ../partnership { two_offices }
import ../sides { one_charge, save_final }
import ../statements

// There are two shipments, and two offices. The office with a shipment's number booked it.
type Number = Int where 0 <= it <= 1

// Small amounts make ties, losses and odd cents common.
type Cents = Int where 0 <= it <= 9

data Entry { quoted: Cents, paid: Cents, collected: Cents }

type Step =
  | correct(shipment: Number, office: Number, entry: Entry)
  | agree(shipment: Number, author: Number)
  | close

data PlainSide { entry: Entry, agreed: Int = 0 }

fn PlainSide.overrun(self) -> Int { max(@entry.paid - @entry.quoted, 0) }

// An office gets its cost back, up to its quote and what was agreed.
fn PlainSide.surplus(self) -> Int { @entry.collected - min(@entry.paid, @entry.quoted + @agreed) }

// The office with the larger surplus hands over half of the difference.
fn due_to_forwarder(sides: [PlainSide], booked_by: Number) -> Int {
  gap = sides[1].surplus() - sides[0].surplus()
  if booked_by == 0 { gap.ceil_div(2) } else { gap.floor_div(2) }
}

fn Entry.figures(self) -> Figures {
  one_charge(Money.units(@quoted), Money.units(@paid), Money.units(@collected))
}

fn close_earliest_month(manager: TestClient) {
  months = manager.send(Server.statements.list())
  earliest = months.last_where(row => row.phase is :ended) else return
  _ = close_month(manager, earliest.month)
}

test "however they're corrected, the statements add up to what the shipments come to" (
  first: Entry,
  steps: [Step; 12],
) with scenarios {
  set_time_limit(10m)
  play(() => {
    (ann, wei) = two_offices(:manager)
    managers = [copy ann, copy wei]
    ids = [book(ann, "HAM-1", "2025-01-10"), book(wei, "SHA-2", "2025-02-10")]
    for id in ids {
      for manager in managers { save_final(manager, id, first.figures()) }
    }

    var model = List.filled(2, List.filled(2, PlainSide { entry: first }))

    for step in steps {
      match step {
        :correct(number, office, entry) => {
          edit plain = model[number][office]
          is_refused = save_final(managers[office], ids[number], entry.figures()) fails _
          expect is_refused == (entry.quoted > plain.entry.quoted)
          if not is_refused { plain.entry = entry }
          plain.agreed = min(plain.agreed, plain.overrun())
        }
        :agree(number, author) => {
          edit plain = model[number][author]
          other = managers[1 - author]
          is_refused = other.send(Server.overruns.agree(their_overrun(other, ids[number]))) fails _
          expect is_refused == (plain.agreed == plain.overrun())
          plain.agreed = plain.overrun()
        }
        :close => close_earliest_month(wei)
      }
    }

    expected = Money.units(due_to_forwarder(model[0], 0) + due_to_forwarder(model[1], 1))
    expect ann.send(Server.statements.list()).sum(row => row.due) == expected
    expect wei.send(Server.statements.list()).sum(row => row.due) == -expected
  })
}
