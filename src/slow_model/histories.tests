// The slow model of the whole program. These tests play histories against the server, beside the
// plain books of books.tests. trial.tests takes each action in both, and comparisons.tests compares
// them.
import server/scenarios
import ../main { play }
import ../statements
import ./books { Cents, Detail, Entry, PlainCharge }
import ./comparisons { compare_lines, compare_queues, compare_shipment, compare_statements }
import ./trial { Action, Raise, Trial }

type OfficeNumber = Int where 0 <= it <= 1
type ShipmentNumber = Int where 0 <= it <= 2

// `correct` changes one invoice and finishes the side again, with its quote accepted, and
// `negotiate` has the booking office ask for a change that the other accepts. In `bargain` an
// office requotes, as its price if there's a `detail` to change, and the other accepts. Single
// actions would seldom do those.
type Step =
  | act(shipment: ShipmentNumber, office: OfficeNumber, action: Action)
  | correct(shipment: ShipmentNumber, office: OfficeNumber, paid: Cents, is_agreed: Bool)
  | negotiate(shipment: ShipmentNumber, detail: Detail?, meanwhile: (OfficeNumber, Action)?)
  | bargain(
    shipment: ShipmentNumber,
    office: OfficeNumber,
    raise: Raise,
    detail: Detail?,
    meanwhile: (OfficeNumber, Action)?,
  )
  | rename(shipment: ShipmentNumber, is_booker: Bool, is_other_name: Bool, is_in_capitals: Bool)
  | name_offices(is_swapped: Bool)
  | close(OfficeNumber)

fn take_step(edit trial: Trial, step: Step) {
  match step {
    :act(number, office, action) => {
      trial.act(number, office, action)
      compare_shipment(trial, number)
    }
    :correct(number, office, paid, is_agreed) => {
      trial.finish(number, office, paid)
      if is_agreed { trial.act(number, 1 - office, :agree) }
      compare_shipment(trial, number)
    }
    :negotiate(number, detail, meanwhile) => {
      booker = trial.books.shipments[number].booked_by
      trial.act(
        number,
        booker,
        if detail is some(chosen) { :rebook(chosen, chosen) } else { :cancel },
      )
      if meanwhile is some((office, action)) { trial.act(number, office, action) }
      compare_shipment(trial, number)
      trial.act(number, 1 - booker, :answer_proposal(:accept, is_late: false))
      compare_shipment(trial, number)
    }
    :bargain(number, office, raise, detail, meanwhile) => {
      if detail is some(chosen) { trial.act(number, 1 - office, :rebook(chosen, chosen)) }
      trial.act(number, office, :requote(raise, is_price: detail is not none))
      if meanwhile is some((actor, action)) { trial.act(number, actor, action) }
      compare_shipment(trial, number)
      compare_queues(trial)
      trial.act(number, 1 - office, :answer_requote(:accept, is_late: false))
      compare_shipment(trial, number)
    }
    :rename(from, is_booker, is_other_name, is_in_capitals) => {
      trial.rename_customer(from, is_booker, is_other_name, is_in_capitals)
      compare_lines(trial)
      for number in 0..3 { compare_shipment(trial, number) }
    }
    :name_offices(is_swapped) => {
      trial.rename_offices(is_swapped)
      compare_lines(trial)
    }
    :close(office) => {
      trial.close_earliest(office)
      compare_lines(trial)
      for number in 0..3 { compare_shipment(trial, number) }
    }
  }

  compare_statements(trial)
  compare_queues(trial)
}

test "however they're corrected, the statements add up to what the shipments come to" (
  first: [(Entry, Cents); 4],
  steps: [Step; 24],
) with scenarios {
  set_time_limit(10m)
  play(() => {
    var trial = Trial()

    // Shipment 0 starts blank, and the others start ready.
    for i, (entry, paid) in first {
      take_step(edit trial, :act(1 + i / 2, i % 2, :enter(entry)))
      take_step(edit trial, :correct(1 + i / 2, i % 2, paid, is_agreed: false))
    }

    for step in steps { take_step(edit trial, step) }

    // Once everything is finished and closed, nothing has been lost or settled twice.
    for number in 0..3 {
      trial.act(number, 0, :restore)
      for office in 0..2 { trial.finish(number, office, 5) }
    }

    for turn in 0..3 { take_step(edit trial, :close(turn % 2)) }
    rows = trial.managers[0].send(Server.statements.list())
    expect rows.all(row => row.phase is :unpaid | :even)
    expect rows.sum(row => row.due).units == trial.books.shipments.sum(plain => plain.due())
  })
}

// The charge is quoted at 2. Its payment changes after the agreement, and again once the requote is
// on the other office's screen.
data Haggle { paid: [Cents; 3], raise: Raise, is_price: Bool, is_quote_answered: Bool }

// A generated history seldom has an agreement, a payment and a late answer on one side.
test "however the payment moves, an acceptance is refused just if its limit has risen" (
  haggles: [Haggle; 6],
) with scenarios {
  set_time_limit(5m)
  play(() => {
    var trial = Trial()
    for i, haggle in haggles {
      (number, author, other) = (i / 2, i % 2, 1 - i % 2)
      payments =
        haggle.paid.map(paid => Action.enter(Entry { charges: [PlainCharge { quoted: 2, paid }] }))

      var actions: List<(Int, Action)> = [
        (author, payments[0]),
        (other, :agree),
        (author, payments[1]),
      ]
      if haggle.is_quote_answered { actions.push((other, :answer_quote(true, is_late: true))) }
      if haggle.is_price { actions.push((other, :rebook(:mode, :mode))) }
      actions.push((author, :requote(haggle.raise, haggle.is_price)))
      actions.push((author, payments[2]))
      for is_late in [true, false] { actions.push((other, :answer_requote(:accept, is_late))) }
      for (office, action) in actions {
        trial.act(number, office, action)
        compare_shipment(trial, number)
      }
    }
  })
}

// A generated history seldom cancels a shipment that's final.
test "a shipment that was canceled is only settled once it's restored, and both are final again"
    with scenarios {
  (restorer, first) = (each(0, 1), each(0, 1))
  play(() => {
    var trial = Trial()
    for number in 0..2 {
      for office in 0..2 {
        take_step(edit trial, :act(number, office, :set_final(true)))
      }
    }

    steps: List<Step> = [
      :negotiate(0, none, none),
      :close(0),
      :act(0, restorer, :restore),
      :act(0, first, :set_final(true)),
      :close(first),
    ]
    for step in steps { take_step(edit trial, step) }
    expect trial.books.closed.map(plain => plain.lines) == [[(1, 0)]]

    // Restoring it again does nothing, since it's no longer canceled.
    take_step(edit trial, :act(0, restorer, :restore))
    take_step(edit trial, :act(0, 1 - first, :set_final(true)))
    take_step(edit trial, :close(1))
    expect trial.books.closed.map(plain => plain.lines) == [[(1, 0)], [(0, 0)]]
  })
}

test "each closed month has the offices' names from its own close" with scenarios {
  play(() => {
    var trial = Trial()
    for number in 0..3 {
      for office in 0..2 {
        take_step(edit trial, :act(number, office, :set_final(true)))
      }
    }

    steps: List<Step> = [
      :name_offices(is_swapped: true),
      :close(0),
      :name_offices(is_swapped: true),
      :name_offices(is_swapped: false),
      :close(1),
      :name_offices(is_swapped: true),
    ]
    for step in steps { take_step(edit trial, step) }
    expect trial.books.closed.map(plain => plain.offices.join(", "))
      == ["Shanghai, Hamburg", "Hamburg, Ningbo"]
  })
}

// A generated history seldom moves a departure past another's, and then puts both on one statement.
test "corrections that depart out of their booking order keep their own customers" with scenarios {
  play(() => {
    var trial = Trial()
    for number in 1..3 {
      for office in 0..2 {
        take_step(edit trial, :act(number, office, :enter(Entry {
          charges: [PlainCharge { quoted: 1, paid: 1 }],
        })))

        take_step(edit trial, :correct(number, office, 1, is_agreed: false))
      }
    }

    steps: List<Step> = [
      :negotiate(1, :year, none),
      :close(0),
      :close(0),
      :correct(1, 0, 2, is_agreed: false),
      :correct(2, 1, 0, is_agreed: false),
      :rename(0, is_booker: true, is_other_name: true, is_in_capitals: false),
      :close(1),
    ]
    for step in steps { take_step(edit trial, step) }
    expect trial.books.closed.map(plain => plain.customers.join(", "))
      == ["Nordic Tools", "Nordic Tools", "Nordic Tools, Baltic Paper"]
  })
}
