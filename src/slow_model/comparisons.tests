// Expects what the server shows to be what the plain books have.
import /share/details { BookingChange }
import /share/offices { Office }
import ../overview
import ../statements
import ../support/steps { file_of }
import ./books { month_at }
import ./trial { Trial }

pub fn compare_shipment(trial: Trial, number: Int) {
  plain = trial.books.shipments[number]
  file = file_of(trial.managers[0], trial.ids[number])
  for office, shown in [file.ours, file.theirs] {
    side = plain.sides[office]
    expect shown.figures == side.entry.figures() and shown.is_final == side.is_final
    expect shown.agreed.units == side.agreed
    expect (shown.open_quote is none) == side.is_cleared()
    expect (shown.open_quote?.refusal is not none)
      == (not side.is_cleared() and side.verdict is :declined)
    expect shown.requote?.requote.charges.map(charge => charge.quoted.units)
      == side.requote?.amounts.map(cents => Int(cents))
    expect (shown.limit.total.units, shown.limit.agreed.units)
      == (side.entry.quoted() + side.agreed, side.agreed)
    expect shown.requote_limit.map(limit => (limit.total.units, limit.agreed.units))
      == side.requote.map(
        asked => (side.limit_under(asked.amounts), side.agreed_under(asked.amounts))
      )
    expect shown.overrun.unshared.units == side.overrun() - side.agreed
  }

  expect file.details == plain.booking.details(number)
  expect (file.status is :canceled) == plain.is_canceled
  expect file.proposal?.proposal.change == plain.proposal.map(proposal => match proposal {
    :rebook(booking) => BookingChange.new_details(booking.details(number))
    :cancel => :cancellation
  })

  has_split =
    not plain.is_canceled and plain.sides.all(side => side.has_quoted or side.entry.collected > 0)
  expect file.split?.forwarder.due().units == if has_split { some(plain.due()) } else { none }
}

pub fn compare_statements(trial: Trial) {
  expected = trial.books.closed + trial.books.drafts()
  for office, manager in trial.managers {
    sign = 1 - 2 * office
    rows = manager.send(Server.statements.list()).filter(row => row.shipments > 0).reversed()
    expect rows.map(row => (row.month, row.due.units))
      == expected.map(plain => (month_at(plain.month), sign * plain.lines.sum(line => line.1)))
  }
}

pub fn compare_queues(trial: Trial) {
  queues = trial.managers[0].send(Server.overview.queues())
  for office, queue in [queues.ours, queues.theirs] {
    needing = [0, 1, 2].filter(number => trial.books.shipments[number].needs(office))
    expect queue.first.map(row => row.id).sorted()
      == needing.map(number => trial.ids[number]).sorted()
  }

  for row in queues.ours.first {
    plain = trial.books.shipments[trial.ids.find(row.id) else panic("it's one of the three")]
    expect row.to_answer.map(question => Text(question.name)) == plain.to_answer(0)
  }
}

pub fn compare_lines(trial: Trial) {
  for plain in trial.books.closed + trial.books.drafts() {
    file = trial.managers[0].send(Server.statements.get(month_at(plain.month)))
    expect (file.closed is not none) == trial.books.closed.has(plain)
    expect Office.all.map(office => file.partnership.name(office)) == plain.offices

    // A closed statement is in the order of booking, and an open one in the order of departure.
    var lines = List.filled_by(plain.lines.size, i => (plain.lines[i], copy plain.customers[i]))
    if file.closed is none {
      lines.sort_by(
        (((number, _), _)) => trial.books.shipments[number].booking.details(number).departs_on
      )
    }

    expect file.lines.map(line => (line.shipment_id, line.due.units, line.customer))
      == lines.map((((number, due), customer)) => (trial.ids[number], due, customer))
  }
}
