// The shipments on a statement.
import locale
import extra/data_table
import ../../src/account { Me }
import ../../src/statements { LineRow, StatementFile }
import ./marks { Figure, Profit }
import ./wording { money }

pub view StatementLines(me: Me, file: StatementFile) {
  live columns = [
    data_table.column("reference", "Shipment", width: 168, cell_class: "wrap"),
    data_table.column("departs_on", "Departs", width: 108),
    data_table.column("profit", "Shared profit"),
    data_table.column("own_overrun", "Your overrun"),
    data_table.column("their_overrun", "Their overrun"),
    data_table.column("earned", "You earn"),
    data_table.column("in_hand", "You hold"),
    data_table.column("due", "Due to you"),
  ]

  // It isn't in pages, so that a printout has every line.
  live table = data_table.table(
    file.lines,
    line => line.shipment_id,
    @columns,
    default_sort: "departs_on",
    is_paged: false,
  )

  <data_table.Table
    class="lines"
    style.--amount-length="{longest_amount(me, file.lines)}"
    table={@table}
    label="Lines"
    empty="No shipments are ready to settle in this month."
  >
    view cell(line, field) { <LineCell me={me} line={line} field={field}/> }
  </data_table.Table>
}

// Gives its length in characters, with room for a sign.
fn longest_amount(me: Me, lines: [LineRow]) -> Int {
  amounts = lines.flat_map(it => [
    it.profit,
    it.own_overrun,
    it.their_overrun,
    it.earned,
    it.in_hand,
    it.due,
  ])
  money(me, -(amounts.map(amount => amount.abs()).max() else 0)).char_count()
}

view LineCell(me: Me, line: LineRow, field: Str) {
  match field {
    "reference" => {
      <a class="row-link" href="/shipments/{line.shipment_id}">{line.reference}</a>
      if line.is_correction { " " <span class="badge">"Correction"</span> }
      <small class="under">{line.customer}</small>
    }
    "departs_on" => "{locale.date(line.departs_on)}"
    "profit" => <Profit me={me} amount={line.profit}/>
    "own_overrun" => <Profit me={me} amount={-line.own_overrun}/>
    "their_overrun" => <Profit me={me} amount={-line.their_overrun}/>
    "earned" => <Profit me={me} amount={line.earned}/>
    "in_hand" => <Figure me={me} amount={line.in_hand}/>
    else => <strong><Figure me={me} amount={line.due}/></strong>
  }
}
