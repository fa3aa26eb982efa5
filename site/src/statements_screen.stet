// Every month, with the one amount that it comes to.
import extra/data_table
import ../../src/account
import ../../src/statements
import ./layout { Shell }
import ./marks { Figure, PhaseBadge, Profit }
import ./wording { month_title }

view StatementsScreen() at "/statements" in Shell {
  live me = await Server.account.me()
  live months = await Server.statements.list()
  live columns = [
    data_table.column("month", "Month"),
    data_table.column("phase", "Status"),
    data_table.column("shipments", "Shipments"),
    data_table.column("profit", "Shared profit"),
    data_table.column("earned", "You earn"),
    data_table.column("due", "Due to you"),
  ]
  live table = data_table.table(@months, row => "{row.month}", @columns)

  <title>"Statements"</title>
  <hgroup>
    <h1>"Statements"</h1>
    <p>"Each month nets the shipments whose figures are final on both sides."</p>
  </hgroup>
  <data_table.Table
    table={@table}
    label="Months"
    empty="A month will be listed here once it has a shipment."
  >
    view cell(row, field) {
      match field {
        "month" => <a class="row-link" href="/statements/{row.month}">{month_title(row.month)}</a>
        "phase" => <PhaseBadge phase={row.phase}/>
        "shipments" => "{row.shipments}"
        "profit" => <Profit me={@me} amount={row.profit}/>
        "earned" => <Profit me={@me} amount={row.earned}/>
        else => <Figure me={@me} amount={row.due}/>
      }
    }
  </data_table.Table>
  <data_table.Footer table={@table}/>
}
