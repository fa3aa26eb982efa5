// Every shipment. The search, the filter and the order are kept in the address.
import locale
import extra/data_table { DataTable, FilterOption, Query }
import ../../share/offices { Office }
import ../../src/account { Me }
import ../../src/shipment_list { ShipmentRow, Status }
import ./booking_forms { BookButton }
import ./layout { Shell }
import ./marks { Figure, ModeIcon, Profit, StatusBadge, status_label }

view ShipmentsScreen(
  edit search: Text = "",
  edit filter: Text = "",
  edit sort: Text = "",
  edit page: Int = 1,
  edit page_size: Int = 25,
) at "/shipments" in Shell {
  live me = await Server.account.me()
  live found = await Server.shipment_list.search(Query {
    search: @search,
    filter: @filter,
    sort: @sort,
    page: @page,
    page_size: @page_size,
  })

  live query = Query {
    search: @search,
    filter: @filter,
    sort: @sort,
    page: @page,
    page_size: @page_size,
  }

  live columns = columns_for(@me)
  live table = data_table.table(
    @found.rows,
    row => row.id,
    @columns,
    @query,
    default_sort: "-departs_on",
    server_total: @found.total,
    is_loading: @found.query != @query,
    own_filters: ["needs"],
    on.query: (@search, @filter, @sort, @page, @page_size) = value.parts(),
  )

  <title>"Shipments"</title>
  <header>
    <hgroup>
      <h1>"Shipments"</h1>
      <p>"Amounts can change until both offices' figures are final."</p>
    </hgroup>
    <BookButton/>
  </header>
  <DataTable table={@table} label="All shipments" empty="No shipments have been booked yet.">
    view filters() {
      <select
        aria-label="Needs"
        value={@query.filter_value("needs")}
        on.change={@table.show(@query.with_filter_value("needs", value))}
      >
        <option value="">"All shipments"</option>
        for office in Office.all key office {
          <option value={office.name}>"Needs {@me.partnership.name(office)}"</option>
        }
      </select>
    }
    view cell(row, field) { <ShipmentCell me={@me} row={row} field={field}/> }
  </DataTable>
}

fn columns_for(me: Me) -> List<data_table.Column> {
  statuses =
    Status.all.map(status => FilterOption { value: status.name, label: status_label(me, status) })
  [
    data_table.column("reference", "Shipment"),
    data_table.column("route", "Route", cell_class: "wrap"),
    data_table.column("departs_on", "Departs"),
    data_table.column("status", "Status", options: statuses),
    data_table.column("profit", "Shared profit", numeric: true),
    data_table.column("due", "Due to you", numeric: true),
  ]
}

view ShipmentCell(me: Me, row: ShipmentRow, field: Str) {
  match field {
    "reference" => {
      <a class="row-link" href="/shipments/{row.id}">{row.reference}</a>
      <small class="under">{row.customer}</small>
    }
    "route" => <span><ModeIcon mode={row.mode}/>{row.route}</span>
    "departs_on" => "{locale.date(row.departs_on)}"
    "status" => <StatusBadge me={me} status={row.status}/>
    "profit" => <Profit me={me} amount={row.profit}/>
    else => <Figure me={me} amount={row.due}/>
  }
}
