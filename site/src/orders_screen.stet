// A buyer's own orders, or everyone's for the staff.
import locale
import extra/data_table { DataTable, Query }
import ../../src/account
import ../../src/orders { ListedOrder }
import ./layout { Shell }
import ./set_parts { StageBadge }

view OrdersScreen(
  edit search: Text = "",
  edit filter: Text = "",
  edit sort: Text = "",
  edit page: Int = 1,
  edit page_size: Int = 25,
) at "/orders" in Shell {
  live is_staff = await Server.account.is_staff()
  live found = await Server.orders.list(Query {
    search: @search,
    filter: @filter,
    sort: @sort,
    page: @page,
    page_size: @page_size,
  })

  live query = Query {
    search: @search,
    filter: @filter,
    sort: @sort,
    page: @page,
    page_size: @page_size,
  }

  live table = data_table.table(
    @found.rows,
    order => "{order.number}",
    columns(@is_staff),
    @query,
    default_sort: "-title",
    server_total: @found.total,
    is_loading: @found.query != @query,
    on.query: (@search, @filter, @sort, @page, @page_size) = value.parts(),
  )

  <title>"Orders"</title>
  <header>
    <h1>
      if @is_staff { "Orders" } else { "Your orders" }
    </h1>
    <a class="button primary" href="/new-order">"Order blades"</a>
  </header>
  <DataTable table={@table} label="Orders" empty="Nothing has been ordered yet.">
    view cell(order, field) {
      match field {
        "title" => <a class="row-link" href="/orders/{order.number}">{order.title}</a>
        "status" => <StageBadge stage={order.status}>{order.progress}</StageBadge>
        "placed_at" => "{locale.moment_date(order.placed_at)}"
        else => "{@table.cell_text(order, field)}"
      }
    }
  </DataTable>
}

fn columns(is_staff: Bool) -> List<data_table.Column> {
  [
    data_table.column("title", "Order", cell_class: "wrap"),
    data_table.column("buyer", "Buyer", sortable: false, hidden: not is_staff),
    data_table.column("model", "Model", sortable: false),
    data_table.column("contents", "For", sortable: false),
    data_table.column("status", "Status", sortable: false, filter: true),
    data_table.column("placed_at", "Placed", sortable: false),
  ]
}
