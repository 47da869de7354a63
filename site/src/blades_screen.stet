// Where staff enter blades, and look up any that has been made.
import locale
import extra/data_table { DataTable, FilterOption, Query }
import ../../share/weights { kg }
import ../../src/models { ListedModel }
import ../../src/register { ListedBlade }
import ./blade_actions { BladeActions }
import ./blade_entry { BladeEntry }
import ./layout { Shell }

view BladesScreen(
  edit search: Text = "",
  edit filter: Text = "",
  edit sort: Text = "",
  edit page: Int = 1,
  edit page_size: Int = 25,
) at "/blades" in Shell {
  live catalog = await Server.models.list()
  live found = await Server.register.list(Query {
    search: @search,
    filter: @filter,
    sort: @sort,
    page: @page,
    page_size: @page_size,
  })

  live query = Query {
    search: @search,
    filter: @filter,
    sort: @sort,
    page: @page,
    page_size: @page_size,
  }

  live table = data_table.table(
    @found.rows,
    blade => blade.serial,
    columns(@catalog),
    @query,
    default_sort: "-entered_at",
    server_total: @found.total,
    is_loading: @found.query != @query,
    on.query: (@search, @filter, @sort, @page, @page_size) = value.parts(),
  )
  var is_pasting = false

  <title>"Blades"</title>
  <header>
    <hgroup><h1>"Blades"</h1><p>"Enter each finished blade as it comes off the scale."</p></hgroup>
    if not @catalog.is_empty() {
      <button on.click={@is_pasting = true}>"Paste a list"</button>
    }
  </header>
  if @catalog.is_empty() {
    <div class="empty">
      <p>"Every blade has a model, so " <a href="/">"add one first"</a> "."</p>
    </div>
  } else {
    <BladeEntry catalog={@catalog} is_pasting={edit @is_pasting}/>
    <DataTable table={@table} label="Blades" empty="No blades have been entered yet.">
      view cell(blade, field) { <BladeCell blade={blade} field={field}/> }
    </DataTable>
  }
}

fn columns(catalog: [ListedModel]) -> List<data_table.Column> {
  names =
    catalog.map(model => FilterOption { value: model.details.name, label: model.details.name })
  [
    data_table.column("serial", "Serial"),
    data_table.column("model", "Model", options: names),
    data_table.column("weight", "Weight", numeric: true),
    data_table.column("status", "Status", filter: true, cell_class: "wrap"),
    data_table.column("entered_at", "Entered"),
    data_table.actions_column("Actions"),
  ]
}

view BladeCell(blade: ListedBlade, field: Str) {
  match field {
    "serial" => <span class="serial">{blade.serial}</span>
    "model" => "{blade.model}"
    "weight" => "{kg(blade.weight)}"
    "status" => <BladeStatus blade={blade}/>
    "entered_at" => "{locale.date_time(blade.entered_at)}"
    else => {
      if blade.order_number is none { <BladeActions blade={blade}/> }
    }
  }
}

view BladeStatus(blade: ListedBlade) {
  match blade.status {
    :in_stock => <span class="badge success">"In stock"</span>
    :on_hold => <span class="badge warning">"On hold"</span>
    :reserved => <span class="badge primary">"Reserved"</span>
    :shipped => <span class="badge">"Shipped"</span>
  }
  if blade.order_number is some(number) { " " <a href="/orders/{number}">"Order {number}"</a> }
  if blade.hold is some(reason) { " " <small class="muted">{reason}</small> }
}
