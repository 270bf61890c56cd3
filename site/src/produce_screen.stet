// The supervisor's list of fruits and vegetables.
import extra/data_table { DataTable }
import ../../share/item { Listed }
import ../../share/percent
import ../../src/produce
import ./layout { Shell }

view ProduceScreen() at "/produce" in Shell {
  live listed = await Server.produce.list()

  <title>"Produce"</title>
  <main class="flow">
    <header><h1>"Produce"</h1></header>
    if @listed.is_empty() {
      <div class="empty"><h2>"No produce yet"</h2></div>
    } else {
      <ProduceTable listed={@listed}/>
    }
  </main>
}

view ProduceTable(listed: List<Listed>) {
  live all_sales = listed.sum(it => it.weekly_sales)
  live columns = [
    data_table.column("name", "Item"),
    data_table.column("code", "Code"),
    data_table.column("weekly_sales", "Sold a week", searchable: false),
    data_table.column("share", "Share of sales", numeric: true, has_data: false),
  ]
  live table = data_table.table(listed, row => row.id, @columns)

  <DataTable table={@table} label="Produce">
    view cell(row, field) {
      match field {
        "share" => "{percent.text(row.weekly_sales, @all_sales)}"
        else => "{@table.cell_text(row, field)}"
      }
    }
  </DataTable>
}
