// The supervisor's list of fruits and vegetables.
import calls
import icons { Icon }
import extra/data_table { DataTable }
import widgets/dialog
import ../../share/item { Listed }
import ../../share/percent
import ../../src/produce
import ./item_dialogs { AddItemDialog, EditItemDialog }
import ./item_label { ItemLabel }
import ./layout { SupervisorShell }
import ./season_note { SeasonNote }

view ProduceScreen() at "/produce" in SupervisorShell {
  live items = await Server.produce.list()
  live all_sales = @items.sum(it => it.weekly_sales)
  var is_adding = false

  <title>"Produce"</title>
  <main class="flow">
    <header>
      <hgroup>
        <h1>"Produce"</h1>
        <p>"{@items.size.with_noun("item", "items")}, {@all_sales.with_commas()} sold a week"</p>
      </hgroup>
      if not @items.is_empty() {
        <a class="button" href="/produce/season"><Icon name={icons.sun_snow}/>"New season"</a>
      }
      <a class="button" href="/produce/import">
        <Icon name={icons.clipboard_paste}/>"Paste a list"
      </a>
      <button class="primary" on.click={@is_adding = true}>
        <Icon name={icons.plus}/>"Add an item"
      </button>
    </header>
    if @items.is_empty() {
      <div class="empty">
        <h2>"No produce yet"</h2>
        <p>"Enter the loose fruits and vegetables that your cashiers have to key in."</p>
        <a class="button" href="/produce/import?common=true">"Start from common produce"</a>
      </div>
    } else {
      <ProduceTable items={@items} all_sales={@all_sales}/>
      <SeasonNote/>
    }
    if @is_adding { <AddItemDialog on.close={@is_adding = false}/> }
  </main>
}

view ProduceTable(items: List<Listed>, all_sales: Int) {
  var editing_id: Text? = none
  live columns = [
    data_table.column("name", "Item"),
    data_table.column("code", "Code", cell_class: "code"),
    data_table.column("weekly_sales", "Sold a week", searchable: false),
    data_table.column("share", "Share of sales", numeric: true, has_data: false),
    data_table.actions_column("Changes", width: 104),
  ]
  live table = data_table.table(items, row => row.id, @columns)

  <DataTable table={@table} label="Produce">
    view cell(row, field) {
      match field {
        "name" => <ItemLabel name={row.name}/>
        "weekly_sales" => "{row.weekly_sales.with_commas()}"
        "share" => "{percent.text(row.weekly_sales, all_sales)}"
        "actions" => <span class="row-buttons">
          <ItemButtons item={row} on.edit={@editing_id = row.id}/>
        </span>
        else => "{@table.cell_text(row, field)}"
      }
    }
  </DataTable>
  if items.first_where(it => @editing_id == it.id) is some(edited) {
    <EditItemDialog item={edited} on.close={@editing_id = none}/>
  }
}

const removal_warning = "Cashiers will have to learn it afresh if you add it again. If it's only out of season, set its count to 0 instead."

view ItemButtons(item: Listed, on.edit) {
  live decision = calls.deciding_on(item)

  <button class="ghost icon small" aria-label="Edit {item.name}" on.click={on.edit()}>
    <Icon name={icons.pencil}/>
  </button>
  <button
    class="ghost icon small"
    aria-label="Remove {item.name}"
    on.click={
      if await dialog.confirm(
        "Remove {item.name}?",
        detail: removal_warning,
        accept: "Remove",
        is_destructive: true,
      ) {
        await Server.produce.remove(@decision.seen)
      }
    }
  >
    <Icon name={icons.trash_2}/>
  </button>
}
