// Where a supervisor pastes many items at once, and sees what that will change before saving it.
import calls
import fields
import router
import extra/data_table
import widgets/toasts
import ../../share/import_plan { Change, CodeChange }
import ../../src/produce
import ./item_label { ItemLabel }
import ./layout { SupervisorShell }
import ./pasted_list

const common_produce: Str = embed "common_produce.csv"
const problems_shown = 8

view ImportScreen(common: Bool = false) at "/produce/import" in SupervisorShell {
  live items = await Server.produce.list()
  var text: Text = if common { common_produce } else { "" }
  live pasted = pasted_list.read(@text)
  live plan = import_plan.plan(@items, @pasted.rows)
  live problems = @pasted.problems + @plan.problems
  live decision = calls.deciding_on(@items)
  var confirmed: List<CodeChange> = []
  live code_changes = @plan.code_changes()
  live is_confirmed = @confirmed == @code_changes

  // A line that's half typed isn't read, and retyping its count shouldn't undo the confirmation.
  task ask_again {
    restart on @code_changes, @pasted.problems

    if not @is_confirmed and @pasted.problems.is_empty() { @confirmed.clear() }
  }

  fn save() {
    count = @plan.changes.size
    await Server.produce.import_rows(@decision.seen, @pasted.rows, @confirmed)
    toasts.show("Saved {count.with_noun("item", "items")}.", kind: :success)
    router.push("/produce")
  }

  <title>"Paste a list"</title>
  <main class="flow">
    <header>
      <hgroup>
        <h1>"Paste a list"</h1>
        <p>"A row updates the item that has its name, or adds a new one. Nothing is removed."</p>
      </hgroup>
    </header>
    if common {
      <p class="alert">
        "These are common PLU codes with made-up counts. Check them against your own tills."
      </p>
    }
    <div class="columns">
      <form key={1} on.submit={await save()}>
        <label>
          "Name, code and number sold a week"
          <textarea
            class="code"
            placeholder="Bananas, 4011, 1850"
            spellcheck="false"
            autofocus
            value={edit @text}
          ></textarea>
          <small>
            "Copy three columns from a spreadsheet, or type one item on each line. "
            "If there are headings, call two of them Name and Code."
          </small>
        </label>
        if not @code_changes.is_empty() and @problems.is_empty() {
          <CodeWarning
            count={@code_changes.size}
            is_confirmed={@is_confirmed}
            on.confirm={@confirmed = if value { @code_changes } else { [] }}
          />
        }
        <footer>
          <button type="button" on.click={router.push("/produce")}>"Cancel"</button>
          <button
            class="primary"
            disabled={@plan.changes.is_empty() or not @problems.is_empty() or not @is_confirmed}
          >
            "Save list"
          </button>
        </footer>
      </form>
      <div class="stack">
        if @problems.is_empty() {
          <Preview changes={@plan.changes} row_count={@pasted.rows.size}/>
        } else {
          <Problems problems={@problems}/>
        }
      </div>
    </div>
  </main>
}

view CodeWarning(count: Int, is_confirmed: Bool, on.confirm: Bool) {
  <div class="alert warning code-warning">
    <p role="status">
      <b>"{count.with_noun("code changes", "codes change")}."</b>
      " Cashiers will have to learn {if count == 1 { "it" } else { "those" }} again."
    </p>
    <label>
      <input type="checkbox" checked={is_confirmed} on.change={on.confirm(checked)}/>
      "Yes, change {count.with_noun("code", "codes")}"
    </label>
  </div>
}

view Problems(problems: List<Text>) {
  <div class="alert danger" role="status">
    <ul>
      for i, problem in problems[..min(problems_shown, problems.size)] key i { <li>{problem}</li> }
      if problems.size > problems_shown {
        <li>"There are {problems.size - problems_shown} more."</li>
      }
    </ul>
  </div>
}

data PreviewRow { name: Text, is_new: Bool, code: Text, weekly_sales: Text }

PreviewRow is fields.Fields

fn PreviewRow.new(change: Change) -> PreviewRow {
  Change { before, after } = change
  PreviewRow {
    name: after.name,
    is_new: before is none,
    code: from_to(before?.code else after.code, after.code),
    weekly_sales: from_to(
      (before?.weekly_sales else after.weekly_sales).with_commas(),
      after.weekly_sales.with_commas(),
    ),
  }
}

fn from_to(was: Str, now: Str) -> Text {
  if was == now { "{now}" } else { "{was} → {now}" }
}

view Preview(changes: List<Change>, row_count: Int) {
  live added = changes.count(it => it.before is none)
  live columns = [
    data_table.column("name", "Item"),
    data_table.column("code", "Code", sortable: false, cell_class: "code"),
    data_table.column("weekly_sales", "Sold a week", sortable: false, numeric: true),
  ]
  live table = data_table.table(changes.map(it => PreviewRow(it)), row => row.name, @columns)

  <p role="status">
    <b>"{@added} new, {changes.size - @added} changed, {row_count - changes.size} the same"</b>
  </p>
  <data_table.Table
    table={@table}
    label="Changes"
    empty="What will change is shown here."
    style.max-height="27rem"
  >
    view cell(row, field) {
      if field == "name" {
        <ItemLabel name={row.name}/>
        if row.is_new { " " <span class="badge success">"new"</span> }
      } else {
        "{@table.cell_text(row, field)}"
      }
    }
  </data_table.Table>
  if (@table.total else 0) > @table.page.size { <data_table.Footer table={@table}/> }
}
