// Where a supervisor enters a new season's counts, and sees what they'll do before saving them.
import browser
import drafts
import editing { Draft }
import router
import extra/data_table
import widgets/toasts
import ../../share/item { Listed, WeeklySales }
import ../../share/percent
import ../../src/produce
import ../../src/season { Count, Counts }
import ../../src/team { Team, TeamItem }
import ./item_label { ItemLabel }
import ./kept { KeptMeaning }
import ./layout { Field, SupervisorShell }

view SeasonScreen() at "/produce/season" in SupervisorShell {
  live items = await Server.produce.list()
  live saved = await Server.season.counts()
  live overview = await Server.team.overview()
  var draft = Draft.of(@saved)
  var has_pressed_save = false
  live planned = with_typed_counts(@items, @draft)

  // A removed item has no row to take its count out of, and the server would refuse them all.
  task drop_removed_items {
    restart on @saved, @draft.lines.size

    // The form first follows the new list, or it would take this for the supervisor's own edit.
    await sleep(1ms)
    listed = Set.of(@saved.lines.map(it => it.item_id))
    @draft.lines.retain(it => listed.has(it.item_id.text()))
  }

  <title>"New season"</title>
  <main class="flow">
    <header>
      <hgroup>
        <h1>"New season"</h1>
        <p>
          "Nobody loses an answer. Coverage, kept shares and practice order follow the new counts."
        </p>
      </hgroup>
    </header>
    <KeptMeaning/>
    <form
      edits={edit @draft}
      key={1}
      on.submit={
        await Server.season.save(form)
        toasts.show("The new counts are saved.", kind: :success)
        router.push("/produce")
      }
    >
      // By itself the page keeps only the fields in view, and the table may have many pages.
      <drafts.Autosave name="season"/>
      <div class="season-name">
        <Field
          label="Season"
          value={edit @draft.season}
          placeholder="Summer"
          required
          autocomplete="off"
        />
      </div>
      <CountsTable
        items={@items}
        planned={@planned}
        has_pressed_save={@has_pressed_save}
        draft={edit @draft}
      />
      <footer>
        // The row may be on another page of the table, so it's named here.
        if first_unreadable(@items, @draft) is some(name) {
          <p class="danger" role="status">
            "The count for {name} needs a whole number, up to 1,000,000."
          </p>
        } else {
          <Effect items={@items} planned={@planned} overview={@overview}/>
        }
        <button
          type="button"
          on.click={
            form.reset()
            router.push("/produce")
          }
        >
          "Cancel"
        </button>
        <button class="primary" on.click={@has_pressed_save = true}>"Save counts"</button>
      </footer>
    </form>
  </main>
}

// Returns the list as it would be after a save. A count that's half typed stays as it was.
fn with_typed_counts(items: List<Listed>, draft: Draft<Counts>) -> List<Listed> {
  typed = Map.of(draft.lines.filter_map(it => it.value()), it => (it.item_id, it.weekly_sales))
  var planned =
    items.map(it => Listed { ..it, weekly_sales: typed.get(it.id) else it.weekly_sales })
  item.sort_by_sales(edit planned)
  planned
}

fn first_unreadable(items: List<Listed>, draft: Draft<Counts>) -> Text? {
  line = try draft.lines.first_where(it => it.value() is none)
  items.first_where(it => it.id == line.item_id.text())?.name
}

view CountsTable(
  items: List<Listed>,
  planned: List<Listed>,
  has_pressed_save: Bool,
  edit draft: Draft<Counts>,
) {
  live planned_sales = planned.sum(it => it.weekly_sales)
  live columns = [
    data_table.column("name", "Item"),
    data_table.column("weekly_sales", "Was", searchable: false),
    data_table.column(
      "count",
      "Sold a week",
      numeric: true,
      cell_class: "card-top",
      has_data: false,
    ),
    data_table.column("share", "New share", numeric: true, has_data: false),
    data_table.column(
      "place",
      "Place in the drill",
      numeric: true,
      cell_class: "wide-only",
      has_data: false,
    ),
  ]
  live table = data_table.table(items, row => row.id, @columns)

  // Enter goes down the column, as in a spreadsheet, and doesn't save a list that's half entered.
  fn go_down_from(id: Str) {
    rows = @table.matching_rows()
    index = rows.find_where(it => it.id == id) else return
    next = rows.get(index + 1)?.id else id
    if not @table.page.any(row => row.id == next) {
      @table.show(@table.shown_query.with_page(@table.page_number + 1))
    }

    Window.focus(field_id(next))
    await next_draw()
    select_count(next)
  }

  // Enter in the search box would otherwise save the counts.
  <div class="search" on.keydown={if event.key == "Enter" { event.prevent_default() }}>
    <data_table.Search table={@table}/>
  </div>
  <data_table.Table table={@table} label="Counts" empty="There's no produce on the list yet.">
    view cell(row, field) {
      place = planned.find_where(it => it.id == row.id) else return
      match field {
        "name" => <ItemLabel name={row.name}/>
        "weekly_sales" => "{row.weekly_sales.with_commas()}"
        "count" => {
          if @draft.lines.find_where(it => it.item_id.text() == row.id) is some(line) {
            <CountField
              item={row}
              count={edit @draft.lines[line].weekly_sales}
              on.enter={await go_down_from(row.id)}
            />
          }
        }
        "share" => "{percent.text(planned[place].weekly_sales, @planned_sales)}"
        "place" => <Place now={place} was={items.find_where(it => it.id == row.id) else place}/>
        else => "{@table.cell_text(row, field)}"
      }
    }
  </data_table.Table>
  <data_table.Footer table={@table}/>
  if has_pressed_save {
    <CountsOutOfView items={items} in_view={@table.page.map(it => it.id)} draft={edit @draft}/>
  }
}

fn field_id(item_id: Str) -> HtmlName { "count-{item_id}" }

// Selects an item's count if the cursor is in it, so that typing replaces it.
fn select_count(item_id: Str) {
  if document.active_element?.as<HTMLInputElement>() is some(field)
      and field.id == field_id(item_id) {
    field.select()
  }
}

view CountField(item: Listed, edit count: Draft<WeeklySales>, on.enter) {
  live saved = item.weekly_sales

  // The form puts someone else's new count in the field, which would leave the cursor after it.
  task select_their_count {
    restart on @saved

    await sleep(1ms)
    if @count.value() == @saved { select_count(item.id) }
  }

  // `on.keydown.enter` isn't run while Shift is held, and the form would then be sent.
  <input
    id={field_id(item.id)}
    class="count"
    inputmode="numeric"
    aria-label="{item.name} sold a week"
    value={edit @count}
    on.keydown={
      if event.key != "Enter" { return }
      event.prevent_default()
      on.enter()
    }
  />
}

// A count that someone else has changed too is asked about at its field. Without one, the question
// wouldn't say which item it's about, or what their count is. Hundreds of these would slow the
// typing, so they're only drawn for a save.
view CountsOutOfView(items: List<Listed>, in_view: List<Text>, edit draft: Draft<Counts>) {
  live by_id = Map.of(items, it => (it.id, copy it))

  <div hidden>
    for line, count in @draft.lines {
      item = @by_id.get(count.item_id.text()) else continue
      if count.weekly_sales.value() != item.weekly_sales and not in_view.has(item.id) {
        <input aria-label="{item.name} sold a week" value={edit @draft.lines[line].weekly_sales}/>
      }
    }
  </div>
}

view Place(now: Int, was: Int) {
  if now < was {
    <span class="badge success">"up {was - now}"</span>
  } else if now > was {
    <span class="badge">"down {now - was}"</span>
  }
  <span class="place">"{now + 1}"</span>
}

view Effect(items: List<Listed>, planned: List<Listed>, overview: Team) {
  live saved = Map.of(items, it => (it.id, it.weekly_sales))
  live changed = planned.count(it => @saved.get(it.id) != it.weekly_sales)

  <p role="status">
    <b>"{@changed.with_noun("count", "counts")} changed."</b>
    if @changed > 0 and not overview.cashiers.is_empty() {
      " Average coverage goes {shift(items, planned, overview, it => it.known_by)}."
      " Average kept share goes {shift(items, planned, overview, it => it.kept_by)}."
    }
  </p>
}

// `cashiers_with` says how many of the team an item counts for.
fn shift(
  items: List<Listed>,
  planned: List<Listed>,
  overview: Team,
  cashiers_with: fn(TeamItem) -> Int,
) -> Text {
  (counts, team_size) =
    (Map.of(overview.items, it => (it.id, cashiers_with(it))), overview.cashiers.size)
  "from {average(items, counts, team_size)} to {average(planned, counts, team_size)}"
}

fn average(items: List<Listed>, cashiers_with: Map<Text, Int>, team_size: Int) -> Text {
  sales = items.sum(it => it.weekly_sales * (cashiers_with.get(it.id) else 0))
  percent.text(sales, items.sum(it => it.weekly_sales) * team_size)
}
