// The share of sales that each cashier could handle, and the codes that are most worth teaching.
import extra/data_table
import widgets/relative_time { RelativeTime }
import ../../share/percent
import ../../src/team { Team, TeamItem }
import ./item_label { ItemLabel }
import ./kept { KeptMeaning }
import ./layout { SupervisorShell }
import ./meters { Bar }

view TeamScreen() at "/team" in SupervisorShell {
  live overview = await Server.team.overview()

  <title>"Team"</title>
  <main class="flow">
    <header>
      <hgroup>
        <h1>"Team"</h1>
        <p>"Coverage is the share of produce sales that a cashier knows the codes for."</p>
      </hgroup>
    </header>
    if @overview.cashiers.is_empty() {
      <div class="empty">
        <h2>"No cashiers yet"</h2>
        <p>"Each cashier is listed here once they've accepted your invitation."</p>
        <a class="button primary" href="/people">"Invite cashiers"</a>
      </div>
    } else {
      <TeamFigures overview={@overview}/>
      <KeptMeaning/>
      <section><h2>"Cashiers"</h2><CashierTable overview={@overview}/></section>
      <WorthTeaching overview={@overview}/>
    }
  </main>
}

fn all_sales(overview: Team) -> Int { overview.items.sum(item => item.weekly_sales) }

view TeamFigures(overview: Team) {
  live cashiers = overview.cashiers
  live sales = all_sales(overview)
  live ready = @cashiers.count(it => @sales > 0 and it.known_sales * 10 >= @sales * 9)

  <dl class="stats">
    <div>
      <dt>"Average coverage"</dt>
      <dd>{percent.text(@cashiers.sum(it => it.known_sales), @sales * @cashiers.size)}</dd>
    </div>
    <div>
      <dt>"Average kept share"</dt>
      <dd>{percent.text(@cashiers.sum(it => it.kept_sales), @sales * @cashiers.size)}</dd>
    </div>
    <div><dt>"Coverage of 90%+"</dt><dd>"{@ready} of {@cashiers.size}"</dd></div>
    <div><dt>"Yet to start"</dt><dd>"{@cashiers.count(it => it.answered == 0)}"</dd></div>
  </dl>
}

view CashierTable(overview: Team) {
  live sales = all_sales(overview)
  live columns = [
    data_table.column("name", "Cashier"),
    data_table.column("known_sales", "Coverage", width: 340),
    data_table.column("kept_sales", "Kept share"),
    data_table.column("checks_due", "Checks due"),
    data_table.column("known_items", "Items known"),
    data_table.column("answered", "Answers"),
    data_table.column("last_practiced", "Last practiced"),
  ]
  live table = data_table.table(overview.cashiers, row => row.id, @columns)

  <data_table.Table table={@table} label="Cashiers">
    view cell(row, field) {
      match field {
        "name" => <a class="row-link" href="/team/{row.id}">{row.name}</a>
        "known_sales" => {
          <span class="measured">
            <Bar part={row.known_sales} whole={@sales}/>
            <b>{percent.text(row.known_sales, @sales)}</b>
          </span>
        }
        "kept_sales" => "{percent.text(row.kept_sales, @sales)}"
        "known_items" => "{row.known_items} of {overview.items.size}"
        "last_practiced" => {
          if row.last_practiced is some(at) {
            <RelativeTime at={at} is_past={true}/>
          } else {
            "Never"
          }
        }
        else => "{@table.cell_text(row, field)}"
      }
    }
  </data_table.Table>
  if (@table.total else 0) > @table.page.size { <data_table.Footer table={@table}/> }
}

// Returns the items that would add the most to the average if everyone knew them.
fn biggest_gaps(overview: Team) -> List<TeamItem> {
  team_size = overview.cashiers.size
  var gaps = overview.items.filter(item => item.weekly_sales > 0 and item.known_by < team_size)
  gaps.sort_by(item => -item.weekly_sales * (team_size - item.known_by))
  gaps.truncate(6)
  gaps
}

view WorthTeaching(overview: Team) {
  live gaps = biggest_gaps(overview)

  if not @gaps.is_empty() {
    <section>
      <h2>"Worth a word at the next huddle"</h2>
      <p class="muted">"These codes would raise the team's coverage the most."</p>
      <ol class="gaps">
        for item in @gaps {
          <li class="card">
            <h3><ItemLabel name={item.name}/><span class="code">{item.code}</span></h3>
            <p>
              "{percent.text(item.weekly_sales, all_sales(overview))} of sales, "
              "known by {item.known_by} of {overview.cashiers.size}"
            </p>
            if item.rung_up_as is some(other) { <p class="danger">"Lately rung up as {other}"</p> }
          </li>
        }
      </ol>
    </section>
  }
}
