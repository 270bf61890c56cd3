// One person's figures, a drawing of the sales that they cover, and their standing on each item.
import extra/data_table { DataTable, FilterOption }
import widgets/relative_time { RelativeTime }
import ../../share/percent
import ../../src/learning { Standing }
import ../../src/progress { ItemProgress, Report }
import ./item_label { ItemLabel, Picture }
import ./kept { CheckTime, KeptMeaning }
import ./meters

table label(standing: Standing) -> Str {
  :known   => "Known"
  :halfway => "Right once"
  :missed  => "Missed"
  :untried => "Not tried"
}

pub view ReportBody(report: Report) {
  if report.items.is_empty() {
    <p class="empty">"There's no produce on the list yet."</p>
  } else {
    <Figures report={report}/>
    <KeptMeaning/>
    if report.coverage.all_sales > 0 { <SalesStrip report={report}/> }
    <section>
      <h2>"Every item"</h2>
      <ItemTable items={report.items} all_sales={report.coverage.all_sales}/>
    </section>
  }
}

view Figures(report: Report) {
  live coverage = report.coverage
  live retention = report.retention
  live unknown = report.items.filter(item => item.standing != :known)
  live next = @unknown[..min(3, @unknown.size)].map(item => item.weekly_sales)

  <dl class="stats">
    <div>
      <dt>"Coverage"</dt>
      <dd>{percent.text(@coverage.known_sales, @coverage.all_sales)}</dd>
      <dd>
        "{@coverage.known_sales.with_commas()} of {@coverage.all_sales.with_commas()} sales a week"
      </dd>
    </div>
    <div>
      <dt>"Kept share"</dt>
      <dd>{percent.text(@retention.kept_sales, @coverage.all_sales)}</dd>
      <dd>
        "{@retention.kept_sales.with_commas()} of {@coverage.all_sales.with_commas()} sales a week"
      </dd>
    </div>
    <div>
      <dt>"Checks due"</dt>
      <dd>{@retention.checks_due.with_commas()}</dd>
      if @retention.checks_due == 0 {
        if @unknown.is_empty() { <dd>"Caught up"</dd> }
        if @retention.next_check is some(at) { <dd>"Next check: " <CheckTime at={at}/></dd> }
      }
    </div>
    <div><dt>"Items known"</dt><dd>"{@coverage.known_items} of {@coverage.all_items}"</dd></div>
    if @next.sum() > 0 {
      <div>
        <dt>"Within reach"</dt>
        <dd>{percent.text(@coverage.known_sales + @next.sum(), @coverage.all_sales)}</dd>
        <dd>"with {@next.size.with_noun("more item", "more items")}"</dd>
      </div>
    }
    <div>
      <dt>"Answers"</dt>
      <dd>{report.answered.with_commas()}</dd>
      if report.last_practiced is some(at) {
        <dd>"Last practiced " <RelativeTime at={at} is_past={true}/></dd>
      }
    </div>
  </dl>
}

// The table below has the same facts, for anyone who can't see this.
view SalesStrip(report: Report) {
  live all_sales = report.coverage.all_sales

  <section>
    <h2>"A week at the till"</h2>
    <p class="muted">"Each block is an item, as wide as its share of sales."</p>
    <div class="strip" aria-hidden="true">
      for item in report.items if item.weekly_sales > 0 {
        <span
          class="is-{item.standing.name}"
          style.width="{meters.width(item.weekly_sales, @all_sales)}%"
          data-tip="{item.name}, {percent.text(item.weekly_sales, @all_sales)}: {label(item.standing)}"
        >
          <Picture name={item.name}/>
        </span>
      }
    </div>
    <ul class="legend">
      for standing in Standing.all {
        sales = report.items.filter(it => it.standing == standing).sum(it => it.weekly_sales)
        <li><StandingLabel standing={standing}/>" {percent.text(sales, @all_sales)}"</li>
      }
    </ul>
  </section>
}

view StandingLabel(standing: Standing) {
  <span class="standing"><span class="swatch is-{standing.name}"></span>{label(standing)}</span>
}

view ItemTable(items: List<ItemProgress>, all_sales: Int) {
  live standings = Standing.all.map(it => FilterOption { value: it.name, label: label(it) })
  live columns = [
    data_table.column("name", "Item"),
    data_table.column("code", "Code", cell_class: "code"),
    data_table.column("standing", "Standing", options: @standings, searchable: false),
    data_table.column("is_kept", "Kept", searchable: false),
    data_table.column("check_at", "Check due", searchable: false),
    data_table.column("rung_up_as", "Lately rung up as", searchable: false),
    data_table.column("weekly_sales", "Share of sales", searchable: false),
  ]
  live table = data_table.table(items, row => row.id, @columns)

  <DataTable table={@table} label="Every item">
    view cell(row, field) {
      match field {
        "name" => <ItemLabel name={row.name}/>
        "standing" => <StandingLabel standing={row.standing}/>
        "is_kept" => if row.standing is :known {
          if row.is_kept { "Yes" } else { "No" }
        }
        "check_at" => {
          if row.check_at is some(at) {
            <span>
              <CheckTime at={at}/>
              if row.is_due { " " <span class="badge warning">"Due"</span> }
            </span>
          }
        }
        "weekly_sales" => "{percent.text(row.weekly_sales, all_sales)}"
        else => "{@table.cell_text(row, field)}"
      }
    }
  </DataTable>
}
