// The supervisor's view of all the cashiers' results.
import fields
import unicode
import server/backend { Staff, User }
import ./access
import ./produce
import ./progress { Report }
import ./roles { Role }
import ./state { database }

pub data Cashier {
  key id: Text,
  name: Text,
  known_sales: Int,
  known_items: Int,
  answered: Int,
  last_practiced: Moment?,
}

pub Cashier is fields.Fields

// `rung_up_as` is the item that the most cashiers have lately charged for in place of this one.
pub data TeamItem {
  key id: Text,
  name: Text,
  code: Text,
  weekly_sales: Int,
  known_by: Int,
  rung_up_as: Text?,
}

// The cashier with the most coverage comes first, and so does the item with the most sales.
pub data Team { cashiers: List<Cashier>, items: List<TeamItem> }

export query overview(staff: Staff) -> Team {
  db = database.state()
  var cashiers = List<Cashier>(), reports = List<Report>()
  for id in working_cashiers() {
    report = progress.report(db, access.results_of(User.of_staff(staff), id))
    cashiers.push(summary(id, report))
    reports.push(report)
  }

  cashiers.sort_by(it => (-it.known_sales, unicode.name_key(it.name)))

  // Every report lists the items in this same order.
  var items = List<TeamItem>()
  for position, item in produce.by_sales(db) {
    items.push(TeamItem {
      id: item.id,
      name: item.name,
      code: item.code,
      weekly_sales: item.weekly_sales,
      known_by: reports.count(it => it.items[position].standing is :known),
      rung_up_as: commonest(reports.filter_map(it => copy it.items[position].rung_up_as)),
    })
  }

  Team { cashiers, items }
}

// Someone who has left, or hasn't yet accepted their invitation, would only lower the average.
fn working_cashiers() -> List<Text> {
  everyone = database.members().list().items
  everyone
    .filter(it => it.role == Role.cashier.rank() and not it.disabled and not it.invited)
    .map(it => it.id)
}

fn summary(id: Str, report: Report) -> Cashier {
  Cashier {
    id,
    name: report.name,
    known_sales: report.coverage.known_sales,
    known_items: report.coverage.known_items,
    answered: report.answered,
    last_practiced: report.last_practiced,
  }
}

fn commonest(names: [Text]) -> Text? { names.max_by(name => names.count(it => it == name)) }

expect commonest(["Kale", "Limes", "Limes", "Figs"]) == "Limes" and commonest([]) is none
