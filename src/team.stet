// The supervisor's view of all the cashiers' results.
import fields
import unicode
import server/backend { Now, Request, Staff, User }
import server/saved_state
import ../share/item { Listed }
import ./access
import ./meaning
import ./produce
import ./progress { Report }
import ./roles { Role }
import ./state { database, State }

pub data Cashier {
  key id: Text,
  name: Text,
  known_sales: Int,
  kept_sales: Int,
  checks_due: Int,
  known_items: Int,
  answered: Int,
  last_practiced: Moment?,
}

pub Cashier is fields.Fields

// `rung_up_as` is the item that the most cashiers have lately charged for in place of this one.
pub data TeamItem {
  key id: Text,
  name: Text,
  code: Text,
  weekly_sales: Int,
  known_by: Int,
  kept_by: Int,
  rung_up_as: Text?,
}

// The cashier with the most coverage comes first, and so does the item with the most sales.
pub data Team { cashiers: List<Cashier>, items: List<TeamItem> }

export query overview(request: Request, staff: Staff, now: Now) -> Team {
  claim if succeeds {
    any saved_state.Database<State>.state(_) returned db {
      any working_cashiers() returned ids { is_team_of(db, ids, now, result) }
    }
  }

  (viewer, ids) = (User.of_staff(staff), working_cashiers())
  db = database.state()

  // This goes through everyone's answers, and `read` lets the tills be served meanwhile. A claim
  // can't name the State that `read` passes in, so this uses the one that was just taken.
  shown = database.read(request, _ => team_of(db, viewer, ids, now))
  prove is_team_of(db, ids, now, shown)
  shown
}

// Each of these cashiers is listed with their own figures, and each item with how many know it, and
// how many have kept it.
spec fn is_team_of(db: State, ids: [Text], now: Moment, shown: Team) -> Bool {
  is_permutation(shown.cashiers.map(it => it.id), ids)
    and (every cashier in shown.cashiers { has_true_figures(db, now, cashier) })
    and shown.items.size == db.items.size()
    and shown.items.sum(it => it.weekly_sales) == meaning.todays_list(db).sum(it => it.weekly_sales)
    and every item in meaning.todays_list(db) {
      any line in shown.items { is_line_for(db, ids, now, item, line) }
    }
}

spec fn has_true_figures(db: State, now: Moment, cashier: Cashier) -> Bool {
  db.names.row(cashier.id) == some(cashier.name)
    and cashier.known_sales == meaning.known_sales(db, cashier.id)
    and cashier.kept_sales == meaning.kept_sales(db, cashier.id, now)
    and cashier.checks_due == meaning.checks_due(db, cashier.id, now)
    and cashier.known_items == meaning.known_items(db, cashier.id)
    and cashier.answered == meaning.answer_count(db, cashier.id)
}

spec fn is_line_for(db: State, ids: [Text], now: Moment, item: Listed, line: TeamItem) -> Bool {
  line.id == item.id
    and line.name == item.name
    and line.code == item.code
    and line.weekly_sales == item.weekly_sales
    and line.known_by == ids.count(id => meaning.knows(db, id, item))
    and line.kept_by == ids.count(id => meaning.keeps(db, id, item, now))
}

fn team_of(db: State, viewer: User, ids: [Text], now: Moment) -> Team {
  claim if viewer.role >= Role.supervisor.rank() and ids.all(id => db.names.has(id)) { succeeds }
  claim if succeeds { is_team_of(db, ids, now, result) }

  listed = produce.by_sales(db)
  var cashiers = List<Cashier>(), reports = List<Report>()
  for done, id in ids {
    invariant cashiers.map(it => it.id) == ids[..done] and reports.size == done
    invariant every cashier in cashiers { has_true_figures(db, now, cashier) }
    invariant every i, report in reports { progress.is_report_of(db, ids[i], listed, now, report) }

    report = progress.report(db, access.results_of(viewer, id), now)
    cashiers.push(summary(id, report))
    reports.push(report)
  }

  spec unsorted = cashiers
  cashiers.sort_by(it => (-it.known_sales, unicode.name_key(it.name)))
  proof permutation_map(cashiers, unsorted, it => it.id)

  // Every report lists the items in this same order.
  var items = List<TeamItem>()
  for position, item in listed {
    invariant items.size == position
    invariant every i, line in items { is_line_for(db, ids, now, listed[i], line) }
    invariant items.sum(it => it.weekly_sales) == listed[..position].sum(it => it.weekly_sales)

    prove every i, report in reports {
      (report.items[position].standing is :known) == meaning.knows(db, ids[i], item)
        and report.items[position].is_kept == meaning.keeps(db, ids[i], item, now)
    }

    items.push(TeamItem {
      id: item.id,
      name: item.name,
      code: item.code,
      weekly_sales: item.weekly_sales,
      known_by: reports.count(it => it.items[position].standing is :known),
      kept_by: reports.count(it => it.items[position].is_kept),
      rung_up_as: commonest(reports.filter_map(it => copy it.items[position].rung_up_as)),
    })
  }

  Team { cashiers, items }
}

// Someone who has left, or hasn't yet accepted their invitation, would only lower the average.
fn working_cashiers() -> List<Text> {
  everyone = database.members().list().items
  everyone
    .filter(it => it.role == Role.cashier.rank() and not it.disabled and not it.invited)
    .map(it => it.id)
}

fn summary(id: Str, report: Report) -> Cashier {
  Cashier {
    id,
    name: report.name,
    known_sales: report.coverage.known_sales,
    kept_sales: report.retention.kept_sales,
    checks_due: report.retention.checks_due,
    known_items: report.coverage.known_items,
    answered: report.answered,
    last_practiced: report.last_practiced,
  }
}

fn commonest(names: [Text]) -> Text? { names.max_by(name => names.count(it => it == name)) }

expect commonest(["Kale", "Limes", "Limes", "Figs"]) == "Limes" and commonest([]) is none
