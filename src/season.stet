// A new season's sales counts, which are saved all at once so that nobody is drilled on half of
// them.
import calls { Edit }
import server/backend { Staff, User }
import ../share/item { WeeklySales }
import ./state { SeasonName, State }

pub data Count { key item_id: Text, weekly_sales: WeeklySales }
pub data Counts { season: SeasonName, lines: List<Count> }

// A cashier is shown this, so that they can tell why their coverage has moved.
pub data Counted { season: Text?, at: Moment }

export query last_counted(_user: User, db: State) -> Counted? {
  Counted { season: db.season, at: try db.counted }
}

export query counts(_: Staff, db: State) -> Counts { saved_counts(db) }

export mutation save(_: Staff, edit db: State, change: Edit<Counts>) -> Counts {
  saved = saved_counts(db)
  typed = change.over(saved)
  if typed.lines.map(it => it.item_id) != saved.lines.map(it => it.item_id) {
    fail calls.invalid("Those counts aren't for the items that are on the list now.")
  }

  for line in typed.lines {
    _ = db.items.update(line.item_id, item => { item.weekly_sales = line.weekly_sales })
  }

  db.season = typed.season
  typed
}

// The lines are in order of id, which a new count or a new name doesn't disturb.
fn saved_counts(db: State) -> Counts {
  Counts {
    season: db.season else "This season",
    lines: db.items.all()
      .map(row => Count { item_id: row.key(), weekly_sales: row.value().weekly_sales }),
  }
}
