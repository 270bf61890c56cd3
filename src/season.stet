// A new season's sales counts, which are saved all at once so that nobody is drilled on half of
// them.
import calls { Edit }
import server/backend { Staff, User }
import ../share/item { WeeklySales }
import ./state { SeasonName, State }

pub data Count { key item_id: Text, weekly_sales: WeeklySales }
pub data Counts { season: SeasonName, lines: List<Count> }

// A cashier is shown this, so that they can tell why their coverage has moved.
pub data Counted { season: Text?, at: Moment }

export query last_counted(_user: User, db: State) -> Counted? {
  Counted { season: db.season, at: try db.counted }
}

// Every item's count, in order of id, which a new count or a new name doesn't disturb.
spec fn are_counts_of(db: State, shown: Counts) -> Bool {
  shown.season == (db.season else "This season")
    and shown.lines
      == db.items.entries().map(((id, it)) => Count { item_id: id, weekly_sales: it.weekly_sales })
}

spec fn are_for_same_items(a: Counts, b: Counts) -> Bool {
  a.lines.map(it => it.item_id) == b.lines.map(it => it.item_id)
}

export query counts(_: Staff, db: State) -> Counts {
  claim succeeds and are_counts_of(db, result)

  saved_counts(db)
}

export mutation save(_: Staff, edit db: State, change: Edit<Counts>) -> Counts {
  // A save is accepted exactly when its form began from today's counts, and has one for each item.
  claim every seen: Counts {
    if change.over(seen) returns entered {
      succeeds == (are_counts_of(old db, seen) and are_for_same_items(seen, entered))
    }
  }

  // It leaves exactly the counts that were entered, or else changes none.
  claim if succeeds {
    change.over(saved_counts(old db)) returns entered
      and result == entered
      and db.season == some(entered.season)
      and (every line in entered.lines {
        db.items.row(line.item_id)?.weekly_sales == line.weekly_sales
      })
      and every id: Text {
        if db.items.row(id) is not none { entered.lines.any(line => line.item_id == id) }
      }
  }

  claim if fails { identical(db, old db) }

  // No item is added, removed, renamed or given another code, and nobody loses an answer.
  claim every id: Text {
    db.items.row(id)?.name == (old db.items).row(id)?.name
      and db.items.row(id)?.code == (old db.items).row(id)?.code
  }

  claim identical(db.answers, old db.answers)

  saved = saved_counts(db)
  typed = change.over(saved)
  if typed.lines.map(it => it.item_id) != saved.lines.map(it => it.item_id) {
    fail calls.invalid("Those counts aren't for the items that are on the list now.")
  }

  prove every i, line in typed.lines { line.item_id == db.items.entries()[i].0 }
  prove every id: Text {
    if db.items.row(id) is not none { typed.lines.any(line => line.item_id == id) }
  }

  for done, line in typed.lines {
    invariant every id: Text {
      db.items.row(id)?.name == (old db.items).row(id)?.name
        and db.items.row(id)?.code == (old db.items).row(id)?.code
    }

    invariant every i in 0..done {
      db.items.row(typed.lines[i].item_id)?.weekly_sales == typed.lines[i].weekly_sales
    }

    _ = db.items.update(line.item_id, item => { item.weekly_sales = line.weekly_sales })
  }

  db.season = typed.season
  typed
}

fn saved_counts(db: State) -> Counts {
  claim are_counts_of(db, result)

  Counts {
    season: db.season else "This season",
    lines: db.items.all()
      .to_list()
      .map(((id, it)) => Count { item_id: id, weekly_sales: it.weekly_sales }),
  }
}
