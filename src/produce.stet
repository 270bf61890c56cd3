// The store's produce list. Everyone who is signed in may read it.
import unicode
import server/backend { User }
import ../share/item { Listed }
import ./state { Item, State }

fn listed(id: Str, saved: Item) -> Listed {
  Listed { id, name: saved.name, code: saved.code, weekly_sales: saved.weekly_sales }
}

// The best seller comes first, and items that sell equally well are in order of name.
pub fn by_sales(db: State) -> List<Listed> {
  var items = db.items.all().map(row => listed(row.key(), row.value()))
  items.sort_by(it => (-it.weekly_sales, unicode.name_key(it.name)))
  items
}

export query list(_user: User, db: State) -> List<Listed> { by_sales(db) }
