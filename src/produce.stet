// The store's produce list. Everyone who is signed in may read it, and supervisors change it.
import calls { Edit, Seen }
import unicode
import server/backend { Staff, Tx, User }
import ../share/import_plan { Change, CodeChange }
import ../share/item { Details, ItemName, Listed, is_visible, max_items, name_key, sort_by_sales }
import ./meaning
import ./state { Item, State }

fn listed(id: Str, saved: Item) -> Listed {
  Listed { id, name: saved.name, code: saved.code, weekly_sales: saved.weekly_sales }
}

pub fn by_sales(db: State) -> List<Listed> {
  claim is_permutation(result, meaning.todays_list(db))
  claim every i in 1..result.size { result[i - 1].weekly_sales >= result[i].weekly_sales }

  // The rows are copies already, so their texts are moved and not copied again.
  var items = List<Listed>()
  for (id, saved) in take db.items.all().to_list() {
    Item { name, code, weekly_sales } = take saved
    items.push(Listed { id, name, code, weekly_sales })
  }

  prove items == meaning.todays_list(db)
  sort_by_sales(edit items)
  items
}

export query list(_user: User, db: State) -> List<Listed> {
  claim succeeds and is_permutation(result, meaning.todays_list(db))

  by_sales(db)
}

export mutation add(_: Staff, edit db: State, edit tx: Tx, details: Details) {
  claim succeeds
    == ((old db.items).size() < max_items
      and is_visible(details.name)
      and every id: Text { not clashes_at(old db, id, details) })
  claim if succeeds {
    any id: Text {
      (old db.items).row(id) is none
        and is_saved_as(details, db.items.row(id))
        and db.items.differs_only_at(old db.items, id)
    }
  }

  if db.items.size() >= max_items {
    fail calls.invalid("The list is full. Remove an item that you no longer sell.")
  }

  id = tx.new_id()
  db.items.insert(id, checked_item(db, id, details))
}

export mutation update(_: Staff, edit db: State, id: Text, change: Edit<Details>) -> Details {
  // An edit is saved, as it was entered, exactly when it isn't stale, its name can be seen, and it
  // clashes with no other item. `over` returns only for the value that the form began from.
  claim every seen: Details {
    if change.over(seen) returns entered {
      succeeds
          == (is_current(old db, id, seen)
            and is_visible(entered.name)
            and not clashes_with_another(old db, id, entered))
        and (fails or is_saved_as(entered, db.items.row(id)))
    }
  }

  claim db.items.differs_only_at(old db.items, id)

  saved = db.items.get(id) else fail calls.not_found("Someone has removed that item.")
  item = checked_item(db, id, change.over(listed(id, saved).details()))
  db.items.put(id, item)
  listed(id, item).details()
}

export mutation remove(_: Staff, edit db: State, seen: Seen<Listed>) {
  // Only the item that was shown is removed, and only if it's still as it was shown.
  spec was = meaning.listed_as(old db, seen.value.id)
  claim succeeds == (was is none or was == some(seen.value))
  claim if succeeds { db.items.row(seen.value.id) is none } else { identical(db, old db) }
  claim db.items.differs_only_at(old db.items, seen.value.id)

  id = seen.value.id
  saved = db.items.get(id) else return
  seen.check_unchanged(listed(id, saved))
  db.items.remove(id)
}

// Saves all of a pasted list, or none of it. `seen` is the produce list that its preview was of.
export mutation import_rows(
  _: Staff,
  edit db: State,
  edit tx: Tx,
  seen: Seen<List<Listed>>,
  rows: List<Details>,
  confirmed: List<CodeChange> = [],
) {
  claim recodes_only_by(confirmed, old db, db)
  claim if succeeds {
    has_every_row(rows, old db, db) and changes_only_by(rows, old db, db)
  }

  claim if succeeds { rows.all(row => is_visible(row.name)) }
  claim identical(db.answers, old db.answers)
  claim if fails { identical(db, old db) }

  // It's refused if its preview was of another list, and accepted if it's current, has clear
  // names and no clash, is confirmed, and would fit even if every row were new.
  claim if succeeds { is_permutation(seen.value, meaning.todays_list(old db)) }
  claim if by_sales(old db) returns items
      and seen.value == items
      and import_plan.has_clear_names(items, rows)
      and import_plan.has_no_clash(items, rows)
      and import_plan.are_confirmed(items, rows, confirmed)
      and items.size + rows.size <= max_items {
    succeeds
  }

  items = by_sales(db)
  seen.check_unchanged(
    items,
    message: "Someone has just changed the produce list. Check the preview again.",
  )
  plan = import_plan.plan(items, rows)
  if plan.problems.first() is some(problem) { fail calls.invalid(problem) }
  agreed = Set.of(confirmed)
  if not plan.code_changes().all(it => agreed.has(it)) {
    fail calls.invalid("That list changes codes. Confirm those changes, and then save it.")
  }

  save_changes(edit db, edit tx, items, rows, plan.changes, confirmed)
}

fn save_changes(
  edit db: State,
  edit tx: Tx,
  items: [Listed],
  rows: [Details],
  changes: [Change],
  confirmed: [CodeChange],
) {
  proved require every it in items { meaning.listed_as(db, it.id) == some(it) }
  proved require import_plan.has_each_name_once(rows)
  proved require import_plan.are_changes_for(items, rows, changes)
  proved require every change in changes {
    if change.code_change() is some(it) { confirmed.has(it) }
  }

  claim has_every_row(rows, old db, db) and changes_only_by(rows, old db, db)
  claim recodes_only_by(confirmed, old db, db)

  for done, change in changes {
    invariant changes_only_by(rows, old db, db)
    invariant every row in rows {
      every i in 0..done {
        if import_plan.is_change_for(items, row, changes[i]) {
          any id: Text { is_saved_from(row, (old db.items).row(id), db.items.row(id)) }
        }
      }
    }

    if change.before is some(it) {
      db.items.put(it.id, Item {
        name: it.name,
        code: change.after.code,
        weekly_sales: change.after.weekly_sales,
      })
    } else {
      db.items.insert(tx.new_id(), to_item(change.after))
    }
  }
}

// Returns the item to save under this id. The store would refuse a clash too, but couldn't say
// which item it's with.
fn checked_item(db: State, id: Str, details: Details) -> Item {
  claim succeeds == (is_visible(details.name) and not clashes_with_another(db, id, details))
  claim if succeeds { is_saved_as(details, result) }

  if not is_visible(details.name) {
    fail calls.invalid("Enter a name of up to 60 characters.", field: "name")
  }

  item = to_item(details)
  namesakes = db.items.all_with_key(it => it.name, name_key(item.name)).to_list()
  prove every other: Text {
    if db.items.row(other) is some(saved) and import_plan.is_same_name(saved.name, item.name) {
      db.items.rows_with(it => it.name, name_key(item.name)).has(other)
    }
  }

  prove every other: Text {
    if db.items.row(other) is some(saved) and import_plan.is_same_name(saved.name, item.name) {
      any row in namesakes { row.0 == other }
    }
  }

  if db.items.get(id)?.name != item.name
      and namesakes.first_where(it => it.0 != id) is some((other_id, other)) {
    prove other_id != id and clashes_at(db, other_id, details)
    fail calls.invalid("{other.name} is already on the list.", field: "name")
  }

  if db.items.find(it => it.code, item.code) is some((other_id, other)) and other_id != id {
    fail calls.invalid("{item.code} is already the code for {other.name}.", field: "code")
  }

  item
}

fn to_item(details: Details) -> Item {
  name = ItemName.of("{unicode.trim(details.name)}") else panic("a name isn't blank")
  Item { name, code: details.code, weekly_sales: details.weekly_sales }
}

// ## What the claims above mean

spec fn is_saved_as(details: Details, row: Item?) -> Bool {
  row is some(saved)
    and saved.name == unicode.trim(details.name)
    and saved.code == details.code
    and saved.weekly_sales == details.weekly_sales
}

spec fn is_current(db: State, id: Str, seen: Details) -> Bool {
  db.items.row(id) is some(saved)
    and saved.name == seen.name
    and saved.code == seen.code
    and saved.weekly_sales == seen.weekly_sales
}

spec fn clashes_at(db: State, id: Str, details: Details) -> Bool {
  db.items.row(id) is some(saved)
    and (saved.code == details.code
      or import_plan.is_same_name(saved.name, unicode.trim(details.name)))
}

// An item may keep the name that it has, even in an old store where another shares it.
spec fn clashes_with_another(db: State, id: Str, details: Details) -> Bool {
  keeps_its_name = db.items.row(id) is some(saved) and saved.name == unicode.trim(details.name)
  any other: Text {
    other != id
      and if keeps_its_name {
        db.items.row(other)?.code == details.code
      } else {
        clashes_at(db, other, details)
      }
  }
}

spec fn has_every_row(rows: [Details], before: State, after: State) -> Bool {
  every row in rows {
    any id: Text {
      is_saved_from(row, before.items.row(id), after.items.row(id))
    }
  }
}

// An item that no row names is left alone, and none is removed.
spec fn changes_only_by(rows: [Details], before: State, after: State) -> Bool {
  every id: Text {
    after.items.row(id) == before.items.row(id) or any row in rows {
      is_saved_from(row, before.items.row(id), after.items.row(id))
    }
  }
}

// No listed item's code changes, unless just that change was confirmed.
spec fn recodes_only_by(confirmed: [CodeChange], before: State, after: State) -> Bool {
  every id: Text {
    if before.items.row(id) is some(was) and after.items.row(id) is some(now) {
      now.code == was.code
        or confirmed.has(CodeChange { item_id: id, was: was.code, now: now.code })
    }
  }
}

// The row updated an item that had its name, which is kept as it was written, or else added one.
spec fn is_saved_from(row: Details, was: Item?, now: Item?) -> Bool {
  saved = now else return false
  has_its_name = match was {
    some(it) => import_plan.is_same_name(it.name, row.name) and saved.name == it.name
    none => saved.name == unicode.trim(row.name)
  }

  has_its_name and saved.code == row.code and saved.weekly_sales == row.weekly_sales
}
