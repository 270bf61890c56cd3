// What a pasted list would do to the produce list. The page shows this plan, and the server works
// it out again before it saves anything.
import ./item { Code, Details, Listed, is_visible, max_items, name_key }

// A row updates the item that has its name. If there's none, `before` is none and it adds one.
pub data Change { before: Listed?, after: Details }

// `changes` leaves out the rows that match their item already.
pub data Plan { changes: List<Change> = [], problems: List<Text> = [] }

// A listed item's new code, which the supervisor has to confirm.
pub data CodeChange { item_id: Text, was: Code, now: Code }

pub spec fn is_same_name(a: Str, b: Str) -> Bool { name_key(a) == name_key(b) }

// The change gives the row's code and count to the item that has its name, or else adds the row.
pub spec fn is_change_for(items: [Listed], row: Details, change: Change) -> Bool {
  match change.before {
    some(item) => items.has(item)
      and is_same_name(item.name, row.name)
      and change.after == Details { ..row, name: item.name }
    none => change.after == row and every item in items { not is_same_name(item.name, row.name) }
  }
}

pub spec fn matches_already(item: Listed, row: Details) -> Bool {
  is_same_name(item.name, row.name)
    and item.code == row.code
    and item.weekly_sales == row.weekly_sales
}

pub spec fn has_each_name_once(rows: [Details]) -> Bool {
  every i in 0..rows.size {
    every j in 0..i { not is_same_name(rows[i].name, rows[j].name) }
  }
}

// The changes do all that the rows ask for, and nothing else.
pub spec fn are_changes_for(items: [Listed], rows: [Details], changes: [Change]) -> Bool {
  (every change in changes {
    any row in rows { is_change_for(items, row, change) }
  })
    and every row in rows {
      (any change in changes { is_change_for(items, row, change) })
        or any item in items { matches_already(item, row) }
    }
}

// Each row's name can be seen, and isn't one that two of an old store's items share.
pub spec fn has_clear_names(items: [Listed], rows: [Details]) -> Bool {
  every row in rows {
    is_visible(row.name) and every i in 0..items.size {
      every j in 0..i {
        not (is_same_name(items[i].name, row.name) and is_same_name(items[j].name, row.name))
      }
    }
  }
}

// No two rows share a name or a code, and no row takes the code of an item that isn't pasted.
pub spec fn has_no_clash(items: [Listed], rows: [Details]) -> Bool {
  has_each_name_once(rows)
    and rows.all_distinct(row => row.code)
    and items.all_distinct(item => item.code)
    and every item in items {
      (every row in rows { row.code != item.code })
        or any row in rows { is_same_name(item.name, row.name) }
    }
}

// Each row that gives a listed item another code has been confirmed.
pub spec fn are_confirmed(items: [Listed], rows: [Details], confirmed: [CodeChange]) -> Bool {
  every item in items {
    every row in rows {
      if is_same_name(item.name, row.name) and row.code != item.code {
        confirmed.has(CodeChange { item_id: item.id, was: item.code, now: row.code })
      }
    }
  }
}

pub fn Change.code_change(self) -> CodeChange? {
  item = try @before
  if item.code == @after.code { return none }
  CodeChange { item_id: item.id, was: item.code, now: @after.code }
}

// These are in order of id, so that moving a row doesn't make them different ones.
pub fn Plan.code_changes(self) -> List<CodeChange> {
  @changes.filter_map(it => it.code_change()).sorted_by(it => it.item_id[..])
}

pub fn plan(items: [Listed], rows: [Details]) -> Plan {
  claim if result.problems.is_empty() {
    has_clear_names(items, rows)
      and has_each_name_once(rows)
      and are_changes_for(items, rows, result.changes)
  }

  claim if has_clear_names(items, rows)
      and has_no_clash(items, rows)
      and items.size + rows.size <= max_items {
    result.problems.is_empty()
  }

  keyed = items.map(it => (name_key(it.name), copy it))
  var named = Map<Text, Listed>(), shared = Set<Text>()
  for done, (key, it) in keyed {
    invariant every k, found in named { items.has(found) and k == name_key(found.name) }
    invariant every k: Text {
      named.has(k) == any i in 0..done { k == name_key(items[i].name) }
    }

    invariant every k: Text {
      shared.has(k) == any i in 0..done {
        any j in 0..i {
          k == name_key(items[i].name) and k == name_key(items[j].name)
        }
      }
    }

    if named.has(key) { shared.add(key) }
    named[key] = it
  }

  var names = Set<Text>(), planned = Plan {}
  for done, row in rows {
    invariant every i in 0..done { names.has(name_key(rows[i].name)) }
    invariant every key in names {
      any i in 0..done { key == name_key(rows[i].name) }
    }

    invariant if has_clear_names(items, rows) and has_each_name_once(rows) {
      planned.problems.is_empty()
    }

    invariant if planned.problems.is_empty() { has_clear_names(items, rows[..done]) }
    invariant if planned.problems.is_empty() { has_each_name_once(rows[..done]) }
    invariant if planned.problems.is_empty() {
      are_changes_for(items, rows[..done], planned.changes)
    }

    row_key = name_key(row.name)
    if not is_visible(row.name) {
      planned.problems.push("The row with the code {row.code} needs a name.")
    }

    if names.has(row_key) { planned.problems.push("{row.name} is listed twice.") }
    if shared.has(row_key) {
      planned.problems.push(
        "{row.name} is the name of more than one item. Rename or remove one first."
      )
    }

    names.add(row_key)

    before = copy named.get(row_key)
    after = Details { ..row, name: before?.name else row.name }
    if before?.details() != after { planned.changes.push(Change { before, after }) }
  }

  // It's the list afterward that matters, so two items can swap their codes.
  var unnamed = List<Details>()
  for done, (key, it) in keyed {
    invariant unnamed.size <= done
    invariant every other in unnamed {
      any i in 0..done {
        other.code == items[i].code and not names.has(name_key(items[i].name))
      }
    }

    invariant if items.all_distinct(item => item.code) { unnamed.all_distinct(item => item.code) }

    if not names.has(key) { unnamed.push(it.details()) }
  }

  prove if has_no_clash(items, rows) {
    every it in unnamed {
      every row in rows { row.code != it.code }
    }
  }

  afterward = unnamed + rows
  planned.problems.append(code_clashes(afterward))
  if afterward.size > max_items {
    planned.problems.push("The list can hold {max_items.with_commas()} items at most.")
  }

  planned
}

fn code_clashes(items: [Details]) -> List<Text> {
  claim result.is_empty() == items.all_distinct(it => it.code)

  var names_by_code = Map<Text, Text>(), clashes = List<Text>()
  for done, it in items {
    invariant every code: Text {
      names_by_code.has(code) == items[..done].any(other => other.code == code)
    }

    invariant clashes.is_empty() == items[..done].all_distinct(other => other.code)

    if names_by_code.get(it.code) is some(other) {
      clashes.push("{other} and {it.name} would both have the code {it.code}.")
    }

    names_by_code[it.code] = it.name
  }

  clashes
}
