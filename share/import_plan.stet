// What a pasted list would do to the produce list. The page shows this plan, and the server works
// it out again before it saves anything.
import unicode
import ./item { Details, Listed, max_items }

// A row updates the item that has its name. If there's none, `before` is none and it adds one.
pub data Change { before: Listed?, after: Details }

// `changes` leaves out the rows that match their item already.
pub data Plan { changes: List<Change> = [], problems: List<Text> = [] }

pub fn plan(items: [Listed], rows: [Details]) -> Plan {
  var unnamed = Map.of(items, it => (unicode.name_key(it.name), copy it))
  var names = Set<Text>(), planned = Plan {}
  for row in rows {
    name_key = unicode.name_key(row.name)
    if names.has(name_key) { planned.problems.push("{row.name} is listed twice.") }
    names.add(name_key)

    before = unnamed.swap_remove(name_key)
    after = Details { ..row, name: before?.name else row.name }
    if before?.details() != after { planned.changes.push(Change { before, after }) }
  }

  // It's the list afterward that matters, so two items can swap their codes.
  afterward = unnamed.values().map(it => it.details()) + rows
  planned.problems.append(code_clashes(afterward))
  if afterward.size > max_items {
    planned.problems.push("The list can hold {max_items.with_commas()} items at most.")
  }

  planned
}

fn code_clashes(items: [Details]) -> List<Text> {
  var names_by_code = Map<Text, Text>(), clashes = List<Text>()
  for it in items {
    if names_by_code.get(it.code) is some(other) {
      clashes.push("{other} and {it.name} would both have the code {it.code}.")
    }

    names_by_code[it.code] = it.name
  }

  clashes
}
