// These tests break each rule in `State.rules` on purpose. The mutations never do, so nothing else
// would notice if a rule were weakened or removed.

const bananas = Item { name: "Bananas", code: "4011", weekly_sales: 500 }

// Returns whether the rules let `user_id` make this edit, in a store that sells bananas.
fn is_allowed(user_id: Str, role: Role, make_edit: fn(edit State)) -> Bool {
  var before = State {}
  before.items.insert("bananas", bananas)
  var after = copy before, tx = saved_state.fake_tx(user_id, Moment.epoch(), role.rank())
  make_edit(edit after)
  saved_state.run_rules(before, after, edit tx)
  tx.broken_rule is none
}

test "only a supervisor can set someone else's name" {
  expect is_allowed("ann", :cashier, db => db.names.put("ann", "Ann"))
  expect not is_allowed("bo", :cashier, db => db.names.put("ann", "Ann"))
  expect is_allowed("sue", :supervisor, db => db.names.put("ann", "Ann"))
}

test "only a supervisor can change the produce list" {
  role = each(Role.cashier, Role.supervisor, Role.admin)
  may = role is not :cashier
  limes = Item { name: "Limes", code: "4048", weekly_sales: 50 }
  expect is_allowed("ann", role, db => db.items.put("limes", limes)) == may
  expect is_allowed("ann", role, db => db.items.put("bananas", limes)) == may
  expect is_allowed("ann", role, db => db.items.remove("bananas")) == may
}
