// These tests break each rule in `State.rules` on purpose. The mutations never do, so nothing else
// would notice if a rule were weakened or removed.

const bananas = Item { name: "Bananas", code: "4011", weekly_sales: 500 }

fn answer_by(owner: Str, typed: Code) -> Private<Answer> {
  at = Moment.epoch()
  Private(owner, Answer {
    item_id: "bananas",
    name: "Bananas",
    code: "4011",
    typed,
    outcome: :right,
    at,
  })
}

// Returns whether the rules let `user_id` make this edit, in a store that sells bananas. Ann has
// answered one prompt.
fn is_allowed(user_id: Str, role: Role, make_edit: fn(edit State)) -> Bool {
  var before = State {}
  before.items.insert("bananas", bananas)
  before.answers.insert(("ann", 1), answer_by("ann", "4012"))
  var after = copy before, tx = saved_state.fake_tx(user_id, Moment.epoch(), role.rank())
  make_edit(edit after)
  saved_state.run_rules(before, after, edit tx)
  tx.broken_rule is none
}

test "only a supervisor can set someone else's name" {
  expect is_allowed("ann", :cashier, db => db.names.put("ann", "Ann"))
  expect not is_allowed("bo", :cashier, db => db.names.put("ann", "Ann"))
  expect is_allowed("sue", :supervisor, db => db.names.put("ann", "Ann"))
}

test "only a supervisor can change the produce list" {
  role = each(Role.cashier, Role.supervisor, Role.admin)
  may = role is not :cashier
  limes = Item { name: "Limes", code: "4048", weekly_sales: 50 }
  expect is_allowed("ann", role, db => db.items.put("limes", limes)) == may
  expect is_allowed("ann", role, db => db.items.put("bananas", limes)) == may
  expect is_allowed("ann", role, db => db.items.remove("bananas")) == may
  expect is_allowed("ann", role, db => { db.season = "Winter" }) == may
}

test "an item's new name can be seen, and is no other item's" {
  names: List<(ItemName, Bool)> = [("Limes", true), ("BANANAS", false), ("\u{200b}", false)]
  for (name, may) in names {
    other = Item { name, code: "4048", weekly_sales: 50 }
    expect is_allowed("sue", :supervisor, db => db.items.put("other", other)) == may
  }

  expect not is_allowed("sue", :supervisor, db => db.items.put("bananas", Item {
    ..bananas,
    name: "\u{200b}",
  }))
}

test "an answer is never changed or removed" {
  (user_id, role) = each(("ann", Role.cashier), ("sue", Role.admin))
  expect not is_allowed(user_id, role, db => db.answers.put(("ann", 1), answer_by("ann", "4011")))
  expect not is_allowed(user_id, role, db => db.answers.remove(("ann", 1)))
}

test "a cashier can only answer their own next prompt" {
  (anns, bos) = (answer_by("ann", "4011"), answer_by("bo", "4011"))
  expect is_allowed("ann", :cashier, db => db.answers.put(("ann", 2), anns))
  expect is_allowed("bo", :cashier, db => db.answers.put(("bo", 1), bos))
  expect not is_allowed("ann", :cashier, db => db.answers.put(("ann", each(0, 3)), anns))
  expect not is_allowed("ann", :cashier, db => db.answers.put(("ann", 2), bos))
  expect not is_allowed("ann", :cashier, db => db.answers.put(("bo", 2), anns))
  expect not is_allowed("sue", :admin, db => db.answers.put(("bo", 1), bos))
}
