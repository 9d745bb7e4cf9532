// These tests break each rule in `State.rules` on purpose. The mutations never do, so nothing else
// would notice if a rule were weakened or removed. The same works for a rule that you add.

fn is_allowed(user_id: Str, role: Role, make_edit: fn(edit State)) -> Bool {
  before = State {}
  var after = copy before, tx = saved_state.fake_tx(user_id, Moment.epoch(), role.rank())
  make_edit(edit after)
  saved_state.run_rules(before, after, edit tx)
  tx.broken_rule is none
}

test "only an admin can set someone else's name" {
  expect is_allowed("ann", :viewer, db => db.names.put("ann", "Ann"))
  expect not is_allowed("bo", :product_lead, db => db.names.put("ann", "Ann"))
  expect is_allowed("bo", :admin, db => db.names.put("ann", "Ann"))
}

test "only an engineer can enter a feature" (role: Role) {
  chat = SavedFeature { name: "Chat", rate: 4 }
  expect is_allowed("ann", role, db => db.features.put("chat", chat))
    == (role is :engineer | :admin)
}
