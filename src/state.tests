// These tests break each rule in `State.rules` on purpose. The routes never do, so nothing else
// would notice if a rule were weakened or removed.

fn sample_state() -> State {
  var state = State {}
  state.fragments.put("jaw", Fragment { name: "Jaw", scan: "" })
  state
}

// Returns whether the rules let this member make this edit to the sample.
fn is_allowed(user_id: Str, role: Int, make_edit: fn(edit State)) -> Bool {
  before = sample_state()
  var after = copy before, tx = saved_state.fake_tx(user_id, Moment.epoch(), role)
  make_edit(edit after)
  saved_state.run_rules(before, after, edit tx)
  tx.broken_rule is none
}

test "only a curator registers a fragment, and it's then permanent" {
  rib = Fragment { name: "Rib", scan: "" }
  expect is_allowed("cora", roles.curator, state => state.fragments.put("rib", rib))
  expect not is_allowed("rex", roles.researcher, state => state.fragments.put("rib", rib))
  expect not is_allowed("cora", roles.curator, state => state.fragments.put("jaw", rib))
  expect not is_allowed("cora", roles.curator, state => state.fragments.remove("jaw"))
}
