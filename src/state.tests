// These tests break each rule in `State.rules` on purpose. The routes never do, so nothing else
// would notice if a rule were weakened.

fn found(edit state: State, id: Str, founder: Str) {
  state.productions.insert(id, Private(id, Production { title: "Dawn", founder }))
}

// Whether the rules let this member make the edit, once Ann has founded the production "p".
fn is_allowed(member: Str, make_edit: fn(edit State)) -> Bool {
  var before = State {}
  found(edit before, "p", "ann")
  var after = copy before, tx = saved_state.fake_tx(member, Moment.epoch())
  make_edit(edit after)
  saved_state.run_rules(before, after, edit tx)
  tx.broken_rule is none
}

test "a row belongs to its production" {
  stray = Private("other", Production { title: "Dusk", founder: "ann" })
  expect not is_allowed("ann", state => state.productions.put("p", stray))
}

test "a member founds at most 50 productions" {
  expect is_allowed("ann", state => for i in 1..50 { found(edit state, "{i}", "ann") })
  expect not is_allowed("ann", state => for i in 1..51 { found(edit state, "{i}", "ann") })
}
