// These tests break each rule in `State.rules` on purpose. The routes never do, so nothing else
// would notice if a rule were weakened.

fn found(edit state: State, id: Str, founder: Str) {
  state.productions.insert(id, Private(id, Production { title: "Dawn", founder }))
  seat(edit state, id, founder, :assistant_director)
}

fn seat(edit state: State, id: Str, member: Str, role: Role) {
  state.crew.put((id, member), Seat { name: member, role })
}

// Whether the rules let this member make the edit, once Ann has founded the production "p" and
// hired Bo as an artist.
fn is_allowed(member: Str, make_edit: fn(edit State)) -> Bool {
  var before = State {}
  found(edit before, "p", "ann")
  seat(edit before, "p", "bo", :artist)
  var after = copy before, tx = saved_state.fake_tx(member, Moment.epoch())
  make_edit(edit after)
  saved_state.run_rules(before, after, edit tx)
  tx.broken_rule is none
}

test "a row belongs to its production" {
  stray = Private("other", Production { title: "Dusk", founder: "ann" })
  expect not is_allowed("ann", state => state.productions.put("p", stray))
  expect not is_allowed("ann", state => state.shoots.put("p", Private("other", Shoot())))
}

test "a member founds at most 50 productions" {
  expect is_allowed("ann", state => for i in 1..50 { found(edit state, "{i}", "ann") })
  expect not is_allowed("ann", state => for i in 1..51 { found(edit state, "{i}", "ann") })
}

test "only an assistant director changes a production or its crew" {
  member = each("ann", "bo", "stranger")
  expect is_allowed(member, state => seat(edit state, "p", "cy", :director)) == (member == "ann")
  expect is_allowed(member, state => state.productions.remove("p")) == (member == "ann")
}

test "only its crew changes a shoot" {
  member = each("ann", "bo", "stranger")
  expect is_allowed(member, state => state.shoots.put("p", Private("p", Shoot())))
    == (member != "stranger")
}

test "a crew has at most 100 members" {
  expect is_allowed("ann", state => for i in 2..100 { seat(edit state, "p", "{i}", :artist) })
  expect not is_allowed("ann", state => for i in 2..101 { seat(edit state, "p", "{i}", :artist) })
}
