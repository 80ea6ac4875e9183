// These tests break each rule in `State.rules` on purpose. The routes never do, so nothing else
// would notice if a rule were weakened.
import ./queue { Artist }
import ./samples { ball, call_in, scene, shoot_of }

fn found(edit state: State, id: Str, founder: Str) {
  state.productions.insert(id, Private(id, Production { title: "Dawn", founder }))
  seat(edit state, id, founder, :assistant_director)
}

fn seat(edit state: State, id: Str, member: Str, role: Role) {
  state.crew.put((id, member), Seat { name: member, role })
}

// Whether the rules let this member make the edit, once Ann has founded the production "p" and
// hired Bo as an artist.
fn is_allowed(member: Str, make_edit: fn(edit State)) -> Bool {
  var before = State {}
  found(edit before, "p", "ann")
  seat(edit before, "p", "bo", :artist)
  var after = copy before
  make_edit(edit after)
  passes(before, after, member)
}

fn passes(before: State, after: State, member: Str) -> Bool {
  var tx = saved_state.fake_tx(member, Moment.epoch())
  saved_state.run_rules(before, after, edit tx)
  tx.broken_rule is none
}

test "a row belongs to its production" {
  stray = Private("other", Production { title: "Dusk", founder: "ann" })
  expect not is_allowed("ann", state => state.productions.put("p", stray))
  expect not is_allowed("ann", state => state.shoots.put("p", Private("other", Shoot())))
}

test "a member founds at most 50 productions" {
  expect is_allowed("ann", state => for i in 1..50 { found(edit state, "{i}", "ann") })
  expect not is_allowed("ann", state => for i in 1..51 { found(edit state, "{i}", "ann") })
}

test "only an assistant director changes a production or its crew" {
  member = each("ann", "bo", "stranger")
  expect is_allowed(member, state => seat(edit state, "p", "cy", :director)) == (member == "ann")
  expect is_allowed(member, state => state.productions.remove("p")) == (member == "ann")
}

const dawn = Moment.epoch()

fn take_next(edit shoot: Shoot, artist: Str) {
  expect queue.take_next(edit shoot, Artist { id: artist, departments: [:makeup] }, artist, dawn)
    is not none
}

// Scene 0 is being filmed. Ada is in Bo's chair, and Ben is free and has his base on.
fn busy_shoot() -> Shoot {
  var shoot = shoot_of([
    scene("0", []),
    scene("1", [("Ada", "ball"), ("Ben", "street"), ("Cy", "street")]),
    scene("2", []),
  ])
  shoot.put_look("spare", ball())
  shoot.put_actor("Extra", none)
  shoot.start_filming("0", dawn)
  take_next(edit shoot, "bo")
  take_next(edit shoot, "cy")
  shoot.end_job("Ben", :finished)
  shoot
}

// Ann is this shoot's assistant director, Bo and Cy are artists, and Di is the director.
fn with_crew(shoot: Shoot) -> State {
  var state = State {}
  found(edit state, "p", "ann")
  seat(edit state, "p", "bo", :artist)
  seat(edit state, "p", "cy", :artist)
  seat(edit state, "p", "di", :director)
  state.shoots.put("p", Private("p", shoot))
  state
}

// Those whom the rules let make this edit to a shoot.
fn who_may<E>(start: Shoot, make_edit: fn(edit Shoot) fails E) -> Text {
  before = with_crew(start)
  var shoot = copy start
  make_edit(edit shoot)
  var after = copy before
  after.shoots.put("p", Private("p", shoot))
  ["ann", "bo", "cy", "di", "stranger"].filter(member => passes(before, after, member)).join(" ")
}

test "only an assistant director changes the plan" {
  start = busy_shoot()
  expect who_may(start, shoot => shoot.put_look("street", ball())) == "ann"
  expect who_may(start, shoot => shoot.remove_look("spare")) == "ann"
  expect who_may(start, shoot => shoot.put_actor("Zed", none)) == "ann"
  expect who_may(start, shoot => shoot.put_actor("Ada", dawn)) == "ann"
  expect who_may(start, shoot => shoot.remove_actor("Extra")) == "ann"
  expect who_may(start, shoot => shoot.put_scene(scene("1", []))) == "ann"
  expect who_may(start, shoot => shoot.remove_scene("2")) == "ann"
  expect who_may(start, shoot => shoot.reorder(["0", "2", "1"])) == "ann"
}

test "only an assistant director adds or removes a shoot" {
  member = each("ann", "bo", "stranger")
  expect is_allowed(member, state => state.shoots.put("p", Private("p", Shoot())))
    == (member == "ann")

  before = with_crew(Shoot())
  var after = copy before
  after.shoots.remove("p")
  expect passes(before, after, member) == (member == "ann")
}

test "a director can wrap the scene that's being filmed, and drop no other" {
  start = busy_shoot()
  expect who_may(start, shoot => shoot.stop_filming("0")) == "ann di"
  expect who_may(start, shoot => shoot.wrap("0")) == "ann di"
  expect who_may(start, shoot => {
    shoot.stop_filming("0")
    shoot.remove_scene("2")
  }) == "ann"

  expect who_may(start, shoot => {
    shoot.wrap("0")
    shoot.remove_scene("2")
  }) == "ann"

  expect who_may(start, shoot => {
    shoot.wrap("0")
    shoot.reorder(["2", "1"])
  }) == "ann"
}

test "an artist only works their own chair" {
  start = busy_shoot()
  expect who_may(start, shoot => take_next(edit shoot, "cy")) == "ann cy"
  expect who_may(start, shoot => shoot.expect_job_at("Ada", dawn)) == "ann bo"
  expect who_may(start, shoot => shoot.end_job("Ada", each(:finished, :untouched))) == "ann bo"
  expect who_may(start, shoot => {
    shoot.end_job("Ada", :untouched)
    take_next(edit shoot, "cy")
  }) == "ann"
}

test "only an assistant director sends everyone home" {
  var start = busy_shoot()
  start.stop_filming("0")
  start.end_job("Ada", :finished)
  expect who_may(start, shoot => shoot.start_new_day()) == "ann"
}

test "only an assistant director changes the day, or who's off, but a director can wrap" {
  var start = shoot_of([scene("1", []), scene("2", [])])
  expect who_may(start, shoot => call_in(edit shoot, [], 2, dawn)) == "ann"

  call_in(edit start, [], 2, dawn)
  expect who_may(start, shoot => shoot.put_actor("Ada", none)) == "ann"
  expect who_may(start, shoot => call_in(edit shoot, [], 1, dawn)) == "ann"
  expect who_may(start, shoot => call_in(edit shoot, [], 2, dawn + 1h)) == "ann"

  start.start_filming("1", dawn)
  expect who_may(start, shoot => shoot.wrap("1")) == "ann di"
  expect who_may(start, shoot => {
    shoot.wrap("1")
    call_in(edit shoot, [], 0, dawn)
  }) == "ann"
}

test "a job is only given to an artist on the crew" {
  member = each("ann", "di", "stranger")
  expect who_may(busy_shoot(), shoot => take_next(edit shoot, member)) == ""
}

test "an artist keeps their seat for as long as they have a job" {
  (member, role) = (each("bo", "cy"), each(Role.all))
  before = with_crew(busy_shoot())
  var moved = copy before, dismissed = copy before
  seat(edit moved, "p", member, role)
  dismissed.crew.remove(("p", member))
  expect passes(before, moved, "ann") == (member == "cy" or role is :artist)
  expect passes(before, dismissed, "ann") == (member == "cy")
}

test "a crew has at most 100 members" {
  expect is_allowed("ann", state => for i in 2..100 { seat(edit state, "p", "{i}", :artist) })
  expect not is_allowed("ann", state => for i in 2..101 { seat(edit state, "p", "{i}", :artist) })
}
