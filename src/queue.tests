import ./samples { scene, shoot_of }

const dawn = Moment.epoch()

// Says whom a new artist in these departments takes, and for which step.
fn offer(edit shoot: Shoot, artist: Str, departments: [Department], now: Moment = dawn) -> Text {
  asking = Artist { id: artist, departments: copy departments }
  actor = take_next(edit shoot, asking, "job", now) else return "nobody"
  job = shoot.actors[actor].job else panic("the actor is in a chair")
  "{actor} {job.task.step.part.name}"
}

test "the earlier scene comes first, and then whoever has the most work left" {
  var shoot =
    shoot_of([scene("1", [("Ben", "street"), ("Cy", "ball")]), scene("2", [("Ada", "ball")])])

  expect offer(edit shoot, "1", [:makeup]) == "Cy base"
  expect offer(edit shoot, "2", [:makeup]) == "Ben base"
  expect offer(edit shoot, "3", [:makeup]) == "Ada base"
  expect offer(edit shoot, "4", Department.all) == "nobody"
}

test "a tie goes by name" {
  var shoot = shoot_of([scene("1", [("Cy", "ball"), ("Ben", "ball")])])
  expect offer(edit shoot, "1", [:makeup]) == "Ben base"
}

test "an artist works ahead when the first scene has nothing for them yet" {
  var shoot = shoot_of([scene("1", [("Ada", "street")]), scene("2", [("Ben", "ball")])])
  expect offer(edit shoot, "1", [:hair]) == "nobody"
  expect offer(edit shoot, "2", [:wardrobe]) == "Ben costume"
}

test "an artist who asks again keeps their actor" {
  var shoot = shoot_of([scene("1", [("Ada", "ball"), ("Ben", "ball")])])
  for _ in 0..2 { expect offer(edit shoot, "1", [:makeup]) == "Ada base" }
}

test "nobody is taken before their call time" {
  var shoot = shoot_of([scene("1", [("Ada", "ball")])])
  shoot.put_actor("Ada", dawn + 1h)
  expect offer(edit shoot, "1", [:makeup], dawn + 59m) == "nobody"
  expect offer(edit shoot, "1", [:makeup], dawn + 1h) == "Ada base"
}
