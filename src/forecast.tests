import ./samples { scene, shoot_of, specialists }

const dawn = Moment.epoch()

// Each scene's name and its start, in minutes after dawn.
fn outlook(shoot: Shoot, artists: [Artist] = specialists(), now: Moment = dawn) -> Text {
  starts = start_times(shoot, artists, now, shoot.schedule.size)
  starts.map((name, time) => "{name}@{(time - dawn).seconds() / 60}").join(" ")
}

test "a change of look waits for the scene before it" {
  // The ball takes 20 + 10 + 30. After its 30 on set, the change takes 5 + 5 + 5.
  var shoot = shoot_of([scene("1", [("Ada", "ball")]), scene("2", [("Ada", "street")])])
  expect outlook(shoot) == "1@60 2@105"

  // The street takes 20 + 5. After its 30 on set, the change takes 5 + 10 + 30.
  shoot.reorder(["2", "1"])
  expect outlook(shoot) == "2@25 1@100"
}

test "artists work side by side, and a ready scene waits for the camera" {
  shoot = shoot_of([scene("1", [("Ada", "ball"), ("Ben", "ball")]), scene("2", [("Cy", "street")])])

  // Ben has his hair done from 10 to 40, and Ada from 40 to 70.
  expect outlook(shoot) == "1@70 2@100"
}

test "a call time, a slow job and an overdue one all move the start" {
  var shoot = shoot_of([scene("1", [("Ada", "street")])])
  shoot.put_actor("Ada", dawn + 10m)
  expect outlook(shoot) == "1@35"

  _ = queue.take_next(edit shoot, specialists()[1], "job", dawn + 10m)
  shoot.expect_job_at("Ada", dawn + 50m)
  expect outlook(shoot, now: dawn + 20m) == "1@55"
  expect outlook(shoot, now: dawn + 90m) == "1@95"
}

test "there's no time for a scene that lacks an artist, or for those after it" {
  shoot = shoot_of([scene("1", [("Ada", "street")]), scene("2", [("Ben", "ball")]), scene("3", [])])
  expect outlook(shoot, specialists()[1..]) == "1@25"
}

test "an empty schedule has no times, and a scene with no cast can start at once" {
  expect outlook(shoot_of([])) == ""
  expect outlook(shoot_of([scene("1", []), scene("2", [])]), []) == "1@0 2@30"
}
