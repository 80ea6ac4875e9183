import ./looks { Look, StepPlan }
import ./samples { call_in, scene, shoot_of, specialists, step }

const dawn = Moment.epoch()

// Each scene's name and its start, in minutes after dawn.
fn outlook(shoot: Shoot, artists: [Artist] = specialists(), now: Moment = dawn) -> Text {
  starts = start_times(shoot, artists, now, shoot.schedule.size)
  starts.map((name, time) => "{name}@{(time - dawn).seconds() / 60}").join(" ")
}

test "a change of look waits for the scene before it" {
  // The ball takes 20 + 10 + 30. After its 30 on set, the change takes 5 + 5 + 5.
  var shoot = shoot_of([scene("1", [("Ada", "ball")]), scene("2", [("Ada", "street")])])
  expect outlook(shoot) == "1@60 2@105"

  // The street takes 20 + 5. After its 30 on set, the change takes 5 + 10 + 30.
  shoot.reorder(["2", "1"])
  expect outlook(shoot) == "2@25 1@100"
}

test "artists work side by side, and a ready scene waits for the camera" {
  shoot = shoot_of([scene("1", [("Ada", "ball"), ("Ben", "ball")]), scene("2", [("Cy", "street")])])

  // Ben has his hair done from 10 to 40, and Ada from 40 to 70.
  expect outlook(shoot) == "1@70 2@100"
}

test "a call time, a slow job and an overdue one all move the start" {
  var shoot = shoot_of([scene("1", [("Ada", "street")])])
  shoot.put_actor("Ada", dawn + 10m)
  expect outlook(shoot) == "1@35"

  _ = queue.take_next(edit shoot, specialists()[1], "job", dawn + 10m)
  shoot.expect_job_at("Ada", dawn + 50m)
  expect outlook(shoot, now: dawn + 20m) == "1@55"
  expect outlook(shoot, now: dawn + 90m) == "1@95"
}

test "there's no time for a scene that lacks an artist, or for those after it" {
  shoot = shoot_of([scene("1", [("Ada", "street")]), scene("2", [("Ben", "ball")]), scene("3", [])])
  expect outlook(shoot, specialists()[1..]) == "1@25"
}

test "an empty schedule has no times, and a scene with no cast can start at once" {
  expect outlook(shoot_of([])) == ""
  expect outlook(shoot_of([scene("1", []), scene("2", [])]), []) == "1@0 2@30"
}

// Makes Ben and Cy ready for the street, and then plans these scenes.
fn street_ready(scenes: [Scene]) -> Shoot {
  var shoot = shoot_of([scene("rehearsal", [("Ben", "street"), ("Cy", "street")])])
  artist = Artist { id: "all", departments: copy Department.all }
  while queue.take_next(edit shoot, artist, "job", dawn) is some(actor) {
    shoot.end_job(actor, :finished)
  }

  shoot.remove_scene("rehearsal")
  for planned in scenes { shoot.put_scene(planned) }
  shoot
}

// The suggested scene, and the minutes that it would cost.
fn suggestion(shoot: Shoot, artists: [Artist] = specialists()) -> Text {
  first_start = start_times(shoot, artists, dawn, 1).values().first()
  found = meanwhile(shoot, artists, dawn, first_start) else return "nothing"
  "{found.scene.name}+{found.delay.seconds() / 60}"
}

test "the scene to shoot meanwhile is the earliest that fits, or else the one that costs least" {
  long = Scene { ..scene("long", [("Ben", "street")]), minutes: 90 }
  longer = Scene { ..long, name: "longer", minutes: 100 }
  (a, b) = (scene("a", [("Cy", "street")]), Scene { ..scene("b", []), minutes: 1 })
  first = scene("1", [("Ada", "ball")])  // It's ready in an hour.
  expect suggestion(street_ready([first, long, a, b])) == "a+0"
  expect suggestion(street_ready([first, longer, long])) == "long+30"
  expect suggestion(street_ready([first, long, a]), []) == "long+0"
}

test "a scene that keeps an awaited actor from their chair isn't free" {
  first = scene("1", [("Ben", "ball")])
  (his, hers) = (scene("his", [("Ben", "street")]), scene("hers", [("Cy", "street")]))
  expect suggestion(street_ready([first, his])) == "his+30"
  expect suggestion(street_ready([first, his, hers])) == "hers+0"
}

test "nothing is suggested if the first scene is ready, no other is, or the camera is busy" {
  (ready, unready) = (scene("ready", [("Cy", "street")]), scene("unready", [("Ada", "ball")]))
  expect suggestion(street_ready([ready, scene("empty", [])])) == "nothing"
  expect suggestion(street_ready([unready, scene("2", [("Cy", "ball")])])) == "nothing"

  var shoot = street_ready([unready, ready, scene("empty", [])])
  shoot.start_filming("ready", dawn)
  expect suggestion(shoot) == "nothing"
}

test "a scene that keeps an awaited actor is suggested if there's time to spare for them" {
  // Ada takes an hour, and Ben only has his coat to take off once he's back.
  his = Scene { ..scene("his", [("Ben", "street")]), minutes: 40 }
  long = Scene { ..scene("long", [("Cy", "street")]), minutes: 90 }
  var shoot = street_ready([his, long])
  shoot.put_look("home", Look("home", [StepPlan { ..step("base", :makeup, 20), shared: true }]))
  shoot.put_scene(scene("1", [("Ada", "ball"), ("Ben", "home")]))
  shoot.reorder(["1", "his", "long"])
  expect suggestion(shoot) == "his+0"
}

data DrawnScene { minutes: u8, has_ben: Bool, has_cy: Bool }

test "no ready scene costs less than the suggested one, and no earlier one costs the same" (
  drawn: List<DrawnScene>,
  ada_is_late_by: u8,
) {
  var shoot = street_ready([])
  shoot.put_actor("Ada", dawn + 1m * ada_is_late_by)
  shoot.put_scene(scene("1", [("Ada", "ball"), ("Ben", "ball"), ("Cy", each("ball", "street"))]))
  for i, wanted in drawn.first_items(10) {
    var ready = Scene { ..scene("ready {i}", []), minutes: wanted.minutes }
    if wanted.has_ben { ready.cast["Ben"] = "street" }
    if wanted.has_cy { ready.cast["Cy"] = "street" }
    shoot.put_scene(ready)
  }

  artists = each(specialists(), [Artist { id: "all", departments: copy Department.all }])
  planned = start_times(shoot, artists, dawn, 1)["1"]
  var expected = "nothing", least = Int.max_value()
  for ready in shoot.schedule[1..] {
    var trial = copy shoot
    trial.start_filming(ready.name, dawn)
    delay = max((start_times(trial, artists, dawn, 1)["1"] - planned).seconds() / 60, 0)
    if delay < least {
      least = delay
      expected = "{ready.name}+{delay}"
    }
  }

  expect suggestion(shoot, artists) == expected
}

test "scenes that can't be the cheapest don't use up the forecasts" {
  long = List.filled_by(30, i => Scene { ..scene("long {i}", []), minutes: 70 })
  his = Scene { ..scene("his", [("Ben", "street")]), minutes: 15 }
  var shoot = street_ready([scene("1", [])] + long + [his])
  shoot.put_look("bare", Look("bare", []))
  shoot.put_scene(scene("1", [("Ada", "ball"), ("Ben", "bare")]))
  expect suggestion(shoot) == "his+0"
}

test "there's no time before the first shot, or from a scene that isn't today's or has someone off" {
  var shoot =
    shoot_of([scene("1", []), scene("2", [("Ada", "street")]), scene("3", []), scene("4", [])])
  call_in(edit shoot, [], 3, dawn + 1h)
  expect outlook(shoot) == "1@60"
  shoot.put_actor("Ada", none)
  expect outlook(shoot) == "1@60 2@90 3@120"

  // A scene can still be filmed early, and the rest then wait.
  shoot.start_filming("1", dawn)
  expect outlook(shoot) == "2@60 3@90"
}

test "nothing is suggested before the first shot, and then the scene needn't be today's" {
  (first_shot, expected) = each((dawn + 1s, "nothing"), (dawn, "2+0"))
  var shoot = shoot_of([scene("1", [("Ada", "ball")]), scene("2", [])])
  call_in(edit shoot, ["Ada"], 1, first_shot)
  expect suggestion(shoot) == expected
}
