import ./looks { Look, Minutes, StepPlan }
import ./samples { scene, shoot_of, specialists, step }
import ./shoots { Scene }

const first_shot = Moment.epoch() + 1000h

// The sheet for the whole schedule, in minutes after the first shot.
fn drafted(shoot: Shoot, artists: List<Artist> = specialists()) -> Text {
  sheet = Basis(shoot, artists, none, none).draft(first_shot)
  starts = sheet.scenes.map(shown => "{shown.name}@{(shown.start - first_shot) / 1m}")
  calls = sheet.calls.map(call => "{call.actor}@{(call.call_time - first_shot) / 1m}")
  (starts + calls).join(" ")
}

// These scenes, with the looks "bare" and "mask", which takes this long in makeup.
fn masked(minutes: Minutes, scenes: [Scene]) -> Shoot {
  var shoot = shoot_of([])
  shoot.put_look("bare", Look("bare", []))
  shoot.put_look("mask", Look("mask", [step("mask", :makeup, minutes)]))
  for planned in scenes { shoot.put_scene(planned) }
  shoot
}

test "a call is the last quarter-hour that leaves time for the look, up to 12 hours ahead" {
  (minutes, expected) = each((0, 0), (1, -15), (120, -120), (121, -135), (720, -720))
  expect drafted(masked(minutes, [scene("1", [("Ben", "mask")])])) == "1@0 Ben@{expected}"
}

test "of two who tie, the later name gets the later call" {
  expect drafted(masked(30, [scene("1", [("Ben", "mask"), ("Ada", "mask")])]))
    == "1@0 Ada@-60 Ben@-30"
}

test "a scene needn't have a cast, and a look needn't have steps or artists" {
  shoot = masked(30, [
    Scene { ..scene("1", []), minutes: 44 },
    scene("2", [("Cy", "bare"), ("Ada", "bare")]),
  ])
  expect drafted(shoot, []) == "1@0 2@44 Ada@30 Cy@30"
}

test "a sheet needs scenes, in their order" {
  expect Basis(shoot_of([]), [], none, none) fails :wrong_range
  shoot = shoot_of([scene("1", []), scene("2", [])])
  (first, last): (Name?, Name?) = each(("2", "1"), ("3", none), (none, "3"))
  expect Basis(shoot, [], first, last) fails :wrong_range
}

test "a sheet needs an artist for every step, even one that comes after a change of look" {
  shoot = masked(721, [scene("1", [("Ada", "mask")]), scene("2", [("Ada", "ball")])])
  expect drafted(shoot, specialists()[1..].map(artist => artist)) fails :unstaffed
}

test "the first scene can't be late, and none can start over 24 hours after it" {
  expect drafted(masked(721, [scene("1", [("Ben", "mask")])])) fails :too_long

  day_long = Scene { ..scene("1", []), minutes: 1_440 }
  expect drafted(shoot_of([day_long, Scene { ..scene("2", []), minutes: 1 }])) == "1@0 2@1440"
  expect drafted(shoot_of([
    day_long,
    Scene { ..scene("2", []), minutes: 1 },
    scene("3", []),
  ])) fails :too_long
}
