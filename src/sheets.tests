import random
import ./drawn
import ./looks { Look, Minutes, StepPlan }
import ./samples { scene, shoot_of, specialists, step }
import ./shoots { Scene }

const first_shot = Moment.epoch() + 1000h

// The sheet for the whole schedule, in minutes after the first shot.
fn drafted(shoot: Shoot, artists: List<Artist> = specialists()) -> Text {
  sheet = Basis(shoot, artists, none, none).draft(first_shot)
  starts = sheet.scenes.map(shown => "{shown.name}@{(shown.start - first_shot) / 1m}")
  calls = sheet.calls.map(call => "{call.actor}@{(call.call_time - first_shot) / 1m}")
  (starts + calls).join(" ")
}

// These scenes, with the looks "bare" and "mask", which takes this long in makeup.
fn masked(minutes: Minutes, scenes: [Scene]) -> Shoot {
  var shoot = shoot_of([])
  shoot.put_look("bare", Look("bare", []))
  shoot.put_look("mask", Look("mask", [step("mask", :makeup, minutes)]))
  for planned in scenes { shoot.put_scene(planned) }
  shoot
}

test "a call is the last quarter-hour that leaves time for the look, up to 12 hours ahead" {
  (minutes, expected) = each((0, 0), (1, -15), (120, -120), (121, -135), (720, -720))
  expect drafted(masked(minutes, [scene("1", [("Ben", "mask")])])) == "1@0 Ben@{expected}"
}

test "of two who tie, the later name gets the later call" {
  expect drafted(masked(30, [scene("1", [("Ben", "mask"), ("Ada", "mask")])]))
    == "1@0 Ada@-60 Ben@-30"
}

test "a scene needn't have a cast, and a look needn't have steps or artists" {
  shoot = masked(30, [
    Scene { ..scene("1", []), minutes: 44 },
    scene("2", [("Cy", "bare"), ("Ada", "bare")]),
  ])
  expect drafted(shoot, []) == "1@0 2@44 Ada@30 Cy@30"
}

test "a sheet needs scenes, in their order" {
  expect Basis(shoot_of([]), [], none, none) fails :wrong_range
  shoot = shoot_of([scene("1", []), scene("2", [])])
  (first, last): (Name?, Name?) = each(("2", "1"), ("3", none), (none, "3"))
  expect Basis(shoot, [], first, last) fails :wrong_range
}

test "a sheet needs an artist for every step, even one that comes after a change of look" {
  shoot = masked(721, [scene("1", [("Ada", "mask")]), scene("2", [("Ada", "ball")])])
  expect drafted(shoot, specialists()[1..].map(artist => artist)) fails :unstaffed
}

test "the first scene can't be late, and none can start over 24 hours after it" {
  expect drafted(masked(721, [scene("1", [("Ben", "mask")])])) fails :too_long

  day_long = Scene { ..scene("1", []), minutes: 1_440 }
  expect drafted(shoot_of([day_long, Scene { ..scene("2", []), minutes: 1 }])) == "1@0 2@1440"
  expect drafted(shoot_of([
    day_long,
    Scene { ..scene("2", []), minutes: 1 },
    scene("3", []),
  ])) fails :too_long
}

test "a sheet has room for 300,000 of its actors times their appearances and steps" {
  var shoot = masked(0, [])
  actors: List<Name> = List.filled_by(200, i => "{i}")
  for name in shoot.actors.keys() { shoot.remove_actor(name) }
  for actor in actors { shoot.put_actor(actor, none) }
  shoot.put_scene(scene("masks", actors.map(actor => (actor, "mask"))))
  for i in 0..11 {
    shoot.put_scene(scene("{i}", actors[..100].map(actor => (actor, "bare"))))
  }

  expect Basis(shoot, specialists(), none, none).draft(first_shot).calls.size == 200

  shoot.put_scene(scene("11", [("0", "bare")]))
  expect drafted(shoot) fails :too_big
  expect Basis(shoot, specialists(), "11", none).draft(first_shot).calls.size == 1
}

// The forecast for a shoot whose schedule is the sheet's scenes.
fn forecast_with(take shoot: Shoot, artists: [Artist], calls: Map<Name, Moment>) -> List<Moment> {
  var trial = shoot
  trial.put_in_force(Day { first_shot, scene_count: trial.schedule.size }, calls)
  forecast.start_times(trial, artists, first_shot - 48h, trial.schedule.size).values()
}

// A slow model of the draft, which asks the forecast itself about every quarter-hour.
fn plain_draft(shoot: Shoot, artists: [Artist]) -> (List<Moment>, Map<Name, Moment>) {
  var calls = Map<Name, Moment>(), turns = List<(Int, Int, Name)>()
  for at, planned in shoot.schedule {
    for actor, look in planned.cast {
      if calls.has(actor) { continue }
      calls[actor] = first_shot - 12h
      turns.push((at, -shoot.looks[look].plans().sum(plan => plan.minutes), actor))
    }
  }

  noted = forecast_with(shoot, artists, calls)
  for (at, _, actor) in turns.sorted().reversed() {
    calls[actor] = first_shot
    while calls[actor] <= noted[at] { calls[actor] += 15m }
    loop {
      starts = forecast_with(shoot, artists, calls)
      if every i in 0..noted.size { starts[i] <= noted[i] } { break }
      calls[actor] -= 15m
    }
  }

  (forecast_with(shoot, artists, calls), calls)
}

test "a draft of any run of scenes agrees with the slow model" (seed: u64) {
  var rng = random.new(seed)
  for _ in 0..3 {
    (whole, artists) = drawn.production(edit rng)
    first = if rng.below(3) == 0 { rng.below(whole.schedule.size) } else { 0 }
    last = whole.schedule.size
      - 1
      - if rng.below(3) == 0 { rng.below(whole.schedule.size - first) } else { 0 }
    sheet =
      Basis(whole, artists, whole.schedule[first].name, whole.schedule[last].name).draft(first_shot)

    var shoot = copy whole
    for at, planned in whole.schedule {
      if at < first or at > last { shoot.remove_scene(planned.name) }
    }

    (starts, calls) = plain_draft(shoot, artists)
    expect sheet.scenes.map(shown => shown.name) == shoot.schedule.map(planned => planned.name)
    expect sheet.scenes.map(shown => shown.start) == starts
    expect sheet.calls.map(call => (call.call_time, call.actor))
      == calls.map((actor, time) => (time, actor)).sorted()
  }
}
