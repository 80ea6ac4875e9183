import random
import ./drawn
import ./looks { Look }
import ./queue { Artist }
import ./samples { call_in, scene, shoot_of, step }
import ./sheets { Basis }
import ./shoots { Scene }

const dawn = Moment.epoch()

// Each artist's name is also their id.
fn crew_of(artists: [(Text, List<Department>)]) -> Map<Text, Seat> {
  Map.of(artists, ((name, departments)) => (name, Seat { name, role: :artist, departments }))
}

// Ada needs an hour in hair, and Ben half an hour in makeup.
fn wig_and_scar() -> Shoot {
  var shoot = shoot_of([])
  shoot.put_look("wig", Look("wig", [step("wig", :hair, 60)]))
  shoot.put_look("scar", Look("scar", [step("scar", :makeup, 30)]))
  shoot.put_scene(scene("1", [("Ada", "wig"), ("Ben", "scar")]))
  shoot
}

test "the forecast has the artists with the fewest departments ask first, whatever their names" {
  (specialist, all_rounder) = each(("a", "b"), ("b", "a"))
  crew = crew_of([(all_rounder, [:hair, :makeup]), (specialist, [:hair])])

  // If the all-rounder took Ada, Ben would have to wait for them, and the scene would take 90.
  expect board(wig_and_scar(), crew, dawn).scenes[0].could_start == dawn + 60m
}

test "a delay is rounded down to whole minutes" {
  (elapsed, minutes) = each((0s, 10), (1s, 10), (59s, 10), (60s, 11))
  var shoot = wig_and_scar()
  shoot.put_scene(Scene { ..scene("2", []), minutes: 70 })
  _ = queue.take_next(edit shoot, Artist { id: "a", departments: [:hair] }, "job", dawn)

  shown = board(shoot, crew_of([("a", [:hair]), ("b", [:makeup])]), dawn + elapsed)
  expect shown.meanwhile == MeanwhileView { scene: "2", delay_minutes: minutes }
}

test "the board says which scenes are today's, when they were planned, and whom to call" {
  var shoot = shoot_of([
    scene("1", []),
    scene("2", [("Cy", "ball"), ("Ben", "ball")]),
    scene("3", [("Ada", "ball")]),
  ])
  shoot.put_actor("Al", none)
  expect board(shoot, Map(), dawn).scenes
    .all(shown => shown.is_today and shown.planned_start is none)

  call_in(edit shoot, [], 1, dawn)
  expect board(shoot, Map(), dawn).to_call.is_empty()
  shoot.put_scene(scene("1", [("Cy", "ball"), ("Al", "ball")]))
  shoot.reorder(["2", "1", "3"])
  shown = board(shoot, Map(), dawn)
  expect shown.scenes.map(view => view.is_today) == [true, true, false]
  expect shown.scenes.map(view => view.planned_start) == [none, dawn, none]
  expect shown.to_call == ["Al", "Ben", "Cy"]
}

test "a sheet can be kept, until its first call or its first shot" (seed: u64) {
  var rng = random.new(seed)
  for _ in 0..5 {
    (planned, artists) = drawn.production(edit rng)
    crew = crew_of(artists.map(artist => (artist.id, artist.departments)))

    // Yesterday left some work done, and some calls.
    var shoot = planned
    for artist in artists {
      if queue.take_next(edit shoot, artist, "job", dawn) is some(actor) {
        shoot.end_job(actor, :finished)
        shoot.put_actor(actor, dawn + 1h * rng.below(48))
      }
    }

    first_shot = dawn + 24h + 1s * rng.below(3_600)
    last_scene = copy shoot.schedule[rng.below(shoot.schedule.size)].name
    sheet = Basis(shoot, artists_of(crew), none, last_scene).draft(first_shot)
    shoot.start_new_day()
    sheet.put_in_force(edit shoot, first_shot)

    first_call = min(sheet.calls.first()?.call_time else first_shot, first_shot)
    for now in [dawn, first_call - 1us, first_call] {
      today = board(shoot, crew, now).scenes.filter(shown => shown.is_today)
      expect today.map(shown => (shown.name, shown.planned_start, shown.could_start))
        == sheet.scenes.map(scene => ("{scene.name}", some(scene.start), some(scene.start)))
    }
  }
}
