import ./looks { Look }
import ./queue { Artist }
import ./samples { call_in, scene, shoot_of, step }
import ./shoots { Scene }

const dawn = Moment.epoch()

// Each artist's name is also their id.
fn crew_of(artists: [(Text, List<Department>)]) -> Map<Text, Seat> {
  Map.of(artists, ((name, departments)) => (name, Seat { name, role: :artist, departments }))
}

// Ada needs an hour in hair, and Ben half an hour in makeup.
fn wig_and_scar() -> Shoot {
  var shoot = shoot_of([])
  shoot.put_look("wig", Look("wig", [step("wig", :hair, 60)]))
  shoot.put_look("scar", Look("scar", [step("scar", :makeup, 30)]))
  shoot.put_scene(scene("1", [("Ada", "wig"), ("Ben", "scar")]))
  shoot
}

test "the forecast has the artists with the fewest departments ask first, whatever their names" {
  (specialist, all_rounder) = each(("a", "b"), ("b", "a"))
  crew = crew_of([(all_rounder, [:hair, :makeup]), (specialist, [:hair])])

  // If the all-rounder took Ada, Ben would have to wait for them, and the scene would take 90.
  expect board(wig_and_scar(), crew, dawn).scenes[0].could_start == dawn + 60m
}

test "a delay is rounded down to whole minutes" {
  (elapsed, minutes) = each((0s, 10), (1s, 10), (59s, 10), (60s, 11))
  var shoot = wig_and_scar()
  shoot.put_scene(Scene { ..scene("2", []), minutes: 70 })
  _ = queue.take_next(edit shoot, Artist { id: "a", departments: [:hair] }, "job", dawn)

  shown = board(shoot, crew_of([("a", [:hair]), ("b", [:makeup])]), dawn + elapsed)
  expect shown.meanwhile == MeanwhileView { scene: "2", delay_minutes: minutes }
}

test "the board says which scenes are today's, when they were planned, and whom to call" {
  var shoot = shoot_of([
    scene("1", []),
    scene("2", [("Cy", "ball"), ("Ben", "ball")]),
    scene("3", [("Ada", "ball")]),
  ])
  shoot.put_actor("Al", none)
  expect board(shoot, Map(), dawn).scenes
    .all(shown => shown.is_today and shown.planned_start is none)

  call_in(edit shoot, [], 1, dawn)
  expect board(shoot, Map(), dawn).to_call.is_empty()
  shoot.put_scene(scene("1", [("Cy", "ball"), ("Al", "ball")]))
  shoot.reorder(["2", "1", "3"])
  shown = board(shoot, Map(), dawn)
  expect shown.scenes.map(view => view.is_today) == [true, true, false]
  expect shown.scenes.map(view => view.planned_start) == [none, dawn, none]
  expect shown.to_call == ["Al", "Ben", "Cy"]
}
