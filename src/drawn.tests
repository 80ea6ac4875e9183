// Small productions that are drawn at random. Times are multiples of a few minutes, and often 0, so
// that many things happen at once, and the looks' steps have the same names, so that some stay on.
import random
import ./looks { Department, Look, Name, StepPlan }
import ./queue { Artist }
import ./shoots { Scene, Shoot }

fn draw_look(edit rng: random.Rng, name: Name, unit: Int) -> Look {
  var plans = List<StepPlan>()
  for i in 0..rng.below(6) {
    plans.push(StepPlan {
      name: "{i}",
      department: Department.all[if rng.below(3) == 0 { rng.below(3) } else { i % 3 }],
      minutes: unit * rng.below(5),
      removal_minutes: unit * rng.below(4),
      after: plans.filter(_ => rng.below(4) == 0).map(plan => plan.name),
      shared: rng.below(2) == 0,
    })
  }

  Look(name, plans)
}

// It has an artist for every department, and may have actors who are in no scene.
pub fn production(edit rng: random.Rng) -> (Shoot, List<Artist>) {
  var shoot = Shoot()
  unit = [1, 7, 15][rng.below(3)]
  for i in 0..4 { shoot.put_look("{i}", draw_look(edit rng, "{i}", unit)) }

  var actors = List.filled_by(1 + rng.below(6), i => "{i}")
  rng.shuffle(edit actors)
  for actor in actors { shoot.put_actor(actor, none) }

  for i in 0..=rng.below(5) {
    var cast = Map<Name, Name>()
    for actor in actors {
      if rng.below(2) == 0 { cast[actor] = "{rng.below(4)}" }
    }

    shoot.put_scene(Scene { name: "{i}", minutes: unit * rng.below(5), cast })
  }

  var artists = List<Artist>()
  while not Department.all.all(wanted => artists.any(artist => artist.departments.has(wanted))) {
    departments = Department.all.filter(_ => rng.below(3) == 0)
    artists.push(Artist { id: "{artists.size}", departments })
  }

  (shoot, artists)
}
