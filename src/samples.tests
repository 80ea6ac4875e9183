// Looks and schedules that several modules' tests use.
import ./days { Day }
import ./looks { Department, Look, Minutes, Name, StepPlan }
import ./queue { Artist }
import ./shoots { Scene, Shoot }

// A step that takes five minutes to remove.
pub fn step(name: Name, department: Department, minutes: Minutes, after: [Name] = []) -> StepPlan {
  StepPlan { name, department, minutes, removal_minutes: 5, after: copy after }
}

fn base() -> StepPlan { StepPlan { ..step("base", :makeup, 20), shared: true } }

// The gown goes on over the head, so the hair has to wait for it.
pub fn ball() -> Look {
  Look("ball", [base(), step("costume", :wardrobe, 10), step("updo", :hair, 30, ["costume"])])
}

// The coat goes on last, to keep it clean.
pub fn street() -> Look {
  Look("street", [base(), step("costume", :wardrobe, 5, ["base"])])
}

// A scene of half an hour, whose cast is given as pairs of an actor and a look.
pub fn scene(name: Name, cast: [(Name, Name)]) -> Scene {
  Scene { name, minutes: 30, cast: Map.of_pairs(copy cast) }
}

// Ada, Ben and Cy, with both of the looks above, in these scenes.
pub fn shoot_of(scenes: [Scene]) -> Shoot {
  var shoot = Shoot()
  shoot.put_look("ball", ball())
  shoot.put_look("street", street())
  actors: List<Name> = ["Ada", "Ben", "Cy"]
  for actor in actors { shoot.put_actor(actor, none) }
  for planned in scenes { shoot.put_scene(planned) }
  shoot
}

// One artist for each department.
pub fn specialists() -> List<Artist> {
  Department.all.map(department => Artist { id: department.name, departments: [department] })
}

// Puts in force a sheet for the first scenes, which calls these actors at the first shot, and plans
// to start every scene then.
pub fn call_in(edit shoot: Shoot, actors: [Name], scene_count: Size, first_shot: Moment) {
  planned_starts = Map.of(shoot.schedule[..scene_count], planned => (planned.name, first_shot))
  calls = Map.of(actors, actor => (actor, first_shot))
  shoot.put_in_force(Day { first_shot, scene_count, planned_starts }, calls)
}
