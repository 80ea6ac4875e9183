import ./looks { Look, StepPlan }
import ./samples { scene, shoot_of, step }

// Ada has been sat down for the one step of this look, which her first scene needs.
fn dressing_for_spy(costume: StepPlan) -> Shoot {
  var shoot = shoot_of([])
  shoot.put_look("spy", Look("spy", [costume]))
  shoot.put_look("nun", Look("nun", [costume]))
  shoot.put_scene(scene("1", [("Ada", "spy")]))
  _ = queue.take_next(
    edit shoot,
    Artist { id: "bo", departments: [:wardrobe] },
    "job",
    Moment.epoch(),
  )
  shoot
}

test "a job for one look's costume isn't needed for another's, unless it's shared" {
  shared = each(false, true)
  var shoot = dressing_for_spy(StepPlan { ..step("costume", :wardrobe, 10), shared })
  expect view(shoot, "Ada").is_needed

  shoot.put_scene(scene("1", [("Ada", "nun")]))
  expect view(shoot, "Ada").is_needed == shared
}

test "a job is still needed if its step becomes shared, or stops being" {
  shared = each(false, true)
  costume = step("costume", :wardrobe, 10)
  var shoot = dressing_for_spy(StepPlan { ..costume, shared })
  shoot.put_look("spy", Look("spy", [StepPlan { ..costume, shared: not shared }]))
  expect view(shoot, "Ada").is_needed

  shoot.end_job("Ada", :finished)
  expect shoot.is_ready(shoot.schedule[0], Moment.epoch())
}

test "a job is still needed if only its minutes are edited, but not once its scene is gone" {
  var shoot = dressing_for_spy(step("costume", :wardrobe, 10))
  shoot.put_look("spy", Look("spy", [step("costume", :wardrobe, 25)]))
  expect view(shoot, "Ada").is_needed

  shoot.remove_scene("1")
  expect not view(shoot, "Ada").is_needed
}
