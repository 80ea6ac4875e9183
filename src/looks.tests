import ./samples { step }

test "a step can only follow one that's listed above it" {
  wig = step("wig", :hair, 10)
  hat = step("hat", :wardrobe, 1, ["wig"])
  expect Look("spy", [wig, hat]).plans() == [wig, hat]
  expect Look("spy", [hat, wig]) fails :unknown_earlier_step
  expect Look("spy", [step("wig", :hair, 10, ["wig"])]) fails :unknown_earlier_step
}

test "a look has up to 20 steps, each with its own name" {
  steps = List.filled_by(21, i => step("{i}", :hair, 1))
  expect Look("spy", steps[..20]).steps.size == 20
  expect Look("spy", steps) fails :too_many_steps
  expect Look("spy", [step("wig", :hair, 1), step("wig", :makeup, 2)]) fails :repeated_step
}

test "two looks have a part in common only if it's marked as shared" {
  shared = each(false, true)
  wig = StepPlan { ..step("wig", :hair, 10), shared }
  expect (Look("spy", [wig]).steps[0].part == Look("nun", [wig]).steps[0].part) == shared
}

test "the order in which earlier steps are named doesn't matter" {
  (a, b) = (step("a", :hair, 1), step("b", :hair, 1))
  expect Look("spy", [a, b, step("c", :hair, 1, ["b", "a", "b"])]).steps
    == Look("spy", [a, b, step("c", :hair, 1, ["a", "b"])]).steps
}

test "a step that was saved before `shared_by` follows its look only if it names it" {
  shared = each(false, true)
  wig = StepPlan { ..step("wig", :hair, 10), shared }
  saved = Step { ..Look("spy", [wig]).steps[0], shared_by: none }
  edited = Look("spy", [StepPlan { ..wig, removal_minutes: 45 }])
  expect edited.latest(saved) == if shared { saved } else { edited.steps[0] }
}

test "a shared step that was saved before `shared_by` gets an added order as another look's does" {
  is_cast = each(false, true)
  (cap, wig) = (step("cap", :hair, 1), StepPlan { ..step("wig", :hair, 10), shared: true })
  (was, look) = (Look("spy", [cap, wig]), Look("spy", [cap, StepPlan { ..wig, after: ["cap"] }]))
  saved = Step { ..was.steps[1], shared_by: none }
  expect Revision { look, was, is_cast }.added_orders(saved).has("cap") == is_cast
}
