import ./samples { step }

test "a step can only follow one that's listed above it" {
  wig = step("wig", :hair, 10)
  hat = step("hat", :wardrobe, 1, ["wig"])
  expect Look("spy", [wig, hat]).plans() == [wig, hat]
  expect Look("spy", [hat, wig]) fails :unknown_earlier_step
  expect Look("spy", [step("wig", :hair, 10, ["wig"])]) fails :unknown_earlier_step
}

test "a look has up to 20 steps, each with its own name" {
  steps = List.filled_by(21, i => step("{i}", :hair, 1))
  expect Look("spy", steps[..20]).steps.size == 20
  expect Look("spy", steps) fails :too_many_steps
  expect Look("spy", [step("wig", :hair, 1), step("wig", :makeup, 2)]) fails :repeated_step
}

test "two looks have a part in common only if it's marked as shared" {
  shared = each(false, true)
  wig = StepPlan { ..step("wig", :hair, 10), shared }
  expect (Look("spy", [wig]).steps[0].part == Look("nun", [wig]).steps[0].part) == shared
}

test "the order in which earlier steps are named doesn't matter" {
  (a, b) = (step("a", :hair, 1), step("b", :hair, 1))
  expect Look("spy", [a, b, step("c", :hair, 1, ["b", "a", "b"])]).steps
    == Look("spy", [a, b, step("c", :hair, 1, ["a", "b"])]).steps
}
