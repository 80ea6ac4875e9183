import ./looks { StepPlan }
import ./samples { step }

test "a step that was saved before `shared_by` gets its look's edits only if it names it" {
  shared = each(false, true)
  wig = StepPlan { ..step("wig", :hair, 10), shared }
  saved = Step { ..Look("spy", [wig]).steps[0], shared_by: none }
  edited = Look("spy", [StepPlan { ..wig, removal_minutes: 45 }])
  expect with_minutes_and_sharing(saved, edited) == if shared { saved } else { edited.steps[0] }
}

test "a shared step that was saved before `shared_by` gets an added order as another look's does" {
  is_cast = each(false, true)
  (cap, wig) = (step("cap", :hair, 1), StepPlan { ..step("wig", :hair, 10), shared: true })
  (was, look) = (Look("spy", [cap, wig]), Look("spy", [cap, StepPlan { ..wig, after: ["cap"] }]))
  saved = Step { ..was.steps[1], shared_by: none }
  expect Revision { look, was, is_cast }.added_orders(saved).has("cap") == is_cast
}
