// Productions with one actor and one artist, for tests that choose the steps of her look.
import server/scenarios { TestClient }
import ../looks { StepPlan }
import ../samples { step }
import ./units { Unit, all_rounder, found }

pub fn base() -> StepPlan { step("base", :makeup, 10) }
pub fn wardrobe_base() -> StepPlan { StepPlan { ..base(), department: :wardrobe } }
pub fn gloves() -> StepPlan { step("gloves", :wardrobe, 5) }
pub fn mask() -> StepPlan { step("mask", :makeup, 180) }
pub fn mask_after_base() -> StepPlan { step("mask", :makeup, 180, ["base"]) }

pub fn all_shared(steps: [StepPlan]) -> List<StepPlan> {
  steps.map(plan => StepPlan { ..plan, shared: true })
}

// A production in which Ada is alone in scene 1, in a look with these steps, and its artist Bo.
pub fn found_ghoul(steps: [StepPlan]) -> (Unit, TestClient) {
  unit = found("ann")
  unit.put_look("ghoul", steps)
  expect unit.put("actors/Ada", "\{}").status() == 204
  unit.cast_ada("1", "ghoul")
  (unit, unit.hire("bo", all_rounder))
}

// As found_ghoul, with a second look that's in no scene yet. Every step of both is shared.
pub fn found_ghoul_and_wraith(ghoul: [StepPlan], wraith: [StepPlan]) -> (Unit, TestClient) {
  (unit, bo) = found_ghoul(all_shared(ghoul))
  unit.put_look("wraith", all_shared(wraith))
  (unit, bo)
}
