// Looks that several modules' tests use.
import ./looks { Department, Look, Minutes, Name, StepPlan }

// A step that takes five minutes to remove.
pub fn step(name: Name, department: Department, minutes: Minutes, after: [Name] = []) -> StepPlan {
  StepPlan { name, department, minutes, removal_minutes: 5, after: copy after }
}

fn base() -> StepPlan { StepPlan { ..step("base", :makeup, 20), shared: true } }

// The gown goes on over the head, so the hair has to wait for it.
pub fn ball() -> Look {
  Look("ball", [base(), step("costume", :wardrobe, 10), step("updo", :hair, 30, ["costume"])])
}

// The coat goes on last, to keep it clean.
pub fn street() -> Look {
  Look("street", [base(), step("costume", :wardrobe, 5, ["base"])])
}
