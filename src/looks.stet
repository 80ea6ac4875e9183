// What a look is made of, and the order in which its steps have to be done.
import error
import json { Json }
import server/store

pub type Name = Text where 1 <= it.size <= 80
pub type Minutes = Int where 0 <= it <= 1_440

pub type Department = hair | makeup | wardrobe
pub Department is Json

// One thing that an actor wears, such as a wig. It goes on after the parts that `after` names, and
// comes off before them. Once it's worn or going on, `after` has the orders that it's bound by,
// which its look may since have dropped. `only_for` keeps one look's "costume" from passing for
// another's.
pub data Part { name: Name, department: Department, after: List<Name>, only_for: Name? }

pub fn Part.is_shared(self) -> Bool { @only_for is none }

// A worn part counts for a look's part that asks for the orders that it's bound by, or fewer.
pub spec fn Part.counts_for(self, wanted: Part) -> Bool {
  (@name, @department, @only_for) == (wanted.name, wanted.department, wanted.only_for)
    and every earlier in wanted.after { @after.has(earlier) }
}

pub fn Part.suits(self, wanted: Part) -> Bool {
  claim result == @counts_for(wanted)

  @name == wanted.name
    and @department == wanted.department
    and @only_for == wanted.only_for
    // The orders are usually the same, and that's much quicker to test.
    and (@after == wanted.after or wanted.after.all(earlier => @after.has(earlier)))
}

// A step is saved with its look's name in `part.only_for`, or in `shared_by` if it's shared, since
// a shared part is the same for every look. To tell which, use `look` and `Part.is_shared`.
pub data Step { part: Part, minutes: Minutes, removal_minutes: Minutes, shared_by: Name? = none }

// The look that this is a step of. Only a shared step from an early release doesn't know.
pub fn Step.look(self) -> Name? { @part.only_for else @shared_by }

pub type Look { pub readonly steps: List<Step> }
  // Each step has its own name, and only follows steps above it, so the look can always be put on.
  // allow(slow-guard): a look has at most 20 steps
  claim every at, step in @steps {
    (every above in 0..at { @steps[above].part.name != step.part.name })
      and every earlier in step.part.after {
        any above in 0..at { @steps[above].part.name == earlier }
      }
  }

pub Look is store.Row

const max_steps = 20

// A step as the assistant director writes it. A shared step can stay on from one look to the next.
pub data StepPlan is Json {
  name: Name,
  department: Department,
  minutes: Minutes,
  removal_minutes: Minutes,
  after: List<Name> = [],
  shared: Bool = false,
}

pub table BadLook      | message: error.Sentence {
  too_many_steps       | "a look has at most 20 steps"
  repeated_step        | "two steps have the same name"
  unknown_earlier_step | "a step can only come after steps that are listed above it"
}

// A step can only follow those that are listed above it, which rules out a cycle.
pub fn Look.new(name: Name, plans: [StepPlan]) -> Look {
  // Each step is the work that was planned, with just the orders that were asked for. Only a shared
  // one can pass for another look's.
  claim if succeeds {
    result.steps.size == plans.size and every at, plan in plans {
      result.steps.get(at) is some(step)
        and step.look() == name
        and step.part.is_shared() == plan.shared
        and (step.part.name, step.part.department) == (plan.name, plan.department)
        and (step.minutes, step.removal_minutes) == (plan.minutes, plan.removal_minutes)
        and every earlier: Name { step.part.after.has(earlier) == plan.after.has(earlier) }
    }
  }

  if plans.size > max_steps { fail BadLook.too_many_steps }

  var steps = List<Step>()
  for plan in plans {
    if steps.any(step => step.part.name == plan.name) { fail BadLook.repeated_step }
    if not plan.after.all(earlier => steps.any(step => step.part.name == earlier)) {
      fail BadLook.unknown_earlier_step
    }

    var after = plan.after.sorted()
    after.dedup()
    only_for: Name? = if plan.shared { none } else { name }
    shared_by: Name? = if plan.shared { name } else { none }
    part = Part { name: plan.name, department: plan.department, after, only_for }
    steps.push(Step {
      part,
      minutes: plan.minutes,
      removal_minutes: plan.removal_minutes,
      shared_by,
    })
  }

  Look { steps }
}

pub fn Look.plans(self) -> List<StepPlan> {
  @steps.map(step => StepPlan {
    name: step.part.name,
    department: step.part.department,
    minutes: step.minutes,
    removal_minutes: step.removal_minutes,
    after: step.part.after,
    shared: step.part.is_shared(),
  })
}
