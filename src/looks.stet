// What a look is made of, and the order in which its steps have to be done.
import error
import json { Json }
import server/store

pub type Name = Text where 1 <= it.size <= 80
pub type Minutes = Int where 0 <= it <= 1_440

pub type Department = hair | makeup | wardrobe
pub Department is Json

// One thing that an actor wears, such as a wig. It goes on after the parts that `after` names, and
// comes off before them. Once it's worn or going on, `after` has the orders that it's bound by,
// which its look may since have dropped. `only_for` keeps one look's "costume" from passing for
// another's.
pub data Part { name: Name, department: Department, after: List<Name>, only_for: Name? }

// A worn part counts for a look's part that asks for the orders that it's bound by, or fewer.
pub spec fn Part.counts_for(self, wanted: Part) -> Bool {
  (@name, @department, @only_for) == (wanted.name, wanted.department, wanted.only_for)
    and every earlier in wanted.after { @after.has(earlier) }
}

pub fn Part.suits(self, wanted: Part) -> Bool {
  claim result == @counts_for(wanted)

  @name == wanted.name
    and @department == wanted.department
    and @only_for == wanted.only_for
    // The orders are usually the same, and that's much quicker to test.
    and (@after == wanted.after or wanted.after.all(earlier => @after.has(earlier)))
}

// A shared part names no look, so `shared_by` says whose step this is.
pub data Step { part: Part, minutes: Minutes, removal_minutes: Minutes, shared_by: Name? = none }

// The look that this is a step of. Only a shared step from an early release doesn't know.
pub fn Step.look(self) -> Name? { @part.only_for else @shared_by }

// Whether these are one step of one look, perhaps with its minutes, sharing or order edited.
pub fn Step.is_version_of(self, other: Step) -> Bool {
  @look() is not none
    and @look() == other.look()
    and @part.name == other.part.name
    and @part.department == other.part.department
}

pub type Look { pub readonly steps: List<Step> }
  // Each step has its own name, and only follows steps above it, so the look can always be put on.
  // allow(slow-guard): a look has at most 20 steps
  claim every at, step in @steps {
    (every above in 0..at { @steps[above].part.name != step.part.name })
      and every earlier in step.part.after {
        any above in 0..at { @steps[above].part.name == earlier }
      }
  }

pub Look is store.Row

const max_steps = 20

// A step as the assistant director writes it. A shared step can stay on from one look to the next.
pub data StepPlan is Json {
  name: Name,
  department: Department,
  minutes: Minutes,
  removal_minutes: Minutes,
  after: List<Name> = [],
  shared: Bool = false,
}

pub table BadLook      | message: error.Sentence {
  too_many_steps       | "a look has at most 20 steps"
  repeated_step        | "two steps have the same name"
  unknown_earlier_step | "a step can only come after steps that are listed above it"
}

// A step can only follow those that are listed above it, which rules out a cycle.
pub fn Look.new(name: Name, plans: [StepPlan]) -> Look {
  // No order that the assistant director asked for is lost.
  claim if succeeds {
    result.steps.size == plans.size and every at, plan in plans {
      result.steps[at].part.name == plan.name
        and every earlier in plan.after { result.steps[at].part.after.has(earlier) }
    }
  }

  // Each step is the work that was planned, and only a shared one can pass for another look's.
  claim if succeeds {
    every at, plan in plans {
      result.steps.get(at) is some(step)
        and step.look() == name
        and step.part.department == plan.department
        and step.minutes == plan.minutes
        and step.removal_minutes == plan.removal_minutes
        and (if plan.shared { step.part.only_for is none } else { step.part.only_for == name })
        and every earlier in step.part.after { plan.after.has(earlier) }
    }
  }

  if plans.size > max_steps { fail BadLook.too_many_steps }

  var steps = List<Step>()
  for plan in plans {
    if steps.any(step => step.part.name == plan.name) { fail BadLook.repeated_step }
    if not plan.after.all(earlier => steps.any(step => step.part.name == earlier)) {
      fail BadLook.unknown_earlier_step
    }

    var after = plan.after.sorted()
    after.dedup()
    only_for: Name? = if plan.shared { none } else { name }
    shared_by: Name? = if plan.shared { name } else { none }
    part = Part { name: plan.name, department: plan.department, after, only_for }
    steps.push(Step {
      part,
      minutes: plan.minutes,
      removal_minutes: plan.removal_minutes,
      shared_by,
    })
  }

  Look { steps }
}

fn Look.version_of(self, step: Step) -> read Step? {
  claim every own in @steps {
    if own.is_version_of(step) { result == own }
  }

  claim if result is some(own) { @steps.has(own) and own.is_version_of(step) }

  @steps.first_where(own => own.is_version_of(step))
}

// This look's version of a step, or the step as it is if the look has none. It keeps the order that
// it was put on under.
pub fn Look.latest(self, step: Step) -> Step {
  claim @has_reached(result) and result.part.after == step.part.after
  claim result == step
    or (result.is_version_of(step) and @steps.any(own => own.is_version_of(step)))

  version = @version_of(step) else return step

  // allow(repeated-copy): a step follows at most 19 others
  Step { ..version, part: Part { ..version.part, after: step.part.after } }
}

// A look as it's being saved, and the one that it replaces, as they bear on one actor. `is_cast`
// says whether a scheduled scene has that actor in this look.
pub data Revision { look: read Look, was: read Look?, is_cast: Bool }

spec fn Look.has_order(self, step: Step, earlier: Name) -> Bool {
  any own in @steps { own.is_version_of(step) and own.part.after.has(earlier) }
}

// Whether the actor's step, whichever look it went on for, stands in for this one of the look's: it
// counted for the look before the edit, the look still shares it, and the actor is cast in it.
spec fn Revision.stands_in(self, step: Step, own: Step) -> Bool {
  (@was is some(was) and any before in was.steps { step.part.counts_for(before.part) })
    and (step.part.only_for is none and own.part.only_for is none)
    and (step.part.name, step.part.department) == (own.part.name, own.part.department)
    and @is_cast
}

pub spec fn Revision.adds_order(self, step: Step, earlier: Name) -> Bool {
  (@look.has_order(step, earlier) and not (@was is some(was) and was.has_order(step, earlier)))
    or any own in @look.steps {
      @stands_in(step, own) and own.part.after.has(earlier) and not step.part.after.has(earlier)
    }
}

// The look's step that another look's shared step stands in for.
fn Revision.shared_version_of(self, step: Step) -> read Step? {
  claim every own in @look.steps { (result == own) == @stands_in(step, own) }
  claim if result is some(own) { @look.steps.has(own) }

  if not @is_cast or step.part.only_for is not none { return none }
  was = try @was
  if not was.steps.any(before => step.part.suits(before.part)) { return none }
  @look.steps.first_where(own => {
    own.part.name == step.part.name
      and own.part.department == step.part.department
      and own.part.only_for is none
  })
}

// The steps that the look now has this one follow, and didn't before.
pub fn Revision.added_orders(self, step: Step) -> List<Name> {
  claim every earlier: Name { result.has(earlier) == @adds_order(step, earlier) }

  version = @look.version_of(step) else {
    shared = @shared_version_of(step) else return []
    return shared.part.after.filter(earlier => not step.part.after.has(earlier))
  }

  before = @was?.version_of(step) else return version.part.after
  version.part.after.filter(earlier => not before.part.after.has(earlier))
}

// If a step was made for this look, and the look still has one of that name and department, they
// have the same minutes and sharing.
pub spec fn Look.has_reached(self, step: Step) -> Bool {
  every own in @steps {
    if step.look() is not none
        and (own.look(), own.part.name, own.part.department)
          == (step.look(), step.part.name, step.part.department) {
      (own.minutes, own.removal_minutes, own.part.only_for)
        == (step.minutes, step.removal_minutes, step.part.only_for)
    }
  }
}

// This look has the same parts as it had before an edit, and no order that it didn't have.
pub spec fn Look.only_drops_orders_of(self, was: Look) -> Bool {
  (every before in was.steps {
    any own in @steps { own.part.name == before.part.name }
  })
    and every own in @steps {
      any before in was.steps {
        before.look() == own.look() and before.part.counts_for(own.part)
      }
    }
}

// This look has the same parts as it had before an edit, each shared if it was, in any order.
pub spec fn Look.has_parts_of(self, was: Look) -> Bool {
  (every before in was.steps {
    any own in @steps { own.part.name == before.part.name }
  })
    and every own in @steps {
      any before in was.steps {
        (own.part.name, own.part.department, own.part.only_for)
          == (before.part.name, before.part.department, before.part.only_for)
      }
    }
}

pub fn Look.plans(self) -> List<StepPlan> {
  @steps.map(step => StepPlan {
    name: step.part.name,
    department: step.part.department,
    minutes: step.minutes,
    removal_minutes: step.removal_minutes,
    after: step.part.after,
    shared: step.part.only_for is none,
  })
}
