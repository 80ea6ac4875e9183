// What saving a look does to a step that an actor wears or has under way. `Revision.apply` decides
// all of it. `Shoot.put_look` makes a Revision for each actor. `Actor.revise` and `Outfit.revise`
// only pass it their steps, which no other module can change.
import ./looks { Look, Name, Part, Step }
import ./outfits { Outfit }

// A look as it's being saved, and the one that it replaces, as they bear on one actor. `is_cast`
// says whether a scheduled scene has that actor in this look.
pub data Revision { look: read Look, was: read Look?, is_cast: Bool }

// The step takes the look's minutes and sharing, and gains the added orders that this outfit kept
// anyway. `coming_off` names the part that an artist is removing.
pub fn Revision.apply(self, step: Step, outfit: Outfit, coming_off: Name?) -> Step {
  claim @turns_into(step, result, outfit, coming_off)

  layers = outfit.layers
  position = layers.find_where(layer => layer.step.part.name == step.part.name) else layers.size
  kept = @added_orders(step).filter(earlier => {
    earlier != coming_off and layers[..position].any(under => under.step.part.name == earlier)
  })

  var revised = with_minutes_and_sharing(step, @look)
  revised.part.after.extend(kept.filter(earlier => not step.part.after.has(earlier)))
  revised
}

// The look's version of a step, or the step as it is if the look has none. It keeps the orders that
// it's bound by.
fn with_minutes_and_sharing(step: Step, look: Look) -> Step {
  claim is_up_to_date(result, look) and result.part.after == step.part.after
  claim result == step
    or (are_versions(result, step) and look.steps.any(own => are_versions(own, step)))

  version = version_in(look, step) else return step

  // allow(repeated-copy): a step follows at most 19 others
  Step { ..version, part: Part { ..version.part, after: step.part.after } }
}

// The parts that the look now has this step follow, and didn't before. An edit can reach one of the
// look's own steps, or another look's shared step that stands in for one.
fn Revision.added_orders(self, step: Step) -> List<Name> {
  claim every earlier: Name { result.has(earlier) == @adds_order(step, earlier) }

  if version_in(@look, step) is some(own) { return @orders_new_to(own) }
  if @stood_in_for_by(step) is some(own) { return orders_beyond(own, step) }
  []
}

// The orders that one of the look's own steps didn't have before the edit.
fn Revision.orders_new_to(self, own: Step) -> List<Name> {
  was = @was else return own.part.after
  before = version_in(was, own) else return own.part.after
  orders_beyond(own, before)
}

fn orders_beyond(step: Step, other: Step) -> List<Name> {
  step.part.after.filter(earlier => not other.part.after.has(earlier))
}

// The look's step that another look's shared step stands in for.
fn Revision.stood_in_for_by(self, step: Step) -> read Step? {
  claim every own in @look.steps { (result == own) == @stands_in(step, own) }
  claim if result is some(own) { @look.steps.has(own) }

  if not @is_cast or not step.part.is_shared() { return none }
  was = try @was
  if not was.steps.any(before => step.part.suits(before.part)) { return none }
  @look.steps.first_where(own => {
    own.part.name == step.part.name
      and own.part.department == step.part.department
      and own.part.is_shared()
  })
}

fn version_in(look: Look, step: Step) -> read Step? {
  claim every own in look.steps {
    if are_versions(own, step) { result == own }
  }

  claim if result is some(own) { look.steps.has(own) and are_versions(own, step) }

  look.steps.first_where(own => are_versions(own, step))
}

// Whether these are one step of one look, perhaps with its minutes, sharing or order edited.
fn are_versions(step: Step, other: Step) -> Bool {
  step.look() is not none
    and step.look() == other.look()
    and step.part.name == other.part.name
    and step.part.department == other.part.department
}

// Below are the rules that this code and `Shoot.put_look` are proved to keep.

// A step takes the look's minutes and sharing, loses no order, and gains just those that the edit
// adds and that were kept anyway.
pub spec fn Revision.turns_into(
  self,
  was: Step,
  step: Step,
  outfit: Outfit,
  coming_off: Name?,
) -> Bool {
  Step { ..step, part: Part { ..step.part, after: was.part.after } }
      == with_minutes_and_sharing(was, @look)
    and every earlier: Name {
      step.part.after.has(earlier)
        == (was.part.after.has(earlier)
          or (@adds_order(was, earlier)
            and outfit.went_on_before(earlier, was.part.name)
            and earlier != coming_off))
    }
}

spec fn Revision.adds_order(self, step: Step, earlier: Name) -> Bool {
  (has_order(@look, step, earlier) and not (@was is some(was) and has_order(was, step, earlier)))
    or any own in @look.steps {
      @stands_in(step, own) and own.part.after.has(earlier) and not step.part.after.has(earlier)
    }
}

spec fn has_order(look: Look, step: Step, earlier: Name) -> Bool {
  any own in look.steps { are_versions(own, step) and own.part.after.has(earlier) }
}

// Whether the actor's step, whichever look it went on for, stands in for this one of the look's: it
// counted for the look before the edit, the look still shares it, and the actor is cast in it.
spec fn Revision.stands_in(self, step: Step, own: Step) -> Bool {
  (@was is some(was) and any before in was.steps { step.part.counts_for(before.part) })
    and (step.part.is_shared() and own.part.is_shared())
    and (step.part.name, step.part.department) == (own.part.name, own.part.department)
    and @is_cast
}

// If a step was made for this look, and the look still has one of that name and department, they
// have the same minutes and sharing.
pub spec fn is_up_to_date(step: Step, look: Look) -> Bool {
  every own in look.steps {
    if step.look() is not none
        and (own.look(), own.part.name, own.part.department)
          == (step.look(), step.part.name, step.part.department) {
      (own.minutes, own.removal_minutes, own.part.only_for)
        == (step.minutes, step.removal_minutes, step.part.only_for)
    }
  }
}

// The look has the same parts as it had before an edit, and no order that it didn't have.
pub spec fn only_drops_orders(look: Look, was: Look) -> Bool {
  (every before in was.steps {
    any own in look.steps { own.part.name == before.part.name }
  })
    and every own in look.steps {
      any before in was.steps {
        before.look() == own.look() and before.part.counts_for(own.part)
      }
    }
}

// The look has the same parts as it had before an edit, each shared if it was, in any order.
pub spec fn has_same_parts(look: Look, was: Look) -> Bool {
  (every before in was.steps {
    any own in look.steps { own.part.name == before.part.name }
  })
    and every own in look.steps {
      any before in was.steps {
        (own.part.name, own.part.department, own.part.only_for)
          == (before.part.name, before.part.department, before.part.only_for)
      }
    }
}
