// Why dropping an order, or adding one that was kept, takes nobody out of a look.
part of shoots

// If the edit only drops orders, the actor still wears each look that they did.
spec fn survives_dropped_orders(before: Actor, actor: Actor, revision: Revision) -> Bool {
  if revision.was is some(was)
      and only_drops_orders(revision.look, was)
      and every layer in before.outfit.layers { is_up_to_date(layer.step, was) } {
    (every wanted: Look {
      if wears(before, wanted) { wears(actor, wanted) }
    }) and if wears(before, was) { wears(actor, revision.look) }
  }
}

// Each layer counts for just what it did before, and the look asks no more of it.
proof fn prove_survives_dropped_orders(before: Actor, actor: Actor, revision: Revision) {
  require actor.is_revised_from(before, revision)
  claim survives_dropped_orders(before, actor, revision)

  if revision.was is some(was)
      and only_drops_orders(revision.look, was)
      and every layer in before.outfit.layers { is_up_to_date(layer.step, was) } {
    prove every at, layer in before.outfit.layers {
      actor.outfit.layers[at].step.part.counts_for(layer.step.part)
    }

    prove every at, layer in actor.outfit.layers {
      layer.step.part.counts_for(before.outfit.layers[at].step.part)
    }

    prove if wears(before, was) { wears(actor, was) }
  }
}

// If the edit only asks for orders that were kept, an actor who wore this look still does.
spec fn survives_added_orders(before: Actor, actor: Actor, revision: Revision) -> Bool {
  if revision.was is some(was)
      and has_same_parts(revision.look, was)
      and revision.is_cast
      and before.job is none
      and wears(before, was)
      and before.outfit.kept_orders_of(revision.look) {
    wears(actor, revision.look)
  }
}

// Each layer is the look's own or a shared one, so either way it gains the orders that are added.
proof fn prove_survives_added_orders(before: Actor, actor: Actor, revision: Revision) {
  require actor.is_revised_from(before, revision)
  claim survives_added_orders(before, actor, revision)

  if revision.was is some(was)
      and has_same_parts(revision.look, was)
      and revision.is_cast
      and before.job is none
      and wears(before, was)
      and before.outfit.kept_orders_of(revision.look) {
    prove every at, layer in before.outfit.layers {
      every own in revision.look.steps {
        if own.part.name == layer.step.part.name {
          actor.outfit.layers[at].step.part.counts_for(own.part)
        }
      }
    }
  }
}
