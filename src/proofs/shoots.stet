// Why dropping an order, or adding one that was kept, takes nobody out of a look.
part of shoots

spec fn is_kept_dressed(before: Actor, actor: Actor, revision: Revision) -> Bool {
  if revision.was is some(was)
      and revision.look.only_drops_orders_of(was)
      and every layer in before.outfit.layers { was.has_reached(layer.step) } {
    (every wanted: Look {
      if wears(before, wanted) { wears(actor, wanted) }
    }) and if wears(before, was) { wears(actor, revision.look) }
  }
}

// Each layer counts for just what it did before, and the look asks no more of it.
proof fn stays_dressed(before: Actor, actor: Actor, revision: Revision) {
  require has_followed(before, actor, revision)
  claim is_kept_dressed(before, actor, revision)

  if revision.was is some(was)
      and revision.look.only_drops_orders_of(was)
      and every layer in before.outfit.layers { was.has_reached(layer.step) } {
    prove every at, layer in before.outfit.layers {
      actor.outfit.layers[at].step.part.counts_for(layer.step.part)
    }

    prove every at, layer in actor.outfit.layers {
      layer.step.part.counts_for(before.outfit.layers[at].step.part)
    }

    prove if wears(before, was) { wears(actor, was) }
  }
}

spec fn is_kept_in_look(before: Actor, actor: Actor, revision: Revision) -> Bool {
  if revision.was is some(was)
      and revision.look.has_parts_of(was)
      and revision.is_cast
      and before.job is none
      and wears(before, was)
      and before.outfit.kept_orders_of(revision.look) {
    wears(actor, revision.look)
  }
}

// Each layer is the look's own or a shared one, so either way it gains the orders that are added.
proof fn stays_in_look(before: Actor, actor: Actor, revision: Revision) {
  require has_followed(before, actor, revision)
  claim is_kept_in_look(before, actor, revision)

  if revision.was is some(was)
      and revision.look.has_parts_of(was)
      and revision.is_cast
      and before.job is none
      and wears(before, was)
      and before.outfit.kept_orders_of(revision.look) {
    prove every at, layer in before.outfit.layers {
      every own in revision.look.steps {
        if own.part.name == layer.step.part.name {
          actor.outfit.layers[at].step.part.counts_for(own.part)
        }
      }
    }
  }
}
