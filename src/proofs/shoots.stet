// Why dropping an order takes nobody out of a look.
part of shoots

spec fn is_kept_dressed(before: Actor, actor: Actor, revision: Revision) -> Bool {
  if revision.was is some(was)
      and revision.look.only_drops_orders_of(was)
      and every layer in before.outfit.layers { was.has_reached(layer.step) } {
    (every wanted: Look {
      if wears(before, wanted) { wears(actor, wanted) }
    }) and if wears(before, was) { wears(actor, revision.look) }
  }
}

// Each layer counts for just what it did before, and the look asks no more of it.
proof fn stays_dressed(before: Actor, actor: Actor, revision: Revision) {
  require has_followed(before, actor, revision)
  claim is_kept_dressed(before, actor, revision)

  if revision.was is some(was)
      and revision.look.only_drops_orders_of(was)
      and every layer in before.outfit.layers { was.has_reached(layer.step) } {
    prove every at, layer in before.outfit.layers {
      actor.outfit.layers[at].step.part.counts_for(layer.step.part)
    }

    prove every at, layer in actor.outfit.layers {
      layer.step.part.counts_for(before.outfit.layers[at].step.part)
    }

    prove if wears(before, was) { wears(actor, was) }
  }
}
