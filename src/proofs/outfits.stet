// Why a change of look never gets stuck.
part of outfits

// Of the layers that can't stay on, the last that went on has nothing over it.
proof fn something_can_come_off(outfit: Outfit, look: Look) {
  require not outfit.is_within(look)
  claim any layer in outfit.layers {
    outfit.must_lose(layer.step, look)
      and every other in outfit.layers { not other.step.part.after.has(layer.step.part.name) }
  }

  layers = outfit.layers
  top = last_to_lose(layers, layers.size, look)
  prove every other in layers { not other.step.part.after.has(layers[top].step.part.name) }
}

// The position of the last layer before `end` that can't stay on, or -1.
spec fn last_to_lose(layers: [Layer], end: Int, look: Look) -> Int {
  decreases end
  claim result == -1 or (0 <= result < end and not can_stay(layers, result, look))
  claim every at in result + 1..end { can_stay(layers, at, look) }

  if end <= 0 { return -1 }
  if can_stay(layers, end - 1, look) { last_to_lose(layers, end - 1, look) } else { end - 1 }
}

// Of the steps that are missing, the first that the look lists has all that it needs under it.
proof fn something_can_go_on(outfit: Outfit, look: Look) {
  require outfit.is_within(look) and not outfit.is_look(look)
  claim any step in look.steps { outfit.allows(Task { direction: :put_on, step }) }

  first = look.steps.find_where(
    step => not outfit.layers.any(layer => layer.step.part.counts_for(step.part))
  )
  prove first is not none
  if first is some(at) {
    prove every layer in outfit.layers { layer.step.part.name != look.steps[at].part.name }
    prove outfit.allows(Task { direction: :put_on, step: look.steps[at] })
  }
}

proof fn all_can_stay(outfit: Outfit, end: Int, look: Look) {
  require outfit.is_within(look) and 0 <= end <= outfit.layers.size
  decreases end
  claim every at in 0..end { can_stay(outfit.layers, at, look) }

  if end > 0 { all_can_stay(outfit, end - 1, look) }
}
