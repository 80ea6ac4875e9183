// Recording, with no job, that a step is already on or isn't on.
part of shoots

spec fn has_on(actor: Actor, step_name: Name) -> Bool {
  any layer in actor.outfit.layers { layer.step.part.name == step_name }
}

// Why this step can't be recorded as already on, if it can't.
spec fn Shoot.objection_to_already_on(self, name: Name, step_name: Name) -> Refusal? {
  actor = @actors.get(name) else return :not_found
  at = @schedule.find_where(scene => scene.cast.has(name)) else return :unknown_step
  look = @looks.get(@schedule[at].cast[name]) else return :unknown_step
  step = look.steps.first_where(own => own.part.name == step_name) else return :unknown_step

  if actor.is_off or (@day is some(day) and at >= day.scene_count) { return :not_today }
  if actor.job is not none { return :in_a_chair }
  if @filming is some(filming) and filming.scene.cast.has(name) { return :filming }
  if not actor.outfit.is_within(look) { return :still_wearing }
  if any earlier in step.part.after { not has_on(actor, earlier) } { return :out_of_order }
  none
}

// Counts a step of the look for an actor's first scene as finished, with no job. The actor needn't
// have arrived.
pub fn Shoot.record_already_on(edit self, name: Name, step_name: Name) {
  claim match (old self).objection_to_already_on(name, step_name) {
    some(objection) => fails Refusal(refusal) and refusal == objection
    none => succeeds
  }

  // A refusal or a repeat changes nothing, and otherwise only this actor's outfit changes.
  claim if fails or has_on((old @actors)[name], step_name) { identical(self, old self) }
  claim if succeeds { differs_only_in_chair(old self, self, name) }

  // No job changes, not even this actor's, which `differs_only_in_chair` allows. The proof in
  // state.stet that jobs only go to the crew's artists needs this.
  claim every other, actor in @actors { actor.job == (old @actors).get(other)?.job }

  // It's a task that the queue had on offer, and ends just as if an artist had finished it.
  claim if succeeds and not has_on((old @actors)[name], step_name) {
    any task: Task {
      (old self).calls_for(name, task)
        and task.direction is :put_on
        and task.step.part.name == step_name
        and @actors[name].outfit.layers
          == worn_after((old @actors)[name].outfit.layers, task, :finished)
    }
  }

  // No artist is then sent to do that step again, or to take anything off.
  claim if succeeds {
    every task in @useful_tasks(name) {
      task.direction is :put_on and task.step.part.name != step_name
    }
  }

  actor = @actors.get(name) else fail Refusal.not_found
  at = @first_scene(name) else fail Refusal.unknown_step
  look = @look_in(@schedule[at], name)
  step = look.steps.first_where(own => own.part.name == step_name) else fail Refusal.unknown_step

  if actor.is_off or not @is_today(at) { fail Refusal.not_today }
  if actor.job is not none { fail Refusal.in_a_chair }
  if @is_on_set(name) { fail Refusal.filming }
  if not actor.outfit.is_within(look) { fail Refusal.still_wearing }
  if actor.outfit.layers.any(layer => layer.step.part.name == step_name) { return }

  task = Task { direction: :put_on, step }
  if not actor.outfit.allows(task) { fail Refusal.out_of_order }
  @actors[name].complete(task)
}

// Why this step can't be recorded as not on, if it can't.
spec fn Shoot.objection_to_not_on(self, name: Name, step_name: Name) -> Refusal? {
  actor = @actors.get(name) else return :not_found
  if not has_on(actor, step_name) { return :not_worn }
  if actor.job is not none { return :in_a_chair }
  if @filming is some(filming) and filming.scene.cast.has(name) { return :filming }
  if any layer in actor.outfit.layers { layer.step.part.after.has(step_name) } { return :covered }
  none
}

// Corrects the record of what an actor wears. It's no removal, so it doesn't matter which scene
// needs the step.
pub fn Shoot.record_not_on(edit self, name: Name, step_name: Name) {
  claim match (old self).objection_to_not_on(name, step_name) {
    some(objection) => fails Refusal(refusal) and refusal == objection
    none => succeeds
  }

  // A refusal changes nothing. Otherwise the actor loses that one step, and nothing else changes.
  claim if fails { identical(self, old self) }
  claim if succeeds {
    differs_only_in_chair(old self, self, name)
      and @actors[name].outfit.layers
        == (old @actors)[name].outfit.layers.filter(layer => layer.step.part.name != step_name)
  }

  // No job changes, not even this actor's, which `differs_only_in_chair` allows.
  claim every other, actor in @actors { actor.job == (old @actors).get(other)?.job }

  actor = @actors.get(name) else fail Refusal.not_found
  worn = actor.outfit.layers.first_where(layer => layer.step.part.name == step_name)
    else fail Refusal.not_worn

  if actor.job is not none { fail Refusal.in_a_chair }
  if @is_on_set(name) { fail Refusal.filming }

  task = Task { direction: :take_off, step: worn.step }
  if not actor.outfit.allows(task) { fail Refusal.covered }
  @actors[name].complete(task)
}
