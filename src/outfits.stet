// What an actor is wearing, and the work that it takes to change that into a look.
part proofs/outfits

import json { Json }
import server/store
import ./looks { Look, Minutes, Name, Step }
import ./revisions { Revision }

// A layer is spoiled if work on it was abandoned halfway. It then has to come off.
pub data Layer { step: Step, is_spoiled: Bool }

// The layers are in the order in which they went on.
pub type Outfit { pub readonly layers: List<Layer> = [] }
  // Whatever is worn has everything that it must follow underneath it.
  // allow(slow-guard): an outfit never has more layers than one look has steps
  claim every layer in @layers {
    every earlier in layer.step.part.after { @layers.any(under => under.step.part.name == earlier) }
  }
  // No part is on twice, and none is under a part that it must follow.
  // allow(slow-guard): an outfit never has more layers than one look has steps
  claim every at, layer in @layers {
    not layer.step.part.after.has(layer.step.part.name) and every under in 0..at {
      @layers[under].step.part.name != layer.step.part.name
        and not @layers[under].step.part.after.has(layer.step.part.name)
    }
  }

pub Outfit is store.Row

pub fn Outfit.new() -> Outfit { Outfit {} }

pub type Direction = put_on | take_off
pub Direction is Json

pub data Task { direction: Direction, step: Step }

pub fn Task.minutes(self) -> Minutes {
  match @direction {
    :put_on => @step.minutes
    :take_off => @step.removal_minutes
  }
}

fn Outfit.has(self, name: Str) -> Bool { @layers.any(layer => layer.step.part.name == name) }

fn Outfit.covers(self, name: Name) -> Bool { @layers.any(layer => layer.step.part.after.has(name)) }

// Whether doing this task now keeps the required order.
pub fn Outfit.allows(self, task: Task) -> Bool {
  spec name = task.step.part.name
  spec is_worn = any layer in @layers { layer.step.part.name == name }
  claim result == match task.direction {
    :put_on => not is_worn and every earlier in task.step.part.after {
      any layer in @layers { layer.step.part.name == earlier }
    }
    :take_off => is_worn and every layer in @layers { not layer.step.part.after.has(name) }
  }

  part = task.step.part
  match task.direction {
    :put_on => not @has(part.name) and part.after.all(earlier => @has(earlier))
    :take_off => @has(part.name) and not @covers(part.name)
  }
}

fn Layer.suits(self, look: Look) -> Bool {
  not @is_spoiled and look.steps.any(step => @step.part.suits(step.part))
}

// Whether this is the look, or some of it.
pub fn Outfit.is_within(self, look: Look) -> Bool {
  claim result == every layer in @layers {
    not layer.is_spoiled and any step in look.steps { layer.step.part.counts_for(step.part) }
  }

  @layers.all(layer => layer.suits(look))
}

pub fn Outfit.is_look(self, look: Look) -> Bool {
  // Each step went on later than all those that the look has it follow.
  claim if result {
    every step in look.steps {
      every earlier in step.part.after {
        any at, layer in @layers {
          layer.step.part.name == step.part.name
            and any under in 0..at { @layers[under].step.part.name == earlier }
        }
      }
    }
  }

  @is_within(look)
    and look.steps.all(step => @layers.any(layer => layer.step.part.suits(step.part)))
}

// The rule for what can be left on for a look: the layer at this position is an unspoiled part of
// the look, and so is everything that it's bound to follow. Each name that has `can_stay` in it is
// a spec that rests on this one. `in_the_way` is the code that's proved to agree with it.
pub spec fn can_stay(layers: [Layer], at: Int, look: Look) -> Bool {
  decreases at

  0 <= at < layers.size
    and not layers[at].is_spoiled
    and (any step in look.steps { layers[at].step.part.counts_for(step.part) })
    and every under in 0..at {
      if layers[at].step.part.after.has(layers[under].step.part.name) {
        can_stay(layers, under, look)
      }
    }
}

// Whether this step is worn, and can't be left on for the look.
pub spec fn Outfit.must_lose(self, step: Step, look: Look) -> Bool {
  any at, layer in @layers { layer.step == step and not can_stay(@layers, at, look) }
}

spec fn Outfit.steps_to_lose(self, look: Look) -> [Step] {
  @layers.map(layer => layer.step).filter(step => @must_lose(step, look))
}

// The layers that don't suit the look, and those that are on top of them.
fn Outfit.in_the_way(self, look: Look) -> List<Step> {
  claim result == @steps_to_lose(look)

  var found = List<Step>()
  for at, layer in @layers {
    invariant every step in found {
      any i in 0..at { @layers[i].step == step and not can_stay(@layers, i, look) }
    }

    invariant every i in 0..at { can_stay(@layers, i, look) or found.has(@layers[i].step) }
    invariant found == @layers[..at].map(below => below.step).filter(step => @must_lose(step, look))

    is_on_top = found.any(under => layer.step.part.after.has(under.part.name))
    if is_on_top or not layer.suits(look) { found.push(layer.step) }
  }

  found
}

// Whether a step that's going on would have to come off again for a look.
pub fn Outfit.would_be_in_the_way(self, step: Step, look: Look) -> Bool {
  proved require @allows(Task { direction: :put_on, step })
  claim result == not can_stay(@layers + [Layer { step, is_spoiled: false }], @layers.size, look)

  var finished = copy self
  finished.complete(Task { direction: :put_on, step })
  finished.in_the_way(look).has(step)
}

// Whether a task is on the way to a look, and in order now. Nothing goes on until all that's in the
// way has come off.
pub spec fn Outfit.could_start(self, task: Task, look: Look) -> Bool {
  @allows(task) and match task.direction {
    :put_on => @is_within(look) and look.steps.has(task.step)
    :take_off => @must_lose(task.step, look)
  }
}

// The tasks that could start now on the way to a look.
pub fn Outfit.next_tasks(self, look: Look) -> List<Task> {
  // Steps go on in the look's order, and the last that went on is the first to come off.
  claim result
    == (if @is_within(look) {
      look.steps.map(step => Task { direction: :put_on, step })
    } else {
      @steps_to_lose(look).reversed().map(step => Task { direction: :take_off, step })
    }).filter(task => @allows(task))

  // Every task that could start is on offer, and no other. That follows from the list above, but
  // only by induction, and it's the form that the queue's proofs use.
  claim every task: Task { result.has(task) == @could_start(task, look) }

  // Nobody is left stuck: there's always something to do, until the look is on.
  claim result.is_empty() == @is_look(look)

  tasks = if @is_within(look) {
    look.steps.map(step => Task { direction: :put_on, step })
  } else {
    @in_the_way(look).reversed().map(step => Task { direction: :take_off, step })
  }

  prove every task: Task {
    if @could_start(task, look) { tasks.has(task) }
  } by {
    if task.direction is :take_off {
      if @is_within(look) { all_can_stay(self, @layers.size, look) }
      prove @steps_to_lose(look).reversed().has(task.step)
    }
  }

  prove if not @is_look(look) {
    any task in tasks { @allows(task) }
  } by {
    if @is_within(look) {
      something_can_go_on(self, look)
    } else {
      something_can_come_off(self, look)
    }
  }

  tasks.filter(task => @allows(task))
}

spec fn Outfit.is_on_and_can_stay(self, step: Step, look: Look) -> Bool {
  any at, layer in @layers {
    layer.step.part.counts_for(step.part) and can_stay(@layers, at, look)
  }
}

// The minutes to take off all that can't stay on, and to put on the rest of the look.
pub spec fn Outfit.work_left(self, look: Look) -> Int {
  @steps_to_lose(look).sum(step => step.removal_minutes)
    + look.steps.filter(step => not @is_on_and_can_stay(step, look)).sum(step => step.minutes)
}

// The minutes in a chair that are left before this is the look.
pub fn Outfit.minutes_to(self, look: Look) -> Int {
  claim result == @work_left(look)

  removed = @in_the_way(look)
  missing = look.steps.filter(step => {
    not @has(step.part.name) or removed.any(gone => gone.part.name == step.part.name)
  })

  prove every step in look.steps {
    @is_on_and_can_stay(step, look)
      == (@has(step.part.name) and not removed.any(gone => gone.part.name == step.part.name))
  }

  prove missing == look.steps.filter(step => not @is_on_and_can_stay(step, look))

  removed.sum(step => step.removal_minutes) + missing.sum(step => step.minutes)
}

// Whether `earlier` is on, and `later` either went on afterwards or isn't on yet.
pub spec fn Outfit.went_on_before(self, earlier: Name, later: Name) -> Bool {
  any at, layer in @layers {
    layer.step.part.name == earlier and every i in 0..=at { @layers[i].step.part.name != later }
  }
}

// Whether these layers went on in every order that the look asks for.
pub spec fn Outfit.kept_orders_of(self, look: Look) -> Bool {
  every step in look.steps {
    every earlier in step.part.after { @went_on_before(earlier, step.part.name) }
  }
}

// Nothing went on or came off, and each layer's step has been revised.
pub spec fn Outfit.is_revised_from(
  self,
  was: Outfit,
  revision: Revision,
  coming_off: Name?,
) -> Bool {
  @layers.size == was.layers.size and every at, layer in @layers {
    layer.is_spoiled == was.layers[at].is_spoiled
      and revision.turns_into(was.layers[at].step, layer.step, was, coming_off)
  }
}

pub fn Outfit.revise(edit self, revision: Revision, coming_off: Name?) {
  claim @is_revised_from(old self, revision, coming_off)

  // A job that was in order still is.
  claim if coming_off is some(name) and not (old self).covers(name) { not @covers(name) }
  claim every name: Name { @has(name) == (old self).has(name) }

  @layers =
    @layers.map(layer => Layer { ..layer, step: revision.apply(layer.step, self, coming_off) })
}

pub fn Outfit.complete(edit self, task: Task) {
  proved require @allows(task)

  match task.direction {
    :put_on => @layers.push(Layer { step: task.step, is_spoiled: false })
    :take_off => @layers.retain(layer => layer.step.part.name != task.step.part.name)
  }
}

// Records a task that was left half done.
pub fn Outfit.spoil(edit self, task: Task) {
  proved require @allows(task)

  match task.direction {
    :put_on => @layers.push(Layer { step: task.step, is_spoiled: true })
    :take_off => for edit layer in @layers {
      if layer.step.part.name == task.step.part.name { layer.is_spoiled = true }
    }
  }
}
