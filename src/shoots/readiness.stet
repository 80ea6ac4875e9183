// Whether a scene is ready, and whom it's waiting for.
part of shoots

// The actor has arrived, and isn't in a chair.
spec fn is_free(actor: Actor, now: Moment) -> Bool {
  actor.job is none and not actor.is_off and not (actor.call_time is some(time) and now < time)
}

// Every part of the look is on and unspoiled, and nothing else is on.
spec fn wears(actor: Actor, look: Look) -> Bool {
  (every step in look.steps {
    any layer in actor.outfit.layers { layer.step.part.counts_for(step.part) }
  })
    and every layer in actor.outfit.layers {
      not layer.is_spoiled and any step in look.steps { layer.step.part.counts_for(step.part) }
    }
}

spec fn Shoot.is_ready_in(self, name: Name, look_name: Name, now: Moment) -> Bool {
  @actors.get(name) is some(actor)
    and @looks.get(look_name) is some(look)
    and is_free(actor, now)
    and wears(actor, look)
}

fn Shoot.is_ready_for(self, scene: Scene, name: Name, now: Moment) -> Bool {
  actor = @actors[name]
  actor.job is none and actor.is_here(now) and actor.outfit.is_look(@look_in(scene, name))
}

pub fn Shoot.is_ready(self, scene: Scene, now: Moment) -> Bool {
  claim result == every name, look in scene.cast { @is_ready_in(name, look, now) }

  scene.cast.all((name, _) => @is_ready_for(scene, name, now))
}

// The actors who keep a scene from being ready.
pub fn Shoot.waiting_for(self, scene: Scene, now: Moment) -> List<Name> {
  claim every name: Name {
    result.has(name) == (scene.cast.get(name) is some(look) and not @is_ready_in(name, look, now))
  }

  scene.cast.keys().filter(name => not @is_ready_for(scene, name, now))
}
