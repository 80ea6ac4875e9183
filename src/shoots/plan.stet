// Editing the looks, the actors, the scenes and their order.
part of shoots

const max_looks = 300
const max_actors = 200
const max_scenes = 100
const max_appearances = 2_000  // The sum of the scenes' cast sizes.

// What saving this look means for one actor.
spec fn Shoot.revision_for(self, actor: Name, name: Name, look: Look) -> Revision {
  is_cast = any scene in @schedule { scene.cast.get(actor) == name }
  Revision { look, was: @looks.get(name), is_cast }
}

// Actors keep copies of their steps, since a step can be dropped from its look while it's worn.
// revisions.stet says what an edit does to those.
pub fn Shoot.put_look(edit self, name: Name, take look: Look) {
  claim if fails { identical(self, old self) }
  claim if succeeds {
    @looks.get(name) == look and every actor, was in old @actors {
      @actors.get(actor) is some(after)
        and after.is_revised_from(was, (old self).revision_for(actor, name, look))
    }
  }

  // Nobody is left with the look's old minutes or sharing, whatever else the edit changes.
  claim if succeeds {
    every _, actor in @actors {
      (every layer in actor.outfit.layers { is_up_to_date(layer.step, look) })
        and if actor.job is some(job) { is_up_to_date(job.task.step, look) }
    }
  }

  // Dropping orders takes nobody out of a look that they wear, whether it's this one or another.
  // Only an earlier release can have left a worn step that the last edit didn't reach.
  claim if succeeds and (old @looks).get(name) is some(was) and only_drops_orders(look, was) {
    every actor, before in old @actors {
      every other, wanted in old @looks {
        if wears(before, wanted)
            and every layer in before.outfit.layers { is_up_to_date(layer.step, was) } {
          wears(@actors[actor], @looks[other])
        }
      }
    }
  }

  // Nor does adding orders that were kept take anybody out of this look, if a scene has them in it,
  // whichever look their shared steps went on for.
  claim if succeeds and (old @looks).get(name) is some(was) and has_same_parts(look, was) {
    every actor, before in old @actors {
      if (any scene in @schedule { scene.cast.get(actor) == name })
          and before.job is none
          and wears(before, was)
          and before.outfit.kept_orders_of(look) {
        wears(@actors[actor], look)
      }
    }
  }

  // No artist gains or loses a job. The proof in state.stet that jobs only go to the crew's artists
  // needs that in this form.
  claim every other, actor in @actors { actor.job?.artist == (old @actors).get(other)?.job?.artist }

  if not @looks.has(name) and @looks.size >= max_looks { fail Refusal.full }
  was: read Look? = @looks.get(name)
  for actor_name, edit actor in @actors {
    is_cast = @schedule.any(scene => scene.cast.get(actor_name) == name)
    actor.revise(Revision { look, was, is_cast })
  }

  prove every actor, before in old @actors {
    survives_dropped_orders(before, @actors[actor], (old self).revision_for(actor, name, look))
  } by {
    prove_survives_dropped_orders(
      before,
      @actors[actor],
      (old self).revision_for(actor, name, look),
    )
  }

  prove every actor, before in old @actors {
    survives_added_orders(before, @actors[actor], (old self).revision_for(actor, name, look))
  } by {
    prove_survives_added_orders(before, @actors[actor], (old self).revision_for(actor, name, look))
  }

  @looks[name] = look
}

pub fn Shoot.remove_look(edit self, name: Name) {
  if not @looks.has(name) { fail Refusal.not_found }
  if @schedule.any(scene => scene.cast.any((_, look) => look == name)) { fail Refusal.in_a_scene }
  @looks.swap_remove(name)
}

pub fn Shoot.put_actor(edit self, name: Name, call_time: Moment?) {
  claim if succeeds {
    @actors.get(name) is some(actor) and actor.call_time == call_time and not actor.is_off
  }

  claim every other: Name {
    other == name or @actors.get(other) == (old @actors).get(other)
  }

  claim @actors.get(name)?.job == (old @actors).get(name)?.job

  // A new actor wears nothing.
  claim if not (old @actors).has(name) and @actors.get(name) is some(actor) {
    actor.outfit.layers.is_empty()
  }

  if not @actors.has(name) and @actors.size >= max_actors { fail Refusal.full }
  @actors.get_or_insert(name, Actor()).call_at(call_time)
}

pub fn Shoot.remove_actor(edit self, name: Name) {
  claim every other, actor in @actors { (old @actors).get(other) == actor }

  if not @actors.has(name) { fail Refusal.not_found }
  if @schedule.any(scene => scene.cast.has(name)) { fail Refusal.in_a_scene }
  if @actors[name].job is not none { fail Refusal.in_a_chair }
  @actors.swap_remove(name)
}

// A new scene goes last, and one that's replaced keeps its place.
pub fn Shoot.put_scene(edit self, take scene: Scene) {
  // While a sheet is in force, a new scene isn't today's, and the others are if they were.
  claim every at in 0..@schedule.size {
    @is_today(at) == (@day is none or (at < old @schedule.size and (old self).is_today(at)))
  }

  if @is_filming(scene.name) { fail Refusal.filming }
  if not scene.cast.all((actor, _) => @actors.has(actor)) { fail Refusal.unknown_actor }
  if not scene.cast.all((_, look) => @looks.has(look)) { fail Refusal.unknown_look }

  others = @schedule.sum(other => if other.name == scene.name { 0 } else { other.cast.size })
  if others + scene.cast.size > max_appearances { fail Refusal.full }

  if @schedule.find_where(other => other.name == scene.name) is some(at) {
    @schedule[at] = scene
  } else {
    if @schedule.size >= max_scenes { fail Refusal.full }
    @schedule.push(scene)
  }
}

pub fn Shoot.remove_scene(edit self, name: Name) {
  if @is_filming(name) { fail Refusal.filming }
  at = @position(name)
  @day = @day.map(day => day.without(at, name))
  _ = @schedule.remove(at)
}

// The order has to be complete, so that one made from an old schedule can't drop a new scene.
// Today then runs through `last_scene`, or else through the last of today's scenes.
pub fn Shoot.reorder(edit self, order: [Name], last_scene: Name? = none) {
  // A complete order is only refused for its `last_scene`. No scene is lost or altered, and they
  // end up as it lists them.
  claim succeeds
    == (order.size == old @schedule.size
      and (every scene in old @schedule { order.has(scene.name) })
      and if last_scene is some(last) {
        (old @day) is not none and any scene in old @schedule { scene.name == last }
      })

  claim if fails { identical(self, old self) }
  claim is_permutation(old @schedule, @schedule)
  claim if succeeds {
    every at in 1..@schedule.size {
      order.find(@schedule[at - 1].name) is some(above)
        and order.find(@schedule[at].name) is some(below)
        and above <= below
    }
  }

  // Today ends at the scene that's named, or else at the last of those that were today's.
  claim if succeeds and @day is some(day) {
    every at in 0..@schedule.size {
      (at < day.scene_count) == any later in at..@schedule.size {
        if last_scene is some(last) {
          @schedule[later].name == last
        } else {
          any scene in (old self).todays_scenes() { scene.name == @schedule[later].name }
        }
      }
    }
  }

  if order.size != @schedule.size or not @schedule.all(scene => order.has(scene.name)) {
    fail Refusal.wrong_scenes
  }

  if last_scene is some(last) and (@day is none or not @schedule.any(scene => scene.name == last)) {
    fail Refusal.wrong_last_scene
  }

  kept = if last_scene is some(last) { [last] } else { @todays_scenes().map(scene => scene.name) }
  @schedule.sort_by(scene => order.find(scene.name) else panic("the order has every scene"))
  if edit @day is some(day) {
    day.scene_count =
      @schedule.find_last_where(scene => kept.has(scene.name)).map(at => at + 1) else 0
  }
}
