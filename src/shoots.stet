// A production's looks, actors and shooting order. Nothing here stores what work is to be done.
// That's worked out from what each actor wears and what their first scene needs, so a change of
// plan can't leave old work behind.
part proofs/shoots

import server/store
import ./actors { Actor, Job, Outcome, has_followed, worn_after }
import ./days { Day }
import ./looks { Look, Minutes, Name, Revision, Step }
import ./outfits { Layer, Task, can_stay }
import ./refusals { Refusal }

// The cast gives each actor's look.
pub data Scene { name: Name, minutes: Minutes, cast: Map<Name, Name> }

// The scene in front of the camera, and when it should be done. It keeps its place in the schedule.
pub data Filming { scene: Scene, due: Moment }

// The schedule has the scenes that are still to be shot, in order. `day` is none unless a call
// sheet is in force.
pub type Shoot {
  pub readonly looks: Map<Name, Look> = Map(),
  pub readonly actors: Map<Name, Actor> = Map(),
  pub readonly schedule: List<Scene> = [],
  pub readonly filming: Filming? = none,
  pub readonly day: Day? = none,
}
  // allow(slow-guard): the limits below keep it small
  claim every scene in @schedule {
    every actor, look in scene.cast { @actors.has(actor) and @looks.has(look) }
  }
  // An artist has one actor at a time.
  // allow(slow-guard): the limits below keep it small
  claim every name, actor in @actors {
    every other_name, other in @actors {
      if actor.job is some(job) and other.job?.artist == job.artist { other_name == name }
    }
  }
  // Nobody is in a chair while they're being filmed.
  claim if @filming is some(filming) {
    every name, actor in @actors { actor.job is none or not filming.scene.cast.has(name) }
  }
  // Today's scenes are scheduled ones, and only a sheet has anyone off.
  claim match @day {
    some(day) => day.scene_count <= @schedule.size
    none => every _, actor in @actors { not actor.is_off }
  }
  // Nobody is moved to another chair, or dropped, while they're in one.
  claim every method {
    every name, was in old @actors {
      if was.job is some(job) {
        @actors.get(name) is some(actor) and (actor.job is none or actor.job?.artist == job.artist)
      }
    }
  }
  // An actor who is wearing some or all of the look for their first scene, and nothing else, is
  // never sent to have any of it taken off.
  claim every method {
    every name, actor in @actors {
      if actor.job?.task.direction == :take_off and (old @actors).get(name)?.job is none {
        every at, scene in @schedule {
          if is_first_for(@schedule, at, name) {
            not actor.outfit.is_within(@looks[scene.cast[name]])
          }
        }
      }
    }
  }
  // Whatever else an actor has on, a job only takes off what can't stay on for their first scene.
  // One who has no more scenes today gets no job.
  claim every method {
    every name, actor in @actors {
      if actor.job is some(job) and (old @actors).get(name)?.job is none {
        any at, scene in @schedule {
          is_first_for(@schedule, at, name)
            and @is_today(at)
            and (job.task.direction is :put_on
              or actor.outfit.must_lose(job.task.step, @looks[scene.cast[name]]))
        }
      }
    }
  }
  // What an actor wears only changes in a chair, overnight, or when a step is recorded as already
  // on or as not on. An edit to a look only changes how it's described, as put_look's claim says.
  claim every method except [put_look, start_new_day, record_already_on, record_not_on] {
    every name, was in old @actors {
      if was.job is none and @actors.get(name) is some(actor) { actor.outfit == was.outfit }
    }
  }
  // Until a job is ended, it stays the same job, and its actor wears what they sat down in.
  claim every method except [end_job, put_look] {
    every name, was in old @actors {
      if was.job is some(job) {
        @actors.get(name) is some(actor)
          and actor.outfit == was.outfit
          and actor.job is some(still)
          and still == Job { ..job, due: still.due }
      }
    }
  }
  // A call time stays until it's set again, by hand or by a sheet, even overnight.
  claim every method except [put_actor, put_in_force] {
    every name, was in old @actors {
      if @actors.get(name) is some(actor) { actor.call_time == was.call_time }
    }
  }
  // Only saving an actor, or a new day, changes who's off.
  claim every method except [put_actor, start_new_day, put_in_force] {
    every name, was in old @actors {
      if @actors.get(name) is some(actor) { actor.is_off == was.is_off }
    }
  }
  // Within a day, nothing moves the first shot or a planned start, or gives a scene one.
  claim every method except [start_new_day, put_in_force] {
    @day?.first_shot == (old @day)?.first_shot
      and if @day is some(day) {
        every name, start in day.planned_starts { (old @day)?.planned_starts.get(name) == start }
      }
  }

pub Shoot is store.Row

pub spec fn is_first_for(schedule: [Scene], at: Int, actor: Name) -> Bool {
  0 <= at < schedule.size
    and schedule[at].cast.has(actor)
    and every earlier in 0..at { not schedule[earlier].cast.has(actor) }
}

pub fn Shoot.new() -> Shoot { Shoot {} }

const max_looks = 300
const max_actors = 200
const max_scenes = 100
const max_appearances = 2_000  // The sum of the scenes' cast sizes.

// What saving this look means for one actor.
spec fn Shoot.revision_for(self, actor: Name, name: Name, look: Look) -> Revision {
  is_cast = any scene in @schedule { scene.cast.get(actor) == name }
  Revision { look, was: @looks.get(name), is_cast }
}

// Actors keep copies of their steps, since a step can be dropped from its look while it's worn.
pub fn Shoot.put_look(edit self, name: Name, take look: Look) {
  claim if fails { identical(self, old self) }
  claim if succeeds {
    @looks.get(name) == look and every actor, was in old @actors {
      @actors.get(actor) is some(after)
        and has_followed(was, after, (old self).revision_for(actor, name, look))
    }
  }

  // Nobody is left with the look's old minutes or sharing, whatever else the edit changes.
  claim if succeeds {
    every _, actor in @actors {
      (every layer in actor.outfit.layers { look.has_reached(layer.step) })
        and if actor.job is some(job) { look.has_reached(job.task.step) }
    }
  }

  // Dropping orders takes nobody out of a look that they wear, whether it's this one or another.
  // Only an earlier release can have left a worn step that the last edit didn't reach.
  claim if succeeds and (old @looks).get(name) is some(was) and look.only_drops_orders_of(was) {
    every actor, before in old @actors {
      every other, wanted in old @looks {
        if wears(before, wanted)
            and every layer in before.outfit.layers { was.has_reached(layer.step) } {
          wears(@actors[actor], @looks[other])
        }
      }
    }
  }

  // Nor does adding orders that were kept take anybody out of this look, if a scene has them in it,
  // whichever look their shared steps went on for.
  claim if succeeds and (old @looks).get(name) is some(was) and look.has_parts_of(was) {
    every actor, before in old @actors {
      if (any scene in @schedule { scene.cast.get(actor) == name })
          and before.job is none
          and wears(before, was)
          and before.outfit.kept_orders_of(look) {
        wears(@actors[actor], look)
      }
    }
  }

  claim every other, actor in @actors { actor.job?.artist == (old @actors).get(other)?.job?.artist }

  if not @looks.has(name) and @looks.size >= max_looks { fail Refusal.full }
  was: read Look? = @looks.get(name)
  for actor_name, edit actor in @actors {
    is_cast = @schedule.any(scene => scene.cast.get(actor_name) == name)
    actor.follow(Revision { look, was, is_cast })
  }

  prove every actor, before in old @actors {
    is_kept_dressed(before, @actors[actor], (old self).revision_for(actor, name, look))
  } by {
    stays_dressed(before, @actors[actor], (old self).revision_for(actor, name, look))
  }

  prove every actor, before in old @actors {
    is_kept_in_look(before, @actors[actor], (old self).revision_for(actor, name, look))
  } by {
    stays_in_look(before, @actors[actor], (old self).revision_for(actor, name, look))
  }

  @looks[name] = look
}

pub fn Shoot.remove_look(edit self, name: Name) {
  if not @looks.has(name) { fail Refusal.not_found }
  if @schedule.any(scene => scene.cast.any((_, look) => look == name)) { fail Refusal.in_a_scene }
  @looks.swap_remove(name)
}

pub fn Shoot.put_actor(edit self, name: Name, call_time: Moment?) {
  claim if succeeds {
    @actors.get(name) is some(actor) and actor.call_time == call_time and not actor.is_off
  }

  claim every other: Name {
    other == name or @actors.get(other) == (old @actors).get(other)
  }

  claim @actors.get(name)?.job == (old @actors).get(name)?.job

  // A new actor wears nothing.
  claim if not (old @actors).has(name) and @actors.get(name) is some(actor) {
    actor.outfit.layers.is_empty()
  }

  if not @actors.has(name) and @actors.size >= max_actors { fail Refusal.full }
  @actors.get_or_insert(name, Actor()).call_at(call_time)
}

pub fn Shoot.remove_actor(edit self, name: Name) {
  claim every other, actor in @actors { (old @actors).get(other) == actor }

  if not @actors.has(name) { fail Refusal.not_found }
  if @schedule.any(scene => scene.cast.has(name)) { fail Refusal.in_a_scene }
  if @actors[name].job is not none { fail Refusal.in_a_chair }
  @actors.swap_remove(name)
}

fn Shoot.position(self, name: Name) -> Size {
  @schedule.find_where(scene => scene.name == name) else fail Refusal.not_found
}

// A new scene goes last, and one that's replaced keeps its place.
pub fn Shoot.put_scene(edit self, take scene: Scene) {
  // While a sheet is in force, a new scene isn't today's, and the others are if they were.
  claim every at in 0..@schedule.size {
    @is_today(at) == (@day is none or (at < old @schedule.size and (old self).is_today(at)))
  }

  if @is_filming(scene.name) { fail Refusal.filming }
  if not scene.cast.all((actor, _) => @actors.has(actor)) { fail Refusal.unknown_actor }
  if not scene.cast.all((_, look) => @looks.has(look)) { fail Refusal.unknown_look }

  others = @schedule.sum(other => if other.name == scene.name { 0 } else { other.cast.size })
  if others + scene.cast.size > max_appearances { fail Refusal.full }

  if @schedule.find_where(other => other.name == scene.name) is some(at) {
    @schedule[at] = scene
  } else {
    if @schedule.size >= max_scenes { fail Refusal.full }
    @schedule.push(scene)
  }
}

pub fn Shoot.remove_scene(edit self, name: Name) {
  if @is_filming(name) { fail Refusal.filming }
  at = @position(name)
  @day = @day.map(day => day.without(at, name))
  _ = @schedule.remove(at)
}

// The order has to be complete, so that one made from an old schedule can't drop a new scene.
// Today then runs through `last_scene`, or else through the last of today's scenes.
pub fn Shoot.reorder(edit self, order: [Name], last_scene: Name? = none) {
  // A complete order is only refused for its `last_scene`. No scene is lost or altered, and they
  // end up as it lists them.
  claim succeeds
    == (order.size == old @schedule.size
      and (every scene in old @schedule { order.has(scene.name) })
      and if last_scene is some(last) {
        (old @day) is not none and any scene in old @schedule { scene.name == last }
      })

  claim if fails { identical(self, old self) }
  claim is_permutation(old @schedule, @schedule)
  claim if succeeds {
    every at in 1..@schedule.size {
      order.find(@schedule[at - 1].name) is some(above)
        and order.find(@schedule[at].name) is some(below)
        and above <= below
    }
  }

  // Today ends at the scene that's named, or else at the last of those that were today's.
  claim if succeeds and @day is some(day) {
    every at in 0..@schedule.size {
      (at < day.scene_count) == any later in at..@schedule.size {
        if last_scene is some(last) {
          @schedule[later].name == last
        } else {
          any scene in (old self).todays_scenes() { scene.name == @schedule[later].name }
        }
      }
    }
  }

  if order.size != @schedule.size or not @schedule.all(scene => order.has(scene.name)) {
    fail Refusal.wrong_scenes
  }

  if last_scene is some(last) and (@day is none or not @schedule.any(scene => scene.name == last)) {
    fail Refusal.wrong_last_scene
  }

  kept = if last_scene is some(last) { [last] } else { @todays_scenes().map(scene => scene.name) }
  @schedule.sort_by(scene => order.find(scene.name) else panic("the order has every scene"))
  if edit @day is some(day) {
    day.scene_count =
      @schedule.find_last_where(scene => kept.has(scene.name)).map(at => at + 1) else 0
  }
}

// Whether the scene at this position is one of today's. With no sheet, they all are.
pub fn Shoot.is_today(self, at: Int) -> Bool {
  if @day is some(day) { at < day.scene_count } else { true }
}

pub fn Shoot.todays_scenes(self) -> [Scene] { @schedule[..@day?.scene_count else @schedule.size] }

pub fn Shoot.is_before_first_shot(self, now: Moment) -> Bool {
  @day is some(day) and now < day.first_shot
}

// The position of the scene that an actor has to be prepared for.
pub fn Shoot.first_scene(self, actor: Name) -> Size? {
  claim every at in 0..@schedule.size { (result == at) == is_first_for(@schedule, at, actor) }

  @schedule.find_where(scene => scene.cast.has(actor))
}

pub fn Shoot.look_in(self, scene: Scene, actor: Name) -> read Look { @looks[scene.cast[actor]] }

// The look for an actor's first scene, if that's one of today's.
fn Shoot.todays_look(self, actor: Name) -> read Look? {
  at = try @first_scene(actor)
  if not @is_today(at) { return none }
  @look_in(@schedule[at], actor)
}

// Whether this task could start now, on the way to the look for the actor's first scene, which is
// one of today's.
pub spec fn Shoot.calls_for(self, name: Name, task: Task) -> Bool {
  opaque

  @actors.get(name) is some(actor) and any at, scene in @schedule {
    is_first_for(@schedule, at, name)
      and @is_today(at)
      and actor.outfit.could_start(task, @looks[scene.cast[name]])
  }
}

// The tasks that would bring an actor closer to the look for their first scene, if it's today's.
pub fn Shoot.useful_tasks(self, actor: Name) -> List<Task> {
  claim every task: Task { result.has(task) == @calls_for(actor, task) }

  look = @todays_look(actor) else return []
  @actors[actor].outfit.next_tasks(look)
}

// Whether the actor's first scene is today's, and this step could stay on for it once it's
// finished.
pub spec fn Shoot.could_stay_on(self, name: Name, step: Step) -> Bool {
  opaque

  @actors.get(name) is some(actor) and any at, scene in @schedule {
    finished = actor.outfit.layers + [Layer { step, is_spoiled: false }]
    is_first_for(@schedule, at, name)
      and @is_today(at)
      and can_stay(finished, actor.outfit.layers.size, @looks[scene.cast[name]])
  }
}

// For a step that an artist is putting on this actor.
pub fn Shoot.could_keep(self, actor: Name, step: Step) -> Bool {
  proved require @actors.get(actor)?.job?.task == Task { direction: :put_on, step }
  claim result == @could_stay_on(actor, step)

  @todays_look(actor) is some(look) and @actors[actor].outfit.could_keep(step, look)
}

// The actor has arrived, and isn't in a chair.
spec fn is_free(actor: Actor, now: Moment) -> Bool {
  actor.job is none and not actor.is_off and not (actor.call_time is some(time) and now < time)
}

pub fn Shoot.is_available(self, name: Name, now: Moment) -> Bool {
  claim result
    == (@actors.get(name) is some(actor)
      and is_free(actor, now)
      and not (@filming is some(filming) and filming.scene.cast.has(name)))

  @actors.get(name) is some(actor)
    and actor.job is none
    and actor.is_here(now)
    and not @is_on_set(name)
}

// The actor who is in this artist's chair.
pub fn Shoot.in_chair_of(self, artist: Str) -> Name? {
  claim if result is some(name) { @actors.get(name)?.job?.artist == artist }
  claim every name, actor in @actors {
    if actor.job?.artist == artist { result == name }
  }

  for name, actor in @actors {
    if actor.job is some(job) and job.artist == artist { return name }
  }

  none
}

// Nothing differs between two shoots but this actor's job and outfit.
pub spec fn differs_only_in_chair(before: Shoot, after: Shoot, name: Name) -> Bool {
  identical(after.looks, before.looks)
    and identical(after.schedule, before.schedule)
    and identical(after.filming, before.filming)
    and identical(after.day, before.day)
    and before.actors.get(name) is some(was)
    and after.actors.get(name) is some(actor)
    and (actor.call_time, actor.is_off) == (was.call_time, was.is_off)
    and every other: Name {
      other == name or after.actors.get(other) == before.actors.get(other)
    }
}

pub fn Shoot.start_job(edit self, actor: Name, take job: Job, now: Moment) {
  require @is_available(actor, now) and @in_chair_of(job.artist) is none
  require @useful_tasks(actor).has(job.task)
  claim differs_only_in_chair(old self, self, actor) and @actors[actor].job == job
  claim @actors[actor].outfit == (old @actors)[actor].outfit

  @actors[actor].sit(job)
}

pub fn Shoot.expect_job_at(edit self, actor: Name, due: Moment) {
  claim differs_only_in_chair(old self, self, actor)
  claim (old @actors)[actor].job is some(job) and @actors[actor].job == Job { ..job, due }
  claim @actors[actor].job?.artist == (old @actors)[actor].job?.artist

  @actors[actor].expect_at(due)
}

pub fn Shoot.end_job(edit self, actor: Name, outcome: Outcome) {
  claim (old @actors).get(actor) is some(was)
    and was.job is some(job)
    and @actors.get(actor) is some(after)
    and after.job is none
    and after.outfit.layers == worn_after(was.outfit.layers, job.task, outcome)
  claim differs_only_in_chair(old self, self, actor)

  @actors[actor].stand(outcome)
}

spec fn has_on(actor: Actor, step_name: Name) -> Bool {
  any layer in actor.outfit.layers { layer.step.part.name == step_name }
}

// Why this step can't be recorded as already on, if it can't.
spec fn Shoot.objection_to_already_on(self, name: Name, step_name: Name) -> Refusal? {
  actor = @actors.get(name) else return :not_found
  at = @schedule.find_where(scene => scene.cast.has(name)) else return :unknown_step
  look = @looks.get(@schedule[at].cast[name]) else return :unknown_step
  step = look.steps.first_where(own => own.part.name == step_name) else return :unknown_step

  if actor.is_off or (@day is some(day) and at >= day.scene_count) { return :not_today }
  if actor.job is not none { return :in_a_chair }
  if @filming is some(filming) and filming.scene.cast.has(name) { return :filming }
  if not actor.outfit.is_within(look) { return :still_wearing }
  if any earlier in step.part.after { not has_on(actor, earlier) } { return :out_of_order }
  none
}

// Counts a step of the look for an actor's first scene as finished, with no job. The actor needn't
// have arrived.
pub fn Shoot.record_already_on(edit self, name: Name, step_name: Name) {
  claim match (old self).objection_to_already_on(name, step_name) {
    some(objection) => fails Refusal(refusal) and refusal == objection
    none => succeeds
  }

  // A refusal or a repeat changes nothing, and otherwise only this actor's outfit changes.
  claim if fails or has_on((old @actors)[name], step_name) { identical(self, old self) }
  claim if succeeds { differs_only_in_chair(old self, self, name) }
  claim every other, actor in @actors { actor.job == (old @actors).get(other)?.job }

  // It's a task that the queue had on offer, and ends just as if an artist had finished it.
  claim if succeeds and not has_on((old @actors)[name], step_name) {
    any task: Task {
      (old self).calls_for(name, task)
        and task.direction is :put_on
        and task.step.part.name == step_name
        and @actors[name].outfit.layers
          == worn_after((old @actors)[name].outfit.layers, task, :finished)
    }
  }

  // No artist is then sent to do that step again, or to take anything off.
  claim if succeeds {
    every task in @useful_tasks(name) {
      task.direction is :put_on and task.step.part.name != step_name
    }
  }

  actor = @actors.get(name) else fail Refusal.not_found
  at = @first_scene(name) else fail Refusal.unknown_step
  look = @look_in(@schedule[at], name)
  step = look.steps.first_where(own => own.part.name == step_name) else fail Refusal.unknown_step

  if actor.is_off or not @is_today(at) { fail Refusal.not_today }
  if actor.job is not none { fail Refusal.in_a_chair }
  if @is_on_set(name) { fail Refusal.filming }
  if not actor.outfit.is_within(look) { fail Refusal.still_wearing }
  if actor.outfit.layers.any(layer => layer.step.part.name == step_name) { return }

  task = Task { direction: :put_on, step }
  if not actor.outfit.allows(task) { fail Refusal.out_of_order }
  @actors[name].complete(task)
}

// Why this step can't be recorded as not on, if it can't.
spec fn Shoot.objection_to_not_on(self, name: Name, step_name: Name) -> Refusal? {
  actor = @actors.get(name) else return :not_found
  if not has_on(actor, step_name) { return :not_worn }
  if actor.job is not none { return :in_a_chair }
  if @filming is some(filming) and filming.scene.cast.has(name) { return :filming }
  if any layer in actor.outfit.layers { layer.step.part.after.has(step_name) } { return :covered }
  none
}

// Corrects the record of what an actor wears. It's no removal, so it doesn't matter which scene
// needs the step.
pub fn Shoot.record_not_on(edit self, name: Name, step_name: Name) {
  claim match (old self).objection_to_not_on(name, step_name) {
    some(objection) => fails Refusal(refusal) and refusal == objection
    none => succeeds
  }

  // A refusal changes nothing. Otherwise the actor loses that one step, and nothing else changes.
  claim if fails { identical(self, old self) }
  claim if succeeds {
    differs_only_in_chair(old self, self, name)
      and @actors[name].outfit.layers
        == (old @actors)[name].outfit.layers.filter(layer => layer.step.part.name != step_name)
  }

  claim every other, actor in @actors { actor.job == (old @actors).get(other)?.job }

  actor = @actors.get(name) else fail Refusal.not_found
  worn = actor.outfit.layers.first_where(layer => layer.step.part.name == step_name)
    else fail Refusal.not_worn

  if actor.job is not none { fail Refusal.in_a_chair }
  if @is_on_set(name) { fail Refusal.filming }

  task = Task { direction: :take_off, step: worn.step }
  if not actor.outfit.allows(task) { fail Refusal.covered }
  @actors[name].complete(task)
}

// Every part of the look is on and unspoiled, and nothing else is on.
spec fn wears(actor: Actor, look: Look) -> Bool {
  (every step in look.steps {
    any layer in actor.outfit.layers { layer.step.part.counts_for(step.part) }
  })
    and every layer in actor.outfit.layers {
      not layer.is_spoiled and any step in look.steps { layer.step.part.counts_for(step.part) }
    }
}

spec fn Shoot.is_ready_in(self, name: Name, look_name: Name, now: Moment) -> Bool {
  @actors.get(name) is some(actor)
    and @looks.get(look_name) is some(look)
    and is_free(actor, now)
    and wears(actor, look)
}

// The actors who keep a scene from being ready.
pub fn Shoot.waiting_for(self, scene: Scene, now: Moment) -> List<Name> {
  claim every name: Name {
    result.has(name) == (scene.cast.get(name) is some(look) and not @is_ready_in(name, look, now))
  }

  scene.cast.keys().filter(name => not @is_ready_for(scene, name, now))
}

fn Shoot.is_ready_for(self, scene: Scene, name: Name, now: Moment) -> Bool {
  actor = @actors[name]
  actor.job is none and actor.is_here(now) and actor.outfit.is_look(@look_in(scene, name))
}

pub fn Shoot.is_ready(self, scene: Scene, now: Moment) -> Bool {
  claim result == every name, look in scene.cast { @is_ready_in(name, look, now) }

  scene.cast.all((name, _) => @is_ready_for(scene, name, now))
}

// Those who are off and in today's scenes, by name.
pub fn Shoot.to_call(self) -> List<Name> {
  claim result.is_sorted() and every name: Name {
    result.has(name)
      == (@actors.get(name)?.is_off == true
        and any at, scene in @schedule { @is_today(at) and scene.cast.has(name) })
  }

  off = @actors.keys().filter(name => @actors[name].is_off)
  off.filter(name => @todays_scenes().any(scene => scene.cast.has(name))).sorted()
}

pub fn Shoot.is_filming(self, scene: Name) -> Bool { @filming?.scene.name == scene }

pub fn Shoot.is_on_set(self, actor: Name) -> Bool {
  @filming is some(filming) and filming.scene.cast.has(actor)
}

// Any ready scene may be filmed, even out of order.
pub fn Shoot.start_filming(edit self, name: Name, now: Moment) {
  claim if succeeds { @filming is some(filming) and @is_ready(filming.scene, now) }
  claim if succeeds {
    @filming is some(filming) and filming.scene.name == name and @schedule.has(filming.scene)
  }

  // A ready scene is never refused while the camera is idle.
  claim if (old @filming) is none
      and @schedule.first_where(scene => scene.name == name) is some(scene) {
    succeeds == (old self).is_ready(scene, now)
  }

  scene = @schedule[@position(name)]
  if @filming is not none { fail Refusal.filming }
  if not @is_ready(scene, now) { fail Refusal.not_ready }
  @filming = Filming { scene, due: now + 1m * scene.minutes }
}

pub fn Shoot.stop_filming(edit self, name: Name) {
  if not @is_filming(name) { fail Refusal.not_filming }
  @filming = none
}

// The scene leaves the schedule, so its cast can change for their next ones.
pub fn Shoot.wrap(edit self, name: Name) {
  claim if succeeds {
    (old @filming)?.scene.name == name
      and @filming is none
      and (old @schedule).find_where(scene => scene.name == name) is some(at)
      and identical(@schedule, (old @schedule).without(at))
      and identical(@day, (old @day).map(day => day.without(at, name)))
  }

  @stop_filming(name)
  @remove_scene(name)
}

// This ends any sheet that's in force.
pub fn Shoot.start_new_day(edit self) {
  claim fails == ((old @filming) is not none or any _, was in old @actors { was.job is not none })
  claim if fails { identical(self, old self) }
  claim if succeeds {
    @day is none
      and every _, actor in @actors { actor.job is none and actor.outfit.layers.is_empty() }
  }

  claim identical(self, Shoot { ..old self, actors: @actors, day: @day })
  claim every name: Name { @actors.has(name) == (old @actors).has(name) }

  if @filming is not none { fail Refusal.filming }
  if @actors.any((_, actor) => actor.job is not none) { fail Refusal.in_a_chair }
  for _, edit actor in @actors { actor.go_home() }
  @day = none
}

// Puts a call sheet in force, at the start of a new day. Whoever it doesn't call is off.
pub fn Shoot.put_in_force(edit self, take day: Day, calls: Map<Name, Moment>) {
  require day.scene_count <= @schedule.size and @actors.all((_, actor) => actor.job is none)
  claim identical(self, Shoot { ..old self, actors: @actors, day: old day })
  claim every name: Name { @actors.has(name) == (old @actors).has(name) }
  claim every name, actor in @actors {
    actor.call_time == calls.get(name) and actor.is_off == not calls.has(name) and actor.job is none
  }

  @day = day
  for name, edit actor in @actors {
    invariant every done, called in @actors {
      _rest.has(done)
        or (called.call_time == calls.get(done) and called.is_off == not calls.has(done))
    }

    if calls.get(name) is some(time) { actor.call_at(time) } else { actor.call_off() }
  }
}
