// One production's plan, what its actors wear, and what's under way. This file has that data and
// the rules that every change to it keeps. Each file in shoots/ has the methods for one subject.
//
// Nothing here stores what work is to be done. That's worked out from what each actor wears and
// what their first scene needs, so a change of plan can't leave old work behind.
part shoots/plan, shoots/today, shoots/jobs, shoots/records, shoots/readiness, shoots/filming
part proofs/shoots

import server/store
import ./actors { Actor, Job, Outcome, worn_after }
import ./days { Day }
import ./looks { Look, Minutes, Name, Step }
import ./outfits { Layer, Task, can_stay }
import ./refusals { Refusal }
import ./revisions { Revision, has_same_parts, is_up_to_date, only_drops_orders }

// The cast gives each actor's look.
pub data Scene { name: Name, minutes: Minutes, cast: Map<Name, Name> }

// The scene in front of the camera, and when it should be done. It keeps its place in the schedule.
pub data Filming { scene: Scene, due: Moment }

// The schedule has the scenes that are still to be shot, in order. `day` is none unless a call
// sheet is in force.
pub type Shoot {
  pub readonly looks: Map<Name, Look> = Map(),
  pub readonly actors: Map<Name, Actor> = Map(),
  pub readonly schedule: List<Scene> = [],
  pub readonly filming: Filming? = none,
  pub readonly day: Day? = none,
}
  // allow(slow-guard): the limits below keep it small
  claim every scene in @schedule {
    every actor, look in scene.cast { @actors.has(actor) and @looks.has(look) }
  }
  // An artist has one actor at a time.
  // allow(slow-guard): the limits below keep it small
  claim every name, actor in @actors {
    every other_name, other in @actors {
      if actor.job is some(job) and other.job?.artist == job.artist { other_name == name }
    }
  }
  // Nobody is in a chair while they're being filmed.
  claim if @filming is some(filming) {
    every name, actor in @actors { actor.job is none or not filming.scene.cast.has(name) }
  }
  // Today's scenes are scheduled ones, and only a sheet has anyone off.
  claim match @day {
    some(day) => day.scene_count <= @schedule.size
    none => every _, actor in @actors { not actor.is_off }
  }
  // Nobody is moved to another chair, or dropped, while they're in one.
  claim every method {
    every name, was in old @actors {
      if was.job is some(job) {
        @actors.get(name) is some(actor) and (actor.job is none or actor.job?.artist == job.artist)
      }
    }
  }
  // Whatever else an actor has on, a job only takes off what can't stay on for their first scene.
  // One who has no more scenes today gets no job.
  claim every method {
    every name, actor in @actors {
      if actor.job is some(job) and (old @actors).get(name)?.job is none {
        any at, scene in @schedule {
          is_first_for(@schedule, at, name)
            and @is_today(at)
            and (job.task.direction is :put_on
              or actor.outfit.must_lose(job.task.step, @looks[scene.cast[name]]))
        }
      }
    }
  }
  // An actor who is wearing some or all of the look for their first scene, and nothing else, is
  // never sent to have any of it taken off. The claim above covers this, but here it's the harm as
  // a user would put it, and a slip in `can_stay` couldn't hide that.
  claim every method {
    every name, actor in @actors {
      if actor.job?.task.direction == :take_off and (old @actors).get(name)?.job is none {
        every at, scene in @schedule {
          if is_first_for(@schedule, at, name) {
            not actor.outfit.is_within(@looks[scene.cast[name]])
          }
        }
      }
    }
  }
  // What an actor wears only changes in a chair, overnight, or when a step is recorded as already
  // on or as not on. An edit to a look only changes how it's described, as put_look's claim says.
  claim every method except [put_look, start_new_day, record_already_on, record_not_on] {
    every name, was in old @actors {
      if was.job is none and @actors.get(name) is some(actor) { actor.outfit == was.outfit }
    }
  }
  // Until a job is ended, it stays the same job, and its actor wears what they sat down in.
  claim every method except [end_job, put_look] {
    every name, was in old @actors {
      if was.job is some(job) {
        @actors.get(name) is some(actor)
          and actor.outfit == was.outfit
          and actor.job is some(still)
          and still == Job { ..job, due: still.due }
      }
    }
  }
  // A call time stays until it's set again, by hand or by a sheet, even overnight.
  claim every method except [put_actor, put_in_force] {
    every name, was in old @actors {
      if @actors.get(name) is some(actor) { actor.call_time == was.call_time }
    }
  }
  // Only saving an actor, or a new day, changes who's off.
  claim every method except [put_actor, start_new_day, put_in_force] {
    every name, was in old @actors {
      if @actors.get(name) is some(actor) { actor.is_off == was.is_off }
    }
  }
  // Within a day, nothing moves the first shot or a planned start, or gives a scene one.
  claim every method except [start_new_day, put_in_force] {
    @day?.first_shot == (old @day)?.first_shot
      and if @day is some(day) {
        every name, start in day.planned_starts { (old @day)?.planned_starts.get(name) == start }
      }
  }

pub Shoot is store.Row

pub spec fn is_first_for(schedule: [Scene], at: Int, actor: Name) -> Bool {
  0 <= at < schedule.size
    and schedule[at].cast.has(actor)
    and every earlier in 0..at { not schedule[earlier].cast.has(actor) }
}

pub fn Shoot.new() -> Shoot { Shoot {} }

fn Shoot.position(self, name: Name) -> Size {
  @schedule.find_where(scene => scene.name == name) else fail Refusal.not_found
}

// The position of the scene that an actor has to be prepared for.
pub fn Shoot.first_scene(self, actor: Name) -> Size? {
  claim every at in 0..@schedule.size { (result == at) == is_first_for(@schedule, at, actor) }

  @schedule.find_where(scene => scene.cast.has(actor))
}

pub fn Shoot.look_in(self, scene: Scene, actor: Name) -> read Look { @looks[scene.cast[actor]] }
