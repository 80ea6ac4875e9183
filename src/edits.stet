// What a change did to a shoot, judged only by the shoot before and after it. The rules on the
// stored data use these, so they don't rely on a route naming the right action.
import ./actors { Actor }
import ./looks { Name }
import ./shoots { Shoot, differs_only_in_chair }

// The looks, the actors, their calls, the schedule and the day are as they were, except that the
// scene which was being filmed may have been wrapped.
pub fn keeps_plan(before: Shoot, after: Shoot) -> Bool {
  claim every name: Name {
    if differs_only_in_chair(before, after, name) { result }
  }

  claim if identical(after.looks, before.looks)
      and identical(after.actors, before.actors)
      and is_wrap(before, after) {
    result
  }

  after.looks == before.looks
    and before.actors.all((name, _) => after.actors.has(name))
    and after.actors.all((name, actor) => {
      before.actors.get(name) is some(was)
        and (actor.call_time, actor.is_off) == (was.call_time, was.is_off)
    })
    and ((after.schedule == before.schedule and after.day == before.day) or is_wrap(before, after))
}

fn is_wrap(before: Shoot, after: Shoot) -> Bool {
  claim result
    == (before.filming is some(filming)
      and after.filming is none
      and before.schedule.find_where(scene => scene.name == filming.scene.name) is some(at)
      and after.schedule == before.schedule.without(at)
      and after.day == before.day.map(day => day.without(at, filming.scene.name)))

  filming = before.filming else return false
  at = before.schedule.find_where(scene => scene.name == filming.scene.name) else return false
  after.filming is none
    and after.schedule.size == before.schedule.size - 1
    and after.schedule[..at] == before.schedule[..at]
    and after.schedule[at..] == before.schedule[at + 1..]
    and after.day == before.day.map(day => day.without(at, filming.scene.name))
}

// The camera was left alone, and nobody's job or outfit changed unless they sat down in this
// member's chair or were in it already.
pub fn keeps_to_own_chair(before: Shoot, after: Shoot, member: Str) -> Bool {
  claim every name: Name {
    if differs_only_in_chair(before, after, name) {
      result == is_own_work(before.actors[name], after.actors[name], member)
    }
  }

  after.filming == before.filming
    and after.actors.all(
      (name, actor) => is_own_work(before.actors.get(name) else return true, actor, member)
    )
}

fn is_own_work(was: Actor, actor: Actor, member: Str) -> Bool {
  if was.job?.artist == member { return actor.job is none or actor.job?.artist == member }
  actor.outfit == was.outfit
    and (actor.job == was.job or (was.job is none and actor.job?.artist == member))
}

// The artists who have a job that they didn't have before.
pub fn newly_busy(before: Shoot, after: Shoot) -> List<Text> {
  claim every artist in result {
    any name, actor in after.actors {
      actor.job?.artist == artist and before.actors.get(name)?.job?.artist != artist
    }
  }

  claim every name, actor in after.actors {
    if actor.job is some(job) and before.actors.get(name)?.job?.artist != job.artist {
      result.has(job.artist)
    }
  }

  after.actors.filter_map((name, actor) => {
    job = try actor.job
    if before.actors.get(name)?.job?.artist == job.artist { none } else { job.artist }
  })
}
