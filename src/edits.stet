// What a change did to a shoot, judged only by the shoot before and after it. The rules on the
// stored data use these, so they don't rely on a route naming the right action.
import ./shoots { Shoot }

// The looks, the actors, their call times and the schedule are as they were, except that the scene
// which was being filmed may have been wrapped.
pub fn keeps_plan(before: Shoot, after: Shoot) -> Bool {
  after.looks == before.looks
    and before.actors.all((name, _) => after.actors.has(name))
    and after.actors.all(
      (name, actor) => before.actors.get(name) is some(was) and actor.call_time == was.call_time
    )
    and (after.schedule == before.schedule or is_wrap(before, after))
}

fn is_wrap(before: Shoot, after: Shoot) -> Bool {
  filming = before.filming else return false
  at = before.schedule.find_where(scene => scene.name == filming.scene.name) else return false
  after.filming is none
    and after.schedule.size == before.schedule.size - 1
    and after.schedule[..at] == before.schedule[..at]
    and after.schedule[at..] == before.schedule[at + 1..]
}

// Nobody's job or outfit changed, unless they sat down in this member's chair or were in it
// already.
pub fn keeps_to_own_chair(before: Shoot, after: Shoot, member: Str) -> Bool {
  after.actors.all((name, actor) => {
    was = before.actors.get(name) else return true
    if was.job?.artist == member {
      actor.job is none or actor.job?.artist == member
    } else {
      actor.outfit == was.outfit
        and (actor.job == was.job or (was.job is none and actor.job?.artist == member))
    }
  })
}
