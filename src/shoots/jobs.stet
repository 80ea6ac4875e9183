// The work that an actor needs, and the jobs that do it. queue.stet chooses who gets which.
part of shoots

// Whether this task could start now, on the way to the look for the actor's first scene, which is
// one of today's.
pub spec fn Shoot.calls_for(self, name: Name, task: Task) -> Bool {
  opaque

  @actors.get(name) is some(actor) and any at, scene in @schedule {
    is_first_for(@schedule, at, name)
      and @is_today(at)
      and actor.outfit.could_start(task, @looks[scene.cast[name]])
  }
}

// The tasks that would bring an actor closer to the look for their first scene, if it's today's.
pub fn Shoot.useful_tasks(self, actor: Name) -> List<Task> {
  claim every task: Task { result.has(task) == @calls_for(actor, task) }

  look = @todays_look(actor) else return []
  @actors[actor].outfit.next_tasks(look)
}

// The rule for whether a step that's going on is needed: the actor's first scene is today's, and
// the finished step can stay on for it, whatever else has to come off.
pub spec fn Shoot.can_stay_once_finished(self, name: Name, step: Step) -> Bool {
  opaque

  @actors.get(name) is some(actor) and any at, scene in @schedule {
    finished = actor.outfit.layers + [Layer { step, is_spoiled: false }]
    is_first_for(@schedule, at, name)
      and @is_today(at)
      and can_stay(finished, actor.outfit.layers.size, @looks[scene.cast[name]])
  }
}

// The code for that rule, for a step that an artist is putting on this actor.
pub fn Shoot.is_worth_finishing(self, actor: Name, step: Step) -> Bool {
  proved require @actors.get(actor)?.job?.task == Task { direction: :put_on, step }
  claim result == @can_stay_once_finished(actor, step)

  @todays_look(actor) is some(look) and not @actors[actor].outfit.would_be_in_the_way(step, look)
}

pub fn Shoot.is_available(self, name: Name, now: Moment) -> Bool {
  claim result
    == (@actors.get(name) is some(actor)
      and is_free(actor, now)
      and not (@filming is some(filming) and filming.scene.cast.has(name)))

  @actors.get(name) is some(actor)
    and actor.job is none
    and actor.is_here(now)
    and not @is_on_set(name)
}

// The actor who is in this artist's chair.
pub fn Shoot.in_chair_of(self, artist: Str) -> Name? {
  claim if result is some(name) { @actors.get(name)?.job?.artist == artist }
  claim every name, actor in @actors {
    if actor.job?.artist == artist { result == name }
  }

  for name, actor in @actors {
    if actor.job is some(job) and job.artist == artist { return name }
  }

  none
}

// Nothing differs between two shoots but this actor's job and outfit.
pub spec fn differs_only_in_chair(before: Shoot, after: Shoot, name: Name) -> Bool {
  identical(after.looks, before.looks)
    and identical(after.schedule, before.schedule)
    and identical(after.filming, before.filming)
    and identical(after.day, before.day)
    and before.actors.get(name) is some(was)
    and after.actors.get(name) is some(actor)
    and (actor.call_time, actor.is_off) == (was.call_time, was.is_off)
    and every other: Name {
      other == name or after.actors.get(other) == before.actors.get(other)
    }
}

pub fn Shoot.start_job(edit self, actor: Name, take job: Job, now: Moment) {
  require @is_available(actor, now) and @in_chair_of(job.artist) is none
  require @useful_tasks(actor).has(job.task)
  claim differs_only_in_chair(old self, self, actor) and @actors[actor].job == job
  claim @actors[actor].outfit == (old @actors)[actor].outfit

  @actors[actor].sit(job)
}

pub fn Shoot.expect_job_at(edit self, actor: Name, due: Moment) {
  claim differs_only_in_chair(old self, self, actor)
  claim (old @actors)[actor].job is some(job) and @actors[actor].job == Job { ..job, due }
  claim @actors[actor].job?.artist == (old @actors)[actor].job?.artist

  @actors[actor].expect_at(due)
}

pub fn Shoot.end_job(edit self, actor: Name, outcome: Outcome) {
  claim (old @actors).get(actor) is some(was)
    and was.job is some(job)
    and @actors.get(actor) is some(after)
    and after.job is none
    and after.outfit.layers == worn_after(was.outfit.layers, job.task, outcome)
  claim differs_only_in_chair(old self, self, actor)

  @actors[actor].stand(outcome)
}
