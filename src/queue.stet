// Which actor a free artist takes next.
import ./actors { Job }
import ./edits
import ./looks { Department, Name }
import ./outfits { Task }
import ./shoots { Shoot, differs_only_in_chair, is_first_for }

// An actor who is waiting for a chair. `scene` is the position of their first scene, and
// `minutes_left` is all of the work before they're ready for it.
pub data Need { actor: Name, scene: Size, minutes_left: Int, tasks: List<Task> }

pub fn need_of(shoot: Shoot, actor: Name, now: Moment) -> Need? {
  claim (result is none)
    == (not shoot.is_available(actor, now) or shoot.useful_tasks(actor).is_empty())
  claim if result is some(need) {
    need.actor == actor
      and is_first_for(shoot.schedule, need.scene, actor)
      and need.tasks == shoot.useful_tasks(actor)
      and need.minutes_left
        == shoot.actors[actor].outfit.work_left(shoot.looks[shoot.schedule[need.scene].cast[actor]])
  }

  if not shoot.is_available(actor, now) { return none }
  scene = try shoot.first_scene(actor)
  tasks = shoot.useful_tasks(actor)
  if tasks.is_empty() { return none }

  look = shoot.look_in(shoot.schedule[scene], actor)
  Need { actor, scene, minutes_left: shoot.actors[actor].outfit.minutes_to(look), tasks }
}

pub fn waiting(shoot: Shoot, now: Moment) -> List<Need> {
  claim every need in result { need_of(shoot, need.actor, now) == need }
  claim every actor, _ in shoot.actors {
    if need_of(shoot, actor, now) is some(need) { result.has(need) }
  }

  shoot.actors.keys().filter_map(actor => need_of(shoot, actor, now))
}

// Names only break a tie, so that the choice doesn't depend on how the actors are stored.
pub fn Need.goes_before(self, other: Need) -> Bool {
  if @scene != other.scene { return @scene < other.scene }
  if @minutes_left != other.minutes_left { return @minutes_left > other.minutes_left }
  @actor < other.actor
}

spec fn can_serve(departments: [Department], need: Need) -> Bool {
  any task in need.tasks { departments.has(task.step.part.department) }
}

// By the earlier scene, then the most work left, then the name.
spec fn is_more_urgent(a: Need, b: Need) -> Bool {
  (a.scene, b.minutes_left, a.actor) < (b.scene, a.minutes_left, b.actor)
}

// Returns the position of the need that an artist in these departments should serve.
pub fn choose(needs: [Need], departments: [Department]) -> Size? {
  claim if result is some(at) { at < needs.size and can_serve(departments, needs[at]) }
  claim every need in needs {
    if can_serve(departments, need) { result is some(at) and not is_more_urgent(need, needs[at]) }
  }

  var best: Size? = none
  for at, need in needs {
    if best is some(leader) and not need.goes_before(needs[leader]) { continue }
    if need.task_for(departments) is not none { best = at }
  }

  best
}

pub fn Need.task_for(self, departments: [Department]) -> Task? {
  @tasks.first_where(task => departments.has(task.step.part.department))
}

pub data Artist { id: Text, departments: List<Department> }

// The job is the first of these tasks in the artist's departments, and is due when its step says.
spec fn is_first_job(job: Job, tasks: [Task], artist: Artist, id: Str, now: Moment) -> Bool {
  step = job.task.step
  job.id == id
    and job.artist == artist.id
    and job.task == tasks.first_where(task => artist.departments.has(task.step.part.department))
    and job.due
      == now + 1m * if job.task.direction is :put_on { step.minutes } else { step.removal_minutes }
}

// Starts the job that `choose` found for this artist.
pub fn serve(edit shoot: Shoot, need: Need, artist: Artist, job_id: Str, now: Moment) {
  claim shoot.actors.get(need.actor)?.job is some(job)
    and is_first_job(job, need.tasks, artist, job_id, now)
  claim differs_only_in_chair(old shoot, shoot, need.actor)
  claim shoot.actors[need.actor].outfit == (old shoot).actors[need.actor].outfit

  task = need.task_for(artist.departments) else panic("the artist can serve this need")
  due = now + 1m * task.minutes()

  // allow(slow-guard): the forecast passes needs that it has cached, so they're checked again
  shoot.start_job(need.actor, Job { id: job_id, artist: artist.id, task, due }, now)
}

// Returns the actor who is now in the artist's chair. An artist who already has one keeps them, so
// it's safe to ask again after a lost reply.
pub fn take_next(edit shoot: Shoot, artist: Artist, job_id: Str, now: Moment) -> Name? {
  claim if result is some(actor) { shoot.actors.get(actor)?.job?.artist == artist.id }

  // A free artist passes over nobody whom they could serve, except for someone at least as urgent.
  claim if (old shoot).in_chair_of(artist.id) is none {
    every actor, _ in (old shoot).actors {
      if need_of(old shoot, actor, now) is some(need) and can_serve(artist.departments, need) {
        result is some(taken)
          and need_of(old shoot, taken, now) is some(served)
          and not is_more_urgent(need, served)
      }
    }
  }

  // A free artist is never left idle while there's a job that they could start.
  claim every actor: Name {
    every task: Task {
      if (old shoot).is_available(actor, now)
          and (old shoot).calls_for(actor, task)
          and artist.departments.has(task.step.part.department) {
        result is not none
      }
    }
  }

  claim if (old shoot).in_chair_of(artist.id) is none and result is some(actor) {
    shoot.actors.get(actor)?.job is some(job)
      and is_first_job(job, (old shoot).useful_tasks(actor), artist, job_id, now)
  }

  // They only take an actor who is available, and nothing changes but that actor's job.
  claim if (old shoot).in_chair_of(artist.id) is none and result is some(actor) {
    (old shoot).is_available(actor, now)
      and differs_only_in_chair(old shoot, shoot, actor)
      and shoot.actors[actor].outfit == (old shoot).actors[actor].outfit
  }

  // These are what the rules on the stored data ask of an artist.
  claim edits.keeps_plan(old shoot, shoot) and edits.keeps_to_own_chair(old shoot, shoot, artist.id)
  claim every busy in edits.newly_busy(old shoot, shoot) { busy == artist.id }

  // Asking again, or in vain, changes nothing.
  claim if result is none or (old shoot).in_chair_of(artist.id) is not none {
    identical(shoot, old shoot)
  }

  if shoot.in_chair_of(artist.id) is some(actor) { return actor }

  needs = waiting(shoot, now)
  need = needs[try choose(needs, artist.departments)]
  serve(edit shoot, need, artist, job_id, now)
  need.actor
}
