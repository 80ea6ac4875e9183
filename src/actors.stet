// One actor: when they arrive, what they're wearing, and whose chair they're in.
import server/store
import ./looks { Name }
import ./outfits { Layer, Outfit, Task }
import ./revisions { Revision }

// A task that an artist has under way, and when they expect to finish it.
pub data Job { id: Text, artist: Text, task: Task, due: Moment }

pub type Outcome = finished | untouched | half_done

// There's room for one job, so an actor can't be in two chairs. One who's off isn't coming in
// today.
pub type Actor {
  pub readonly call_time: Moment? = none,
  pub readonly outfit: Outfit = Outfit(),
  pub readonly job: Job? = none,
  pub readonly is_off: Bool = false,
}
  // The work in a chair is always in its required order.
  claim if @job is some(job) { @outfit.allows(job.task) }
  // Nobody who's off is in a chair, or has a call.
  claim if @is_off { @job is none and @call_time is none }

pub Actor is store.Row

pub fn Actor.new() -> Actor { Actor {} }

pub fn Actor.call_at(edit self, time: Moment?) {
  @is_off = false
  @call_time = time
}

pub fn Actor.call_off(edit self) {
  proved require @job is none

  @call_time = none
  @is_off = true
}

// An actor who has no call time is already here, unless they're off.
pub fn Actor.is_here(self, now: Moment) -> Bool {
  claim result == not (@is_off or (@call_time is some(time) and now < time))

  not @is_off and (@call_time else now) <= now
}

pub fn Actor.sit(edit self, take job: Job) {
  proved require @job is none and not @is_off and @outfit.allows(job.task)

  @job = job
}

pub fn Actor.expect_at(edit self, due: Moment) {
  job = @job else panic("the actor is in a chair")
  @job = Job { ..job, due }
}

// What an actor wears once a task has ended this way. Only the task's own part is affected.
pub spec fn worn_after(layers: [Layer], task: Task, outcome: Outcome) -> [Layer] {
  name = task.step.part.name
  match (task.direction, outcome) {
    (_, :untouched) => layers
    (:put_on, :finished) => layers + [Layer { step: task.step, is_spoiled: false }]
    (:put_on, :half_done) => layers + [Layer { step: task.step, is_spoiled: true }]
    (:take_off, :finished) => layers.filter(layer => layer.step.part.name != name)
    (:take_off, :half_done) => layers.map(layer => {
      if layer.step.part.name == name { Layer { ..layer, is_spoiled: true } } else { layer }
    })
  }
}

pub fn Actor.stand(edit self, outcome: Outcome) {
  claim (old @job) is some(was)
    and @outfit.layers == worn_after(old @outfit.layers, was.task, outcome)

  job = @job else panic("the actor is in a chair")
  @job = none
  match outcome {
    :finished => @outfit.complete(job.task)
    :half_done => @outfit.spoil(job.task)
    :untouched => {}
  }
}

// Counts a task that was done with no job.
pub fn Actor.complete(edit self, task: Task) {
  proved require @job is none and @outfit.allows(task)
  claim @outfit.layers == worn_after(old @outfit.layers, task, :finished)

  @outfit.complete(task)
}

// The part that an artist is removing.
fn Actor.coming_off(self) -> Name? {
  task = try @job?.task
  if task.direction is :take_off { task.step.part.name } else { none }
}

// Brings the steps that are worn or under way up to date with an edit to a look.
pub fn Actor.revise(edit self, revision: Revision) {
  claim @is_revised_from(old self, revision)

  coming_off = @coming_off()
  if edit @job is some(job) {
    job.task.step = revision.apply(job.task.step, @outfit, coming_off)
  }

  @outfit.revise(revision, coming_off)
}

// Nothing went on or came off, and the job goes on as it was. Each step has been revised.
pub spec fn Actor.is_revised_from(self, was: Actor, revision: Revision) -> Bool {
  coming_off = if was.job?.task.direction == :take_off {
    was.job?.task.step.part.name
  } else {
    none
  }

  (@call_time, @is_off) == (was.call_time, was.is_off)
    and @outfit.is_revised_from(was.outfit, revision, coming_off)
    and match was.job {
      none => @job is none
      some(job) => @job is some(still)
        and still == Job { ..job, task: Task { ..job.task, step: still.task.step } }
        and revision.turns_into(job.task.step, still.task.step, was.outfit, coming_off)
    }
}

pub fn Actor.go_home(edit self) {
  proved require @job is none

  @outfit = Outfit()
  @is_off = false
}
