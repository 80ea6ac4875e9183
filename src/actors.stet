// One actor: when they arrive, what they're wearing, and whose chair they're in.
import server/store
import ./outfits { Outfit, Task }

// A task that an artist has under way, and when they expect to finish it.
pub data Job { id: Text, artist: Text, task: Task, due: Moment }

pub type Outcome = finished | untouched | half_done

// There's room for one job, so an actor can't be in two chairs.
pub type Actor {
  pub readonly call_time: Moment? = none,
  pub readonly outfit: Outfit = Outfit(),
  pub readonly job: Job? = none,
}
  // The work in a chair is always in its required order.
  claim if @job is some(job) { @outfit.allows(job.task) }

pub Actor is store.Row

pub fn Actor.new() -> Actor { Actor {} }

pub fn Actor.call_at(edit self, time: Moment?) { @call_time = time }

// An actor who has no call time is already here.
pub fn Actor.is_here(self, now: Moment) -> Bool { (@call_time else now) <= now }

pub fn Actor.sit(edit self, take job: Job) {
  proved require @job is none and @outfit.allows(job.task)

  @job = job
}

pub fn Actor.expect_at(edit self, due: Moment) {
  job = @job else panic("the actor is in a chair")
  @job = Job { ..job, due }
}

pub fn Actor.stand(edit self, outcome: Outcome) {
  job = @job else panic("the actor is in a chair")
  @job = none
  match outcome {
    :finished => @outfit.complete(job.task)
    :half_done => @outfit.spoil(job.task)
    :untouched => {}
  }
}

pub fn Actor.go_home(edit self) {
  proved require @job is none

  @outfit = Outfit()
}
