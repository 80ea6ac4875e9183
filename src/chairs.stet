// The routes by which artists ask for their next actor and report progress.
import error
import json { Json }
import server/http { Request, Response, SignedIn }
import server/verbs { Verbs }
import ./access { Viewer }
import ./actors { Outcome }
import ./looks { Department, Minutes, Name }
import ./outfits { Direction, Task }
import ./queue { Artist }
import ./shoot_store
import ./shoots { Shoot }

pub fn add_routes(edit router: http.Router<Text>) {
  router.write("POST /productions/:production/next", next)
  router.write("POST /productions/:production/jobs/:job/progress", report_progress)
  router.write("POST /productions/:production/jobs/:job/finish", finish)
  router.write("POST /productions/:production/jobs/:job/hand-back", hand_back)
}

// `look` is none for a shared step. A job stops being needed if the plan changes under it.
pub data JobView {
  id: Text,
  actor: Text,
  action: Direction,
  step: Text,
  look: Name?,
  department: Department,
  due: Moment,
  is_needed: Bool,
}

pub JobView is Json { writes_null = true }

// The job of an actor who is in a chair.
pub fn view(shoot: Shoot, actor: Name) -> JobView {
  // A step that's going on is needed just when it could stay on, and a removal while the plan calls
  // for taking off a part that it counts for.
  claim shoot.actors.get(actor)?.job is some(job)
    and result.is_needed == match job.task.direction {
      :put_on => shoot.can_stay_once_finished(actor, job.task.step)
      :take_off => any task: Task {
        shoot.calls_for(actor, task)
          and task.direction is :take_off
          and job.task.step.part.counts_for(task.step.part)
      }
    }

  job = shoot.actors[actor].job else panic("the actor is in a chair")
  (action, part) = (job.task.direction, job.task.step.part)
  is_needed = match action {
    :put_on => shoot.is_worth_finishing(actor, job.task.step)
    :take_off => shoot.useful_tasks(actor)
      .any(task => task.direction is :take_off and part.suits(task.step.part))
  }

  JobView {
    id: job.id,
    actor,
    action,
    step: part.name,
    look: part.only_for,
    department: part.department,
    due: job.due,
    is_needed,
  }
}

fn next(caller: SignedIn<Text>, request: Request, production: Str) -> Response {
  shoot_store.prepare(caller, request, production, (shoot, viewer, tx) => {
    artist = Artist { id: viewer.id, departments: viewer.seat.departments }
    actor = queue.take_next(edit shoot, artist, tx.new_id(), tx.now) else return http.empty(204)
    http.json_of(200, view(shoot, actor))
  })
}

// A report names its job, so one that's late or repeated can't be taken for the artist's next job.
fn actor_in(shoot: Shoot, viewer: Viewer, job_id: Str) -> Name {
  claim if succeeds {
    shoot.actors.get(result)?.job is some(job)
      and job.id == job_id
      and (job.artist == viewer.id or viewer.seat.role is :assistant_director)
  }

  for name, actor in shoot.actors {
    if actor.job is some(job) and job.id == job_id {
      viewer.check_may_report(job)
      return name
    }
  }

  fail error.not_found("that job isn't under way")
}

data Progress is Json { minutes_left: Minutes }

fn report_progress(
  caller: SignedIn<Text>,
  request: Request,
  production: Str,
  job: Str,
  progress: Progress,
) -> Response {
  shoot_store.report(caller, request, production, (shoot, viewer, tx) => {
    actor = actor_in(shoot, viewer, job)
    shoot.expect_job_at(actor, tx.now + 1m * progress.minutes_left)
    http.json_of(200, view(shoot, actor))
  })
}

fn finish(caller: SignedIn<Text>, request: Request, production: Str, job: Str) -> Response {
  end(caller, request, production, job, :finished)
}

// There's no default, since a wrong guess could leave half a look counted as whole.
data HandBack is Json { started: Bool }

fn hand_back(
  caller: SignedIn<Text>,
  request: Request,
  production: Str,
  job: Str,
  back: HandBack,
) -> Response {
  end(caller, request, production, job, if back.started { :half_done } else { :untouched })
}

fn end(
  caller: SignedIn<Text>,
  request: Request,
  production: Str,
  job: Str,
  outcome: Outcome,
) -> Response {
  shoot_store.report(caller, request, production, (shoot, viewer, _) => {
    shoot.end_job(actor_in(shoot, viewer, job), outcome)
    http.empty(204)
  })
}
