// The jobs that artists are given, and whether they're still needed.
import json
import tasks
import server/scenarios { Reply, TestClient }
import ../looks { StepPlan }
import ../samples { step }
import ./ghouls { found_ghoul, gloves, mask }
import ./units { Unit, all_rounder, describe, found, is_conflict, with_server }

test "an artist prepares the first scene first, and a new order brings a change of look"
    with scenarios {
  with_server(() => {
    unit = found("ann")
    unit.plan()
    bo = unit.hire("bo", all_rounder)
    expect unit.work(bo) == ["Ada put_on gown", "Ada put_on updo", "Ben put_on coat"]

    unit.reorder(["2", "1"])
    expect unit.work(bo) == ["Ada take_off updo", "Ada take_off gown", "Ada put_on coat"]
  })
}

test "wrapping a scene frees its cast to change for their next one" with scenarios {
  with_server(() => {
    unit = found("ann")
    unit.plan()
    (bo, di) = (unit.hire("bo", all_rounder), unit.hire("di", `{"role":"director"}`))
    expect is_conflict(di.post("{unit.path}/scenes/1/start", ""), "not_ready")
    _ = unit.work(bo)
    expect di.post("{unit.path}/scenes/1/start", "").status() == 204
    expect unit.work(bo).is_empty()

    expect di.post("{unit.path}/scenes/1/wrap", "").status() == 204
    expect unit.work(bo) == ["Ada take_off updo", "Ada take_off gown", "Ada put_on coat"]
    expect unit.post("new-day").status() == 204
    expect unit.work(bo) == ["Ada put_on coat", "Ben put_on coat"]
  })
}

test "artists who ask at the same time never get the same actor" with scenarios {
  with_server(() => {
    unit = found("ann")
    unit.plan()
    artists = List.filled_by(3, i => unit.hire("artist{i}", all_rounder))
    replies = simulate(only: [], () => tasks.map_index(3, i => unit.next(artists[i])))
    taken = replies.filter(reply => reply.status() == 200).map(reply => reply.text_at("actor"))
    expect taken.sorted() == ["Ada", "Ben"]
  })
}

test "whatever fails, finished work is kept, and a retry doesn't count it twice" with scenarios {
  with_server(() => {
    unit = found("ann")
    unit.plan()
    bo = unit.hire("bo", all_rounder)
    job = unit.next(bo)
    reply = simulate(() => unit.report(bo, job, "finish"))
    if reply.end is :status(204) { expect describe(unit.next(bo)) == "Ada put_on updo" }

    _ = unit.report(bo, job, "finish")
    expect unit.work(bo) == ["Ada put_on updo", "Ben put_on coat"]
  })
}

test "an artist learns that a removal is no longer needed, and can hand it back" with scenarios {
  started = each(false, true)
  with_server(() => {
    unit = found("ann")
    unit.plan()
    bo = unit.hire("bo", all_rounder)
    _ = unit.work(bo)
    unit.reorder(["2", "1"])
    job = unit.next(bo)
    expect job.json_at("is_needed") == "true"

    unit.reorder(["1", "2"])
    expect unit.report(bo, job, "progress", `{"minutes_left":2}`).json_at("is_needed") == "false"
    expect unit.report(bo, job, "hand-back", json.object().put("started", started).finish())
        .status()
      == 204
    expect unit.work(bo).join(", ")
      == if started { "Ada take_off updo, Ada put_on updo" } else { "" }
  })
}

// Reports 10 minutes left of the one job that's under way. The reply, `next` and the board agree.
fn Unit.is_needed(self, artist: TestClient) -> Bool {
  job = @next(artist)
  answer = job.json_at("is_needed")
  expect @report(artist, job, "progress", `{"minutes_left":10}`).json_at("is_needed") == answer
  expect @get("board").json_at("chairs.0.job.is_needed") == answer
  answer == "true"
}

// Bo finishes Ada's gloves, and has 10 minutes left of her mask, which is the job that's returned.
fn Unit.nearly_finish_mask(self, bo: TestClient) -> Reply {
  @finish(bo, @next(bo))
  job = @next(bo)
  expect describe(job) == "Ada put_on mask" and @is_needed(bo)
  job
}

test "a job is still needed when a step that it doesn't follow is dropped" with scenarios {
  with_server(() => {
    (unit, bo) = found_ghoul([gloves(), mask()])
    job = unit.nearly_finish_mask(bo)
    unit.put_look("ghoul", [mask()])
    expect unit.is_needed(bo) and unit.minutes_to_first_scene() == 15

    unit.finish(bo, job)
    expect unit.work(bo) == ["Ada take_off gloves"]
  })
}

test "a job isn't needed when a step that it's bound to follow is dropped" with scenarios {
  with_server(() => {
    (unit, bo) = found_ghoul([gloves(), StepPlan { ..mask(), after: ["gloves"] }])
    _ = unit.nearly_finish_mask(bo)
    unit.put_look("ghoul", [mask()])
    expect not unit.is_needed(bo) and unit.minutes_to_first_scene() == 200
  })
}

test "a shared step's job is needed after a new order, if the first scene shares it"
    with scenarios {
  with_server(() => {
    shared_mask = StepPlan { ..mask(), shared: true }
    (unit, bo) = found_ghoul([gloves(), shared_mask])
    unit.put_look("wraith", [step("rags", :wardrobe, 5), shared_mask])
    unit.cast_ada("2", "wraith")
    _ = unit.nearly_finish_mask(bo)
    unit.reorder(["2", "1"])
    expect unit.is_needed(bo) and unit.minutes_to_first_scene() == 20

    unit.strip_first(["2", "1"])
    expect not unit.is_needed(bo)
  })
}
