// These tests run the real server on a simulated network, disk and clock.
import json
import tasks
import server/scenarios { Reply, TestClient, kill, start, wait }
import ./looks { StepPlan }
import ./samples { step }
import ./api/ghouls { found_ghoul, gloves, mask }
import ./api/stages { Stage, set_stage, slow_to_remove, two_scene_sheet, whole_sheet }
import ./api/units {
  Unit, all_rounder, ball, describe, found, is_conflict, minutes_until, sign_up, wardrobe_only,
  with_server,
}

test "the plan can be edited, and outlasts a crash" with scenarios {
  with_server(() => {
    unit = found("ann")
    unit.plan()
    expect unit.put("actors/Zo%C3%AB%20K", `{"call_time":"2027-03-01T11:00:00+01:00"}`).status()
      == 204
    unit.reorder(["2", "1"])
    expect unit.delete("scenes/1").status() == 204 and unit.delete("looks/ball").status() == 204

    kill()
    start([])
    plan = unit.get("plan")
    expect plan.json_at("scenes")
      == `[{"name":"2","minutes":20,"cast":{"Ada":"street","Ben":"street"}}]`
    expect plan.text_at("actors.Zoë K.call_time") == "2027-03-01T10:00:00.000Z"
    expect plan.text_at("looks.street.steps.0.name") == "coat"
  })
}

test "a plan that makes no sense is refused with its reason" with scenarios {
  with_server(() => {
    unit = found("ann")
    unit.plan()
    expect unit.put("looks/x", ball.replace(`["gown"]`, `["updo"]`)).text_at("error") == "bad_look"
    expect unit.put("looks/x", ball.replace("30", "-1")).status() == 400
    expect is_conflict(unit.put("scenes/3", `{"minutes":1,"cast":{"Zed":"ball"}}`), "unknown_actor")
    expect unit.put("scenes/3", `{"minutes":1,"cast":{"Ada":"ball","Ada":"street"}}`).status()
      == 400
    expect is_conflict(unit.put("order", `{"scenes":["2"]}`), "wrong_scenes")
    expect is_conflict(unit.delete("actors/Ben"), "in_a_scene")
    expect unit.delete("scenes/3").status() == 404
  })
}

test "an artist prepares the first scene first, and a new order brings a change of look"
    with scenarios {
  with_server(() => {
    unit = found("ann")
    unit.plan()
    bo = unit.hire("bo", all_rounder)
    expect unit.work(bo) == ["Ada put_on gown", "Ada put_on updo", "Ben put_on coat"]

    unit.reorder(["2", "1"])
    expect unit.work(bo) == ["Ada take_off updo", "Ada take_off gown", "Ada put_on coat"]
  })
}

test "an artist learns that a removal is no longer needed, and can hand it back" with scenarios {
  started = each(false, true)
  with_server(() => {
    unit = found("ann")
    unit.plan()
    bo = unit.hire("bo", all_rounder)
    _ = unit.work(bo)
    unit.reorder(["2", "1"])
    job = unit.next(bo)
    expect job.json_at("is_needed") == "true"

    unit.reorder(["1", "2"])
    expect unit.report(bo, job, "progress", `{"minutes_left":2}`).json_at("is_needed") == "false"
    expect unit.report(bo, job, "hand-back", json.object().put("started", started).finish())
        .status()
      == 204
    expect unit.work(bo).join(", ")
      == if started { "Ada take_off updo, Ada put_on updo" } else { "" }
  })
}

test "artists who ask at the same time never get the same actor" with scenarios {
  with_server(() => {
    unit = found("ann")
    unit.plan()
    artists = List.filled_by(3, i => unit.hire("artist{i}", all_rounder))
    replies = simulate(only: [], () => tasks.map_index(3, i => unit.next(artists[i])))
    taken = replies.filter(reply => reply.status() == 200).map(reply => reply.text_at("actor"))
    expect taken.sorted() == ["Ada", "Ben"]
  })
}

test "whatever fails, finished work is kept, and a retry doesn't count it twice" with scenarios {
  with_server(() => {
    unit = found("ann")
    unit.plan()
    bo = unit.hire("bo", all_rounder)
    job = unit.next(bo)
    reply = simulate(() => unit.report(bo, job, "finish"))
    if reply.end is :status(204) { expect describe(unit.next(bo)) == "Ada put_on updo" }

    _ = unit.report(bo, job, "finish")
    expect unit.work(bo) == ["Ada put_on updo", "Ben put_on coat"]
  })
}

test "wrapping a scene frees its cast to change for their next one" with scenarios {
  with_server(() => {
    unit = found("ann")
    unit.plan()
    (bo, di) = (unit.hire("bo", all_rounder), unit.hire("di", `{"role":"director"}`))
    expect is_conflict(di.post("{unit.path}/scenes/1/start", ""), "not_ready")
    _ = unit.work(bo)
    expect di.post("{unit.path}/scenes/1/start", "").status() == 204
    expect unit.work(bo).is_empty()

    expect di.post("{unit.path}/scenes/1/wrap", "").status() == 204
    expect unit.work(bo) == ["Ada take_off updo", "Ada take_off gown", "Ada put_on coat"]
    expect unit.post("new-day").status() == 204
    expect unit.work(bo) == ["Ada put_on coat", "Ben put_on coat"]
  })
}

test "the board follows a morning" with scenarios {
  with_server(() => {
    unit = found("ann")
    unit.plan()
    _ = unit.put("scenes/3", `{"minutes":15,"cast":{"Ben":"street"}}`)
    unstaffed = unit.get("board")
    expect unstaffed.json_at("scenes.0.could_start") == "null"
    expect unstaffed.json_at("unstaffed") == `["hair","makeup","wardrobe"]`

    hair = unit.hire("bo", `{"role":"artist","departments":["hair"]}`)
    wardrobe = unit.hire("cy", wardrobe_only)
    at_dawn = unit.get("board")
    expect List.filled_by(3, i => minutes_until(at_dawn, "scenes.{i}.could_start"))
      == [40, 115, 135]
    expect at_dawn.json_at("meanwhile") == "null"

    expect unit.work(wardrobe) == ["Ada put_on gown", "Ben put_on coat"]
    updo = unit.next(hair)
    wait(20m)
    _ = unit.report(hair, updo, "progress", `{"minutes_left":12}`)
    late = unit.get("board")
    expect minutes_until(late, "scenes.0.could_start") == 12
    expect late.json_at("scenes.0.waiting_for") == `["Ada"]`
      and late.text_at("chairs.0.artist") == "bo"
    expect late.json_at("scenes.1.is_ready") == "false"
      and late.json_at("scenes.2.is_ready") == "true"
    expect late.json_at("meanwhile") == `{"scene":"3","delay_minutes":3}`

    expect unit.post("scenes/3/start").status() == 204
    rolling = unit.get("board")
    expect rolling.text_at("filming.scene") == "3" and rolling.int_at("scenes.size") == 2
    expect minutes_until(rolling, "scenes.0.could_start") == 15
  })
}

test "a call time at either end of the calendar doesn't break the board" with scenarios {
  call_time =
    each("0000-01-01T00:00:00+23:59", "+019969-01-01T00:00:00Z", "9999-12-31T23:59:59-23:59")
  with_server(() => {
    unit = found("ann")
    unit.plan()
    _ = unit.hire("bo", all_rounder)
    expect unit.put("actors/Ada", json.object().put("call_time", call_time).finish()).status()
      == 204

    kill()
    start([])
    expect unit.get("board").json_at("scenes.1.could_start") != "null"
  })
}

test "a draft changes nothing, and doesn't depend on the work that's done or under way"
    with scenarios {
  is_under_way = each(false, true)
  with_server(() => {
    stage = set_stage(6h)
    unit = stage.unit
    if is_under_way {
      unit.finish(stage.cy, unit.next(stage.cy))
      expect describe(unit.next(stage.bo)) == "Ada put_on face"
    }

    (plan, chairs) = (unit.get("plan").body, unit.get("board").json_at("chairs"))
    expect stage.read(stage.draft("&last_scene=2")) == two_scene_sheet
    expect stage.read(stage.draft()) == whole_sheet
    expect unit.get("plan").body == plan and unit.get("board").json_at("chairs") == chairs
  })
}

test "a draft can be for any run of scenes" with scenarios {
  with_server(() => {
    stage = set_stage(6h)
    alone = "&first_scene=2&last_scene=2"
    for (minutes, call) in [(120, "T-120"), (121, "T-135"), (720, "T-720")] {
      stage.unit.put_look("ghoul", [slow_to_remove(step("mask", :makeup, minutes))])
      expect stage.read(stage.draft(alone)) == "2 T+0, Ben {call}"
    }

    stage.unit.put_look("ghoul", [slow_to_remove(step("mask", :makeup, 721))])
    expect is_conflict(stage.draft(alone), "too_long")

    expect stage.unit.put("scenes/1", `{"minutes":60,"cast":{"Ada":"ball","Cal":"ball"}}`).status()
      == 204
    expect stage.read(stage.draft("&last_scene=1")) == "1 T+0, Ada T-75, Cal T-45"
  })
}

test "a draft needs a time, scenes in their order, and a member of the crew" with scenarios {
  with_server(() => {
    stage = set_stage(6h)
    expect is_conflict(stage.draft("&first_scene=2&last_scene=1"), "wrong_scenes")
    for query in ["", "?first_shot=", "?first_shot=dawn"] {
      expect stage.unit.get("call-sheet{query}").status() == 400
    }

    expect Stage { ..stage, bo: sign_up("eve") }.draft().status() == 404
  })
}

fn Stage.to_call(self) -> Text { @unit.get("board").json_at("to_call") }
fn Stage.is_idle(self) -> Bool { [@bo, @cy].all(artist => @unit.next(artist).status() == 204) }

fn Stage.has_ada_and_ben_called(self) -> Bool {
  plan = @unit.get("plan")
  [("Ada", 105m), ("Ben", 60m)].all(((actor, ahead)) => {
    plan.json_at("actors.{actor}") == json.object().put("call_time", @first_shot - ahead).finish()
  })
}

test "a new day puts its sheet in force, and that outlasts a crash" with scenarios {
  with_server(() => {
    stage = set_stage(6h)
    expect stage.read(stage.new_day("2")) == two_scene_sheet
    for _ in 0..2 {
      expect stage.has_ada_and_ben_called()
      expect stage.unit.get("plan").json_at("actors.Cal") == `{"is_off":true}`
      expect stage.outlook() == ["1 today T+0 T+0", "2 today T+60 T+60", "3 later null null"]
      expect stage.to_call() == "[]" and stage.is_idle()

      kill()
      start([])
    }
  })
}

test "a new scene isn't today's, until an order puts it ahead of one that is" with scenarios {
  with_server(() => {
    stage = set_stage(6h)
    unit = stage.unit
    expect stage.new_day("2").status() == 200
    expect unit.put("scenes/4", `{"minutes":60,"cast":{}}`).status() == 204
    expect unit.readiness()[3] and stage.outlook()[3] == "4 later null null"
    expect unit.get("board").json_at("meanwhile") == "null"

    unit.reorder(["1", "3", "2", "4"])
    expect stage.outlook()
      == ["1 today T+0 T+0", "3 today null null", "2 today T+60 null", "4 later null null"]
    expect stage.to_call() == `["Cal"]`

    unit.reorder(["1", "2", "3", "4"])
    expect stage.outlook()[2..] == ["3 today null null", "4 later null null"]
    expect unit.post("scenes/4/start").status() == 204
  })
}

test "artists only get work for today's scenes, and for actors who aren't off" with scenarios {
  with_server(() => {
    stage = set_stage(-1h)
    Stage { unit, bo, cy, .. } = stage
    expect stage.new_day("1").status() == 200
    expect unit.work(cy) == ["Ada put_on gown"] and unit.work(bo) == ["Ada put_on face"]
    di = unit.hire("di", `{"role":"director"}`)
    for what in ["start", "wrap"] {
      expect di.post("{unit.path}/scenes/1/{what}", "").status() == 204
    }

    expect stage.is_idle()

    expect unit.put("order", `{"scenes":["3","2"],"last_scene":"3"}`).status() == 204
    expect stage.to_call() == `["Cal"]`
    expect describe(unit.next(bo)) == "Ada take_off face" and unit.next(cy).status() == 204

    expect unit.put("actors/Cal", `{}`).status() == 204
    expect stage.to_call() == "[]" and describe(unit.next(cy)) == "Cal put_on gown"

    expect unit.put("order", `{"scenes":["2","3"],"last_scene":"2"}`).status() == 204
    expect [bo, cy].all(artist => unit.next(artist).json_at("is_needed") == "false")
    expect stage.to_call() == `["Ben"]`
  })
}

test "a new day with no first shot ends the sheet, and keeps its calls" with scenarios {
  body = each("", `{}`)
  with_server(() => {
    stage = set_stage(6h)
    unit = stage.unit
    expect stage.new_day("2").status() == 200
    expect unit.boss.post("{unit.path}/new-day", body).status() == 204
    expect stage.outlook() == ["1 today null T-60", "2 today null T+60", "3 today null T+210"]
    expect stage.has_ada_and_ben_called() and unit.get("plan").json_at("actors.Cal") == `{}`
    expect describe(unit.next(stage.cy)) == "Cal put_on gown"

    plan = unit.get("plan").body
    expect is_conflict(
      unit.put("order", `{"scenes":["2","1","3"],"last_scene":"2"}`),
      "wrong_scenes",
    )
    expect unit.get("plan").body == plan
  })
}

test "nothing changes if a new day or its sheet is refused" with scenarios {
  with_server(() => {
    stage = set_stage(6h)
    Stage { unit, bo, cy, .. } = stage
    for body in [`{"last_scene":"2"}`, `{"first_shot":"dawn"}`] {
      expect unit.boss.post("{unit.path}/new-day", body).status() == 400
    }

    expect bo.post("{unit.path}/new-day", stage.sheet_through("2")).status() == 403
    gown = unit.next(cy)
    expect describe(gown) == "Ada put_on gown" and is_conflict(stage.new_day("2"), "in_a_chair")
    unit.finish(cy, gown)
    expect unit.delete("crew/cy").status() == 204

    plan = unit.get("plan").body
    expect is_conflict(stage.new_day("2"), "unstaffed")
      and is_conflict(stage.new_day("9"), "wrong_scenes")
    expect unit.get("plan").body == plan and describe(unit.next(bo)) == "Ada put_on face"
    expect stage.read(stage.draft("&first_scene=2&last_scene=2")) == "2 T+0, Ben T-120"
  })
}

test "a new day's sheet is for the plan as it's saved, even if that changes meanwhile"
    with scenarios {
  with_server(() => {
    stage = set_stage(6h)
    replies = simulate(only: [], () => tasks.map_index(2, i => {
      if i == 0 { stage.new_day("2") } else { stage.unit.delete("scenes/1") }
    }))

    expect replies[1].status() == 204
    if stage.read(replies[0]) == two_scene_sheet {
      expect stage.outlook() == ["2 today T+60 T+60", "3 later null null"]
    } else {
      expect stage.read(replies[0]) == "2 T+0, Ben T-120"
      expect stage.outlook() == ["2 today T+0 T+0", "3 later null null"]
    }
  })
}

test "a first shot at either end of the calendar doesn't break the day" with scenarios {
  first_shot =
    each("0000-01-01T00:00:00+23:59", "+019969-01-01T00:00:00Z", "9999-12-31T23:59:59-23:59")
  with_server(() => {
    unit = set_stage(0s).unit
    sheet =
      unit.boss.post("{unit.path}/new-day", json.object().put("first_shot", first_shot).finish())
    expect sheet.int_at("calls.size") == 3

    kill()
    start([])
    expect unit.get("board").json_at("scenes.2.planned_start") == sheet.json_at("scenes.2.start")
  })
}

// Bo finishes Ada's gloves, and has 10 minutes left of her mask, which is the job that's returned.
fn Unit.nearly_finish_mask(self, bo: TestClient) -> Reply {
  @finish(bo, @next(bo))
  job = @next(bo)
  expect describe(job) == "Ada put_on mask" and @is_needed(bo)
  job
}

// Reports 10 minutes left of the one job that's under way. The reply, `next` and the board agree.
fn Unit.is_needed(self, artist: TestClient) -> Bool {
  job = @next(artist)
  answer = job.json_at("is_needed")
  expect @report(artist, job, "progress", `{"minutes_left":10}`).json_at("is_needed") == answer
  expect @get("board").json_at("chairs.0.job.is_needed") == answer
  answer == "true"
}

test "a job is still needed when a step that it doesn't follow is dropped" with scenarios {
  with_server(() => {
    (unit, bo) = found_ghoul([gloves(), mask()])
    job = unit.nearly_finish_mask(bo)
    unit.put_look("ghoul", [mask()])
    expect unit.is_needed(bo) and unit.minutes_to_first_scene() == 15

    unit.finish(bo, job)
    expect unit.work(bo) == ["Ada take_off gloves"]
  })
}

test "a job isn't needed when a step that it's bound to follow is dropped" with scenarios {
  with_server(() => {
    (unit, bo) = found_ghoul([gloves(), StepPlan { ..mask(), after: ["gloves"] }])
    _ = unit.nearly_finish_mask(bo)
    unit.put_look("ghoul", [mask()])
    expect not unit.is_needed(bo) and unit.minutes_to_first_scene() == 200
  })
}

test "a shared step's job is needed after a new order, if the first scene shares it"
    with scenarios {
  with_server(() => {
    shared_mask = StepPlan { ..mask(), shared: true }
    (unit, bo) = found_ghoul([gloves(), shared_mask])
    unit.put_look("wraith", [step("rags", :wardrobe, 5), shared_mask])
    unit.cast_ada("2", "wraith")
    _ = unit.nearly_finish_mask(bo)
    unit.reorder(["2", "1"])
    expect unit.is_needed(bo) and unit.minutes_to_first_scene() == 20

    unit.strip_first(["2", "1"])
    expect not unit.is_needed(bo)
  })
}
