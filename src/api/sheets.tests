// Drafting a call sheet, putting it in force, and the day that follows.
import json
import tasks
import server/scenarios { kill, start }
import ../samples { step }
import ./ghouls { found_ghoul, mask }
import ./stages { Stage, set_stage, slow_to_remove, two_scene_sheet, whole_sheet }
import ./units { describe, is_conflict, sign_up, with_server }

test "a draft changes nothing, and doesn't depend on the work that's done or under way"
    with scenarios {
  is_under_way = each(false, true)
  with_server(() => {
    stage = set_stage(6h)
    unit = stage.unit
    if is_under_way {
      unit.finish(stage.cy, unit.next(stage.cy))
      expect describe(unit.next(stage.bo)) == "Ada put_on face"
    }

    (plan, chairs) = (unit.get("plan").body, unit.get("board").json_at("chairs"))
    expect stage.read(stage.draft("&last_scene=2")) == two_scene_sheet
    expect stage.read(stage.draft()) == whole_sheet
    expect unit.get("plan").body == plan and unit.get("board").json_at("chairs") == chairs
  })
}

test "a draft can be for any run of scenes" with scenarios {
  with_server(() => {
    stage = set_stage(6h)
    alone = "&first_scene=2&last_scene=2"
    for (minutes, call) in [(120, "T-120"), (121, "T-135"), (720, "T-720")] {
      stage.unit.put_look("ghoul", [slow_to_remove(step("mask", :makeup, minutes))])
      expect stage.read(stage.draft(alone)) == "2 T+0, Ben {call}"
    }

    stage.unit.put_look("ghoul", [slow_to_remove(step("mask", :makeup, 721))])
    expect is_conflict(stage.draft(alone), "too_long")

    expect stage.unit.put("scenes/1", `{"minutes":60,"cast":{"Ada":"ball","Cal":"ball"}}`).status()
      == 204
    expect stage.read(stage.draft("&last_scene=1")) == "1 T+0, Ada T-75, Cal T-45"
  })
}

test "a draft needs a time, scenes in their order, and a member of the crew" with scenarios {
  with_server(() => {
    stage = set_stage(6h)
    expect is_conflict(stage.draft("&first_scene=2&last_scene=1"), "wrong_scenes")
    for query in ["", "?first_shot=", "?first_shot=dawn"] {
      expect stage.unit.get("call-sheet{query}").status() == 400
    }

    expect Stage { ..stage, bo: sign_up("eve") }.draft().status() == 404
  })
}

fn Stage.to_call(self) -> Text { @unit.get("board").json_at("to_call") }
fn Stage.is_idle(self) -> Bool { [@bo, @cy].all(artist => @unit.next(artist).status() == 204) }

fn Stage.has_ada_and_ben_called(self) -> Bool {
  plan = @unit.get("plan")
  [("Ada", 105m), ("Ben", 60m)].all(((actor, ahead)) => {
    plan.json_at("actors.{actor}") == json.object().put("call_time", @first_shot - ahead).finish()
  })
}

test "a new day puts its sheet in force, and that outlasts a crash" with scenarios {
  with_server(() => {
    stage = set_stage(6h)
    expect stage.read(stage.new_day("2")) == two_scene_sheet
    for _ in 0..2 {
      expect stage.has_ada_and_ben_called()
      expect stage.unit.get("plan").json_at("actors.Cal") == `{"is_off":true}`
      expect stage.outlook() == ["1 today T+0 T+0", "2 today T+60 T+60", "3 later null null"]
      expect stage.to_call() == "[]" and stage.is_idle()

      kill()
      start([])
    }
  })
}

test "a new day with no first shot ends the sheet, and keeps its calls" with scenarios {
  body = each("", `{}`)
  with_server(() => {
    stage = set_stage(6h)
    unit = stage.unit
    expect stage.new_day("2").status() == 200
    expect unit.boss.post("{unit.path}/new-day", body).status() == 204
    expect stage.outlook() == ["1 today null T-60", "2 today null T+60", "3 today null T+210"]
    expect stage.has_ada_and_ben_called() and unit.get("plan").json_at("actors.Cal") == `{}`
    expect describe(unit.next(stage.cy)) == "Cal put_on gown"

    plan = unit.get("plan").body
    expect is_conflict(
      unit.put("order", `{"scenes":["2","1","3"],"last_scene":"2"}`),
      "wrong_scenes",
    )
    expect unit.get("plan").body == plan
  })
}

test "nothing changes if a new day or its sheet is refused" with scenarios {
  with_server(() => {
    stage = set_stage(6h)
    Stage { unit, bo, cy, .. } = stage
    for body in [`{"last_scene":"2"}`, `{"first_shot":"dawn"}`] {
      expect unit.boss.post("{unit.path}/new-day", body).status() == 400
    }

    expect bo.post("{unit.path}/new-day", stage.sheet_through("2")).status() == 403
    gown = unit.next(cy)
    expect describe(gown) == "Ada put_on gown" and is_conflict(stage.new_day("2"), "in_a_chair")
    unit.finish(cy, gown)
    expect unit.delete("crew/cy").status() == 204

    plan = unit.get("plan").body
    expect is_conflict(stage.new_day("2"), "unstaffed")
      and is_conflict(stage.new_day("9"), "wrong_scenes")
    expect unit.get("plan").body == plan and describe(unit.next(bo)) == "Ada put_on face"
    expect stage.read(stage.draft("&first_scene=2&last_scene=2")) == "2 T+0, Ben T-120"
  })
}

test "a new day with a misspelled or malformed body is refused" with scenarios {
  body = each(`{"firstshot":"2027-03-01T08:00:00Z"}`, `{`)
  with_server(() => {
    (unit, bo) = found_ghoul([mask()])
    expect unit.work(bo) == ["Ada put_on mask"]
    expect unit.boss.post("{unit.path}/new-day", body).status() == 400
    expect unit.readiness() == [true]
  })
}

test "a new day's sheet is for the plan as it's saved, even if that changes meanwhile"
    with scenarios {
  with_server(() => {
    stage = set_stage(6h)
    replies = simulate(only: [], () => tasks.map_index(2, i => {
      if i == 0 { stage.new_day("2") } else { stage.unit.delete("scenes/1") }
    }))

    expect replies[1].status() == 204
    if stage.read(replies[0]) == two_scene_sheet {
      expect stage.outlook() == ["2 today T+60 T+60", "3 later null null"]
    } else {
      expect stage.read(replies[0]) == "2 T+0, Ben T-120"
      expect stage.outlook() == ["2 today T+0 T+0", "3 later null null"]
    }
  })
}

test "a first shot at either end of the calendar doesn't break the day" with scenarios {
  first_shot =
    each("0000-01-01T00:00:00+23:59", "+019969-01-01T00:00:00Z", "9999-12-31T23:59:59-23:59")
  with_server(() => {
    unit = set_stage(0s).unit
    sheet =
      unit.boss.post("{unit.path}/new-day", json.object().put("first_shot", first_shot).finish())
    expect sheet.int_at("calls.size") == 3

    kill()
    start([])
    expect unit.get("board").json_at("scenes.2.planned_start") == sheet.json_at("scenes.2.start")
  })
}

test "a new scene isn't today's, until an order puts it ahead of one that is" with scenarios {
  with_server(() => {
    stage = set_stage(6h)
    unit = stage.unit
    expect stage.new_day("2").status() == 200
    expect unit.put("scenes/4", `{"minutes":60,"cast":{}}`).status() == 204
    expect unit.readiness()[3] and stage.outlook()[3] == "4 later null null"
    expect unit.get("board").json_at("meanwhile") == "null"

    unit.reorder(["1", "3", "2", "4"])
    expect stage.outlook()
      == ["1 today T+0 T+0", "3 today null null", "2 today T+60 null", "4 later null null"]
    expect stage.to_call() == `["Cal"]`

    unit.reorder(["1", "2", "3", "4"])
    expect stage.outlook()[2..] == ["3 today null null", "4 later null null"]
    expect unit.post("scenes/4/start").status() == 204
  })
}

test "artists only get work for today's scenes, and for actors who aren't off" with scenarios {
  with_server(() => {
    stage = set_stage(-1h)
    Stage { unit, bo, cy, .. } = stage
    expect stage.new_day("1").status() == 200
    expect unit.work(cy) == ["Ada put_on gown"] and unit.work(bo) == ["Ada put_on face"]
    di = unit.hire("di", `{"role":"director"}`)
    for what in ["start", "wrap"] {
      expect di.post("{unit.path}/scenes/1/{what}", "").status() == 204
    }

    expect stage.is_idle()

    expect unit.put("order", `{"scenes":["3","2"],"last_scene":"3"}`).status() == 204
    expect stage.to_call() == `["Cal"]`
    expect describe(unit.next(bo)) == "Ada take_off face" and unit.next(cy).status() == 204

    expect unit.put("actors/Cal", `{}`).status() == 204
    expect stage.to_call() == "[]" and describe(unit.next(cy)) == "Cal put_on gown"

    expect unit.put("order", `{"scenes":["2","3"],"last_scene":"2"}`).status() == 204
    expect [bo, cy].all(artist => unit.next(artist).json_at("is_needed") == "false")
    expect stage.to_call() == `["Ben"]`
  })
}
