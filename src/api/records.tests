// Recording that a step is already on, and correcting that it isn't.
import tasks
import server/scenarios { kill, start }
import ../looks { StepPlan }
import ../samples { step }
import ./ghouls { base, found_ghoul, mask_after_base, wardrobe_base }
import ./stages { Stage, set_stage_without_cal, slow_to_remove }
import ./units { Unit, describe, is_conflict, minutes_until, with_server }

test "a recorded step counts for the board and the queue, and outlasts a crash" with scenarios {
  with_server(() => {
    Stage { unit, bo, cy, .. } = set_stage_without_cal()
    expect unit.minutes_to_scenes() == [150, 210, 360]
    expect unit.record("Ada", "gown").status() == 204
    for _ in 0..2 {
      expect unit.get("board").json_at("chairs") == "[]"
      expect unit.minutes_to_scenes() == [30, 150, 300]

      kill()
      start([])
    }

    expect unit.next(cy).status() == 204 and describe(unit.next(bo)) == "Ada put_on face"
  })
}

test "recorded steps make a scene ready, and come off in their usual minutes" with scenarios {
  with_server(() => {
    Stage { unit, bo, .. } = set_stage_without_cal()
    for (actor, worn) in [("Ada", "gown"), ("Ada", "face"), ("Ada", "gown"), ("Ben", "mask")] {
      expect unit.record(actor, worn).status() == 204
    }

    expect unit.readiness() == [true, true, false]
    expect unit.post("scenes/1/start").status() == 204
    expect is_conflict(unit.record("Ada", "gown"), "filming")

    expect unit.post("scenes/1/wrap").status() == 204
    expect is_conflict(unit.record("Ada", "gown"), "unknown_step")
    expect is_conflict(unit.record("Ada", "mask"), "still_wearing")
    expect describe(unit.next(bo)) == "Ada take_off face"
    expect minutes_until(unit.get("board"), "chairs.0.job.due") == 15
  })
}

test "a step can't be recorded while it's going on, or once it's spoiled" with scenarios {
  with_server(() => {
    Stage { unit, cy, .. } = set_stage_without_cal()
    job = unit.next(cy)
    expect describe(job) == "Ada put_on gown"
    expect is_conflict(unit.record("Ada", "gown"), "in_a_chair") and unit.next(cy).body == job.body

    expect unit.report(cy, job, "hand-back", `{"started":true}`).status() == 204
    expect is_conflict(unit.record("Ada", "gown"), "still_wearing")
    expect describe(unit.next(cy)) == "Ada take_off gown"
  })
}

test "a step can be recorded before the actor's call, for today alone" with scenarios {
  with_server(() => {
    stage = set_stage_without_cal()
    unit = stage.unit
    expect stage.new_day("1").status() == 200
    expect is_conflict(unit.record("Ben", "mask"), "not_today")
    expect unit.put("actors/Ben", `{}`).status() == 204
    expect is_conflict(unit.record("Ben", "mask"), "not_today")

    for worn in ["gown", "face"] { expect unit.record("Ada", worn).status() == 204 }
    expect stage.time_at(unit.get("plan"), "actors.Ada.call_time") == "T-45"
    expect stage.outlook()[0] == "1 today T+0 T+0" and not unit.readiness()[0]
    expect unit.get("board").json_at("scenes.0.waiting_for") == `["Ada"]`
    expect unit.put("actors/Ada", `{}`).status() == 204 and unit.readiness()[0]

    expect unit.post("new-day").status() == 204
    expect describe(unit.next(stage.cy)) == "Ada put_on gown"
  })
}

test "a shared step that was recorded stays on between looks" with scenarios {
  with_server(() => {
    Stage { unit, bo, cy, .. } = set_stage_without_cal()
    gown = StepPlan { ..step("gown", :wardrobe, 15), shared: true }
    unit.put_look("ball", [gown, step("face", :makeup, 30, ["gown"])].map(slow_to_remove))
    unit.put_look("ghoul", [step("mask", :makeup, 120), gown].map(slow_to_remove))
    expect unit.delete("scenes/2").status() == 204
    for worn in ["gown", "face"] { expect unit.record("Ada", worn).status() == 204 }
    unit.shoot_scene("1")

    job = unit.next(bo)
    expect describe(job) == "Ada take_off face"
    unit.finish(bo, job)
    expect unit.next(cy).status() == 204
    expect unit.record("Ada", "mask").status() == 204 and unit.readiness() == [true]
  })
}

test "a step that's recorded before one that it must follow is refused" with scenarios {
  with_server(() => {
    Stage { unit, bo, cy, .. } = set_stage_without_cal()
    expect is_conflict(unit.record("Ada", "face"), "out_of_order")
    expect unit.work(cy) == ["Ada put_on gown"] and describe(unit.next(bo)) == "Ada put_on face"
  })
}

test "a step is either recorded or handed out, if both are asked for at once" with scenarios {
  with_server(() => {
    Stage { unit, cy, .. } = set_stage_without_cal()
    replies = simulate(only: [], () => tasks.map_index(3, i => {
      if i == 0 { unit.next(cy) } else { unit.record("Ada", "gown") }
    }))

    if replies[0].status() == 204 {
      expect replies[1..].all(reply => reply.status() == 204)
    } else {
      expect replies[1..].all(reply => is_conflict(reply, "in_a_chair"))
      unit.finish(cy, replies[0])
    }

    expect unit.minutes_to_scenes() == [30, 150, 300]
  })
}

test "a wrong record can be corrected, unless the step is covered or the actor is busy"
    with scenarios {
  with_server(() => {
    (unit, bo) = found_ghoul([wardrobe_base(), mask_after_base()])
    for worn in ["base", "mask"] { expect unit.record("Ada", worn).status() == 204 }
    expect unit.readiness() == [true] and is_conflict(unit.correct("Ada", "base"), "out_of_order")
    expect unit.correct("Ada", "mask").status() == 204
    expect is_conflict(unit.correct("Ada", "mask"), "unknown_step")
    for _ in 0..2 {
      expect unit.readiness() == [false] and unit.minutes_to_first_scene() == 180

      kill()
      start([])
    }

    job = unit.next(bo)
    expect describe(job) == "Ada put_on mask"
    expect is_conflict(unit.correct("Ada", "base"), "in_a_chair")
    unit.finish(bo, job)
    expect unit.post("scenes/1/start").status() == 204
    expect is_conflict(unit.correct("Ada", "mask"), "filming")
    expect unit.post("scenes/1/wrap").status() == 204
    expect unit.correct("Ada", "mask").status() == 204
  })
}

// Whether each scene is ready, and the minutes until it could start.
fn Unit.standing(self) -> (List<Bool>, List<Int>) { (@readiness(), @minutes_to_scenes()) }

type Worn = gown | face | mask

// Ada's first look has the gown and the face, and Ben's has the mask.
fn Worn.wearer(self) -> Str {
  if self is :mask { "Ben" } else { "Ada" }
}

test "any run of records can be taken back, and each correction restores the board" (
  records: [Worn; 5],
) with scenarios {
  set_time_limit(2m)
  with_server(() => {
    Stage { unit, .. } = set_stage_without_cal()
    var made = List<Worn>(), boards: List<(List<Bool>, List<Int>)> = [unit.standing()]
    for worn in records {
      if made.has(worn) or unit.record(worn.wearer(), worn.name).status() == 409 { continue }
      made.push(worn)
      boards.push(unit.standing())
    }

    for at, worn in reverse made {
      expect unit.correct(worn.wearer(), worn.name).status() == 204
        and unit.standing() == boards[at]
    }
  })
}

test "a step is either corrected or covered, if an artist asks at the same time" with scenarios {
  with_server(() => {
    (unit, bo) = found_ghoul([base(), mask_after_base()])
    expect unit.record("Ada", "base").status() == 204
    replies = simulate(only: [], () => tasks.map_index(2, i => {
      if i == 0 { unit.next(bo) } else { unit.correct("Ada", "base") }
    }))

    if replies[1].status() == 204 {
      expect describe(replies[0]) == "Ada put_on base"
    } else {
      expect is_conflict(replies[1], "in_a_chair") and describe(replies[0]) == "Ada put_on mask"
    }
  })
}
