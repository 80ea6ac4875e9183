// What an edit to a look does to the steps that are worn or under way.
import server/scenarios { kill, start, wait }
import ../looks { StepPlan }
import ./ghouls {
  all_shared, base, found_ghoul, found_ghoul_and_wraith, mask, mask_after_base, wardrobe_base,
}
import ./units {
  Unit, all_rounder, ball, describe, found, minutes_until, wardrobe_only, with_server,
}

test "marking a step as shared, or taking that back, doesn't redo a look that's on" with scenarios {
  with_server(() => {
    unit = found("ann")
    unit.plan()
    bo = unit.hire("bo", all_rounder)
    _ = unit.work(bo)

    for look in [ball.replace(`"name":"gown"`, `"name":"gown","shared":true`), copy ball] {
      expect unit.put("looks/ball", look).status() == 204
      expect unit.work(bo).is_empty()
      expect unit.get("board").json_at("scenes.0.is_ready") == "true"
    }
  })
}

test "the board uses a removal's corrected minutes for someone who already wears it"
    with scenarios {
  with_server(() => {
    unit = found("ann")
    unit.plan()
    _ = unit.work(unit.hire("bo", all_rounder))
    slow_ball = ball.replace(`"removal_minutes":5`, `"removal_minutes":45`)
    expect unit.put("looks/ball", slow_ball).status() == 204

    // Scene 1 takes 60. Then two steps come off, and the coat takes 5.
    expect minutes_until(unit.get("board"), "scenes.1.could_start") == 60 + 45 + 45 + 5
  })
}

test "a step that's redone for a new order comes off in its corrected minutes" with scenarios {
  with_server(() => {
    (unit, bo) = found_ghoul([mask(), base()])
    expect unit.work(bo) == ["Ada put_on mask", "Ada put_on base"]
    unit.put_look("ghoul", [base(), StepPlan { ..mask_after_base(), removal_minutes: 90 }])
    expect unit.readiness() == [false] and unit.minutes_to_first_scene() == 270

    expect describe(unit.next(bo)) == "Ada take_off mask"
    expect minutes_until(unit.get("board"), "chairs.0.job.due") == 90
    expect unit.work(bo) == ["Ada take_off mask", "Ada put_on mask"]
  })
}

test "dropping an order redoes nothing, but the step still comes off first" with scenarios {
  with_server(() => {
    (unit, bo) = found_ghoul([base(), mask_after_base()])
    _ = unit.work(bo)
    unit.put_look("ghoul", [base(), mask()])
    expect unit.readiness() == [true] and unit.next(bo).status() == 204

    kill()
    start([])
    expect unit.readiness() == [true] and unit.next(bo).status() == 204

    unit.put_look("ghoul", [mask()])
    expect unit.minutes_to_first_scene() == 190
    expect unit.work(bo) == ["Ada take_off mask", "Ada take_off base", "Ada put_on mask"]
  })
}

test "a job goes on as it was if its order is dropped" with scenarios {
  with_server(() => {
    (unit, bo) = found_ghoul([base(), mask_after_base()])
    unit.finish(bo, unit.next(bo))
    job = unit.next(bo)
    wait(20m)
    unit.put_look("ghoul", [base(), mask()])
    expect unit.get("board").json_at("chairs.0.job") == job.body
    expect describe(job) == "Ada put_on mask" and job.json_at("is_needed") == "true"

    unit.finish(bo, job)
    expect unit.readiness() == [true]
  })
}

test "adding an order that was kept anyway redoes nothing" with scenarios {
  is_finished = each(true, false)
  with_server(() => {
    (unit, bo) = found_ghoul([base(), mask()])
    unit.finish(bo, unit.next(bo))
    job = unit.next(bo)
    if is_finished { unit.finish(bo, job) }

    unit.put_look("ghoul", [base(), mask_after_base()])
    if not is_finished {
      expect unit.next(bo).body == job.body and job.json_at("is_needed") == "true"
      unit.finish(bo, job)
    }

    expect unit.readiness() == [true] and unit.next(bo).status() == 204
  })
}

test "an added order that was kept still binds the step once it's dropped again" with scenarios {
  with_server(() => {
    (unit, bo) = found_ghoul([wardrobe_base(), mask()])
    expect unit.work(bo) == ["Ada put_on base", "Ada put_on mask"]
    unit.put_look("ghoul", [wardrobe_base(), mask_after_base()])
    unit.put_look("ghoul", [wardrobe_base(), mask()])
    unit.strip_first()

    cy = unit.hire("cy", wardrobe_only)
    expect unit.next(cy).status() == 204
    job = unit.next(bo)
    expect describe(job) == "Ada take_off mask" and unit.next(cy).status() == 204
    unit.finish(bo, job)
    expect describe(unit.next(cy)) == "Ada take_off base"
  })
}

test "an added order isn't kept if the step that it names is coming off" with scenarios {
  is_handed_back = each(true, false)
  with_server(() => {
    (unit, bo) = found_ghoul([wardrobe_base(), mask()])
    _ = unit.work(bo)
    unit.strip_first()
    cy = unit.hire("cy", wardrobe_only)
    job = unit.next(cy)
    expect describe(job) == "Ada take_off base" and unit.delete("scenes/0").status() == 204

    unit.put_look("ghoul", [wardrobe_base(), mask_after_base()])
    if is_handed_back {
      expect unit.report(cy, job, "hand-back", `{"started":false}`).status() == 204
      expect unit.work(bo) == ["Ada take_off mask", "Ada put_on mask"]
    } else {
      unit.finish(cy, job)
      expect unit.work(bo) == ["Ada take_off mask", "Ada put_on base", "Ada put_on mask"]
    }
  })
}

test "a shared step stays on for a look that asks for fewer orders" with scenarios {
  with_server(() => {
    (unit, bo) = found_ghoul_and_wraith([base(), mask_after_base()], [base(), mask()])
    unit.cast_ada("2", "wraith")
    _ = unit.work(bo)
    expect unit.readiness() == [true, true]
    unit.put_look("ghoul", all_shared([base(), mask()]))
    expect unit.readiness() == [true, true]
  })
}

test "a shared step is redone for a look that asks for more orders" with scenarios {
  with_server(() => {
    (unit, bo) = found_ghoul_and_wraith([base(), mask_after_base()], [base(), mask()])
    unit.cast_ada("2", "wraith")
    unit.reorder(["2", "1"])
    expect unit.work(bo) == ["Ada put_on base", "Ada put_on mask"]
    expect unit.readiness() == [true, false]

    unit.shoot_scene("2")
    expect unit.minutes_to_first_scene() == 185
    expect unit.work(bo) == ["Ada take_off mask", "Ada put_on mask"]
  })
}

fn Unit.add_order_to_wraith(self) {
  slow_mask = StepPlan { ..mask_after_base(), removal_minutes: 60 }
  @put_look("wraith", all_shared([wardrobe_base(), slow_mask]))
}

test "an order that was kept redoes no shared step, and binds it, whichever look it's added to"
    with scenarios {
  with_server(() => {
    (unit, bo) = found_ghoul_and_wraith([wardrobe_base(), mask()], [wardrobe_base(), mask()])
    expect unit.work(bo) == ["Ada put_on base", "Ada put_on mask"]
    unit.cast_ada("2", "wraith")
    unit.add_order_to_wraith()
    for _ in 0..2 {
      expect unit.readiness() == [true, true]

      kill()
      start([])
    }

    unit.strip_first(["1", "2"])
    expect unit.minutes_to_first_scene() == 10

    di = unit.hire("di", wardrobe_only)
    expect unit.next(di).status() == 204
    job = unit.next(bo)
    expect describe(job) == "Ada take_off mask" and unit.next(di).status() == 204
    unit.finish(bo, job)
    expect describe(unit.next(di)) == "Ada take_off base"
  })
}

test "an order that's added to a look in none of an actor's scenes doesn't bind their shared step"
    with scenarios {
  with_server(() => {
    (unit, bo) = found_ghoul_and_wraith([wardrobe_base(), mask()], [wardrobe_base(), mask()])
    expect unit.work(bo) == ["Ada put_on base", "Ada put_on mask"]
    unit.add_order_to_wraith()
    unit.strip_first()
    expect describe(unit.next(unit.hire("di", wardrobe_only))) == "Ada take_off base"
  })
}

test "an order that wasn't kept redoes a shared step for the look that it's added to"
    with scenarios {
  with_server(() => {
    (unit, bo) = found_ghoul_and_wraith([mask(), wardrobe_base()], [wardrobe_base(), mask()])
    expect unit.work(bo) == ["Ada put_on mask", "Ada put_on base"]
    unit.cast_ada("2", "wraith")
    unit.add_order_to_wraith()
    expect unit.readiness() == [true, false]
    unit.shoot_scene("1")
    expect unit.minutes_to_first_scene() == 185
  })
}

test "a step that moves to another department comes off in its old one" with scenarios {
  with_server(() => {
    shared_base = StepPlan { ..wardrobe_base(), shared: true }
    (unit, bo) = found_ghoul([shared_base, mask()])
    for (name, look) in [("base", "null"), ("mask", `"ghoul"`)] {
      job = unit.next(bo)
      expect describe(job) == "Ada put_on {name}" and job.json_at("look") == look
      unit.finish(bo, job)
    }

    unit.put_look("ghoul", [shared_base, StepPlan { ..mask(), department: :hair }])
    expect unit.minutes_to_first_scene() == 185
    for (action, department) in [("take_off", "makeup"), ("put_on", "hair")] {
      job = unit.next(bo)
      expect describe(job) == "Ada {action} mask" and job.text_at("department") == department
      unit.finish(bo, job)
    }
  })
}

test "an order that's added to a later scene's look binds a shared step for the first scene too"
    with scenarios {
  with_server(() => {
    (unit, bo) = found_ghoul_and_wraith([wardrobe_base(), mask()], [wardrobe_base(), mask()])
    unit.cast_ada("2", "wraith")
    expect unit.work(bo) == ["Ada put_on base", "Ada put_on mask"]
    unit.put_look("ghoul", all_shared([mask()]))
    expect unit.minutes_to_first_scene() == 5

    unit.put_look("wraith", all_shared([wardrobe_base(), mask_after_base()]))
    expect unit.minutes_to_first_scene() == 190
    expect unit.work(bo) == ["Ada take_off mask", "Ada take_off base", "Ada put_on mask"]
  })
}
