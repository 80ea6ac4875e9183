// Saving the looks, the actors, the scenes and their order.
import server/scenarios { kill, start }
import ./units { ball, found, is_conflict, with_server }

test "the plan can be edited, and outlasts a crash" with scenarios {
  with_server(() => {
    unit = found("ann")
    unit.plan()
    expect unit.put("actors/Zo%C3%AB%20K", `{"call_time":"2027-03-01T11:00:00+01:00"}`).status()
      == 204
    unit.reorder(["2", "1"])
    expect unit.delete("scenes/1").status() == 204 and unit.delete("looks/ball").status() == 204

    kill()
    start([])
    plan = unit.get("plan")
    expect plan.json_at("scenes")
      == `[{"name":"2","minutes":20,"cast":{"Ada":"street","Ben":"street"}}]`
    expect plan.text_at("actors.Zoë K.call_time") == "2027-03-01T10:00:00.000Z"
    expect plan.text_at("looks.street.steps.0.name") == "coat"
  })
}

test "a plan that makes no sense is refused with its reason" with scenarios {
  with_server(() => {
    unit = found("ann")
    unit.plan()
    expect unit.put("looks/x", ball.replace(`["gown"]`, `["updo"]`)).text_at("error") == "bad_look"
    expect unit.put("looks/x", ball.replace("30", "-1")).status() == 400
    expect is_conflict(unit.put("scenes/3", `{"minutes":1,"cast":{"Zed":"ball"}}`), "unknown_actor")
    expect unit.put("scenes/3", `{"minutes":1,"cast":{"Ada":"ball","Ada":"street"}}`).status()
      == 400
    expect is_conflict(unit.put("order", `{"scenes":["2"]}`), "wrong_scenes")
    expect is_conflict(unit.delete("actors/Ben"), "in_a_scene")
    expect unit.delete("scenes/3").status() == 404
  })
}
