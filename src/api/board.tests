// What the director sees.
import json
import server/scenarios { kill, start, wait }
import ./units { all_rounder, found, minutes_until, wardrobe_only, with_server }

test "the board follows a morning" with scenarios {
  with_server(() => {
    unit = found("ann")
    unit.plan()
    _ = unit.put("scenes/3", `{"minutes":15,"cast":{"Ben":"street"}}`)
    unstaffed = unit.get("board")
    expect unstaffed.json_at("scenes.0.could_start") == "null"
    expect unstaffed.json_at("unstaffed") == `["hair","makeup","wardrobe"]`

    hair = unit.hire("bo", `{"role":"artist","departments":["hair"]}`)
    wardrobe = unit.hire("cy", wardrobe_only)
    at_dawn = unit.get("board")
    expect List.filled_by(3, i => minutes_until(at_dawn, "scenes.{i}.could_start"))
      == [40, 115, 135]
    expect at_dawn.json_at("meanwhile") == "null"

    expect unit.work(wardrobe) == ["Ada put_on gown", "Ben put_on coat"]
    updo = unit.next(hair)
    wait(20m)
    _ = unit.report(hair, updo, "progress", `{"minutes_left":12}`)
    late = unit.get("board")
    expect minutes_until(late, "scenes.0.could_start") == 12
    expect late.json_at("scenes.0.waiting_for") == `["Ada"]`
      and late.text_at("chairs.0.artist") == "bo"
    expect late.json_at("scenes.1.is_ready") == "false"
      and late.json_at("scenes.2.is_ready") == "true"
    expect late.json_at("meanwhile") == `{"scene":"3","delay_minutes":3}`

    expect unit.post("scenes/3/start").status() == 204
    rolling = unit.get("board")
    expect rolling.text_at("filming.scene") == "3" and rolling.int_at("scenes.size") == 2
    expect minutes_until(rolling, "scenes.0.could_start") == 15
  })
}

test "a call time at either end of the calendar doesn't break the board" with scenarios {
  call_time =
    each("0000-01-01T00:00:00+23:59", "+019969-01-01T00:00:00Z", "9999-12-31T23:59:59-23:59")
  with_server(() => {
    unit = found("ann")
    unit.plan()
    _ = unit.hire("bo", all_rounder)
    expect unit.put("actors/Ada", json.object().put("call_time", call_time).finish()).status()
      == 204

    kill()
    start([])
    expect unit.get("board").json_at("scenes.1.could_start") != "null"
  })
}
