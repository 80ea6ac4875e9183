// Members, their productions, and who is on a crew.
import json
import server/scenarios { anonymous }
import ./units { Unit, all_rounder, describe, found, is_conflict, with_server }

test "a production keeps an assistant director until it's deleted" with scenarios {
  with_server(() => {
    unit = found("ann")
    expect is_conflict(unit.put("crew/ann", `{"role":"director"}`), "own_seat")
    expect is_conflict(unit.delete("crew/ANN"), "own_seat")
    closing = unit.boss.with_header("idempotency-key", "k")
    for _ in 0..2 { expect closing.delete(unit.path).status() == 204 }
    expect unit.boss.get("/productions").int_at("productions.size") == 0
  })
}

test "a member who is named by an email address can be hired, demoted and dismissed"
    with scenarios {
  seat = each("crew/cy@example.com", "crew/cy%40example.com")
  with_server(() => {
    (unit, rival) = (found("ann"), found("cy@example.com"))
    cy = rival.boss
    unit.plan()
    expect unit.put(seat, all_rounder).status() == 200
    expect describe(unit.next(cy)) == "Ada put_on gown"

    expect rival.put("crew/ann", `{"role":"assistant_director"}`).status() == 200
    taken_over = Unit { ..rival, boss: unit.boss }
    expect taken_over.put(seat, `{"role":"director"}`).status() == 200
    expect taken_over.delete(seat).status() == 204 and rival.get("plan").status() == 404
    expect unit.put("crew/nobody@example.com", all_rounder).status() == 404
  })
}

test "a name with any punctuation is either refused at joining, or can be hired and dismissed"
    with scenarios {
  with_server(() => {
    unit = found("ann")
    for mark in ` !"#$%&'()*+,-./:;<=>?@[\]^_{|}~é`.chars {
      for name in ["{mark}", "{mark}{mark}", "Bo{mark}b", "Bo{mark}b@example.com"] {
        login = json.object().put("name", name).put("password", "a long password").finish()
        if anonymous().post("/join", login).status() == 400 { continue }

        seat = "crew/{name.percent_encode()}"
        expect unit.put(seat, all_rounder).text_at("name") == name
        expect unit.delete(seat).status() == 204
      }
    }
  })
}

test "an artist who goes off duty can finish their job, and a busy production can be deleted"
    with scenarios {
  with_server(() => {
    unit = found("ann")
    unit.plan()
    (bo, cy) = (unit.hire("bo", all_rounder), unit.hire("cy", all_rounder))
    job = unit.next(bo)
    expect describe(unit.next(cy)) == "Ben put_on coat"
    expect unit.put("crew/bo", `{"role":"artist"}`).status() == 200
    unit.finish(bo, job)
    expect unit.next(bo).status() == 204
    expect unit.boss.delete(unit.path).status() == 204
  })
}
