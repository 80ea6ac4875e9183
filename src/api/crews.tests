// Members, their productions, and who is on a crew.
import json
import server/scenarios { anonymous, wait }
import ./ghouls { found_ghoul, mask }
import ./units { Unit, all_rounder, describe, found, is_conflict, log_in, sign_up, with_server }

test "a production keeps an assistant director until it's deleted" with scenarios {
  with_server(() => {
    unit = found("ann")
    expect is_conflict(unit.put("crew/ann", `{"role":"director"}`), "own_seat")
    expect is_conflict(unit.delete("crew/ANN"), "own_seat")
    closing = unit.boss.with_header("idempotency-key", "k")
    for _ in 0..2 { expect closing.delete(unit.path).status() == 204 }
    expect unit.boss.get("/productions").int_at("productions.size") == 0
  })
}

test "a member who is named by an email address can be hired, demoted and dismissed"
    with scenarios {
  seat = each("crew/cy@example.com", "crew/cy%40example.com")
  with_server(() => {
    (unit, rival) = (found("ann"), found("cy@example.com"))
    cy = rival.boss
    unit.plan()
    expect unit.put(seat, all_rounder).status() == 200
    expect describe(unit.next(cy)) == "Ada put_on gown"

    expect rival.put("crew/ann", `{"role":"assistant_director"}`).status() == 200
    taken_over = Unit { ..rival, boss: unit.boss }
    expect taken_over.put(seat, `{"role":"director"}`).status() == 200
    expect taken_over.delete(seat).status() == 204 and rival.get("plan").status() == 404
    expect unit.put("crew/nobody@example.com", all_rounder).status() == 404
  })
}

test "a name with any punctuation is either refused at joining, or can be hired and dismissed"
    with scenarios {
  with_server(() => {
    unit = found("ann")
    for mark in ` !"#$%&'()*+,-./:;<=>?@[\]^_{|}~é`.chars {
      for name in ["{mark}", "{mark}{mark}", "Bo{mark}b", "Bo{mark}b@example.com"] {
        login = json.object().put("name", name).put("password", "a long password").finish()
        if anonymous().post("/join", login).status() == 400 { continue }

        seat = "crew/{name.percent_encode()}"
        expect unit.put(seat, all_rounder).text_at("name") == name
        expect unit.delete(seat).status() == 204
      }
    }
  })
}

test "an artist who goes off duty can finish their job, and a busy production can be deleted"
    with scenarios {
  with_server(() => {
    unit = found("ann")
    unit.plan()
    (bo, cy) = (unit.hire("bo", all_rounder), unit.hire("cy", all_rounder))
    job = unit.next(bo)
    expect describe(unit.next(cy)) == "Ben put_on coat"
    expect unit.put("crew/bo", `{"role":"artist"}`).status() == 200
    unit.finish(bo, job)
    expect unit.next(bo).status() == 204
    expect unit.boss.delete(unit.path).status() == 204
  })
}

test "an artist who logs out, and in again, still has their job" with scenarios {
  with_server(() => {
    (unit, bo) = found_ghoul([mask()])
    job = unit.next(bo)
    expect describe(job) == "Ada put_on mask"
    expect bo.post("/logout", "").status() == 204 and unit.next(bo).status() == 401
    expect anonymous().post("/login", "name=bo&password=a+wrong+password", :form).status() == 401

    wait(1m)
    expect unit.next(log_in("bo")).body == job.body
  })
}

// Signs up a member, who founds this many productions.
fn found_many(founder: Str, count: Size) -> List<Unit> {
  boss = sign_up(founder)
  List.filled_by(count, _ => {
    reply = boss.post("/productions", `{"title":"Dawn"}`)
    expect reply.status() == 201
    Unit { path: "/productions/{reply.text_at("id")}", boss }
  })
}

test "a member's productions are listed 100 at a time" with scenarios {
  with_server(() => {
    flo = sign_up("flo")
    hirers = found_many("cy", 50) + found_many("di", 50) + found_many("ed", 1)
    for unit in hirers { expect unit.put("crew/flo", all_rounder).status() == 200 }

    first = flo.get("/productions")
    second = flo.get("/productions?from={first.text_at("next").percent_encode()}")
    expect first.int_at("productions.size") == 100 and second.int_at("productions.size") == 1
    expect second.json_at("next") == "null"

    ids = List.filled_by(100, i => first.text_at("productions.{i}.id"))
      + [second.text_at("productions.0.id")]
    expect Set.of(ids.map(id => "/productions/{id}")) == Set.of(hirers.map(unit => unit.path))
  })
}

test "a production counts among its founder's 50 until it's deleted, even if they're dismissed"
    with scenarios {
  with_server(() => {
    unit = found_many("cy", 50)[0]
    founding = unit.boss.new_request("POST", "/productions", `{"title":"Dusk"}`)
    expect founding.send().status() == 409

    ed = unit.hire("ed", `{"role":"assistant_director"}`)
    expect ed.delete("{unit.path}/crew/cy").status() == 204 and founding.send().status() == 409
    expect ed.delete(unit.path).status() == 204 and founding.send().status() == 201
  })
}
