// Writes that repeat an idempotency key.
import server/scenarios { anonymous, kill, start }
import ./ghouls { found_ghoul, mask }
import ./stages { set_stage, two_scene_sheet }
import ./units { Unit, all_rounder, bodies, describe, found, is_conflict, sign_up, with_server }

test "a production is founded once for each idempotency key, even across a crash" with scenarios {
  with_server(() => {
    expect anonymous().post("/productions", `{"title":"Dawn"}`).status() == 401
    ann = sign_up("ann").with_header("idempotency-key", "k")
    first = ann.post("/productions", `{"title":"Dawn"}`)
    expect first.status() == 201

    kill()
    start([])
    expect ann.post("/productions", `{"title":"Dawn"}`).text_at("id") == first.text_at("id")
  })
}

test "an artist's repeat gets its first reply, even if another production has hired them since"
    with scenarios {
  with_server(() => {
    (unit, rival) = (found("ann"), found("eve"))
    unit.plan()
    bo = unit.hire("bo", all_rounder).with_header("idempotency-key", "k")
    job = unit.next(bo)
    expect rival.put("crew/bo", all_rounder).status() == 200
    expect unit.next(bo).body == job.body
  })
}

test "nobody who was dismissed gets an old reply, whichever kind of write they repeat"
    with scenarios {
  with_server(() => {
    unit = found("ann")
    unit.plan()
    expect unit.put("scenes/3", `{"minutes":5,"cast":{}}`).status() == 204
    (bo, di) = (unit.hire("bo", all_rounder), unit.hire("di", `{"role":"assistant_director"}`))
    _ = unit.hire("ed", `{"role":"director"}`)
    job = "jobs/{unit.next(bo).text_at("id")}"

    writes = [
      (bo, "POST", "{job}/progress", `{"minutes_left":3}`),
      (bo, "POST", "{job}/finish", ""),
      (di, "PUT", "actors/Cy", `{}`),
      (di, "POST", "scenes/3/start", ""),
      (di, "DELETE", "crew/ed", ""),
    ].map(((member, method, path, body)) => {
      member.with_header("idempotency-key", path).new_request(method, "{unit.path}/{path}", body)
    })

    for _ in 0..2 {
      expect writes.map(write => write.send().status()) == [200, 204, 204, 204, 204]
    }

    for name in ["bo", "di"] { expect unit.delete("crew/{name}").status() == 204 }
    for write in writes {
      reply = write.send()
      expect reply.status() == 404 and reply.text_at("error") == "not_found"
    }
  })
}

test "a founder who has left the crew doesn't get the reply to their founding again"
    with scenarios {
  is_deleted = each(false, true)
  with_server(() => {
    ann = sign_up("ann")
    founding = ann.with_header("idempotency-key", "k")
      .new_request("POST", "/productions", `{"title":"Dawn"}`)
    unit = Unit { path: "/productions/{founding.send().text_at("id")}", boss: ann }
    di = unit.hire("di", `{"role":"assistant_director"}`)
    expect di.delete(if is_deleted { unit.path } else { "{unit.path}/crew/ann" }).status() == 204

    repeat = founding.send()
    expect repeat.status() == 404 and repeat.text_at("error") == "not_found"
    expect ann.get("/productions").int_at("productions.size") == 0
  })
}

// A route that looked up the key first would answer 409, since it was used for another write.
test "every write to a production but its deletion checks the crew before the idempotency key"
    with scenarios {
  with_server(() => {
    unit = found("ann")
    di = unit.hire("di", `{"role":"assistant_director"}`).with_header("idempotency-key", "k")
    expect di.put("{unit.path}/actors/Ada", `{}`).status() == 204
    expect unit.delete("crew/di").status() == 204

    for (method, pattern) in scenarios.served_routes() {
      rest = pattern.strip_prefix("/productions/:production") else continue
      if method == "GET" or (method == "DELETE" and rest == "") { continue }
      path = scenarios.fill_in_path("{unit.path}{rest}", ["x"])[0]
      statuses = bodies.map(body => di.call(method, path, body).status())
      expect statuses.has(404) and statuses.all(status => status is 400 | 404)
    }
  })
}

type CrewChange = hire | promote | dismiss | close

// Makes the change to Bo's place. It may be refused, as when there's no seat to dismiss them from.
fn Unit.change_crew(self, change: CrewChange) {
  _ = match change {
    :hire => @put("crew/bo", all_rounder)
    :promote => @put("crew/bo", `{"role":"director"}`)
    :dismiss => @delete("crew/bo")
    :close => @boss.delete(@path)
  }
}

test "a repeat gets its first reply just while its caller is on that production's crew" (
  changes: List<(Bool, CrewChange)>,
) with scenarios {
  set_time_limit(2m)
  with_server(() => {
    (unit, rival) = (found("ann"), found("eve"))
    unit.plan()
    bo = unit.hire("bo", all_rounder)
    (asking, hiring) =
      (bo.with_header("idempotency-key", "a"), bo.with_header("idempotency-key", "b"))
    job = unit.next(asking)
    unit.finish(bo, job)
    expect unit.put("crew/bo", `{"role":"assistant_director"}`).status() == 200
    seat = hiring.put("{unit.path}/crew/eve", all_rounder)

    for (is_by_rival, change) in changes.first_items(6) {
      if is_by_rival { rival.change_crew(change) } else { unit.change_crew(change) }
      repeats = [unit.next(asking), hiring.put("{unit.path}/crew/eve", all_rounder)]
      if bo.get("{unit.path}/crew").status() == 200 {
        expect repeats[0].body == job.body and repeats[1].body == seat.body
      } else {
        expect repeats.all(reply => reply.status() == 404)
      }
    }
  })
}

test "a repeated new day gets its first sheet, though it would now be refused" with scenarios {
  with_server(() => {
    stage = set_stage(-1h)
    unit = stage.unit
    morning = unit.boss.with_header("idempotency-key", "k")
      .new_request("POST", "{unit.path}/new-day", stage.sheet_through("2"))
    expect stage.read(morning.send()) == two_scene_sheet
    expect unit.work(stage.cy) == ["Ada put_on gown"] and unit.delete("crew/cy").status() == 204

    expect stage.read(morning.send()) == two_scene_sheet
    expect describe(unit.next(stage.bo)) == "Ada put_on face"
  })
}

test "a key is only good for its first write, and a query is refused before it's looked at"
    with scenarios {
  with_server(() => {
    (unit, _) = found_ghoul([mask()])
    keyed = Unit { ..unit, boss: unit.boss.with_header("idempotency-key", "k") }
    expect keyed.put("actors/Ben", `{}`).status() == 204
    expect keyed.put("actors/Ben?x=1", `{}`).status() == 400
    expect is_conflict(keyed.put("actors/Cal", `{}`), "key_reused")
    expect keyed.put("actors/Ben", `{}`).status() == 204
    expect unit.get("plan").json_at("actors") == `{"Ada":{},"Ben":{}}`
  })
}
