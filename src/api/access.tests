// Who may do what, and what an outsider can learn.
import json
import server/access_test { Customer }
import server/request_search
import server/scenarios { TestClient, anonymous }
import server/two_worlds
import ../looks { StepPlan }
import ./ghouls { found_ghoul, mask }
import ./stages { Stage, set_stage_without_cal }
import ./units { Unit, all_rounder, describe, found, is_conflict, sign_up, street, with_server }

test "a member sees a production only while they're on its crew" with scenarios {
  with_server(() => {
    unit = found("ann")
    bo = unit.hire("bo", `{"role":"artist","departments":["makeup","hair","hair"]}`)
    expect bo.get("/productions").text_at("productions.0.role") == "artist"
    expect bo.get("{unit.path}/crew").json_at("crew.1.departments") == `["hair","makeup"]`
    expect bo.delete(unit.path).status() == 403

    expect unit.delete("crew/bo").status() == 204
    expect bo.get("/productions").int_at("productions.size") == 0
    expect bo.get("{unit.path}/crew").status() == 404
  })
}

test "a job is ended once, by its artist or an assistant director, before its artist goes"
    with scenarios {
  with_server(() => {
    unit = found("ann")
    unit.plan()
    (bo, cy) = (unit.hire("bo", all_rounder), unit.hire("cy", all_rounder))
    job = unit.next(bo)
    expect unit.report(cy, job, "finish").status() == 403
    expect is_conflict(unit.delete("crew/bo"), "in_a_chair")
    expect is_conflict(unit.put("crew/bo", `{"role":"director"}`), "in_a_chair")
    expect is_conflict(unit.put("crew/bo", `{"role":"assistant_director"}`), "in_a_chair")
    unit.finish(unit.boss, job)

    second = unit.next(bo)
    expect unit.report(bo, job, "finish").status() == 404
    expect unit.next(bo).body == second.body
  })
}

test "only an assistant director records a step, and only one of the actor's first look"
    with scenarios {
  with_server(() => {
    Stage { unit, cy, .. } = set_stage_without_cal()
    (di, eve) = (unit.hire("di", `{"role":"director"}`), sign_up("eve"))
    for (member, status) in [(cy, 403), (di, 403), (eve, 404)] {
      expect Unit { ..unit, boss: member }.record("Ada", "gown").status() == status
    }

    expect unit.record("Zed", "gown").status() == 404
    expect unit.boss.post("{unit.path}/actors/Ada/already-on", `{}`).status() == 400
    expect is_conflict(unit.record("Ada", "hat"), "unknown_step")
    expect is_conflict(unit.record("Cal", "gown"), "unknown_step")
    expect describe(unit.next(cy)) == "Ada put_on gown"
  })
}

test "only an assistant director corrects what's worn, even a step that no look has"
    with scenarios {
  with_server(() => {
    (unit, bo) = found_ghoul([StepPlan { ..mask(), name: "msak" }])
    expect unit.work(bo) == ["Ada put_on msak"]
    unit.put_look("ghoul", [mask()])
    expect unit.minutes_to_first_scene() == 185

    (di, eve) = (unit.hire("di", `{"role":"director"}`), sign_up("eve"))
    for (member, status) in [(bo, 403), (di, 403), (eve, 404)] {
      expect Unit { ..unit, boss: member }.correct("Ada", "msak").status() == status
    }

    expect unit.correct("Zed", "msak").status() == 404
    expect unit.boss.post("{unit.path}/actors/Ada/not-on", `{}`).status() == 400
    expect is_conflict(unit.correct("Ada", "mask"), "unknown_step")
    expect unit.correct("Ada", "msak").status() == 204 and unit.minutes_to_first_scene() == 180
    expect unit.record("Ada", "mask").status() == 204 and unit.readiness() == [true]
  })
}

// Sends the writes that two_worlds can't make up by itself.
fn pry(outsider: TestClient, path: Str) {
  unit = Unit { path, boss: outsider }
  for step in ["start", "postpone", "wrap"] { expect unit.post("scenes/1/{step}").status() == 404 }
  expect unit.put("order", `{"scenes":["2","1"]}`).status() == 404
  expect unit.put("scenes/1", `{"minutes":1,"cast":{"Star":"ball"}}`).status() == 404
  expect unit.delete("looks/ball").status() == 404 and unit.delete("actors/Star").status() == 404
  expect unit.record("Ada", "gown").status() == 404 and unit.correct("Ada", "gown").status() == 404
}

test "an outsider can't tell that there's a production" with scenarios {
  set_time_limit(2m)
  two_worlds.run(with_server, worlds => {
    (ann, rival) = (sign_up("ann"), found("eve"))
    founded = worlds.secretly(
      owner: ann,
      outsiders: [rival.boss, anonymous()],
      () => ann.post("/productions", `{"title":"Dawn"}`),
    )

    pry(rival.boss, "/productions/{founded.text_at("id")}")
  })
}

test "a rival, or someone who was dismissed, can't tell what a production is doing" with scenarios {
  set_time_limit(2m)
  two_worlds.run(with_server, worlds => {
    (unit, rival) = (found("ann"), found("eve"))
    unit.plan()
    rival.plan()

    // Bo works for both productions, and Cy has left for the rival.
    (bo, cy) = (unit.hire("bo", all_rounder), unit.hire("cy", all_rounder))
    expect unit.delete("crew/cy").status() == 204
    for name in ["bo", "cy"] { expect rival.put("crew/{name}", all_rounder).status() == 200 }

    _ = worlds.secretly(owner: unit.boss, outsiders: [rival.boss, cy, anonymous()], () => {
      _ = unit.put("actors/Star", "\{}")
      unit.next(bo)
    })

    expect rival.next(cy).status() == 200
    for outsider in [rival.boss, cy] { pry(outsider, unit.path) }
  })
}

// One production, with someone in each role. The next two tests find every route by themselves.
fn set_up_customer(name: Str) -> Customer {
  unit = found(name)
  director = unit.hire("{name}-director", `{"role":"director"}`)
  artist = unit.hire("{name}-artist", all_rounder)
  spare = unit.hire("{name}-spare", `{"role":"assistant_director"}`)
  for department in ["makeup", "wardrobe"] {
    seat = json.object().put("role", "artist").put("departments", [department]).finish()
    _ = unit.hire("{name}-{department}", seat)
  }

  unit.plan()
  for extra in 0..2 {
    expect unit.put("actors/{name}-extra{extra}", "\{}").status() == 204
    expect unit.put("looks/{name}-extra{extra}", street).status() == 204
  }

  for kind in ["actors", "looks"] { expect unit.delete("{kind}/{name}-extra0").status() == 204 }
  unit.reorder(["2", "1"])
  expect unit.post("new-day").status() == 204
  expect unit.boss.post(
    "{unit.path}/new-day",
    `{"first_shot":"2027-03-01T08:00:00Z","last_scene":"2"}`,
  ).status() == 200
  expect unit.put("order", `{"scenes":["2","1"],"last_scene":"1"}`).status() == 204
  expect unit.record("Ben", "coat").status() == 204 and unit.correct("Ben", "coat").status() == 204
  expect unit.record("Ben", "coat").status() == 204
  expect unit.report(artist, unit.next(artist), "hand-back", `{"started":true}`).status() == 204
  unit.finish(artist, unit.next(artist))
  expect unit.report(artist, unit.next(artist), "progress", `{"minutes_left":3}`).status() == 200

  expect unit.put("scenes/3", `{"minutes":5,"cast":{}}`).status() == 204
  for step in ["start", "postpone", "start", "wrap"] {
    expect unit.post("scenes/3/{step}").status() == 204
  }

  Customer {
    people: [unit.boss, director, artist],
    refused: [
      (director, "PUT DELETE /productions/:production/*"),
      (director, "POST /productions/:production/next /productions/:production/jobs/*"),
      (director, "POST /productions/:production/new-day /productions/:production/actors/*"),
      (artist, "POST /productions/:production/actors/*"),
      (artist, "POST /productions/:production/new-day /productions/:production/scenes/*"),
      (artist, "PUT DELETE /productions/:production/*"),
    ],
    leavers: [(spare, unit.boss.new_request("DELETE", "{unit.path}/crew/{name}-spare", ""))],
  }
}

test "each route keeps productions apart, and refuses the wrong roles" with scenarios {
  set_time_limit(5m)

  // Artists are freelancers, so any production may hire any member by name.
  hiring = "PUT /productions/:production/crew/:name"
  access_test.run(with_server, set_up_customer, [:shared_input(hiring, "name")])
}

test "no sequence of requests breaks a rule or panics" (seed: request_search.Seed) with scenarios {
  set_time_limit(5m)
  request_search.run(with_server, seed, set_up_customer)
}
