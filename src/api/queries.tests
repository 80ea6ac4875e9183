// Which routes refuse a query parameter that they don't take.
import time
import server/scenarios { anonymous }
import ./ghouls { found_ghoul, mask }
import ./stages { set_stage, whole_sheet }
import ./units { all_rounder, bodies, found, sign_up, time_in, with_server }

test "a write with a query is refused, and so is a draft with a misspelled one" with scenarios {
  with_server(() => {
    (unit, bo) = found_ghoul([mask()])
    expect unit.put("scenes/2", `{"minutes":60,"cast":{}}`).status() == 204
    expect unit.work(bo) == ["Ada put_on mask"]
    now = time_in(unit.get("board"), "now")
    first_shot = time.format(now + 6h)

    for (method, path, body) in [
      ("POST", "new-day?first_shot={first_shot}", ""),
      ("POST", "new-day?last_scene=1", "\{\"first_shot\":\"{first_shot}\"}"),
      ("PUT", "order?last_scene=1", `{"scenes":["2","1"]}`),
      ("PUT", "actors/Ada?call_time={first_shot}", `{}`),
      ("GET", "call-sheet?first_shot={first_shot}&lastscene=1", ""),
    ] {
      expect unit.boss.call(method, "{unit.path}/{path}", body).status() == 400
    }

    board = unit.get("board")
    expect board.text_at("scenes.0.name") == "1" and unit.readiness()[0]
    expect board.json_at("scenes.0.planned_start") == "null"

    sheet = unit.get("call-sheet?first_shot={first_shot}&last_scene=1")
    expect sheet.status() == 200 and sheet.int_at("scenes.size") == 1
    expect sheet.text_at("scenes.0.name") == "1"
  })
}

test "every write to a production refuses any query parameter, and changes nothing" with scenarios {
  query = each("last_scene=1", "x", "x=", "=1", "&x", "%zz", "?")
  with_server(() => {
    unit = found("ann")
    unit.plan()
    bo = unit.hire("bo", all_rounder)
    before = [unit.get("plan").body, unit.get("crew").body]

    for (method, pattern) in scenarios.served_routes() {
      rest = pattern.strip_prefix("/productions/:production") else continue
      if method == "GET" { continue }
      path = "{scenarios.fill_in_path("{unit.path}{rest}", ["1"])[0]}?{query}"
      expect bodies.all(body => unit.boss.call(method, path, body).status() == 400)
      expect bo.call(method, path, `{}`).status() == 400
      expect anonymous().call(method, path, `{}`).status() == 401
    }

    expect [unit.get("plan").body, unit.get("crew").body] == before
    expect unit.get("board").json_at("chairs") == "[]"
  })
}

test "a draft follows a parameter however it's escaped, and refuses any slip in its name"
    with scenarios {
  name = each("first_scene", "last_scene")
  with_server(() => {
    stage = set_stage(6h)
    sheet = stage.read(stage.draft("&{name}=2"))
    expect sheet != whole_sheet

    for at, letter in name.bytes {
      (start, rest) = (name[..at], name[at + 1..])
      expect stage.read(stage.draft("&{start}%{letter.hex(2)}{rest}=2")) == sheet
      for slip in ["", "X", "{Char(letter)}{Char(letter)}"] {
        expect stage.draft("&{start}{slip}{rest}=2").status() == 400
      }
    }
  })
}

test "a query tells an outsider nothing, and other reads and founding ignore one" with scenarios {
  with_server(() => {
    (unit, bo) = found_ghoul([mask()])
    gus = sign_up("gus")
    for (method, path, body, status) in [
      ("PUT", "actors/Ada", `{}`, 400),
      ("GET", "board", "", 404),
    ] {
      real = gus.call(method, "{unit.path}/{path}?x=1", body)
      made_up = gus.call(method, "/productions/nothing/{path}?x=1", body)
      expect real.status() == status and made_up.status() == status and real.body == made_up.body
    }

    for path in ["board", "plan", "crew"] {
      expect bo.get("{unit.path}/{path}?x=1").status() == 200
    }

    expect gus.post("/productions?x=1", `{"title":"Dusk"}`).status() == 201
  })
}
