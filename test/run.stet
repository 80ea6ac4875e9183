// Fills one production to every limit on the built server, and checks that it still answers, before
// and after a kill. Then times the largest call sheets.
import exec
import json { Json }
import random
import settings
import web

data Joined is Json { token: Text }
data WithId is Json { id: Text }
data SceneView is Json { could_start: Moment?, waiting_for: List<Text> }
data Board is Json { scenes: List<SceneView>, chairs: List<json.RawJson> }

data Step is Json {
  name: Text,
  department: Text,
  minutes: Int,
  removal_minutes: Int,
  after: List<Text>,
}

data LookPlan is Json { steps: List<Step> }
data ScenePlan is Json { minutes: Int, cast: Map<Text, Text> }
data Order is Json { scenes: List<Text> }
data Sheet is Json { calls: List<json.RawJson> }

const departments: List<Text> = ["hair", "makeup", "wardrobe"]

// Starts the server, and waits until it says that it's ready.
fn start() -> exec.Child {
  program = settings.program("PROGRAM") else panic("PROGRAM isn't set")
  options = exec.Start { output: :pipe, error: :inherit, overrides: exec.any_environment() }
  :started(server) = exec.start(program, options) else panic("the server didn't start")
  if Exec.stream(server, :output)?.next() is none { panic("the server didn't start") }
  server
}

fn sign_up(url: Url, member: Str) -> web.Client {
  var api = web.Client { site: web.site(url) }
  login = json.object().put("name", member).put("password", "a long password").finish()
  api.auth = web.bearer_from_secret(api.post_json<Joined>("/join", login).token, url)
  api
}

fn put(api: web.Client, path: Url, body: json.Whole) {
  _ = api.request(path, web.Request { method: "PUT", body: :json(body) })
}

// The longest names, which differ only at their ends.
fn name(number: Int) -> Text { number.zero_pad(80) }

// Each of the 20 steps follows all of those above it.
fn largest_look() -> LookPlan {
  LookPlan {
    steps: List.filled_by(20, i => Step {
      name: name(i),
      department: departments[i % 3],
      minutes: 1 + i,
      removal_minutes: 1,
      after: List.filled_by(i, name),
    }),
  }
}

fn fill(boss: web.Client, id: Str) {
  for i in 0..200 {
    put(boss, "/productions/{id}/actors/{name(i)}", json.object().finish())
  }

  for i in 0..300 {
    put(boss, "/productions/{id}/looks/{name(i)}", json.encode(largest_look()))
  }

  // Every appearance is in a new look.
  for i in 0..100 {
    cast = Map.of_pairs(List.filled_by(20, j => (name((i * 20 + j) % 200), name(i))))
    put(boss, "/productions/{id}/scenes/{name(i)}", json.encode(ScenePlan { minutes: 30, cast }))
  }

  order = Order { scenes: List.filled_by(100, i => name(99 - i)) }
  put(boss, "/productions/{id}/order", json.encode(order))
}

// Records the whole look of the last actor in the first scene.
fn record_look(boss: web.Client, id: Str) {
  began = Clock.monotonic()
  for i in 0..20 {
    body = json.object().put("step", name(i)).finish()
    _ = boss.post("/productions/{id}/actors/{name(199)}/already-on", :json(body))
  }

  Console.print("Recording 20 steps took {Clock.monotonic() - began}.")
}

// Corrects that actor's last step, and records it again.
fn correct_look(boss: web.Client, id: Str) {
  began = Clock.monotonic()
  body = json.object().put("step", name(19)).finish()
  _ = boss.post("/productions/{id}/actors/{name(199)}/not-on", :json(body))
  Console.print("Correcting a step took {Clock.monotonic() - began}.")

  board = boss.get_json<Board>("/productions/{id}/board")
  if not board.scenes[0].waiting_for.has(name(199)) { panic("a corrected step is still on") }
  _ = boss.post("/productions/{id}/actors/{name(199)}/already-on", :json(body))
}

fn check_board(api: web.Client, id: Str) {
  began = Clock.monotonic()
  board = api.get_json<Board>("/productions/{id}/board")
  Console.print("The board took {Clock.monotonic() - began}.")
  if board.scenes.count(scene => scene.could_start is not none) != 100 {
    panic("a scene has no time")
  }

  if board.chairs.size != 1 { panic("the job is lost") }
  if board.scenes[0].waiting_for.has(name(199)) { panic("a recorded step is lost") }
}

// The scenes of a sheet for 12 artists. The first has no cast, and the others have everyone, each
// in a new look. The first is long, so that every actor has many calls to try.
data Workload { actors: Int, scenes: Int, steps: Int, longest_step: Int, first_minutes: Int }

fn plan_workload(boss: web.Client, load: Workload) -> Text {
  id = boss.post_json<WithId>("/productions", `{"title":"Day"}`).id
  for i in 0..12 {
    seat = json.object().put("role", "artist").put("departments", [departments[i % 3]]).finish()
    put(boss, "/productions/{id}/crew/artist{i}", seat)
  }

  var rng = random.new(1)
  for i in 0..load.actors {
    put(boss, "/productions/{id}/actors/{name(i)}", json.object().finish())
    steps = List.filled_by(load.steps, j => Step {
      name: name(j),
      department: departments[rng.below(3)],
      minutes: 1 + rng.below(load.longest_step),
      removal_minutes: 1,
      after: if j % 2 == 1 { [name(j - 1)] } else { [] },
    })

    put(boss, "/productions/{id}/looks/{name(i)}", json.encode(LookPlan { steps }))
  }

  first = ScenePlan { minutes: load.first_minutes, cast: Map() }
  put(boss, "/productions/{id}/scenes/{name(0)}", json.encode(first))
  for i in 1..load.scenes {
    cast = Map.of_pairs(List.filled_by(load.actors, j => (name(j), name((i + j) % load.actors))))
    put(boss, "/productions/{id}/scenes/{name(i)}", json.encode(ScenePlan { minutes: 5, cast }))
  }

  id
}

fn check_sheet(boss: web.Client, load: Workload, limit: Duration) {
  id = plan_workload(boss, load)
  began = Clock.monotonic()
  body = json.object().put("first_shot", Clock.now() + 24h).finish()
  request = web.Request { method: "POST", body: :json(body), timeout: 30s }
  sheet = json.decode<Sheet>(boss.request("/productions/{id}/new-day", request).body)
  took = Clock.monotonic() - began
  Console.print("A sheet for {load.actors} actors in {load.scenes} scenes took {took}.")
  if sheet.calls.size != load.actors or took > limit { panic("the sheet is short, or slow") }
}

fn main() {
  url = settings.url("URL") else panic("URL isn't set")
  var server = start()
  (boss, artist) = (sign_up(url, "ann"), sign_up(url, "bo"))
  id = boss.post_json<WithId>("/productions", `{"title":"Dawn"}`).id
  put(
    boss,
    "/productions/{id}/crew/bo",
    `{"role":"artist","departments":["hair","makeup","wardrobe"]}`,
  )
  fill(boss, id)
  _ = boss.get("/productions/{id}/plan")

  began = Clock.monotonic()
  job = artist.post_json<WithId>("/productions/{id}/next", `{}`)
  Console.print("Asking for an actor took {Clock.monotonic() - began}.")
  record_look(boss, id)
  correct_look(boss, id)
  check_board(boss, id)

  _ = exec.stop(server, :kill, 0s)
  server = start()
  check_board(boss, id)
  _ = artist.post("/productions/{id}/jobs/{job.id}/finish", :json(`{}`))

  // The size that has to take under 5 seconds, and then one that's just short of too big.
  for i in 0..12 { _ = sign_up(url, "artist{i}") }
  check_sheet(
    boss,
    Workload { actors: 60, scenes: 12, steps: 5, longest_step: 3, first_minutes: 360 },
    5s,
  )
  check_sheet(
    boss,
    Workload { actors: 119, scenes: 2, steps: 20, longest_step: 15, first_minutes: 1_440 },
    30s,
  )
  if exec.stop(server, :term, 10s) is not :exited(0) { panic("the server didn't stop cleanly") }
}
