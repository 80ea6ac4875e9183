// The tests in this folder run the real server on a simulated network, disk and clock. These are
// the helpers that they share, and ghouls.tests and stages.tests set up more productions.
import json
import time
import server/scenarios { Reply, TestClient, anonymous, as_user }
import ../looks { StepPlan }
import ../main

pub fn with_server(scene: fn()) { scenarios.run(main.main, scene) }

pub fn sign_up(name: Str) -> TestClient {
  as_user(name).with_login(anonymous().post("/join", "name={name}&password={name}+password", :form))
}

pub fn log_in(name: Str) -> TestClient {
  as_user(name)
    .with_login(anonymous().post("/login", "name={name}&password={name}+password", :form))
}

pub fn is_conflict(reply: Reply, code: Str) -> Bool {
  reply.status() == 409 and reply.text_at("error") == code
}

pub fn time_in(reply: Reply, path: Str) -> Moment {
  time.parse(reply.text_at(path)) else panic("that's a time")
}

// A production, with the path that its routes begin with, and its assistant director.
pub data Unit { path: Text, boss: TestClient }

pub fn found(founder: Str) -> Unit {
  boss = sign_up(founder)
  id = boss.post("/productions", json.object().put("title", "{founder}'s film").finish())
    .text_at("id")
  Unit { path: "/productions/{id}", boss }
}

pub fn Unit.put(self, path: Str, body: Str) -> Reply { @boss.put("{@path}/{path}", body) }
pub fn Unit.get(self, path: Str) -> Reply { @boss.get("{@path}/{path}") }
pub fn Unit.post(self, path: Str) -> Reply { @boss.post("{@path}/{path}", "") }
pub fn Unit.delete(self, path: Str) -> Reply { @boss.delete("{@path}/{path}") }

pub const all_rounder = `{"role":"artist","departments":["hair","makeup","wardrobe"]}`
pub const wardrobe_only = `{"role":"artist","departments":["wardrobe"]}`

pub fn Unit.hire(self, name: Str, seat: Str) -> TestClient {
  member = sign_up(name)
  expect @put("crew/{name}", seat).status() == 200
  member
}

pub const ball =
  `{"steps":[{"name":"gown","department":"wardrobe","minutes":10,"removal_minutes":5},`
    + `{"name":"updo","department":"hair","minutes":30,"removal_minutes":5,"after":["gown"]}]}`

pub const street =
  `{"steps":[{"name":"coat","department":"wardrobe","minutes":5,"removal_minutes":1}]}`

// Scene 1 has Ada at the ball. Scene 2 has Ada and Ben in the street.
pub fn Unit.plan(self) {
  for (path, body) in [
    ("looks/ball", ball),
    ("looks/street", street),
    ("actors/Ada", "\{}"),
    ("actors/Ben", "\{}"),
    ("scenes/1", `{"minutes":60,"cast":{"Ada":"ball"}}`),
    ("scenes/2", `{"minutes":20,"cast":{"Ada":"street","Ben":"street"}}`),
  ] {
    expect @put(path, body).status() == 204
  }
}

pub fn Unit.put_look(self, name: Str, steps: [StepPlan]) {
  expect @put("looks/{name}", json.object().put("steps", steps).finish()).status() == 204
}

// Saves a scene that has Ada alone, in this look.
pub fn Unit.cast_ada(self, scene: Str, look: Str) {
  plan = json.object().put("minutes", 60).object("cast", json.object().put("Ada", look))
  expect @put("scenes/{scene}", plan.finish()).status() == 204
}

// Puts the new scene 0, which has Ada in a look with no steps, ahead of these.
pub fn Unit.strip_first(self, others: [Str] = ["1"]) {
  @put_look("bare", [])
  @cast_ada("0", "bare")
  @reorder(["0"] + others)
}

pub fn Unit.reorder(self, scenes: [Str]) {
  expect @put("order", json.object().put("scenes", scenes).finish()).status() == 204
}

pub fn Unit.record(self, actor: Str, step_name: Str) -> Reply {
  @boss.post("{@path}/actors/{actor}/already-on", json.object().put("step", step_name).finish())
}

pub fn Unit.correct(self, actor: Str, step_name: Str) -> Reply {
  @boss.post("{@path}/actors/{actor}/not-on", json.object().put("step", step_name).finish())
}

pub fn Unit.shoot_scene(self, scene: Str) {
  for what in ["start", "wrap"] { expect @post("scenes/{scene}/{what}").status() == 204 }
}

pub fn Unit.next(self, artist: TestClient) -> Reply { artist.post("{@path}/next", "") }

// Sends a report about the job that `next` replied with.
pub fn Unit.report(self, artist: TestClient, job: Reply, what: Str, body: Str = "") -> Reply {
  artist.post("{@path}/jobs/{job.text_at("id")}/{what}", body)
}

pub fn Unit.finish(self, artist: TestClient, job: Reply) {
  expect @report(artist, job, "finish").status() == 204
}

pub fn describe(job: Reply) -> Text {
  "{job.text_at("actor")} {job.text_at("action")} {job.text_at("step")}"
}

// Does jobs until there are none, and returns what they were.
pub fn Unit.work(self, artist: TestClient) -> List<Text> {
  var done = List<Text>()
  loop {
    job = @next(artist)
    if job.status() == 204 { return done }
    @finish(artist, job)
    done.push(describe(job))
  }
}

// The whole minutes from the board's own time to a time on it.
pub fn minutes_until(board: Reply, path: Str) -> Int {
  (time_in(board, path) - time_in(board, "now")).seconds().ceil_div(60)
}

// Whether each scene on the board is ready.
pub fn Unit.readiness(self) -> List<Bool> {
  board = @get("board")
  List.filled_by(board.int_at("scenes.size"), i => board.json_at("scenes.{i}.is_ready") == "true")
}

pub fn Unit.minutes_to_first_scene(self) -> Int {
  minutes_until(@get("board"), "scenes.0.could_start")
}

pub fn Unit.minutes_to_scenes(self) -> List<Int> {
  board = @get("board")
  List.filled_by(board.int_at("scenes.size"), i => minutes_until(board, "scenes.{i}.could_start"))
}

// Each route that writes takes one of these. Add one if a new route takes none of them.
pub const bodies: List<Text> = [
  `{}`,
  `{"role":"director"}`,
  `{"steps":[]}`,
  `{"minutes":1,"cast":{}}`,
  `{"scenes":[]}`,
  `{"minutes_left":1}`,
  `{"started":false}`,
  `{"step":"gown"}`,
]
