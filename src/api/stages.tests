// A production with three scenes and a first shot, for tests of call sheets and records.
import json
import time
import server/scenarios { Reply, TestClient }
import ../looks { StepPlan }
import ../samples { step }
import ./units { Unit, found, time_in, wardrobe_only }

// A production with Bo in makeup and Cy in wardrobe, and the time of its first shot.
pub data Stage { unit: Unit, bo: TestClient, cy: TestClient, first_shot: Moment }

pub fn slow_to_remove(plan: StepPlan) -> StepPlan { StepPlan { ..plan, removal_minutes: 15 } }

// Scene 1 has Ada at the ball, and scene 2 has Ben as a ghoul. In scene 3 Ada is the ghoul, and Cal
// is at the ball.
pub fn set_stage(first_shot_in: Duration) -> Stage {
  unit = found("ann")
  unit.put_look(
    "ball",
    [step("gown", :wardrobe, 15), step("face", :makeup, 30, ["gown"])].map(slow_to_remove),
  )
  unit.put_look("ghoul", [slow_to_remove(step("mask", :makeup, 120))])
  for (path, body) in [
    ("actors/Ada", `{}`),
    ("actors/Ben", `{}`),
    ("actors/Cal", `{}`),
    ("scenes/1", `{"minutes":60,"cast":{"Ada":"ball"}}`),
    ("scenes/2", `{"minutes":60,"cast":{"Ben":"ghoul"}}`),
    ("scenes/3", `{"minutes":60,"cast":{"Ada":"ghoul","Cal":"ball"}}`),
  ] {
    expect unit.put(path, body).status() == 204
  }

  bo = unit.hire("bo", `{"role":"artist","departments":["makeup"]}`)
  cy = unit.hire("cy", wardrobe_only)
  now = time_in(unit.get("board"), "now")
  Stage { unit, bo, cy, first_shot: now + first_shot_in }
}

// As set_stage, but Ada is alone in scene 3, so Cal is in no scene.
pub fn set_stage_without_cal() -> Stage {
  stage = set_stage(6h)
  stage.unit.cast_ada("3", "ghoul")
  stage
}

// Bo drafts a sheet. `scenes` is the rest of the query.
pub fn Stage.draft(self, scenes: Str = "") -> Reply {
  @bo.get("{@unit.path}/call-sheet?first_shot={time.format(@first_shot)}{scenes}")
}

pub fn Stage.sheet_through(self, last_scene: Str) -> Text {
  json.object().put("first_shot", time.format(@first_shot)).put("last_scene", last_scene).finish()
}

pub fn Stage.new_day(self, last_scene: Str) -> Reply {
  @unit.boss.post("{@unit.path}/new-day", @sheet_through(last_scene))
}

// A time in a reply, as "T-60" for an hour before the first shot, or "null".
pub fn Stage.time_at(self, reply: Reply, path: Str) -> Text {
  if reply.json_at(path) == "null" { return "null" }
  offset = time_in(reply, path) - @first_shot
  expect offset.round_down(1m) == offset
  if offset < 0s { "T{offset / 1m}" } else { "T+{offset / 1m}" }
}

// A sheet's starts, and then its calls.
pub fn Stage.read(self, sheet: Reply) -> Text {
  expect sheet.status() == 200
  starts = List.filled_by(sheet.int_at("scenes.size"), i => {
    "{sheet.text_at("scenes.{i}.name")} {@time_at(sheet, "scenes.{i}.start")}"
  })

  calls = List.filled_by(sheet.int_at("calls.size"), i => {
    "{sheet.text_at("calls.{i}.actor")} {@time_at(sheet, "calls.{i}.call_time")}"
  })

  (starts + calls).join(", ")
}

pub const two_scene_sheet = "1 T+0, 2 T+60, Ada T-105, Ben T-60"
pub const whole_sheet = "1 T+0, 2 T+60, 3 T+210, Ada T-135, Ben T-90, Cal T+15"

// Each scene on the board, whether it's today's, and its `planned_start` and `could_start`.
pub fn Stage.outlook(self) -> List<Text> {
  board = @unit.get("board")
  List.filled_by(board.int_at("scenes.size"), i => {
    day = if board.json_at("scenes.{i}.is_today") == "true" { "today" } else { "later" }
    times = ["planned_start", "could_start"].map(field => @time_at(board, "scenes.{i}.{field}"))
    "{board.text_at("scenes.{i}.name")} {day} {times.join(" ")}"
  })
}
