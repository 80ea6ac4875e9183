import ./looks { StepPlan }
import ./samples { ball, call_in, scene, shoot_of, step }

fn Shoot.order(self) -> Text { @schedule.map(planned => planned.name).join(" ") }

test "a new scene goes last, and a replaced one keeps its place" {
  var shoot = shoot_of([scene("1", []), scene("2", [])])
  shoot.put_scene(scene("1", [("Ada", "ball")]))
  shoot.put_scene(scene("0", []))
  expect shoot.order() == "1 2 0" and shoot.schedule[0].cast.size == 1
}

test "a new order names each scene once" {
  var shoot = shoot_of([scene("1", []), scene("2", []), scene("3", [])])
  expect shoot.reorder(["2", "1"]) fails :wrong_scenes
  expect shoot.reorder(["2", "1", "1"]) fails :wrong_scenes
  expect shoot.reorder(["2", "1", "3", "3"]) fails :wrong_scenes
  expect shoot.reorder(["2", "1", "4"]) fails :wrong_scenes
  shoot.reorder(["3", "1", "2"])
  expect shoot.order() == "3 1 2"
}

test "a scene's actors and looks exist for as long as it does" {
  var shoot = shoot_of([scene("1", [("Ada", "ball")])])
  expect shoot.put_scene(scene("2", [("Zed", "ball")])) fails :unknown_actor
  expect shoot.put_scene(scene("2", [("Ada", "beach")])) fails :unknown_look
  expect shoot.remove_actor("Ada") fails :in_a_scene
  expect shoot.remove_look("ball") fails :in_a_scene

  shoot.remove_scene("1")
  shoot.remove_actor("Ada")
  shoot.remove_look("ball")
  expect shoot.actors.size == 2 and shoot.looks.size == 1
}

test "a full production takes replacements, but nothing new" {
  var shoot = Shoot()
  for i in 0..300 { shoot.put_look("{i}", ball()) }
  for i in 0..200 { shoot.put_actor("{i}", none) }
  for i in 0..100 {
    shoot.put_scene(scene("{i}", List.filled_by(20, j => ("{j}", "0"))))
  }

  expect shoot.put_look("new", ball()) fails :full
  expect shoot.put_actor("new", none) fails :full
  expect shoot.put_scene(scene("new", [])) fails :full
  expect shoot.put_scene(scene("0", List.filled_by(21, j => ("{j}", "0")))) fails :full

  shoot.put_look("0", ball())
  shoot.put_actor("0", none)
  shoot.put_scene(scene("0", List.filled_by(20, j => ("{j}", "1"))))
}

const dawn = Moment.epoch()

// Sits an actor down for the first task that's on offer.
fn Shoot.seat(edit self, actor: Name) {
  @start_job(
    actor,
    Job { id: "j", artist: "{actor}'s artist", task: @useful_tasks(actor)[0], due: dawn },
    dawn,
  )
}

fn Shoot.prepare(edit self, actor: Name) {
  while not @useful_tasks(actor).is_empty() {
    @seat(actor)
    @end_job(actor, :finished)
  }
}

test "a look stays on while an earlier scene needs it, and a new order changes it" {
  var shoot = shoot_of([scene("1", [("Ada", "ball")]), scene("2", [("Ada", "street")])])
  shoot.prepare("Ada")
  expect shoot.actors["Ada"].outfit.is_look(ball())

  shoot.reorder(["2", "1"])
  expect shoot.useful_tasks("Ada").map(task => task.direction) == [:take_off]
  shoot.reorder(["1", "2"])
  expect shoot.useful_tasks("Ada").is_empty()
}

test "an actor in a chair can't be given to another artist, or removed" {
  var shoot = shoot_of([scene("1", [("Ada", "ball")])])
  shoot.seat("Ada")
  expect not shoot.is_available("Ada", dawn) and shoot.in_chair_of("Ada's artist") == "Ada"

  shoot.remove_scene("1")
  expect shoot.remove_actor("Ada") fails :in_a_chair
}

test "how a job ends decides what's left to do" {
  (outcome, minutes_left) =
    each((Outcome.finished, 40), (Outcome.untouched, 60), (Outcome.half_done, 65))
  var shoot = shoot_of([scene("1", [("Ada", "ball")])])
  shoot.seat("Ada")
  shoot.end_job("Ada", outcome)
  expect shoot.is_available("Ada", dawn)
    and shoot.actors["Ada"].outfit.minutes_to(ball()) == minutes_left
}

test "a scene starts only when all of its cast are here, out of their chairs and in their looks" {
  var shoot =
    shoot_of([scene("1", [("Ada", "ball"), ("Ben", "street")]), scene("2", [("Ada", "street")])])
  shoot.prepare("Ada")
  expect shoot.waiting_for(shoot.schedule[0], dawn) == ["Ben"]
  expect shoot.start_filming("1", dawn) fails :not_ready
  expect shoot.start_filming("2", dawn) fails :not_ready

  shoot.prepare("Ben")
  shoot.put_actor("Ben", dawn + 1m)
  expect shoot.start_filming("1", dawn) fails :not_ready

  shoot.reorder(["2", "1"])
  shoot.seat("Ada")
  expect shoot.start_filming("1", dawn + 1m) fails :not_ready
  shoot.end_job("Ada", :untouched)
  shoot.start_filming("1", dawn + 1m)
}

test "a scene that's being filmed keeps its cast, whatever the order becomes" {
  var shoot =
    shoot_of([scene("1", [("Ada", "ball")]), scene("2", [("Ada", "street")]), scene("3", [])])
  shoot.prepare("Ada")
  shoot.start_filming("1", dawn)
  shoot.reorder(["2", "1", "3"])
  expect not shoot.is_available("Ada", dawn)
  expect shoot.put_scene(scene("1", [])) fails :filming
  expect shoot.remove_scene("1") fails :filming
  expect shoot.start_filming("3", dawn) fails :filming
  expect shoot.wrap("3") fails :not_filming

  shoot.stop_filming("1")
  expect shoot.is_available("Ada", dawn) and shoot.order() == "2 1 3"
}

test "a new day waits for the chairs and the camera, and then everyone starts again" {
  var shoot = shoot_of([scene("1", [("Ada", "ball")]), scene("2", [("Ben", "ball")])])
  shoot.prepare("Ada")
  shoot.start_filming("1", dawn)
  expect shoot.start_new_day() fails :filming
  shoot.stop_filming("1")
  shoot.seat("Ben")
  expect shoot.start_new_day() fails :in_a_chair
  shoot.end_job("Ben", :finished)

  shoot.start_new_day()
  expect shoot.actors.all((_, actor) => actor.outfit.layers.is_empty()) and shoot.order() == "1 2"
}

test "a new day keeps the call times" {
  var shoot = shoot_of([scene("1", [("Ada", "ball")])])
  shoot.put_actor("Ada", dawn + 1h)
  shoot.start_new_day()
  expect not shoot.is_available("Ada", dawn + 59m) and shoot.is_available("Ada", dawn + 1h)
}

// The steps cap, base and mask, which go on in that order, and have these orders.
fn ghoul(name: Name, base_after: [Name], mask_after: [Name], shared: Bool = true) -> Look {
  plans = [
    step("cap", :hair, 1),
    step("base", :makeup, 10, base_after),
    step("mask", :makeup, 180, mask_after),
  ]
  Look(name, plans.map(plan => StepPlan { ..plan, shared }))
}

// Ada is ready for scene 1 as a ghoul. Scene 2 has her as a wraith, which shares its steps.
fn ready_ghoul() -> Shoot {
  var shoot = shoot_of([])
  shoot.put_look("ghoul", ghoul("ghoul", [], []))
  shoot.put_look("wraith", ghoul("wraith", [], []))
  shoot.put_scene(scene("1", [("Ada", "ghoul")]))
  shoot.put_scene(scene("2", [("Ada", "wraith")]))
  shoot.prepare("Ada")
  shoot
}

fn Shoot.readiness(self) -> List<Bool> { @schedule.map(planned => @is_ready(planned, dawn)) }

test "an added order counts as kept for another look only if a scene has the actor in it" {
  is_cast = each(false, true)
  var shoot = ready_ghoul()
  if not is_cast { shoot.put_scene(scene("2", [("Ben", "wraith")])) }
  shoot.put_look("wraith", ghoul("wraith", [], ["base"]))
  shoot.put_scene(scene("2", [("Ada", "wraith")]))
  expect shoot.readiness() == [true, is_cast]

  // If the step doesn't count for that look now, saving it again changes nothing.
  shoot.put_look("wraith", ghoul("wraith", [], ["base"]))
  expect shoot.readiness() == [true, is_cast]
  shoot.put_look("ghoul", ghoul("ghoul", [], ["base"]))
  expect shoot.readiness() == [true, true]
  shoot.put_look("ghoul", ghoul("ghoul", [], []))
  expect shoot.readiness() == [true, true]
}

test "another look's added order only binds a step that it shares before and after the edit" {
  (was_shared, is_shared) = (each(false, true), each(false, true))
  var shoot = ready_ghoul()
  shoot.put_look("wraith", ghoul("wraith", [], [], shared: was_shared))
  before = copy shoot.actors
  shoot.put_look("wraith", ghoul("wraith", [], ["base"], shared: is_shared))
  expect (shoot.actors != before) == (was_shared and is_shared)
}

test "another look's added order binds a step that's going on, even if its scene isn't today's" {
  var shoot = ready_ghoul()
  shoot.record_not_on("Ada", "mask")
  call_in(edit shoot, ["Ada"], 1, dawn)
  shoot.seat("Ada")
  shoot.put_look("wraith", ghoul("wraith", [], ["base"]))
  shoot.end_job("Ada", :finished)
  expect shoot.readiness() == [true, true]
  expect shoot.actors["Ada"].outfit.layers[2].step.look() == "ghoul"
}

test "an edit to sharing reaches a step whose order changes too" {
  var shoot = ready_ghoul()
  shoot.put_look("ghoul", ghoul("ghoul", [], ["base"], shared: false))
  expect shoot.readiness() == [true, false]
  shoot.put_look("ghoul", ghoul("ghoul", ["cap"], []))
  expect shoot.readiness() == [true, true]
}

test "each order that an edit adds is judged by itself" {
  var shoot = ready_ghoul()
  plans = [
    step("cap", :hair, 1),
    step("mask", :makeup, 180),
    step("base", :makeup, 10, ["cap", "mask"]),
  ]
  shoot.put_look("ghoul", Look("ghoul", plans))
  expect shoot.actors["Ada"].outfit.minutes_to(shoot.looks["ghoul"]) == 5 + 10
  expect shoot.actors["Ada"].outfit.layers.map(layer => layer.step.part.after) == [[], ["cap"], []]
}

test "an order that wasn't kept when it was added stays so if the look is saved again" {
  var shoot = ready_ghoul()
  shoot.put_look("ghoul", Look("ghoul", [step("cap", :hair, 1), step("mask", :makeup, 180)]))
  shoot.seat("Ada")
  expect shoot.actors["Ada"].job?.task.step.part.name == "base"

  shoot.put_look("ghoul", ghoul("ghoul", [], ["base"]))
  shoot.end_job("Ada", :untouched)
  shoot.put_look("ghoul", ghoul("ghoul", [], ["base"]))
  expect shoot.readiness() == [false, true]
}

test "an actor who's off isn't here, even for a look with no steps, until they're saved again" {
  var shoot = shoot_of([])
  shoot.put_look("bare", Look("bare", []))
  shoot.put_scene(scene("1", [("Ada", "bare"), ("Ben", "bare")]))
  shoot.put_actor("Ben", dawn - 1h)
  call_in(edit shoot, ["Ada"], 1, dawn)
  expect shoot.actors["Ada"].call_time == dawn and shoot.actors["Ben"].call_time is none
  expect not shoot.is_available("Ben", dawn)
  expect shoot.waiting_for(shoot.schedule[0], dawn) == ["Ben"]
  expect shoot.start_filming("1", dawn) fails :not_ready

  shoot.put_actor("Ben", none)
  expect shoot.is_available("Ben", dawn) and shoot.readiness() == [true]
}

fn Shoot.today(self) -> Text { @todays_scenes().map(planned => planned.name).join(" ") }

test "nothing goes on or comes off for a scene that isn't today's, until a day with no sheet" {
  var shoot = shoot_of([scene("1", [("Ada", "ball")]), scene("2", [("Ada", "street")])])
  call_in(edit shoot, ["Ada"], 1, dawn)
  shoot.prepare("Ada")
  shoot.start_filming("1", dawn)
  shoot.wrap("1")
  expect shoot.today() == "" and shoot.useful_tasks("Ada").is_empty()

  shoot.start_new_day()
  expect shoot.today() == "2" and not shoot.useful_tasks("Ada").is_empty()
  expect shoot.actors["Ada"].call_time == dawn and shoot.is_available("Ben", dawn)
}

test "an edited scene stays on the sheet, but a new one doesn't take a removed one's place" {
  var shoot = shoot_of([scene("1", []), scene("2", [])])
  call_in(edit shoot, [], 2, dawn)
  shoot.put_scene(scene("1", [("Ada", "ball")]))
  shoot.put_scene(scene("3", []))
  expect shoot.today() == "1 2"

  shoot.remove_scene("3")
  expect shoot.today() == "1 2"
  shoot.remove_scene("2")
  shoot.put_scene(scene("2", []))
  expect shoot.today() == "1" and shoot.day?.planned_starts.keys() == ["1"]
}

test "after a new order, today runs through the last of its scenes, or the one that's named" {
  var shoot = shoot_of([scene("1", []), scene("2", []), scene("3", []), scene("4", [])])
  call_in(edit shoot, [], 2, dawn)
  shoot.reorder(["1", "3", "2", "4"])
  expect shoot.today() == "1 3 2"
  shoot.reorder(["1", "2", "3", "4"])
  expect shoot.today() == "1 2 3"
  shoot.reorder(["4", "1", "2", "3"], "4")
  expect shoot.today() == "4" and shoot.day?.planned_starts.keys() == ["1", "2"]

  shoot.remove_scene("4")
  shoot.reorder(["3", "2", "1"])
  expect shoot.today() == ""
}

test "today can only end at a scheduled scene, while a sheet is in force" {
  var shoot = shoot_of([scene("1", []), scene("2", [])])
  expect shoot.reorder(["2", "1"], "1") fails :wrong_last_scene
  call_in(edit shoot, [], 1, dawn)
  expect shoot.reorder(["2", "1"], "3") fails :wrong_last_scene
  expect shoot.order() == "1 2" and shoot.today() == "1"
}

test "recording each step leaves the shoot just as artists would have" {
  var recorded = shoot_of([scene("1", [("Ada", "ball"), ("Ben", "ball")])])
  var worked = copy recorded
  for own in ball().steps { recorded.record_already_on("Ada", own.part.name) }
  worked.prepare("Ada")
  expect recorded == worked
}

test "a step can't be recorded before one that it must follow" {
  var shoot = shoot_of([scene("1", [("Ada", "ball")])])
  before = copy shoot
  expect shoot.record_already_on("Ada", "updo") fails :out_of_order
  expect shoot == before

  shoot.record_already_on("Ada", "costume")
  shoot.record_already_on("Ada", "updo")
  expect shoot.useful_tasks("Ada").map(task => task.step.part.name) == ["base"]
}

test "recording a shared step that stayed on leaves it with the look that it went on for" {
  var shoot = ready_ghoul()
  shoot.reorder(["2", "1"])
  before = copy shoot
  shoot.record_already_on("Ada", "mask")
  expect shoot == before
}

test "another look's step of the same name doesn't count as already on" {
  var shoot = shoot_of([scene("1", [("Ada", "ball")]), scene("2", [("Ada", "street")])])
  shoot.prepare("Ada")
  shoot.reorder(["2", "1"])
  expect shoot.record_already_on("Ada", each("base", "costume")) fails :still_wearing
}

test "a record gets the first refusal that applies" {
  var shoot = shoot_of([scene("1", [("Ada", "street")]), scene("2", [("Ada", "ball")])])
  call_in(edit shoot, ["Ada"], 2, dawn)
  shoot.prepare("Ada")
  shoot.start_filming("1", dawn)
  shoot.reorder(["2", "1"])
  expect shoot.record_already_on("Ada", "updo") fails :filming
  shoot.stop_filming("1")
  expect shoot.record_already_on("Ada", "updo") fails :still_wearing
  shoot.seat("Ada")
  expect shoot.record_already_on("Ada", "updo") fails :in_a_chair

  shoot.put_scene(scene("0", []))
  shoot.reorder(["0", "2", "1"], "0")
  expect shoot.record_already_on("Ada", "updo") fails :not_today
  expect shoot.record_already_on("Ada", "hat") fails :unknown_step
}

test "nothing is recorded for an actor who's off, even in one of today's scenes" {
  var shoot = shoot_of([scene("1", [("Ada", "ball")])])
  call_in(edit shoot, [], 1, dawn)
  expect shoot.record_already_on("Ada", "base") fails :not_today
}

test "a correction gets the first refusal that applies" {
  var shoot = shoot_of([scene("1", [("Ada", "ball")]), scene("2", [("Ada", "street")])])
  shoot.prepare("Ada")
  shoot.start_filming("1", dawn)
  expect shoot.record_not_on("Ada", "hat") fails :not_worn
  expect shoot.record_not_on("Ada", "costume") fails :filming
  shoot.wrap("1")
  expect shoot.record_not_on("Ada", "costume") fails :covered
  shoot.seat("Ada")
  expect shoot.record_not_on("Ada", "hat") fails :not_worn
  expect shoot.record_not_on("Ada", "costume") fails :in_a_chair
}

test "a spoiled step can be corrected, and only that actor's goes" {
  var shoot = shoot_of([scene("1", [("Ada", "ball"), ("Ben", "ball")])])
  shoot.prepare("Ben")
  before = copy shoot
  shoot.seat("Ada")
  expect shoot.record_not_on("Ada", "base") fails :not_worn
  shoot.end_job("Ada", :half_done)
  shoot.record_not_on("Ada", "base")
  expect shoot == before
}

test "a correction keeps to an order that its look has dropped, and needs no scene today" {
  var shoot = ready_ghoul()
  shoot.put_look("ghoul", ghoul("ghoul", [], ["base"]))
  shoot.put_look("ghoul", ghoul("ghoul", [], []))
  call_in(edit shoot, [], 0, dawn)
  expect shoot.record_not_on("Ada", "base") fails :covered
  shoot.record_not_on("Ada", "cap")
  expect shoot.actors["Ada"].outfit.layers.map(layer => layer.step.part.name) == ["base", "mask"]
}
