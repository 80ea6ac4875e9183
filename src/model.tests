// Plays generated days on the real shoot and on a slow model of the rules, which shares none of its
// logic. There are three each of actors, looks, scenes and artists, so that they often collide.
import random
import ./actors { Outcome }
import ./chairs
import ./days { Day }
import ./forecast
import ./looks { Department, Look, Name, StepPlan }
import ./queue { Artist }
import ./refusals { Refusal }
import ./shoots { Scene, Shoot }

type Three = Int where 0 <= it < 3

// Bit i of `after` says whether a step follows the i-th one.
data DrawnStep { department: Department, minutes: Three, removal: Three, after: u8, shared: Bool }

// An edit that leaves a step's name and department alone, and its order unless `after` is given.
data Touch { minutes: Three, removal: Three, shared: Bool, after: u8? }

type Event =
  | design(Three, List<DrawnStep>)
  | retouch(Three, [Touch; 4])
  | rearrange(Three, is_reversed: Bool, [u8; 4])
  | cast(Three, [Three?; 3])
  | move_first(Three, last_scene: Three?)
  | new_day(last_at: Three?, wait: Three)
  | call(Three)
  | ask(Three)
  | end(Three, Outcome)
  | work(Three)
  | record(actor: Three, steps: [u8; 3])
  | correct(actor: Three, step: u8)
  | start(Three)
  | wrap
  | postpone

// What an artist puts on. Its minutes, and whether it's shared, are looked up in the latest plan.
// Once it's in a chair, its `after` has the orders that it's bound by, and `turn` says when it went
// on.
data Shape { name: Name, department: Department, after: List<Name> }
data Piece { shape: Shape, made_for: Three, is_spoiled: Bool = false, turn: Int = 0 }
data Move { actor: Three, piece: Piece, is_removal: Bool }
data Shot { name: Name, cast: [Three?; 3] }

data Model {
  looks: List<List<Piece>> = [[], [], []],
  plans: Map<(Three, Name, Department), StepPlan> = Map(),
  worn: List<List<Piece>> = [[], [], []],
  chairs: List<Move?> = [none, none, none],
  schedule: List<Shot> = [],
  filming: Shot? = none,
  turns: Int = 0,
  today: Set<Name>? = none,
  is_off: [Bool; 3] = [false; 3],
}

fn Model.is_today(self, shot: Shot) -> Bool { @today?.has(shot.name) else true }

// The look for the first of today's scenes that an actor is in, and that scene's position.
fn Model.first_part(self, actor: Three) -> (Three, Size)? {
  at = try @schedule.find_where(shot => @is_today(shot) and shot.cast[actor] is not none)
  (try @schedule[at].cast[actor], at)
}

fn Model.plan(self, piece: Piece) -> read StepPlan {
  @plans[(piece.made_for, piece.shape.name, piece.shape.department)]
}

// Whether a piece that's worn, or going on, will do for one that a look asks for.
fn Model.will_do(self, piece: Piece, wanted: Piece) -> Bool {
  (piece.shape.name, piece.shape.department) == (wanted.shape.name, wanted.shape.department)
    and (piece.made_for == wanted.made_for or (@plan(piece).shared and @plan(wanted).shared))
    and Set.of(piece.shape.after).has_all(Set.of(wanted.shape.after))
}

fn Model.can_stay(self, actor: Three, piece: Piece, look: Three) -> Bool {
  not piece.is_spoiled
    and @looks[look].any(wanted => @will_do(piece, wanted))
    and @worn[actor].all(
      under => not piece.shape.after.has(under.shape.name) or @can_stay(actor, under, look)
    )
}

// All that's left to do before an actor wears a look.
fn Model.to_do(self, actor: Three, look: Three) -> List<Move> {
  staying = @worn[actor].filter(piece => @can_stay(actor, piece, look))
  off = @worn[actor].filter(piece => not staying.has(piece))
  on = @looks[look].filter(piece => not staying.any(kept => @will_do(kept, piece)))
  off.map(piece => Move { actor, piece, is_removal: true })
    + on.map(piece => Move { actor, piece, is_removal: false })
}

fn Move.has_to_follow(self, other: Move) -> Bool {
  if @is_removal {
    return other.is_removal and other.piece.shape.after.has(@piece.shape.name)
  }

  other.is_removal or @piece.shape.after.has(other.piece.shape.name)
}

fn Model.minutes(self, move: Move) -> Int {
  if move.is_removal { @plan(move.piece).removal_minutes } else { @plan(move.piece).minutes }
}

fn Model.is_seated(self, actor: Three) -> Bool { @chairs.any(chair => chair?.actor == actor) }

// The moves that an artist could make on the most urgent actor that they can help.
fn Model.choices(self, artist: Artist) -> List<Move> {
  var ranked = List<(Int, Int, List<Move>)>()
  for actor in 0..3 {
    if @is_seated(actor) or (@filming is some(shot) and shot.cast[actor] is not none) { continue }
    if @is_off[actor] { continue }
    (look, at) = @first_part(actor) else continue
    all = @to_do(actor, look)
    moves = all.filter(move => {
      artist.departments.has(move.piece.shape.department)
        and not all.any(other => move.has_to_follow(other))
    })

    if not moves.is_empty() { ranked.push((at, -all.sum(move => @minutes(move)), moves)) }
  }

  ranked.sort_by(entry => (entry.0, entry.1))
  if ranked.is_empty() { [] } else { ranked[0].2 }
}

// Whether a piece that's going on could stay on for the actor's first scene. A removal has to be
// one that the scene calls for, with nothing else to be done before it.
fn Model.needs(self, move: Move) -> Bool {
  (look, _) = @first_part(move.actor) else return false
  if not move.is_removal { return @can_stay(move.actor, move.piece, look) }

  all = @to_do(move.actor, look)
  all.any(wanted => {
    wanted.is_removal
      and @will_do(move.piece, wanted.piece)
      and not all.any(other => wanted.has_to_follow(other))
  })
}

fn Piece.is_made_from(self, look: Three, plan: StepPlan) -> Bool {
  (@made_for, @shape.name, @shape.department) == (look, plan.name, plan.department)
}

// Whether an order that's being added to a look's step can bind this piece of an actor's.
fn Model.is_reached_by(self, actor: Three, piece: Piece, look: Three, plan: StepPlan) -> Bool {
  if piece.made_for == look { return piece.is_made_from(look, plan) }

  @looks[look].any(wanted => wanted.is_made_from(look, plan) and @will_do(piece, wanted))
    and plan.shared
    and @schedule.any(shot => shot.cast[actor] == look)
}

// An edit has a look's step follow `earlier`, which it didn't before.
fn Model.add_order(edit self, look: Three, plan: StepPlan, earlier: Name) {
  before = copy self
  for actor in 0..3 {
    since = @worn[actor].first_where(piece => piece.shape.name == earlier)?.turn else continue
    if @chairs.any(chair => {
      chair is some(move) and move.actor == actor and move.piece.shape.name == earlier
    }) {
      continue
    }

    for edit piece in @worn[actor] {
      if before.is_reached_by(actor, piece, look, plan) and since < piece.turn {
        piece.shape.after.push(earlier)
      }
    }

    for edit chair in @chairs {
      if edit chair is some(move) and move.actor == actor {
        edit piece = move.piece
        if before.is_reached_by(actor, piece, look, plan) and since < piece.turn {
          piece.shape.after.push(earlier)
        }
      }
    }
  }
}

// The piece that recording a step would put on, or none if it's on already.
fn Model.to_record(self, actor: Three, step: Name) -> Piece? {
  shot = @schedule.first_where(it => it.cast[actor] is not none) else fail Refusal.unknown_step
  look = shot.cast[actor] else panic("the actor is in that scene")
  if not @looks[look].any(piece => piece.shape.name == step) { fail Refusal.unknown_step }
  if @is_off[actor] or not @is_today(shot) { fail Refusal.not_today }
  if @is_seated(actor) { fail Refusal.in_a_chair }
  if @filming is some(filmed) and filmed.cast[actor] is not none { fail Refusal.filming }

  all = @to_do(actor, look)
  if all.any(move => move.is_removal) { fail Refusal.still_wearing }
  wanted = try all.first_where(move => move.piece.shape.name == step)
  if all.any(other => wanted.has_to_follow(other)) { fail Refusal.out_of_order }
  wanted.piece
}

// Why an actor can't be counted as not wearing a step, if they can't.
fn Model.objection_to_correcting(self, actor: Three, step: Name) -> Refusal? {
  if not @worn[actor].any(piece => piece.shape.name == step) { return :not_worn }
  if @is_seated(actor) { return :in_a_chair }
  if @filming is some(filmed) and filmed.cast[actor] is not none { return :filming }
  if @worn[actor].any(piece => piece.shape.after.has(step)) { return :covered }
  none
}

fn Model.is_ready(self, shot: Shot) -> Bool {
  every actor in 0..3 {
    if shot.cast[actor] is some(look) {
      not @is_off[actor] and not @is_seated(actor) and @to_do(actor, look).is_empty()
    }
  }
}

const now = Moment.epoch()

const artists: List<Artist> = [
  Artist { id: "0", departments: [:hair] },
  Artist { id: "1", departments: [:makeup, :wardrobe] },
  Artist { id: "2", departments: [:hair, :makeup, :wardrobe] },
]

// The real shoot and the model, which are given the same events.
data Twins { shoot: Shoot = Shoot(), model: Model = Model {} }

// The names of the steps whose bits are set.
fn names_of(above: [StepPlan], bits: u8) -> List<Name> {
  var names = List<Name>()
  for i, plan in above {
    if (bits >> i) & 1 == 1 { names.push(plan.name) }
  }

  names
}

fn Twins.design(edit self, look: Three, drawn: [DrawnStep]) {
  var plans = List<StepPlan>()
  for i, step in drawn.first_items(4) {
    DrawnStep { department, minutes, removal, after, shared } = step
    plans.push(StepPlan {
      name: "{i}",
      department,
      minutes,
      removal_minutes: removal,
      after: names_of(plans, after),
      shared,
    })
  }

  @put_look(look, plans)
}

fn Twins.retouch(edit self, look: Three, touches: [Touch; 4]) {
  var plans = @model.looks[look].map(piece => copy @model.plan(piece))
  for i in 0..plans.size {
    Touch { minutes, removal, shared, after } = touches[i]
    plans[i] = StepPlan { ..plans[i], minutes, removal_minutes: removal, shared }
    if after is some(bits) { plans[i].after = names_of(plans[..i], bits) }
  }

  @put_look(look, plans)
}

// Changes nothing but the orders, which may now run the other way.
fn Twins.rearrange(edit self, look: Three, is_reversed: Bool, afters: [u8; 4]) {
  var plans = @model.looks[look].map(piece => copy @model.plan(piece))
  if is_reversed { plans.reverse() }
  for i in 0..plans.size { plans[i].after = names_of(plans[..i], afters[i]) }
  @put_look(look, plans)
}

fn Twins.put_look(edit self, look: Three, plans: [StepPlan]) {
  @shoot.put_look("{look}", Look("{look}", plans))
  for plan in plans {
    for earlier in plan.after {
      is_old = @model.looks[look].any(piece => {
        piece.is_made_from(look, plan) and piece.shape.after.has(earlier)
      })

      if not is_old { @model.add_order(look, plan, earlier) }
    }
  }

  @model.looks[look].clear()
  for plan in plans {
    shape = Shape { name: plan.name, department: plan.department, after: plan.after }
    @model.looks[look].push(Piece { shape, made_for: look })
    @model.plans[(look, plan.name, plan.department)] = plan
  }
}

fn Twins.cast(edit self, shot: Shot) {
  if @model.filming?.name == shot.name { return }
  var cast = Map<Name, Name>()
  for actor, part in shot.cast {
    if part is some(look) { cast["{actor}"] = "{look}" }
  }

  @shoot.put_scene(Scene { name: shot.name, minutes: 4, cast })

  match @model.schedule.find_where(other => other.name == shot.name) {
    some(at) => @model.schedule[at] = shot
    none => @model.schedule.push(shot)
  }
}

fn Twins.move_first(edit self, scene: Name, last_scene: Name?) {
  order = @model.schedule.sorted_by(shot => shot.name != scene)
  names = order.map(shot => shot.name)
  if last_scene is some(last) and (@model.today is none or not names.has(last)) {
    expect @shoot.reorder(names, last) fails :wrong_last_scene
    return
  }

  @shoot.reorder(names, last_scene)
  @model.schedule = order
  today = @model.today else return
  var through = copy names
  while through.last() is some(name)
      and not (if last_scene is none { today.has(name) } else { last_scene == name }) {
    _ = through.pop()
  }

  @model.today = Set.of(through)
}

// With `last_at`, the day has a sheet, which calls the cast of the scenes through that position.
fn Twins.start_new_day(edit self, last_at: Three?, first_shot: Moment) {
  if @model.filming is not none or @model.chairs.any(chair => chair is not none) {
    expect @shoot.start_new_day() fails Refusal(_)
    return
  }

  @shoot.start_new_day()
  @model = Model { ..@model, worn: [[], [], []], today: none, is_off: [false; 3] }
  shots = copy @model.schedule.first_items((last_at else return) + 1)
  @model.today = Set.of(shots.map(shot => shot.name))

  var calls = Map<Name, Moment>()
  for actor in 0..3 {
    @model.is_off[actor] = shots.all(shot => shot.cast[actor] is none)
    if not @model.is_off[actor] { calls["{actor}"] = now }
  }

  @shoot.put_in_force(Day { first_shot, scene_count: shots.size }, calls)
}

fn Twins.ask(edit self, artist: Three) {
  taken = queue.take_next(edit @shoot, artists[artist], "job", now)
  if @model.chairs[artist] is none {
    choices = @model.choices(artists[artist])
    expect choices.is_empty() == (taken is none)
    job = @shoot.actors[taken else return].job else panic("the actor is in a chair")
    @model.chairs[artist] = choices.first_where(move => {
      move.piece.shape.name == job.task.step.part.name
        and move.is_removal == (job.task.direction is :take_off)
        and job.due == now + 1m * @model.minutes(move)
    })

    @model.turns += 1
    if edit @model.chairs[artist] is some(move) and not move.is_removal {
      move.piece.turn = @model.turns
    }
  }

  expect @model.chairs[artist] is some(move) and taken == "{move.actor}"
}

fn Twins.end(edit self, artist: Three, outcome: Outcome) {
  move = @model.chairs[artist].take() else return
  @shoot.end_job("{move.actor}", outcome)
  if outcome is :untouched { return }

  edit worn = @model.worn[move.actor]
  worn.retain(piece => piece.shape != move.piece.shape)
  if outcome is :half_done or not move.is_removal {
    worn.push(Piece { ..move.piece, is_spoiled: outcome is :half_done })
  }
}

fn Twins.record(edit self, actor: Three, step: Name) {
  before = copy @shoot
  missing = @model.to_record(actor, step) catch expected {
    @shoot.record_already_on("{actor}", step) catch refusal {
      expect refusal == expected and @shoot == before
      return
    }

    panic("the model refuses that record")
  }

  @shoot.record_already_on("{actor}", step)
  if missing is some(piece) {
    @model.turns += 1
    @model.worn[actor].push(Piece { ..piece, turn: @model.turns })
  } else {
    expect @shoot == before
  }
}

fn Twins.correct(edit self, actor: Three, step: Name) {
  (before, expected) = (copy @shoot, @model.objection_to_correcting(actor, step))
  @shoot.record_not_on("{actor}", step) catch refusal {
    expect refusal == expected and @shoot == before
    return
  }

  expect expected is none
  @model.worn[actor].retain(piece => piece.shape.name != step)
}

fn Twins.apply(edit self, event: Event) {
  match event {
    :design(look, drawn) => @design(look, drawn)
    :retouch(look, touches) => @retouch(look, touches)
    :rearrange(look, is_reversed, afters) => @rearrange(look, is_reversed, afters)
    :cast(scene, cast) => @cast(Shot { name: "{scene}", cast })
    :move_first(scene, last) => @move_first("{scene}", last.map(name => "{name}"))
    :new_day(last_at, wait) => @start_new_day(last_at, now + 3m * wait)
    :call(actor) => {
      @shoot.put_actor("{actor}", none)
      @model.is_off[actor] = false
    }
    :ask(artist) => @ask(artist)
    :end(artist, outcome) => @end(artist, outcome)
    :work(artist) => for _ in 0..5 {
      @ask(artist)
      @end(artist, :finished)
    }
    :record(actor, steps) => for step in steps { @record(actor, "{step % 4}") }
    :correct(actor, step) => @correct(actor, "{step % 4}")
    :start(at) => {
      shot = @model.schedule.get(at) else return
      if @model.filming is none and @model.is_ready(shot) {
        @shoot.start_filming(shot.name, now)
        @model.filming = shot
      } else {
        expect @shoot.start_filming(shot.name, now) fails Refusal(_)
      }
    }
    :wrap => if @model.filming.take() is some(shot) {
      @shoot.wrap(shot.name)
      @model.schedule.retain(other => other.name != shot.name)
      if edit @model.today is some(today) { today.swap_remove(shot.name) }
    }
    :postpone => if @model.filming.take() is some(shot) { @shoot.stop_filming(shot.name) }
  }
}

data Script { looks: [List<DrawnStep>; 3], casts: [[Three?; 3]; 3], events: List<Event> }

// Returns the shoot as the script leaves it.
fn play(script: Script) -> Shoot {
  var twins = Twins {}
  for i in 0..3 { twins.shoot.put_actor("{i}", none) }
  for i in 0..3 { twins.design(i, script.looks[i]) }
  for i in 0..3 { twins.cast(Shot { name: "{i}", cast: script.casts[i] }) }

  for event in script.events {
    twins.apply(event)
    expect twins.shoot.schedule.map(scene => (scene.name, twins.shoot.is_ready(scene, now)))
      == twins.model.schedule.map(shot => (shot.name, twins.model.is_ready(shot)))

    expect twins.shoot.todays_scenes().map(scene => scene.name)
      == twins.model.schedule.filter(shot => twins.model.is_today(shot)).map(shot => shot.name)

    for chair in twins.model.chairs {
      move = chair else continue
      expect chairs.view(twins.shoot, "{move.actor}").is_needed == twins.model.needs(move)
    }
  }

  twins.shoot
}

test "the queue and readiness agree with the model, however the plan changes" (
  scripts: [Script; 20],
) {
  for script in scripts { _ = play(script) }
}

fn pick(edit rng: random.Rng) -> Three { Three(rng.below(3)) }

// Each bit is set a quarter of the time.
fn few_orders(edit rng: random.Rng) -> u8 { u8(rng.below(16)) & u8(rng.below(16)) }

// Its steps are mostly the same as another such look's, and mostly shared.
fn alike_look(edit rng: random.Rng) -> List<DrawnStep> {
  List.filled_by(2 + rng.below(3), i => DrawnStep {
    department: Department.all[if rng.chance(0.1) { rng.below(3) } else { i % 3 }],
    minutes: pick(edit rng),
    removal: pick(edit rng),
    after: few_orders(edit rng),
    shared: rng.chance(0.8),
  })
}

fn busy_cast(edit rng: random.Rng) -> [Three?; 3] {
  var cast: [Three?; 3] = [none; 3]
  for edit look in cast {
    if rng.chance(0.8) { look = pick(edit rng) }
  }

  cast
}

fn busy_event(edit rng: random.Rng) -> Event {
  which = pick(edit rng)
  match rng.below(17) {
    0..=1 => :design(which, alike_look(edit rng))
    2..=3 => {
      afters = [0, few_orders(edit rng), few_orders(edit rng), few_orders(edit rng)]
      :rearrange(which, rng.chance(0.2), afters)
    }
    4 => :cast(which, busy_cast(edit rng))
    5 => :move_first(which, none)
    6 => :work(which)
    7 => :end(which, Outcome.all[rng.below(3)])
    8..=10 => :end(which, :finished)
    11 => :correct(which, u8(rng.below(4)))
    else => :ask(which)
  }
}

// A generated script seldom has a step that two looks share, or a change of plan halfway through a
// look. These have little else.
test "the model agrees while looks that share steps are edited under the artists" (seed: u64) {
  var rng = random.new(seed)
  _ = play(Script {
    looks: [alike_look(edit rng), alike_look(edit rng), alike_look(edit rng)],
    casts: [busy_cast(edit rng), busy_cast(edit rng), busy_cast(edit rng)],
    events: List.filled_by(200, _ => busy_event(edit rng)),
  })
}

// Runs the real queue a minute at a time until today's scenes are shot, or the next one needs
// someone who's off, and returns when each started.
fn live_through(take start: Shoot) -> Map<Name, Moment> {
  var shoot = start, time = now, starts = Map<Name, Moment>()
  while shoot.todays_scenes().first() is some(next)
      and (shoot.filming is not none or next.cast.all((name, _) => not shoot.actors[name].is_off)) {
    expect time < now + 24h
    for name in shoot.actors.keys() {
      if shoot.actors[name].job is some(job) and job.due <= time { shoot.end_job(name, :finished) }
    }

    if shoot.filming is some(filming) and filming.due <= time { shoot.wrap(filming.scene.name) }
    if shoot.filming is none
        and shoot.todays_scenes().first() is some(scene)
        and (shoot.day?.first_shot else time) <= time
        and shoot.is_ready(scene, time) {
      starts[scene.name] = time
      shoot.start_filming(scene.name, time)
    }

    for artist in artists { _ = queue.take_next(edit shoot, artist, "job", time) }
    if not shoot.actors.any((_, actor) => actor.job?.due == time) { time += 1m }
  }

  starts
}

test "each of today's scenes gets shot, at the time that was forecast" (
  cases: [(Script, [Three; 3]); 20],
) {
  for (script, lateness) in cases {
    var shoot = play(script)
    for actor, minutes in lateness {
      if not shoot.actors["{actor}"].is_off { shoot.put_actor("{actor}", now + 2m * minutes) }
    }

    starts = forecast.start_times(shoot, artists, now, shoot.schedule.size)
    expect starts == live_through(shoot)

    first_start = starts.values().first()
    found = forecast.meanwhile(shoot, artists, now, first_start) else continue
    shoot.start_filming(found.scene.name, now)
    planned = first_start else {
      expect found.delay == 0s and live_through(shoot).is_empty()
      continue
    }

    expect max(live_through(shoot).values()[0], planned) == planned + found.delay
  }
}
