// Drafts a call sheet: when each scene starts, and the latest that each actor can come in for that.
// Times are worked out in minutes after the first shot, so the date can't affect them.
import error
import json { Json }
import ./days { Day }
import ./dry_runs { Script }
import ./forecast
import ./looks { Name }
import ./queue { Artist }
import ./shoots { Shoot }

pub data Start { name: Name, start: Moment }
pub data Call { actor: Name, call_time: Moment }
pub data Sheet is Json { scenes: List<Start>, calls: List<Call> }

// For a new day, and a sheet that starts at the first scheduled scene.
pub fn Sheet.put_in_force(self, edit shoot: Shoot, first_shot: Moment) {
  planned_starts = Map.of(@scenes, scene => (scene.name, scene.start))
  calls = Map.of(@calls, call => (call.actor, call.call_time))
  shoot.put_in_force(Day { first_shot, scene_count: @scenes.size, planned_starts }, calls)
}

// Why there's no sheet, in the order in which these are checked.
pub table SheetRefusal | code: error.Sentence | message: error.Sentence {
  wrong_range          | "wrong_scenes"       | "a sheet runs from one scheduled scene to the same or a later one"
  unstaffed            | "unstaffed"          | "the work needs a department that has no artist"
  too_long             | "too_long"           | "the first scene needs over 12 hours of preparing, or another starts over 24 hours after it"
  too_big              | "too_big"            | "that's too many actors and steps for one sheet"
}

pub fn SheetRefusal.to_error(self) -> error.Error { error.conflict(@message, @code) }

const earliest_call = -12 * 60
const latest_start = 24 * 60
const quarter_hour = 15

// Each actor takes up to 145 dry runs, whose length goes by the appearances and their steps.
const max_size = 300_000

// All that a sheet depends on. Its shoot has just the sheet's scenes, with their looks and their
// cast, who wear nothing and have no calls.
pub type Basis { shoot: Shoot, artists: List<Artist> }

// By default, a sheet runs from the first scheduled scene to the last.
pub fn Basis.new(
  shoot: Shoot,
  take artists: List<Artist>,
  first_scene: Name?,
  last_scene: Name?,
) -> Basis {
  first = position(shoot, first_scene) else 0
  last = position(shoot, last_scene) else (shoot.schedule.size - 1)
  if last < first { fail SheetRefusal.wrong_range }

  Basis {
    shoot: excerpt(shoot, first, last) catch _ { panic("it's part of a plan that was accepted") },
    artists,
  }
}

fn position(shoot: Shoot, name: Name?) -> Size? {
  wanted = try name
  shoot.schedule.find_where(scene => scene.name == wanted) else fail SheetRefusal.wrong_range
}

fn excerpt(shoot: Shoot, first: Int, last: Int) -> Shoot {
  var part = Shoot()
  for scene in shoot.schedule[first..last + 1] {
    for actor, look in scene.cast {
      if not part.looks.has(look) { part.put_look(look, shoot.looks[look]) }
      part.put_actor(actor, none)
    }

    part.put_scene(scene)
  }

  part
}

pub fn Basis.draft(self, first_shot: Moment) -> Sheet {
  if not @is_staffed() { fail SheetRefusal.unstaffed }

  var calls = Map.of(@shoot.actors.keys(), actor => (actor, earliest_call))
  noted = @starts(calls)
  if noted[0] > 0 or noted.any(start => start > latest_start) { fail SheetRefusal.too_long }
  if @size() > max_size { fail SheetRefusal.too_big }

  // The queue isn't monotonic: a call can work though an earlier one doesn't. So each is tried,
  // from the last that leaves time for the actor's look. The call that they have already always
  // works.
  script = Script(@shoot, @artists)
  for entrance in @queue().reversed() {
    calls[entrance.actor] =
      (noted[entrance.scene] - entrance.minutes).floor_div(quarter_hour) * quarter_hour
    while calls[entrance.actor] > earliest_call and not script.meets_deadlines(calls, noted) {
      calls[entrance.actor] -= quarter_hour
    }
  }

  starts = @starts(calls)
  if not none_is_later(starts, noted) { panic("a dry run agrees with the forecast") }

  Sheet {
    scenes: List.filled_by(starts.size, at => Start {
      name: @shoot.schedule[at].name,
      start: first_shot + 1m * starts[at],
    }),
    calls: calls
      .map((actor, call) => Call { actor, call_time: first_shot + 1m * call })
      .sorted_by(call => (call.call_time, call.actor[..])),
  }
}

// Everyone starts in nothing, so every step of every look has to be put on by somebody.
fn Basis.is_staffed(self) -> Bool {
  @shoot.looks.all((_, look) => look.steps.all(step => {
    @artists.any(artist => artist.departments.has(step.part.department))
  }))
}

// The actors, times the appearances and the steps of their looks.
fn Basis.size(self) -> Int {
  looks = @shoot.schedule.flat_map(scene => scene.cast.values())
  @shoot.actors.size * looks.sum(look => 1 + @shoot.looks[look].steps.size)
}

// An actor's first scene, and the minutes that their look for it takes.
data Entrance { actor: Name, scene: Size, minutes: Int }

// The cast in the queue's order, including those whose first look needs no work.
fn Basis.queue(self) -> List<Entrance> {
  entrances = @shoot.actors.keys().map(actor => {
    scene = @shoot.first_scene(actor) else panic("a basis only has its scenes' cast")
    look = @shoot.look_in(@shoot.schedule[scene], actor)
    Entrance { actor, scene, minutes: look.steps.sum(step => step.minutes) }
  })

  entrances.sorted_by(entrance => (entrance.scene, -entrance.minutes, entrance.actor[..]))
}

// When the board would have each scene start, if these calls were in force.
fn Basis.starts(self, calls: Map<Name, Int>) -> List<Int> {
  (first_shot, scene_count) = (Moment.epoch(), @shoot.schedule.size)
  var trial = copy @shoot
  times = Map.of_pairs(calls.map((actor, call) => (actor, first_shot + 1m * call)))
  trial.put_in_force(Day { first_shot, scene_count }, times)

  starts = forecast.start_times(trial, @artists, first_shot + 1m * earliest_call, scene_count)
  @shoot.schedule.map(scene => (starts[scene.name] - first_shot) / 1m)
}

fn none_is_later(starts: [Int], noted: [Int]) -> Bool {
  every at in 0..starts.size { starts[at] <= noted[at] }
}
