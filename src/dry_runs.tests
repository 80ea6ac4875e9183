import random
import ./days { Day }
import ./drawn
import ./forecast

const first_shot = Moment.epoch()

test "a dry run starts each scene just when the forecast does, whatever the calls" (seed: u64) {
  var rng = random.new(seed)
  for _ in 0..20 {
    (planned, artists) = drawn.production(edit rng)
    var shoot = planned
    for actor in shoot.actors.keys() {
      if shoot.first_scene(actor) is none { shoot.remove_actor(actor) }
    }

    script = Script(shoot, artists)
    calls = Map.of(shoot.actors.keys(), actor => (actor, 15 * (rng.below(8) - 5)))
    times = Map.of_pairs(calls.map((actor, call) => (actor, first_shot + 1m * call)))
    shoot.put_in_force(Day { first_shot, scene_count: shoot.schedule.size }, times)
    starts = forecast.start_times(shoot, artists, first_shot - 24h, shoot.schedule.size)
      .map((_, start) => (start - first_shot) / 1m)

    expect script.meets_deadlines(calls, starts)
    for at in 0..starts.size {
      var deadlines = List.filled(starts.size, 100_000)
      deadlines[at] = starts[at] - 1
      expect not script.meets_deadlines(calls, deadlines)
    }
  }
}
