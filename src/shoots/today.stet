// Which scenes are today's, who's off, and starting a new day.
part of shoots

// Whether the scene at this position is one of today's. With no sheet, they all are.
pub fn Shoot.is_today(self, at: Int) -> Bool {
  if @day is some(day) { at < day.scene_count } else { true }
}

pub fn Shoot.todays_scenes(self) -> [Scene] { @schedule[..@day?.scene_count else @schedule.size] }

// The look for an actor's first scene, if that's one of today's.
fn Shoot.todays_look(self, actor: Name) -> read Look? {
  at = try @first_scene(actor)
  if not @is_today(at) { return none }
  @look_in(@schedule[at], actor)
}

pub fn Shoot.is_before_first_shot(self, now: Moment) -> Bool {
  @day is some(day) and now < day.first_shot
}

// Those who are off and in today's scenes, by name.
pub fn Shoot.to_call(self) -> List<Name> {
  claim result.is_sorted() and every name: Name {
    result.has(name)
      == (@actors.get(name)?.is_off == true
        and any at, scene in @schedule { @is_today(at) and scene.cast.has(name) })
  }

  off = @actors.keys().filter(name => @actors[name].is_off)
  off.filter(name => @todays_scenes().any(scene => scene.cast.has(name))).sorted()
}

// This ends any sheet that's in force.
pub fn Shoot.start_new_day(edit self) {
  claim fails == ((old @filming) is not none or any _, was in old @actors { was.job is not none })
  claim if fails { identical(self, old self) }
  claim if succeeds {
    @day is none
      and every _, actor in @actors { actor.job is none and actor.outfit.layers.is_empty() }
  }

  claim identical(self, Shoot { ..old self, actors: @actors, day: @day })
  claim every name: Name { @actors.has(name) == (old @actors).has(name) }

  if @filming is not none { fail Refusal.filming }
  if @actors.any((_, actor) => actor.job is not none) { fail Refusal.in_a_chair }
  for _, edit actor in @actors { actor.go_home() }
  @day = none
}

// Puts a call sheet in force, at the start of a new day. Whoever it doesn't call is off.
pub fn Shoot.put_in_force(edit self, take day: Day, calls: Map<Name, Moment>) {
  require day.scene_count <= @schedule.size and @actors.all((_, actor) => actor.job is none)
  claim identical(self, Shoot { ..old self, actors: @actors, day: old day })
  claim every name: Name { @actors.has(name) == (old @actors).has(name) }
  claim every name, actor in @actors {
    actor.call_time == calls.get(name) and actor.is_off == not calls.has(name) and actor.job is none
  }

  @day = day
  for name, edit actor in @actors {
    invariant every done, called in @actors {
      _rest.has(done)
        or (called.call_time == calls.get(done) and called.is_off == not calls.has(done))
    }

    if calls.get(name) is some(time) { actor.call_at(time) } else { actor.call_off() }
  }
}
