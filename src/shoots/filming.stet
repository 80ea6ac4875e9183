// Starting, postponing and wrapping the scene in front of the camera.
part of shoots

pub fn Shoot.is_filming(self, scene: Name) -> Bool { @filming?.scene.name == scene }

pub fn Shoot.is_on_set(self, actor: Name) -> Bool {
  @filming is some(filming) and filming.scene.cast.has(actor)
}

// Any ready scene may be filmed, even out of order.
pub fn Shoot.start_filming(edit self, name: Name, now: Moment) {
  claim if succeeds { @filming is some(filming) and @is_ready(filming.scene, now) }
  claim if succeeds {
    @filming is some(filming) and filming.scene.name == name and @schedule.has(filming.scene)
  }

  // A ready scene is never refused while the camera is idle.
  claim if (old @filming) is none
      and @schedule.first_where(scene => scene.name == name) is some(scene) {
    succeeds == (old self).is_ready(scene, now)
  }

  scene = @schedule[@position(name)]
  if @filming is not none { fail Refusal.filming }
  if not @is_ready(scene, now) { fail Refusal.not_ready }
  @filming = Filming { scene, due: now + 1m * scene.minutes }
}

pub fn Shoot.stop_filming(edit self, name: Name) {
  if not @is_filming(name) { fail Refusal.not_filming }
  @filming = none
}

// The scene leaves the schedule, so its cast can change for their next ones.
pub fn Shoot.wrap(edit self, name: Name) {
  claim if succeeds {
    (old @filming)?.scene.name == name
      and @filming is none
      and (old @schedule).find_where(scene => scene.name == name) is some(at)
      and identical(@schedule, (old @schedule).without(at))
      and identical(@day, (old @day).map(day => day.without(at, name)))
  }

  @stop_filming(name)
  @remove_scene(name)
}
