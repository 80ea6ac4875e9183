// When each scene could start. This plays out the rest of the day on a copy of the shoot, with the
// real queue, as if every job took its expected time and each free artist asked at once.
// dry_runs.stet plays the same day for a call sheet, so a change here has to be made there too.
import ./looks { Department, Name }
import ./queue { Artist, Need }
import ./shoots { Scene, Shoot }

// An actor who is in a chair, or hasn't arrived yet.
data Absence { actor: Name, until: Moment }

// `needs` caches `queue.waiting`, which is too slow to call for each job.
type Rehearsal {
  shoot: Shoot,
  now: Moment,
  needs: List<Need> = [],
  absences: List<Absence> = [],
  busy_artists: Set<Text> = Set(),
}

// Files an actor as absent or as waiting, or neither if there's nothing to do for them.
fn Rehearsal.track(edit self, name: Name) {
  actor = @shoot.actors[name]
  if actor.job is some(job) {
    @absences.push(Absence { actor: name, until: job.due })
    @busy_artists.add(job.artist)
  } else if actor.call_time is some(time) and time > @now {
    @absences.push(Absence { actor: name, until: time })
  } else if queue.need_of(@shoot, name, @now) is some(need) {
    @needs.push(need)
  }
}

// Whatever is overdue is taken to end now.
fn Rehearsal.end_what_is_due(edit self) {
  while @absences.find_where(absence => absence.until <= @now) is some(at) {
    name = @absences.swap_remove(at).actor
    if @shoot.actors[name].job is some(job) {
      @busy_artists.swap_remove(job.artist)
      @shoot.end_job(name, :finished)
    }

    @track(name)
  }

  if @shoot.filming is some(filming) and filming.due <= @now {
    @shoot.wrap(filming.scene.name) catch _ { panic("the scene is being filmed") }
    @needs = queue.waiting(@shoot, @now)
  }
}

// Returns the first scene's name if it has just started.
fn Rehearsal.start_scene(edit self) -> Name? {
  scene = try @shoot.todays_scenes().first()
  if @shoot.is_before_first_shot(@now) { return none }
  if @shoot.filming is not none or @needs.any(need => need.scene == 0) { return none }
  if @absences.any(absence => scene.cast.has(absence.actor)) { return none }
  if scene.cast.any((actor, _) => @shoot.actors[actor].is_off) { return none }

  name = copy scene.name
  @shoot.start_filming(name, @now) catch _ { panic("a scene that waits for nobody is ready") }
  name
}

fn Rehearsal.fill_chairs(edit self, artists: [Artist]) {
  var unwanted = List<Department>()  // Saves searching again for each idle artist.
  for artist in artists {
    if artist.departments.all(department => unwanted.has(department)) { continue }
    if @busy_artists.has(artist.id) { continue }

    if queue.choose(@needs, artist.departments) is some(at) {
      need = @needs.swap_remove(at)
      queue.serve(edit @shoot, need, artist, "", @now)
      @track(need.actor)
    } else {
      unwanted.extend(artist.departments)
    }
  }
}

fn Rehearsal.next_event(self) -> Moment? {
  var times = @absences.map(absence => absence.until)
  if @shoot.filming is some(filming) { times.push(filming.due) }
  if @shoot.day is some(day) and @now < day.first_shot { times.push(day.first_shot) }
  times.min()
}

// The start times of the next `count` scenes, if they're shot in order, from the first shot on.
// It stops at a scene that isn't today's, or that these artists can never get ready, as when it
// needs someone who's off. Artists who are free at once ask in the order given.
pub fn start_times(
  take shoot: Shoot,
  artists: [Artist],
  now: Moment,
  count: Size,
) -> Map<Name, Moment> {
  claim if (old shoot).day is some(day) {
    every _, start in result { day.first_shot <= start }
  }

  var rehearsal = Rehearsal { shoot, now }, starts = Map<Name, Moment>()
  for name in rehearsal.shoot.actors.keys() { rehearsal.track(name) }

  while starts.size < count {
    invariant rehearsal.shoot.day?.first_shot == (old shoot).day?.first_shot
    invariant every _, start in starts { not rehearsal.shoot.is_before_first_shot(start) }

    rehearsal.end_what_is_due()
    if rehearsal.start_scene() is some(name) { starts[name] = rehearsal.now }
    rehearsal.fill_chairs(artists)
    rehearsal.now = rehearsal.next_event() else break
  }

  starts
}

// A ready scene to shoot out of order, and how much later the first scene would then start.
pub data Meanwhile { scene: Scene, delay: Duration }

// Each scene that's tried takes a forecast, which may be a tenth of the board's own.
const max_trials = 10

// Suggests a scene while the camera is idle and the first scene isn't ready. `first_start` is that
// scene's forecast, or none if it has none.
pub fn meanwhile(shoot: Shoot, artists: [Artist], now: Moment, first_start: Moment?) -> Meanwhile? {
  claim if result is some(found) {
    shoot.schedule.has(found.scene) and shoot.is_ready(found.scene, now)
  }

  claim if shoot.day is some(day) and now < day.first_shot { result is none }

  if shoot.is_before_first_shot(now) { return none }
  first = try shoot.schedule.first()
  if shoot.filming is not none or shoot.is_ready(first, now) { return none }
  ready = shoot.schedule.filter(scene => shoot.is_ready(scene, now))
  start = first_start else return Meanwhile { scene: try ready.first(), delay: 0s }

  // The likeliest are tried first. A scene that keeps an awaited actor may cost its whole length.
  awaited = shoot.waiting_for(first, now)
  ranked = List.filled_by(ready.size, at => at).sorted_by(at => {
    scene = ready[at]
    keeps_awaited = awaited.any(actor => scene.cast.has(actor))
    if keeps_awaited { 1m * scene.minutes } else { overrun(scene, now, start) }
  })

  // The least delay so far, and its scene's position, which breaks a tie.
  var best: (Duration, Int)? = none, trials = 0
  for at in ranked {
    if best is some(leader) and leader < (overrun(ready[at], now, start), at) { continue }
    if trials == max_trials { break }

    trials += 1

    // allow(repeated-copy): each trial plays out its own copy
    cost = (max(start_after(shoot, ready[at].name, artists, now) - start, 0s), at)
    if best is none or (best is some(leader) and cost < leader) { best = cost }
  }

  (delay, at) = try best
  Meanwhile { scene: ready[at], delay }
}

// How long past `start` a scene would keep the camera, which is the least that it could cost.
fn overrun(scene: Scene, now: Moment, start: Moment) -> Duration {
  max(now + 1m * scene.minutes - start, 0s)
}

// When the first scene could start, if this other one were shot now.
fn start_after(take shoot: Shoot, other: Name, artists: [Artist], now: Moment) -> Moment {
  var trial = shoot
  trial.start_filming(other, now) catch _ { panic("the scene is ready, and the camera is idle") }
  start_times(trial, artists, now, 1).values().first() else panic("the first scene has its artists")
}
