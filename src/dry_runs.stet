// Whether a set of calls gets every scene started in time. A sheet asks that thousands of times,
// which is too often for the forecast. So this works out each change of look once, and then plays
// the forecast's day on plain numbers. It has to follow forecast.stet and queue.stet exactly, and
// dry_runs.tests compares them. Times are in minutes after the first shot.
import ./looks { Department, Look, Name }
import ./outfits { Outfit, Task }
import ./queue { Artist }
import ./shoots { Shoot }

// A set of one change's moves, as a bit for each. There are at most 20 to take off and 20 to put
// on.
type Moves = u64

// A set of departments, as a bit for each.
type Departments = u8

// A task. `piece` numbers what it puts on or takes off, among all that go on in the day.
data Move { minutes: Int, department: Departments, follows: Moves, piece: Size, is_removal: Bool }

// What takes an actor from their last look, or from nothing, to the one for this scene.
data Change { scene: Size, moves: List<Move>, minutes: Int }

// An actor's changes, one for each of their scenes.
data Itinerary { name: Name, changes: List<Change> }

data Shot { minutes: Int, cast: List<Size> }

// An actor is known by their position in `itineraries`, which is in order of name.
pub type Script {
  itineraries: List<Itinerary> = [],
  shots: List<Shot> = [],
  artists: List<Departments>,
  piece_count: Size = 0,
}

// For a shoot in which everyone wears nothing, and every scene is today's.
pub fn Script.new(shoot: Shoot, artists: [Artist]) -> Script {
  var script = Script { artists: artists.map(artist => set_of(artist.departments)) }
  script.shots = shoot.schedule.map(scene => Shot { minutes: scene.minutes, cast: [] })
  for name in shoot.actors.keys().sorted() { script.add_itinerary(shoot, name) }
  script
}

fn set_of(departments: [Department]) -> Departments {
  var set: Departments = 0
  for department in departments { set |= 1 << Int(department) }
  set
}

fn Script.add_itinerary(edit self, shoot: Shoot, name: Name) {
  var changes = List<Change>(), outfit = Outfit(), pieces = Map<Name, Size>()
  for at, scene in shoot.schedule {
    if not scene.cast.has(name) { continue }
    @shots[at].cast.push(@itineraries.size)

    tasks = dress(edit outfit, shoot.look_in(scene, name))
    var moves = List<Move>()
    for i, task in tasks {
      part = task.step.part
      if task.direction is :put_on {
        pieces[part.name] = @piece_count
        @piece_count += 1
      }

      moves.push(Move {
        minutes: task.minutes(),
        department: set_of([part.department]),
        follows: followed(task, tasks[..i]),
        piece: pieces[part.name],
        is_removal: task.direction is :take_off,
      })
    }

    changes.push(Change { scene: at, moves, minutes: tasks.sum(task => task.minutes()) })
  }

  @itineraries.push(Itinerary { name, changes })
}

// Puts a look on, and returns the tasks that it took: the removals, and then the look's steps in
// the order that it lists them. Any other order that's allowed would take the same tasks.
fn dress(edit outfit: Outfit, look: Look) -> List<Task> {
  var tasks = List<Task>()
  while outfit.next_tasks(look).first() is some(task) {
    outfit.complete(task)
    tasks.push(task)
  }

  tasks
}

// Those of the earlier tasks that have to be done before this one.
fn followed(task: Task, earlier: [Task]) -> Moves {
  var moves: Moves = 0
  for at, other in earlier {
    has_to_follow = match task.direction {
      :take_off => other.step.part.after.has(task.step.part.name)
      :put_on => other.direction is :take_off or task.step.part.after.has(other.step.part.name)
    }

    if has_to_follow { moves |= 1 << at }
  }

  moves
}

// Where an actor has got to. `left` has the moves of that change that haven't been started.
data Progress { change: Size = 0, left: Moves = 0, minutes_left: Int = 0 }

// An actor who is waiting for a chair, with the moves that could start and their departments.
data Need { scene: Size, minutes_left: Int, actor: Size, moves: Moves, departments: Departments }

fn Need.goes_before(self, other: Need) -> Bool {
  (@scene, other.minutes_left, @actor) < (other.scene, @minutes_left, other.actor)
}

// An actor who is in this artist's chair, or hasn't arrived yet.
data Absence { until: Int, actor: Size, artist: Size? }

fn ends_sooner(a: Absence, b: Absence) -> Bool { a.until < b.until }

// `needs` has the most urgent last. `awaited` counts each scene's cast who aren't ready for it, and
// `turns` says when each piece went on.
type DryRun {
  script: read Script,
  now: Int = 0,
  progress: List<Progress>,
  needs: List<Need> = [],
  absences: Heap<Absence> = Heap(),
  is_busy: List<Bool>,
  awaited: List<Int>,
  turns: List<Int>,
  turn: Int = 0,
  next_scene: Size = 0,
  filming_until: Int? = none,
}

fn DryRun.begin_change(edit self, actor: Size, at: Size) {
  change = @script.itineraries[actor].changes[at]
  left: Moves = (1 << change.moves.size) - 1
  @progress[actor] = Progress { change: at, left, minutes_left: change.minutes }
}

// Files an actor who is free as waiting for a chair, or as ready for their scene.
fn DryRun.track(edit self, actor: Size) {
  Progress { change: at, left, minutes_left } = @progress[actor]
  change = @script.itineraries[actor].changes[at]
  if left == 0 {
    @awaited[change.scene] -= 1
    return
  }

  var need = Need { scene: change.scene, minutes_left, actor, moves: 0, departments: 0 }
  for i, move in change.moves {
    if (left >> i) & 1 == 1 and move.follows & left == 0 {
      need.moves |= 1 << i
      need.departments |= move.department
    }
  }

  @needs.insert(@needs.partition_point(other => need.goes_before(other)), need)
}

fn DryRun.end_what_is_due(edit self) {
  while @absences.peek() is some(absence) and absence.until <= @now {
    @absences.pop(ends_sooner)
    if absence.artist is some(artist) { @is_busy[artist] = false }
    @track(absence.actor)
  }

  if @filming_until is some(until) and until <= @now {
    @filming_until = none
    for actor in @script.shots[@next_scene - 1].cast {
      next = @progress[actor].change + 1
      if next == @script.itineraries[actor].changes.size { continue }
      @begin_change(actor, next)
      @track(actor)
    }
  }
}

fn DryRun.start_scene(edit self) {
  if @now < 0 or @filming_until is not none or @awaited[@next_scene] > 0 { return }
  @filming_until = @now + @script.shots[@next_scene].minutes
  @next_scene += 1
}

fn DryRun.fill_chairs(edit self) {
  var unwanted: Departments = 0  // Saves searching again for each idle artist.
  for artist, departments in @script.artists {
    if @is_busy[artist] or departments & ~unwanted == 0 { continue }
    match @needs.find_last_where(need => need.departments & departments != 0) {
      some(at) => @serve(@needs.remove(at), artist)
      none => unwanted |= departments
    }
  }
}

// The artist gets the first step that the look lists, or for a removal the last that went on.
fn DryRun.serve(edit self, need: Need, artist: Size) {
  moves = @script.itineraries[need.actor].changes[@progress[need.actor].change].moves
  var best: Size? = none, offered = need.moves
  while offered != 0 {
    at = offered.trailing_zeros()
    offered &= offered - 1
    if moves[at].department & @script.artists[artist] == 0 { continue }
    if best is some(leader)
        and not (moves[at].is_removal and @turns[moves[at].piece] > @turns[moves[leader].piece]) {
      continue
    }

    best = at
  }

  chosen = best else panic("the artist can serve this need")
  move = moves[chosen]
  @turn += 1
  @turns[move.piece] = @turn
  @progress[need.actor].left &= ~(1 << chosen)
  @progress[need.actor].minutes_left -= move.minutes
  @is_busy[artist] = true
  @absences.push(Absence { until: @now + move.minutes, actor: need.actor, artist }, ends_sooner)
}

fn DryRun.next_event(self) -> Int? {
  var next: Int? = if @now < 0 { 0 } else { @filming_until }
  if @absences.peek() is some(absence) { next = min(next else absence.until, absence.until) }
  next
}

// Whether each scene would start by its deadline, if the actors came in at these calls.
pub fn Script.meets_deadlines(self, calls: Map<Name, Int>, deadlines: [Int]) -> Bool {
  var run = DryRun {
    script: self,
    progress: List.filled(@itineraries.size, Progress {}),
    is_busy: List.filled(@artists.size, false),
    awaited: @shots.map(shot => shot.cast.size),
    turns: List.filled(@piece_count, 0),
  }

  for actor, itinerary in @itineraries {
    run.begin_change(actor, 0)
    run.absences.push(Absence { until: calls[itinerary.name], actor, artist: none }, ends_sooner)
    run.now = min(run.now, calls[itinerary.name])
  }

  while run.now <= deadlines[run.next_scene] {
    run.end_what_is_due()
    run.start_scene()
    if run.next_scene == @shots.size { return true }
    run.fill_chairs()
    run.now = run.next_event() else break
  }

  false
}
