// The director's view: when each scene could start, what could be shot meanwhile, and who is where.
import json { Json }
import server/http { Request, SignedIn }
import server/verbs { Verbs }
import ./access
import ./chairs { JobView }
import ./forecast
import ./looks { Department, Name }
import ./shoots { Shoot }
import ./state { artists_of, database, Seat }

pub fn add_routes(edit router: http.Router<Text>) {
  router.read("GET /productions/:production/board", show)
}

data FilmingView { scene: Text, due: Moment }

data SceneView {
  name: Text,
  is_today: Bool,
  is_ready: Bool,
  planned_start: Moment?,
  could_start: Moment?,
  waiting_for: List<Name>,
}

SceneView is Json { writes_null = true }
data MeanwhileView { scene: Text, delay_minutes: Int }
data ChairView { artist: Text, job: JobView }

data Board {
  now: Moment,
  filming: FilmingView?,
  scenes: List<SceneView>,
  meanwhile: MeanwhileView?,
  chairs: List<ChairView>,
  unstaffed: List<Department>,
  to_call: List<Name>,
}

Board is Json { writes_null = true }

fn show(caller: SignedIn<Text>, request: Request, production: Str) -> Board {
  now = Clock.now()
  database.read(request, state => {
    shoot = access.admit(state, caller, production, :watch).shoot(state)
    board(shoot, state.seats(production), now)
  })
}

fn board(shoot: Shoot, crew: Map<Text, Seat>, now: Moment) -> Board {
  // It shows every scene that's waiting to be filmed, in order, and whether it's ready.
  spec waiting = shoot.schedule.filter(scene => shoot.filming?.scene.name != scene.name)
  claim result.scenes.size == waiting.size and every at, shown in result.scenes {
    shown.name == waiting[at].name and shown.is_ready == shoot.is_ready(waiting[at], now)
  }

  claim if result.meanwhile is some(shown) {
    any scene in shoot.schedule { scene.name == shown.scene and shoot.is_ready(scene, now) }
  }

  // Nothing is forecast or suggested for before the first shot.
  claim if shoot.day is some(day) {
    (result.meanwhile is none or day.first_shot <= now) and every shown in result.scenes {
      if shown.could_start is some(start) { day.first_shot <= start }
    }
  }

  artists = artists_of(crew)
  starts = forecast.start_times(shoot, artists, now, shoot.schedule.size)
  scenes = shoot.schedule.filter(scene => not shoot.is_filming(scene.name)).map(scene => SceneView {
    name: scene.name,
    is_today: shoot.todays_scenes().any(today => today.name == scene.name),
    is_ready: shoot.is_ready(scene, now),
    planned_start: shoot.day?.planned_starts.get(scene.name),
    could_start: starts.get(scene.name),
    waiting_for: shoot.waiting_for(scene, now),
  })

  meanwhile = forecast.meanwhile(shoot, artists, now, starts.values().first())

  // The prover only finds this by a long search.
  prove if meanwhile is some(found) {
    any scene in shoot.schedule {
      scene.name == found.scene.name and shoot.is_ready(scene, now)
    }
  }

  Board {
    now,
    filming: shoot.filming.map(filming => FilmingView {
      scene: filming.scene.name,
      due: filming.due,
    }),
    scenes,
    meanwhile: meanwhile.map(found => MeanwhileView {
      scene: found.scene.name,
      delay_minutes: found.delay.seconds() / 60,
    }),
    chairs: shoot.actors.filter_map((name, actor) => {
      job = try actor.job
      ChairView { artist: crew[job.artist].name, job: chairs.view(shoot, name) }
    }),
    unstaffed: Department.all.filter(
      department => not artists.any(artist => artist.departments.has(department))
    ),
    to_call: shoot.to_call(),
  }
}
