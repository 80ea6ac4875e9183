// The routes for drafting a call sheet, and for starting a new day.
import error
import format
import json { Json }
import server/http { Request, Response, SignedIn }
import server/verbs { Verbs }
import ./access
import ./looks { Name }
import ./queries
import ./queue { Artist }
import ./sheets { Basis, Sheet, SheetRefusal }
import ./shoot_store
import ./shoots { Shoot }
import ./state { artists_of, database }

pub fn add_routes(edit router: http.Router<Text>) {
  router.read("GET /productions/:production/call-sheet", show_draft)
  router.write("POST /productions/:production/new-day", start_new_day)
}

data Wanted is http.Query { first_shot: Moment, first_scene: Name?, last_scene: Name? }

const wanted_names = format.names_of<Wanted, http.InQuery>()

fn Wanted.basis(self, shoot: Shoot, artists: [Artist]) -> Basis {
  Basis(shoot, copy artists, @first_scene, @last_scene) catch SheetRefusal(refusal) {
    fail refusal.to_error()
  }
}

// A sheet, and what it was drafted from.
data Draft { basis: Basis, sheet: Sheet }

fn draft(caller: SignedIn<Text>, request: Request, production: Str, wanted: Wanted) -> Draft {
  (shoot, artists) = database.read(request, state => {
    shoot = access.admit(state, caller, production, :watch).shoot(state)
    (shoot, artists_of(state.seats(production)))
  })

  request.compute(() => {
    basis = wanted.basis(shoot, artists)
    sheet = basis.draft(wanted.first_shot) catch SheetRefusal(refusal) { fail refusal.to_error() }
    Draft { basis, sheet }
  })
}

fn show_draft(caller: SignedIn<Text>, request: Request, production: Str, wanted: Wanted) -> Sheet {
  queries.check_has_only(request, wanted_names)
  draft(caller, request, production, wanted).sheet
}

data NewDay is Json { first_shot: Moment? = none, last_scene: Name? = none }

fn start_new_day(
  caller: SignedIn<Text>,
  request: Request,
  production: Str,
  body: http.Body,
  sent: http.Later<NewDay>,
) -> Response {
  NewDay { first_shot, last_scene } = if body.bytes.is_empty() { NewDay {} } else { sent.read() }
  if first_shot is some(time) {
    wanted = Wanted { first_shot: time, first_scene: none, last_scene }
    return start_with_sheet(caller, request, production, wanted)
  }

  error.check(last_scene is none, "last_scene needs a first_shot")
  shoot_store.plan(caller, request, production, (shoot, _, _) => {
    shoot.start_new_day()
    http.empty(204)
  })
}

// A draft can take seconds, and every production's writers would wait if it were made in the write.
// So it's made between tries. The first has no draft, and settles a repeat or a refusal at once.
fn start_with_sheet(
  caller: SignedIn<Text>,
  request: Request,
  production: Str,
  wanted: Wanted,
) -> Response {
  var latest: Draft? = none
  loop {
    if try_to_start(caller, request, production, wanted, latest) is some(response) {
      return response
    }

    latest = draft(caller, request, production, wanted)
  }
}

// Returns none, and saves nothing, if the day needs a draft of the plan and the artists as they are
// now. The store only lets a request write again after a write that rolled back and rejected it.
// That's why this raises an error, and catches it itself.
fn try_to_start(
  caller: SignedIn<Text>,
  request: Request,
  production: Str,
  wanted: Wanted,
  latest: Draft?,
) -> Response? {
  access.check_is_on_crew(caller, production)
  database.write(request, caller, (state, tx) => {
    artists = artists_of(state.seats(production))
    shoot_store.change(edit state, edit tx, production, :plan, (shoot, _, same_tx) => {
      shoot.start_new_day()
      if latest is some(ready) and ready.basis == wanted.basis(shoot, artists) {
        ready.sheet.put_in_force(edit shoot, wanted.first_shot)
        return http.json_of(200, ready.sheet)
      }

      same_tx.rollback()
      fail error.conflict(code: "needs_draft")
    })
  }) catch error.Error { code: "needs_draft", .. } {
    none
  }
}
