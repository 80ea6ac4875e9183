// The routes for drafting a call sheet, and for starting a new day.
import error
import json { Json }
import server/http { Request, Response, SignedIn }
import server/verbs { Verbs }
import ./access
import ./looks { Name }
import ./queries
import ./sheets { Basis, Sheet, SheetRefusal }
import ./shoot_store
import ./state { artists_of, database }

pub fn add_routes(edit router: http.Router<Text>) {
  router.read("GET /productions/:production/call-sheet", show_draft)
  router.write("POST /productions/:production/new-day", start_new_day)
}

data Wanted is http.Query { first_shot: Moment, first_scene: Name?, last_scene: Name? }

// A sheet, and what it was drafted from.
data Draft { basis: Basis, sheet: Sheet }

fn draft(caller: SignedIn<Text>, request: Request, production: Str, wanted: Wanted) -> Draft {
  (shoot, artists) = database.read(request, state => {
    shoot = access.admit(state, caller, production, :watch).shoot(state)
    (shoot, artists_of(state.seats(production)))
  })

  request.compute(() => {
    {
      basis = Basis(shoot, artists, wanted.first_scene, wanted.last_scene)
      Draft { sheet: basis.draft(wanted.first_shot), basis }
    } catch SheetRefusal(refusal) {
      fail refusal.to_error()
    }
  })
}

fn show_draft(caller: SignedIn<Text>, request: Request, production: Str, wanted: Wanted) -> Sheet {
  queries.check_has_only(request, ["first_shot", "first_scene", "last_scene"])
  draft(caller, request, production, wanted).sheet
}

data NewDay is Json { first_shot: Moment? = none, last_scene: Name? = none }

fn start_new_day(
  caller: SignedIn<Text>,
  request: Request,
  production: Str,
  body: http.Body,
  sent: http.Later<NewDay>,
) -> Response {
  NewDay { first_shot, last_scene } = if body.bytes.is_empty() { NewDay {} } else { sent.read() }
  if first_shot is some(time) {
    return start_with_sheet(caller, request, production, time, last_scene)
  }

  error.check(last_scene is none, "last_scene needs a first_shot")
  shoot_store.plan(caller, request, production, (shoot, _, _) => {
    shoot.start_new_day()
    http.empty(204)
  })
}

// The status by which a write asks for a new draft. It's never sent.
const needs_draft = 412

// A draft can take seconds, and every production's writers would wait if it were made in the write.
// So the write is tried without one, which settles a repeat or a refused day at once, and then with
// a new one for as long as the plan or the artists have changed since the last.
fn start_with_sheet(
  caller: SignedIn<Text>,
  request: Request,
  production: Str,
  first_shot: Moment,
  last_scene: Name?,
) -> Response {
  var latest: Draft? = none
  loop {
    response = shoot_store.plan_for_artists(caller, request, production, (shoot, artists, tx) => {
      shoot.start_new_day()
      if latest is some(ready) {
        basis = Basis(shoot, copy artists, none, last_scene) catch SheetRefusal(refusal) {
          fail refusal.to_error()
        }

        if ready.basis == basis {
          ready.sheet.put_in_force(edit shoot, first_shot)
          return http.json_of(200, ready.sheet)
        }
      }

      tx.rollback()
      http.empty(needs_draft)
    })

    if response.status != needs_draft { return response }
    latest =
      draft(caller, request, production, Wanted { first_shot, first_scene: none, last_scene })
  }
}
