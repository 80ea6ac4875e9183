// The routes for call sheets.
import server/http { Request, SignedIn }
import server/verbs { Verbs }
import ./access
import ./looks { Name }
import ./sheets { Basis, Sheet }
import ./shoots { Refusal }
import ./state { artists_of, database }

pub fn add_routes(edit router: http.Router<Text>) {
  router.read("GET /productions/:production/call-sheet", show_draft)
}

data Wanted is http.Query { first_shot: Moment, first_scene: Name?, last_scene: Name? }

fn show_draft(caller: SignedIn<Text>, request: Request, production: Str, wanted: Wanted) -> Sheet {
  (shoot, artists) = database.read(request, state => {
    shoot = access.admit(state, caller, production, :watch).shoot(state)
    (shoot, artists_of(state.seats(production)))
  })

  request.compute(() => {
    Basis(shoot, artists, wanted.first_scene, wanted.last_scene)
        .draft(wanted.first_shot) catch Refusal(refusal) {
      fail refusal.to_error()
    }
  })
}
