// How a route reads or changes one production's shoot.
import error
import server/http { Request, Response, SignedIn }
import server/private_rows { Private }
import server/saved_state { Tx }
import ./access { Action, Viewer }
import ./shoots { Refusal, Shoot }
import ./state { database }

pub fn read(caller: SignedIn<Text>, request: Request, production: Str) -> Shoot {
  database.read(request, state => access.admit(state, caller, production, :watch).shoot(state))
}

// Checks the caller's role, edits the shoot and saves it, all in one transaction.
pub fn change(
  caller: SignedIn<Text>,
  request: Request,
  production: Str,
  action: Action,
  make_edit: pure fn(edit Shoot, Viewer, edit Tx) -> Response fails Refusal | error.Error,
) -> Response {
  database.write(request, caller, (state, tx) => {
    viewer = access.admit(state, caller, production, action)
    saved = viewer.shoot(state)
    var shoot = copy saved
    response = make_edit(edit shoot, viewer, edit tx) catch Refusal(refusal) {
      fail refusal.to_error()
    }

    // An idle artist keeps asking, which shouldn't write the shoot each time.
    if shoot != saved { state.shoots.put(production, Private(production, shoot)) }
    response
  })
}
