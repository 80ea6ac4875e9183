// How a route reads or changes one production's shoot.
import error
import server/http { Request, Response, SignedIn }
import server/private_rows { Private }
import server/saved_state { Tx }
import ./access { Action, Viewer }
import ./refusals { Refusal }
import ./shoots { Shoot }
import ./state { database, State }

pub fn read(caller: SignedIn<Text>, request: Request, production: Str) -> Shoot {
  database.read(request, state => access.admit(state, caller, production, :watch).shoot(state))
}

// Each action has a function of its own, since the proof of the stored data's rules only knows the
// action if it's named inside the transaction.

pub fn plan(
  caller: SignedIn<Text>,
  request: Request,
  production: Str,
  make_edit: pure fn(edit Shoot, Viewer, edit Tx) -> Response fails Refusal | error.Error,
) -> Response {
  access.check_is_on_crew(caller, production)
  database.write(request, caller, (state, tx) => {
    change(edit state, edit tx, production, :plan, make_edit)
  })
}

pub fn film(
  caller: SignedIn<Text>,
  request: Request,
  production: Str,
  make_edit: pure fn(edit Shoot, Viewer, edit Tx) -> Response fails Refusal | error.Error,
) -> Response {
  access.check_is_on_crew(caller, production)
  database.write(request, caller, (state, tx) => {
    change(edit state, edit tx, production, :film, make_edit)
  })
}

pub fn prepare(
  caller: SignedIn<Text>,
  request: Request,
  production: Str,
  make_edit: pure fn(edit Shoot, Viewer, edit Tx) -> Response fails Refusal | error.Error,
) -> Response {
  access.check_is_on_crew(caller, production)
  database.write(request, caller, (state, tx) => {
    change(edit state, edit tx, production, :prepare, make_edit)
  })
}

pub fn report(
  caller: SignedIn<Text>,
  request: Request,
  production: Str,
  make_edit: pure fn(edit Shoot, Viewer, edit Tx) -> Response fails Refusal | error.Error,
) -> Response {
  access.check_is_on_crew(caller, production)
  database.write(request, caller, (state, tx) => {
    change(edit state, edit tx, production, :report, make_edit)
  })
}

// Checks the caller's role, edits the shoot and saves it. A route that needs more of the state than
// the shoot calls this in a write of its own.
pub inline fn change(
  edit state: State,
  edit tx: Tx,
  production: Str,
  action: Action,
  make_edit: pure fn(edit Shoot, Viewer, edit Tx) -> Response fails Refusal | error.Error,
) -> Response {
  viewer = access.admit_writer(state, tx, production, action)
  saved = viewer.shoot(state)
  var shoot = copy saved
  response = make_edit(edit shoot, viewer, edit tx) catch Refusal(refusal) {
    fail refusal.to_error()
  }

  // An idle artist keeps asking, which shouldn't write the shoot each time.
  if shoot != saved { state.shoots.put(production, Private(production, shoot)) }
  response
}
