// Who may do what. Handlers look inside rows only through a Viewer, and don't test the caller
// themselves.
import error
import server/http
import server/private_rows { Reader }
import server/saved_state { Tx }
import ./actors { Job }
import ./shoots { Shoot }
import ./state { database, Production, Role, Seat, State }

pub type Action = watch | plan | film | prepare | report

table may(role: Role, action: Action) -> Bool {
  _                   | :watch                    => true
  :assistant_director | :plan or :film or :report => true
  :director           | :film                     => true
  :artist             | :prepare or :report       => true
  _                   | _                         => false
}

// Only an assistant director changes the plan.
claim every role: Role { may(role, :plan) == (role is :assistant_director) }

// A member of one production's crew, who has been allowed what they asked to do.
pub check Viewer { reader: Reader, pub readonly id: Text, pub readonly seat: Seat }

// For a route that reads.
pub fn admit(state: State, caller: http.SignedIn<Text>, production: Str, action: Action) -> Viewer {
  claim if succeeds { result.reader.owner == production }
  claim if succeeds {
    state.crew.get((production, caller.id)) is some(seat) and may(seat.role, action)
  }

  seat = seat_for(state, caller.id, production, action)
  Viewer { reader: private_rows.read_as(production), id: caller.id, seat }
}

// For a route that writes. It admits the member whom the rules on the stored data will judge.
pub fn admit_writer(state: State, tx: Tx, production: Str, action: Action) -> Viewer {
  claim if succeeds {
    result.reader.owner == production and result.id == tx.user_id
  }

  claim if succeeds {
    state.crew.get((production, tx.user_id)) == result.seat and may(result.seat.role, action)
  }

  seat = seat_for(state, tx.user_id, production, action)
  Viewer { reader: private_rows.read_as(production), id: tx.user_id, seat }
}

// Call this before a write. One that repeats an idempotency key gets its first reply without being
// admitted again, and only the crew may see that.
pub fn check_is_on_crew(caller: http.SignedIn<Text>, production: Str) {
  _ = seat_for(database.state(), caller.id, production, :watch)
}

// An outsider gets 404, as if there were no such production.
fn seat_for(state: State, member: Str, production: Str, action: Action) -> Seat {
  seat = error.found(state.crew.get((production, member)))
  if not may(seat.role, action) {
    fail error.forbidden("your role can't do that", "not_allowed")
  }

  seat
}

pub fn Viewer.production(self, state: State) -> Production {
  stored = state.productions.get(@reader.owner) else panic("a seat's production exists")
  stored.read(@reader) else panic("a row belongs to its production")
}

pub fn Viewer.shoot(self, state: State) -> Shoot {
  stored = state.shoots.get(@reader.owner) else panic("each production has a shoot")
  stored.read(@reader) else panic("a row belongs to its production")
}

// An assistant director may report for an artist who can't.
pub fn Viewer.check_may_report(self, job: Job) {
  if job.artist != @id and @seat.role is not :assistant_director {
    fail error.forbidden("that's another artist's job", "not_allowed")
  }
}

// Nobody edits their own seat, so a production always keeps an assistant director.
pub fn Viewer.check_is_not(self, member: Str) {
  if member == @id {
    fail error.conflict("you can't change your own seat", "own_seat")
  }
}
