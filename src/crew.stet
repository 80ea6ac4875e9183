// The routes by which an assistant director puts members on a production's crew.
import error
import json { Json }
import server/http { Request, Response, SignedIn }
import server/members { Member }
import server/saved_state { Tx }
import server/verbs { Verbs }
import ./access
import ./looks { Department }
import ./refusals { Refusal }
import ./shoots { Shoot }
import ./state { database, Role, Seat }

pub fn add_routes(edit router: http.Router<Text>) {
  router.read("GET /productions/:production/crew", list)
  router.write("PUT /productions/:production/crew/:name", assign)
  router.write("DELETE /productions/:production/crew/:name", dismiss)
}

data SeatView is Json { name: Text, role: Role, departments: List<Department> }
data CrewView is Json { crew: List<SeatView> }

fn view(seat: Seat) -> SeatView {
  SeatView { name: seat.name, role: seat.role, departments: seat.departments }
}

fn list(caller: SignedIn<Text>, request: Request, production: Str) -> CrewView {
  database.read(request, state => {
    _ = access.admit(state, caller, production, :watch)
    seats = state.crew.all().under(production).values()
    CrewView { crew: seats.sorted_by(seat => seat.name[..]).map(view) }
  })
}

// No name is verified here, and `by_name` would miss one that looks like an email address.
fn find_member(tx: Tx, name: Str) -> Member { error.found(tx.members.any_by_name(name)) }

// Only a person can say how far a job got, so it has to be ended before its artist goes.
fn check_chair_is_empty(shoot: Shoot, member: Str) {
  if shoot.in_chair_of(member) is not none { fail Refusal.in_a_chair.to_error() }
}

data NewSeat is Json { role: Role, departments: List<Department> = [] }

fn assign(
  caller: SignedIn<Text>,
  request: Request,
  production: Str,
  name: Str,
  new: NewSeat,
) -> Response {
  access.check_is_on_crew(caller, production)
  database.write(request, caller, (state, tx) => {
    viewer = access.admit_writer(state, tx, production, :plan)
    member = find_member(tx, name)
    viewer.check_is_not(member.id)
    error.check(new.role is :artist or new.departments.is_empty(), "only an artist has departments")
    if new.role is not :artist { check_chair_is_empty(viewer.shoot(state), member.id) }

    departments = Department.all.filter(department => new.departments.has(department))
    seat = Seat { name: member.name, role: new.role, departments }
    state.crew.put((production, member.id), seat)
    http.json_of(200, view(seat))
  })
}

fn dismiss(caller: SignedIn<Text>, request: Request, production: Str, name: Str) -> Response {
  access.check_is_on_crew(caller, production)
  database.write(request, caller, (state, tx) => {
    viewer = access.admit_writer(state, tx, production, :plan)
    member = find_member(tx, name)
    viewer.check_is_not(member.id)
    if not state.crew.has((production, member.id)) { fail error.not_found() }
    check_chair_is_empty(viewer.shoot(state), member.id)

    state.crew.remove((production, member.id))
    http.empty(204)
  })
}
