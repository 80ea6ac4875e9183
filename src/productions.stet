// The routes for productions. Each production has its own cast, crew and schedule.
import json { Json }
import server/http { Created, Reply, Request, Response, SignedIn }
import server/private_rows { Private }
import server/verbs { Verbs }
import ./access
import ./shoots { Shoot }
import ./state { database, Production, Role, Seat, Title }

pub fn add_routes(edit router: http.Router<Text>) {
  router.read("GET /productions", list)
  router.write("POST /productions", create)
  router.write("DELETE /productions/:production", delete)
}

data ProductionView is Json { id: Text, title: Text, role: Role }
data Productions { productions: List<ProductionView>, next: Text? }
Productions is Json { writes_null = true }

data Wanted is http.Query { from: Text = "" }

const page_size = 100

fn list(caller: SignedIn<Text>, request: Request, wanted: Wanted) -> Productions {
  database.read(request, state => {
    seats = state.crew.all_with_key(it => it.member, caller.id)
    page = seats.page(wanted.from, page_size, ((id, _), seat) => {
      viewer = access.admit(state, caller, id, :watch)
      some(ProductionView { id, title: viewer.production(state).title, role: seat.role })
    })

    Productions { productions: page.items, next: page.next }
  })
}

data NewProduction is Json { title: Title }

fn create(caller: SignedIn<Text>, request: Request, new: NewProduction) -> Response {
  response = database.write(request, caller, (state, tx) => {
    id = tx.new_id()
    founder = tx.members.get(tx.user_id) else panic("a signed-in caller is a member")
    state.productions.insert(id, Private(id, Production { title: new.title, founder: tx.user_id }))
    state.shoots.insert(id, Private(id, Shoot()))
    state.crew.insert((id, tx.user_id), Seat { name: founder.name, role: :assistant_director })
    Created(ProductionView { id, title: new.title, role: :assistant_director }).respond()
  })

  // A repeat only names its production in the first reply, so this check has to follow the write.
  if response.is_repeat {
    body = response.bytes() else panic("the first reply has a body")
    founded = json.decode<ProductionView>(body) catch _ {
      panic("the first reply was a production")
    }

    access.check_is_on_crew(caller, founded.id)
  }

  response
}

// A repeat gets its empty reply, though by then there's no crew to be on.
fn delete(caller: SignedIn<Text>, request: Request, production: Str) -> Response {
  database.write(request, caller, (state, tx) => {
    _ = access.admit_writer(state, tx, production, :plan)
    state.remove_production(production)
    http.empty(204)
  })
}
