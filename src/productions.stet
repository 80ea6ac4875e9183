// The routes for productions. Each production has its own cast, crew and schedule.
import json { Json }
import server/http { Created, Reply, Request, Response, SignedIn }
import server/private_rows { Private }
import server/verbs { Verbs }
import ./state { database, Production, Title }

pub fn add_routes(edit router: http.Router<Text>) { router.write("POST /productions", create) }

data NewProduction is Json { title: Title }
data ProductionView is Json { id: Text, title: Text }

fn create(caller: SignedIn<Text>, request: Request, new: NewProduction) -> Response {
  database.write(request, caller, (state, tx) => {
    id = tx.new_id()
    state.productions.insert(id, Private(id, Production { title: new.title, founder: tx.user_id }))
    Created(ProductionView { id, title: new.title }).respond()
  })
}
