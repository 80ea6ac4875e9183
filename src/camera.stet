// The routes for filming a scene.
import server/http { Request, Response, SignedIn }
import server/verbs { Verbs }
import ./looks { Name }
import ./shoot_store

pub fn add_routes(edit router: http.Router<Text>) {
  router.write("POST /productions/:production/scenes/:scene/start", start)
  router.write("POST /productions/:production/scenes/:scene/wrap", wrap)
  router.write("POST /productions/:production/scenes/:scene/postpone", postpone)
}

fn start(caller: SignedIn<Text>, request: Request, production: Str, scene: Name) -> Response {
  shoot_store.film(caller, request, production, (shoot, _, tx) => {
    shoot.start_filming(scene, tx.now)
    http.empty(204)
  })
}

fn wrap(caller: SignedIn<Text>, request: Request, production: Str, scene: Name) -> Response {
  shoot_store.film(caller, request, production, (shoot, _, _) => {
    shoot.wrap(scene)
    http.empty(204)
  })
}

fn postpone(caller: SignedIn<Text>, request: Request, production: Str, scene: Name) -> Response {
  shoot_store.film(caller, request, production, (shoot, _, _) => {
    shoot.stop_filming(scene)
    http.empty(204)
  })
}
