// The routes by which an assistant director plans the looks, the actors and the shooting order, and
// records what an actor does or doesn't have on.
import error
import json { Json }
import server/http { Request, Response, SignedIn }
import server/verbs { Verbs }
import ./looks { BadLook, Look, Minutes, Name, StepPlan }
import ./shoot_store
import ./shoots { Scene }

pub fn add_routes(edit router: http.Router<Text>) {
  router.read("GET /productions/:production/plan", show)
  router.write("PUT /productions/:production/looks/:look", put_look)
  router.write("DELETE /productions/:production/looks/:look", remove_look)
  router.write("PUT /productions/:production/actors/:actor", put_actor)
  router.write("DELETE /productions/:production/actors/:actor", remove_actor)
  router.write("POST /productions/:production/actors/:actor/already-on", record_already_on)
  router.write("POST /productions/:production/actors/:actor/not-on", record_not_on)
  router.write("PUT /productions/:production/scenes/:scene", put_scene)
  router.write("DELETE /productions/:production/scenes/:scene", remove_scene)
  router.write("PUT /productions/:production/order", reorder)
}

data LookPlan is Json { steps: List<StepPlan> }
data ActorPlan is Json { call_time: Moment? = none }

data Plan is Json {
  looks: Map<Name, LookPlan>,
  actors: Map<Name, ActorView>,
  scenes: List<SceneView>,
}

// `is_off` is left out unless it's true.
data ActorView is Json { call_time: Moment?, is_off: Bool? }
data SceneView is Json { name: Name, minutes: Minutes, cast: Map<Name, Name> }

fn show(caller: SignedIn<Text>, request: Request, production: Str) -> Plan {
  shoot = shoot_store.read(caller, request, production)
  Plan {
    looks: Map.of_pairs(shoot.looks.map((name, look) => (name, LookPlan { steps: look.plans() }))),
    actors: Map.of_pairs(shoot.actors.map((name, actor) => {
      (
        name,
        ActorView { call_time: actor.call_time, is_off: if actor.is_off { true } else { none } },
      )
    })),
    scenes: shoot.schedule.map(scene => SceneView {
      name: scene.name,
      minutes: scene.minutes,
      cast: scene.cast,
    }),
  }
}

fn put_look(
  caller: SignedIn<Text>,
  request: Request,
  production: Str,
  look: Name,
  plan: LookPlan,
) -> Response {
  shoot_store.plan(caller, request, production, (shoot, _, _) => {
    shoot.put_look(look, Look(look, plan.steps) catch BadLook(fault) {
      fail error.bad_request(fault.message, "bad_look")
    })

    http.empty(204)
  })
}

fn remove_look(caller: SignedIn<Text>, request: Request, production: Str, look: Name) -> Response {
  shoot_store.plan(caller, request, production, (shoot, _, _) => {
    shoot.remove_look(look)
    http.empty(204)
  })
}

fn put_actor(
  caller: SignedIn<Text>,
  request: Request,
  production: Str,
  actor: Name,
  plan: ActorPlan,
) -> Response {
  shoot_store.plan(caller, request, production, (shoot, _, _) => {
    shoot.put_actor(actor, plan.call_time)
    http.empty(204)
  })
}

fn remove_actor(
  caller: SignedIn<Text>,
  request: Request,
  production: Str,
  actor: Name,
) -> Response {
  shoot_store.plan(caller, request, production, (shoot, _, _) => {
    shoot.remove_actor(actor)
    http.empty(204)
  })
}

data NamedStep is Json { step: Name }

fn record_already_on(
  caller: SignedIn<Text>,
  request: Request,
  production: Str,
  actor: Name,
  named: NamedStep,
) -> Response {
  shoot_store.plan(caller, request, production, (shoot, _, _) => {
    shoot.record_already_on(actor, named.step)
    http.empty(204)
  })
}

fn record_not_on(
  caller: SignedIn<Text>,
  request: Request,
  production: Str,
  actor: Name,
  named: NamedStep,
) -> Response {
  shoot_store.plan(caller, request, production, (shoot, _, _) => {
    shoot.record_not_on(actor, named.step)
    http.empty(204)
  })
}

data ScenePlan is Json { minutes: Minutes, cast: Map<Name, Name> }

fn put_scene(
  caller: SignedIn<Text>,
  request: Request,
  production: Str,
  scene: Name,
  plan: ScenePlan,
) -> Response {
  shoot_store.plan(caller, request, production, (shoot, _, _) => {
    shoot.put_scene(Scene { name: scene, minutes: plan.minutes, cast: plan.cast })
    http.empty(204)
  })
}

fn remove_scene(
  caller: SignedIn<Text>,
  request: Request,
  production: Str,
  scene: Name,
) -> Response {
  shoot_store.plan(caller, request, production, (shoot, _, _) => {
    shoot.remove_scene(scene)
    http.empty(204)
  })
}

data Order is Json { scenes: List<Name>, last_scene: Name? = none }

fn reorder(caller: SignedIn<Text>, request: Request, production: Str, order: Order) -> Response {
  shoot_store.plan(caller, request, production, (shoot, _, _) => {
    shoot.reorder(order.scenes, order.last_scene)
    http.empty(204)
  })
}
