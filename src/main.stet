// A service that queues a film's cast for hair, makeup and wardrobe. NOTES.md lists the rules that
// must always hold, and README.md says what's proved and what's only tested.

import cores
import settings
import system
import server/auth
import server/config
import server/http
import server/members
import server/private_rows
import server/saved_state
import ./access
import ./accounts
import ./board
import ./calls
import ./camera
import ./chairs
import ./crew
import ./planning
import ./productions
import ./queries
import ./state { database }

// A private row is only read for a member of its production's crew, or by the rules on the stored
// data, which show it to nobody.
claim never uses private_rows.read_as except [access.admit, access.admit_writer, state.State.rules]

// A repeated write skips the checks inside it, so its old reply is only sent to someone who was
// found on the crew. The exception is the empty reply to deleting a production.
claim before http.route_answers(_, _, answer) inside http.run_route {
  if answer is :passed(_) and any saved_state.Database.write returned reply { reply.is_repeat } {
    access.check_is_on_crew returned _ or productions.delete returned _
  }
}

fn add_routes(edit router: http.Router<Text>) {
  accounts.add_routes(edit router)
  productions.add_routes(edit router)
  crew.add_routes(edit router)
  planning.add_routes(edit router)
  chairs.add_routes(edit router)
  camera.add_routes(edit router)
  board.add_routes(edit router)
  calls.add_routes(edit router)
  router.health("/healthz", () => true)
}

fn sign_in(request: http.SignInRequest) -> auth.SignIn<Text> {
  members.identify_caller(request, database.members())
}

// HOSTS lists the names that the server answers to, and DATA is the folder for its data.
fn main() {
  system.private_file_modes()  // so that this machine's other users can't read what it saves
  host = settings.host("HOST") else "127.0.0.1"
  port = settings.port("PORT") else 8080

  http_config = http.Config { max_body: 65_536, logged_params: ["production"] }

  // Check the settings first, since opening the data may upgrade it, and that can't be undone.
  http_config.validate(host)
  with saved_state.Store = database.open() {
    cores.each(config.core_count(port), _ => {
      http.serve(
        host,
        port,
        http_config,
        sign_in,
        http.coded_errors,
        add_routes,
        store: database.upkeep(),
        order: queries.NoneInWrites {},
      )
    })
  }
}
