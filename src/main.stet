// A referee for playtests of card games. NOTES.md lists the rules that must always hold.

import cores
import settings
import system
import server/auth
import server/config
import server/http
import server/members
import server/private_rows
import server/saved_state
import ./access
import ./accounts
import ./allowance
import ./designs
import ./idempotency
import ./piles
import ./playtests
import ./referee
import ./seating
import ./trace
import ./view
import ./state { database }

// A stored row can only be read through the first two, which claim whom they let in, and by the
// store's rules and its count of bytes.
claim never uses private_rows.read_as except [
  access.read_design,
  access.viewer_for,
  state.State.rules,
  allowance.count_change,
]

// A hand is only looked at to show it to its holder, or to take their answer.
claim never uses piles.Piles.hand except [view.of, referee.Referee.choice_of]

fn add_routes(edit router: http.Router<Text>) {
  accounts.add_routes(edit router)
  designs.add_routes(edit router)
  seating.add_routes(edit router)
  playtests.add_routes(edit router)
  trace.add_routes(edit router)
  router.health("/healthz", () => true)
}

fn sign_in(request: http.SignInRequest) -> auth.SignIn<Text> {
  members.identify_caller(request, database.members())
}

// HOSTS lists the names that the server answers to, and DATA is the folder for its data.
fn main() {
  system.private_file_modes()  // so that this machine's other users can't read what it saves
  host = settings.host("HOST") else "127.0.0.1"
  port = settings.port("PORT") else 8080

  http_config = http.Config {
    max_body: 262_144,
    max_kept_response: idempotency.max_kept_reply,
    logged_params: ["id"],  // The log shows each write's :id, so it mustn't be a secret.
  }

  // Check the settings first, since opening the data may upgrade it, and that can't be undone.
  http_config.validate(host)
  with saved_state.Store = database.open() {
    cores.each(config.core_count(port), _ => {
      http.serve(
        host,
        port,
        http_config,
        sign_in,
        http.coded_errors,
        add_routes,
        store: database.upkeep(),
      )
    })
  }
}
