// The routes by which people follow a playtest.
import json { Json }
import server/http { Request, SignedIn }
import server/private_rows { Private }
import server/verbs { Verbs }
import ./access
import ./design { Design }
import ./paging { Listing, Wanted }
import ./referee { Referee }
import ./state { database, State }
import ./view { View }

pub fn add_routes(edit router: http.Router<Text>) {
  router.read("GET /playtests", list)
  router.read("GET /playtests/:id", show)
  router.read("GET /playtests/:id/design", show_design)
}

// Saves what the referee has done.
pub fn save(edit state: State, id: Str, done: Referee) {
  state.games.put(id, Private(id, done.game()))
  written = state.log.count_under(id)
  for at, entry in done.log { state.log.insert((id, written + at + 1), Private(id, entry)) }
}

data Summary is Json {
  id: Text,
  name: Text,
  designer: Text,
  instructor: Text,
  players: List<Text>,
  is_over: Bool,
  waits_for_you: Bool,
}

// Lists the playtests that the caller has a part in, newest first.
fn list(caller: SignedIn<Text>, request: Request, wanted: Wanted) -> Listing<Summary> {
  database.read(request, state => {
    rows = state.roles.all().under(caller.id).reversed()
    paging.listing(rows.page(wanted.from, wanted.limit, ((_, id), _) => {
      viewer = access.viewer_for(state, caller, id)
      (playtest, stage) = (viewer.playtest(state), viewer.game(state).board.stage)
      Summary {
        id,
        name: playtest.setup.design.name,
        designer: playtest.designer,
        instructor: playtest.instructor,
        players: playtest.setup.players,
        is_over: stage is :over(_),
        waits_for_you: stage is :asking(question) and question.is_for(viewer.role),
      }
    }))
  })
}

fn show(caller: SignedIn<Text>, request: Request, id: Str) -> View {
  database.read(request, state => {
    viewer = access.viewer_for(state, caller, id)
    view.of(viewer.playtest(state).setup, viewer.game(state), viewer.role)
  })
}

// The design as it was when the playtest began.
fn show_design(caller: SignedIn<Text>, request: Request, id: Str) -> Design {
  database.read(request, state => access.viewer_for(state, caller, id).playtest(state).setup.design)
}
