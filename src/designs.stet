// The routes by which a designer enters and revises their games.
import error
import json { Json }
import server/http { Created, Later, Reply, Request, Response, SignedIn }
import server/private_rows { Private }
import server/verbs { Verbs }
import ./access
import ./design { Design, with_own_answers }
import ./idempotency
import ./paging { Listing, Wanted }
import ./state { database, State }

pub fn add_routes(edit router: http.Router<Text>) {
  router.read("GET /designs", list)
  router.read("GET /designs/:id", show)
  router.write("POST /designs", create)
  router.write("PUT /designs/:id", revise)
}

// Someone else's design gets 404, as if it didn't exist.
pub fn find(state: State, caller: SignedIn<Text>, id: Str) -> Design {
  error.found(access.read_design(caller, error.found(state.designs.get((caller.id, id)))))
}

data Summary is Json { id: Text, name: Text }

fn list(caller: SignedIn<Text>, request: Request, wanted: Wanted) -> Listing<Summary> {
  database.read(request, state => {
    rows = state.designs.all().under(caller.id)
    paging.listing(rows.page(wanted.from, wanted.limit, ((_, id), stored) => {
      Summary { id, name: (try access.read_design(caller, stored)).name }
    }))
  })
}

fn show(caller: SignedIn<Text>, request: Request, id: Str) -> Design {
  database.read(request, state => find(state, caller, id))
}

// allow(mass-assignment): every field of a design is its designer's to set.
fn checked(sent: Later<Design>) -> Design {
  design = sent.read() catch e { fail with_own_answers(e) }
  design.check()
  design
}

fn create(caller: SignedIn<Text>, request: Request, sent: Later<Design>) -> Response {
  design = checked(sent)
  database.write(request, caller, (state, tx) => {
    id = tx.new_id()
    state.designs.insert((tx.user_id, id), Private(tx.user_id, design))
    Created(Summary { id, name: design.name }).respond()
  })
}

fn revise(caller: SignedIn<Text>, request: Request, id: Str, sent: Later<Design>) -> Response {
  design = checked(sent)
  database.write(request, caller, (state, tx) => {
    _ = find(state, caller, id)
    idempotency.count_key(edit state, tx.user_id, request)
    state.designs.put((tx.user_id, id), Private(tx.user_id, design))
    http.json_of(200, Summary { id, name: design.name })
  })
}
