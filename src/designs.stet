// The routes by which a designer enters their games.
import json { Json }
import server/http { Created, Reply, Request, Response, SignedIn }
import server/private_rows { Private }
import server/verbs { Verbs }
import ./design { Design }
import ./state { database }

// allow(mass-assignment): every field of a design is its designer's to set.
pub fn add_routes(edit router: http.Router<Text>) { router.write("POST /designs", create) }

data Summary is Json { id: Text, name: Text }

fn create(caller: SignedIn<Text>, request: Request, design: Design) -> Response {
  design.check()
  database.write(request, caller, (state, tx) => {
    id = tx.new_id()
    state.designs.insert((tx.user_id, id), Private(tx.user_id, design))
    Created(Summary { id, name: design.name }).respond()
  })
}
