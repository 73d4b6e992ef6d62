// These tests run the real server on a simulated network, disk and clock.
import server/access_test { Customer }
import server/request_search
import server/scenarios { TestClient, anonymous, as_user, kill, start }

fn with_server(scene: fn()) { scenarios.run(main, scene) }

fn sign_up(name: Str) -> TestClient {
  as_user(name).with_login(anonymous().post("/join", "name={name}&password={name}+password", :form))
}

fn log_in(name: Str) -> TestClient {
  as_user(name)
    .with_login(anonymous().post("/login", "name={name}&password={name}+password", :form))
}

const duel = `{"name":"Duel","phases":[{"name":"main","plays":1}]}`

test "a design can be revised by its designer alone, and survives a crash" with scenarios {
  with_server(() => {
    (dee, bo) = (sign_up("dee"), sign_up("bo"))
    path = "/designs/" + dee.post("/designs", duel).text_at("id")
    expect dee.put(path, duel.replace("Duel", "Duel 2")).status() == 200
    expect bo.put(path, duel).status() == 404 and bo.get(path).status() == 404
    expect dee.put(path, duel.replace(`"plays":1`, `"plays":0`)).status() == 400

    kill()
    start([])
    expect dee.get(path).text_at("phases.0.name") == "main"
    expect dee.get("/designs").text_at("items.0.name") == "Duel 2"
    expect bo.get("/designs").int_at("items.size") == 0
  })
}

test "a design that can't be played is refused, with the field at fault" with scenarios {
  with_server(() => {
    reply = sign_up("dee").post("/designs", `{"name":"Duel","phases":[{"name":"main"}]}`)
    expect reply.status() == 400 and reply.text_at("field") == "phases"
  })
}

// The next two tests find each route by themselves, and copy the requests that are sent here.
fn set_up_customer(name: Str) -> Customer {
  (designer, spare) = (sign_up(name), log_in(name))
  _ = designer.post("/designs", duel.replace("Duel", name))
  Customer { people: [designer], leavers: [(spare, spare.new_request("POST", "/logout", ""))] }
}

test "each route keeps strangers apart" with scenarios {
  set_time_limit(5m)
  access_test.run(with_server, set_up_customer)
}

test "no sequence of requests breaks a rule" (seed: request_search.Seed) with scenarios {
  request_search.run(with_server, seed, set_up_customer)
}
