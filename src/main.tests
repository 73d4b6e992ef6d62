// These tests run the real server on a simulated network, disk and clock.
import server/access_test { Customer }
import server/request_search
import server/scenarios { anonymous, kill, start }
import ./client { Class, enroll, log_in, sign_up }

fn with_server(scene: fn()) { scenarios.run(main, scene) }

const duel = `{"name":"Duel","phases":[{"name":"main","plays":1}]}`

test "a design can be revised by its designer alone, and survives a crash" with scenarios {
  with_server(() => {
    (dee, bo) = (sign_up("dee"), sign_up("bo"))
    path = "/designs/" + dee.post("/designs", duel).text_at("id")
    expect dee.put(path, duel.replace("Duel", "Duel 2")).status() == 200
    expect bo.put(path, duel).status() == 404 and bo.get(path).status() == 404
    expect dee.put(path, duel.replace(`"plays":1`, `"plays":0`)).status() == 400

    kill()
    start([])
    expect dee.get(path).text_at("phases.0.name") == "main"
    expect dee.get("/designs").text_at("items.0.name") == "Duel 2"
    expect bo.get("/designs").int_at("items.size") == 0
  })
}

test "a design that can't be played is refused, with the field at fault" with scenarios {
  with_server(() => {
    reply = sign_up("dee").post("/designs", `{"name":"Duel","phases":[{"name":"main"}]}`)
    expect reply.status() == 400 and reply.text_at("field") == "phases"
  })
}

test "each player is dealt a hand, and the first is asked to play" with scenarios {
  with_server(() => {
    class = enroll()
    path = class.start("Spark Heal Doom", "")
    seen = class.ann.get(path)
    expect seen.json_at("hand") == `["Spark","Heal"]` and seen.int_at("players.1.hand_size") == 2
    expect seen.text_at("prompt.options.1.text") == "Play Spark"
    expect seen.int_at("players.0.counters.life") == 10

    expect class.ann.get("/playtests").json_at("items.0.waits_for_you") == "true"
    expect class.ivy.get("/playtests").json_at("items.0.waits_for_you") == "false"
    expect sign_up("eve").get(path).status() == 404
  })
}

test "decks are shuffled" with scenarios {
  with_server(() => {
    class = enroll()
    hands = List.filled_by(8, _ => class.ann.get(class.start("", "")).json_at("hand"))
    expect Set.of(hands).size > 4
  })
}

test "revising a design doesn't change a playtest that has begun" with scenarios {
  with_server(() => {
    class = enroll()
    path = class.start("", "")
    expect class.dee.put("/designs/{class.design}", duel).status() == 200
    expect class.bo.get("{path}/design").text_at("name") == "Test"
  })
}

test "a playtest needs real people, different players and decks of real cards" with scenarios {
  with_server(() => {
    class = enroll()
    expect class.post_playtest("Spark", "").text_at("field") == "players[0].deck"
    expect class.post_playtest("", "Spark Nonesuch").text_at("field") == "players[1].deck"
    expect Class { ..class, bo: class.ann }.post_playtest("", "").text_at("field")
      == "players[1].name"
    expect Class { ..class, ivy: anonymous() }.post_playtest("", "").text_at("field")
      == "instructor"
    expect Class { ..class, dee: class.ann }.post_playtest("", "").status() == 404
  })
}

// The next two tests find each route by themselves, and copy the requests that are sent here.
fn set_up_customer(name: Str) -> Customer {
  class = enroll(name)
  _ = class.start("Spark Heal Doom", "")
  spare = log_in(class.dee.name)
  Customer {
    people: [class.dee, class.ivy, class.ann, class.bo],
    leavers: [(spare, spare.new_request("POST", "/logout", ""))],
  }
}

test "each route keeps strangers apart" with scenarios {
  set_time_limit(5m)

  // A designer may name anyone as a player or as the instructor.
  named = ["instructor", "name"].map(
    field => access_test.Exception.shared_input("POST /playtests", field)
  )
  access_test.run(with_server, set_up_customer, named)
}

test "no sequence of requests breaks a rule" (seed: request_search.Seed) with scenarios {
  request_search.run(with_server, seed, set_up_customer)
}
