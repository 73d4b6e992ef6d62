// Writes that are sent again with an idempotency key.
import server/scenarios { TestClient, kill, start }
import /src/drafts { duel }
import ./client { Class, answer, enroll, logged, sign_up, with_server }

fn with_key(client: TestClient, key: Str) -> TestClient {
  client.with_header("idempotency-key", key)
}

test "a design, a revision or a start that's sent again with its key gets its first reply"
    with scenarios {
  with_server(() => {
    class = enroll()

    // JSON takes six bytes for each of these, so no reply is longer.
    design = duel.replace("Duel", `\u0001`.repeat(60))
    saved = with_key(class.dee, "save").post("/designs", design)
    path = "/designs/" + saved.text_at("id")
    revised = with_key(class.dee, "revise").put(path, design)
    expect class.dee.put(path, duel).status() == 200
    starting = Class { ..class, dee: with_key(class.dee, "start") }
    started = starting.start("", "")

    kill()
    start([])
    expect with_key(class.dee, "save").post("/designs", design).body == saved.body
    expect with_key(class.dee, "revise").put(path, design).body == revised.body
    expect starting.start("", "") == started
    expect class.dee.get("/designs").int_at("items.size") == 2
    expect class.dee.get(path).text_at("name") == "Duel"
    expect class.dee.get("/playtests").int_at("items.size") == 1
  })
}

test "a key can't be used for a different design, except by someone else" with scenarios {
  with_server(() => {
    (dee, bo) = (with_key(sign_up("dee"), "save"), with_key(sign_up("bo"), "save"))
    expect dee.post("/designs", duel).status() == 201

    other = duel.replace("Duel", "Duel 2")
    reused = dee.post("/designs", other)
    expect reused.status() == 409 and reused.text_at("error") == "key_reused"
    expect dee.get("/designs").int_at("items.size") == 1
    expect bo.post("/designs", other).status() == 201
  })
}

// These replies have no bound on their size, and a stop mustn't need any room for its key.
test "an answer or a stop that's sent again with its key counts once, with nothing kept for it"
    with scenarios {
  with_server(() => {
    class = enroll()
    path = class.start("Spark Spark", "Blank Blank")
    (ann, dee) = (with_key(class.ann, "play"), with_key(class.dee, "stop"))
    expect ann.post("{path}/answers", answer(1, 1)).status() == 200
    again = ann.post("{path}/answers", answer(1, 1))
    expect again.status() == 409 and again.text_at("error") == "stale_prompt"
    expect logged(class.bo, path, "played") == ["ann plays Spark"]

    expect dee.post("{path}/stop", "").status() == 200
    stopped = dee.post("{path}/stop", "")
    expect stopped.status() == 409 and stopped.text_at("error") == "game_over"
    expect logged(class.bo, path, "over").size == 1
  })
}
