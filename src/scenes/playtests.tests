// Answering and stopping a playtest, and its log and trace.
import json
import tasks
import server/scenarios { kill, start }
import /src/cards
import /src/drafts { Draft, chain_duel }
import ./client { answer, choose, enroll, enroll_for, with_server }

test "a game goes on from its open prompt after a crash, until it's stopped" with scenarios {
  with_server(() => {
    class = enroll()
    path = class.start("Spark Heal", "Blank Blank")
    expect choose(class.ann, path, "Heal").text_at("waiting_for.kind") == "target"

    kill()
    start([])
    expect class.bo.post("{path}/answers", answer(2, 0)).text_at("error") == "not_asked"
    expect class.ann.post("{path}/answers", answer(1, 0)).text_at("error") == "stale_prompt"
    expect class.ann.post("{path}/answers", answer(2, 2)).text_at("error") == "no_such_choice"
    expect choose(class.ann, path, "bo").int_at("players.1.counters.life") == 11

    first = class.ivy.get("{path}/log?limit=4")
    rest = class.ivy.get("{path}/log?from={first.text_at("next")}")
    expect rest.text_at("items.0.text") == "#1 (Heal) resolves: bo gains 1 life"

    expect class.ann.post("{path}/stop", "").status() == 403
    expect class.dee.post("{path}/stop", "").text_at("outcome").contains("stopped")
    expect class.ann.post("{path}/answers", answer(3, 0)).text_at("error") == "game_over"
  })
}

test "the trace has every ruling that was needed, even one that was never made" with scenarios {
  with_server(() => {
    class = enroll()
    path = class.start("Spend Study", "Blank Blank")
    expect choose(class.ann, path, "Spend").text_at("waiting_for.kind") == "ruling"
    ruling = `{"prompt":2,"choice":1,"note":"Debts are fun."}`
    expect class.ann.post("{path}/answers", ruling).status() == 403
    expect class.ivy.post("{path}/answers", ruling).status() == 403
    expect class.dee.post("{path}/answers", ruling).int_at("players.0.counters.gold") == -2
    expect class.ann.post("{path}/answers", `{"prompt":3,"choice":0,"note":"a"}`).status() == 400
    _ = choose(class.ann, path, "Study")
    _ = class.dee.post("{path}/stop", "")

    kill()
    start([])
    seen = class.ivy.get("{path}/trace")
    expect seen.int_at("items.size") == 2 and seen.text_at("items.0.issue") == "below_zero"
    expect seen.text_at("items.0.decision.text") == "Go below zero"
    expect seen.text_at("items.0.decision.note") == "Debts are fun."
    expect seen.text_at("items.1.issue") == "empty_deck"
      and seen.int_at("items.1.pending.size") == 2
    expect not seen.json_at("items.1").contains("decision")

    entry = seen.int_at("items.1.log_entry") - 1
    expect class.ivy.get("{path}/log").text_at("items.{entry}.text")
      == seen.text_at("items.1.question")
    expect class.ivy.get("/playtests").int_at("items.0.rulings_needed") == 2
    expect class.ann.get("{path}/trace").status() == 403
  })
}

test "a page has 50 items, unless it's given a limit of 1 to 200" with scenarios {
  with_server(() => {
    class = enroll_for(chain_duel())
    log = class.play_out("Echo Go") + "/log"
    first = class.ann.get(log)
    expect first.int_at("items.size") == 50 and first.text_at("next") != ""
    for limit in [1, 200] {
      expect class.ann.get("{log}?limit={limit}").int_at("items.size") == limit
    }

    for limit in [0, 201] {
      refused = class.ann.get("{log}?limit={limit}")
      expect refused.status() == 400 and refused.text_at("field") == "limit"
    }
  })
}

test "a ruling's note has at most 2,000 characters, however many bytes they take" with scenarios {
  with_server(() => {
    class = enroll_for(chain_duel())
    path = class.play_out("Echo Go")
    ruling = json.object().put("prompt", 3).put("choice", 0)
    refused = class.dee.post("{path}/answers", ruling.put("note", "é".repeat(2_001)).finish())
    expect refused.status() == 400 and refused.text_at("field") == "note"
    expect not class.ivy.get("{path}/trace").json_at("items.0").contains("decision")

    note = "é".repeat(2_000)
    expect class.dee.post("{path}/answers", ruling.put("note", note).finish()).status() == 200
    expect class.ivy.get("{path}/trace").text_at("items.0.decision.note") == note
  })
}

test "a playtest whose log has 50,000 entries can only be stopped" with scenarios {
  set_time_limit(2m)
  with_server(() => {
    // The log begins with one entry, and each pass adds 188: 12 phases, and 2 for each of 88
    // effects.
    effects = cards.repeated(8, `{"do":"gain","counter":"gold"}`)
    busy = List.filled_by(11, at => `{"name":"` + "p{at}" + `","effects":` + effects + "}")
    design = Draft { phases: `[{"name":"main","plays":1},` + busy.join(",") + "]" }.json()
    class = enroll()
    expect class.dee.put("/designs/{class.design}", design).status() == 200

    path = class.start("", "")
    for prompt in 1..=266 {
      player = if prompt % 2 == 1 { class.ann } else { class.bo }
      expect player.post("{path}/answers", answer(prompt, 0)).status() == 200
    }

    expect class.ann.post("{path}/answers", answer(267, 0)).text_at("error") == "log_full"
    expect class.dee.post("{path}/stop", "").status() == 200
  })
}

test "of several answers at once to one prompt, only one counts" with scenarios {
  with_server(() => {
    class = enroll()
    path = class.start("Spark Spark", "Blank Blank")
    statuses = simulate(only: [], () => {
      tasks.map(
        [class.ann, class.ann, class.bo],
        it => it.post("{path}/answers", answer(1, 1)).status(),
      )
    })

    expect statuses[..2].sorted() == [200, 409] and statuses[2] is 403 | 409
    expect class.bo.get(path).int_at("players.0.hand_size") == 1
  })
}

test "whatever fails, an answer that's sent again takes effect once" with scenarios {
  with_server(() => {
    class = enroll()
    path = class.start("Heal Heal", "Blank Blank")
    _ = choose(class.ann, path, "Heal")
    first = simulate(() => class.ann.post("{path}/answers", answer(2, 1)))

    again = class.ann.post("{path}/answers", answer(2, 1)).status()
    expect again == 409 or (again == 200 and first.end is not :status(200))
    expect class.bo.get(path).int_at("players.1.counters.life") == 11
    expect class.bo.get("{path}/log").int_at("items.size") == 5
  })
}
