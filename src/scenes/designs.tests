// Saving and revising a design, and what its designer is told if it's refused.
import server/scenarios { Reply, kill, start }
import /src/drafts { Draft, duel, mana_duel, skirmish }
import /src/issues { Remedy }
import ./client { enroll, sign_up, with_server }

const answers_to_below_zero = "stop_at_zero go_below_zero cancel_effect"

// Each place where a design can answer an issue, with README.md's answers to it.
const places_for_answers: List<(Str, Str)> = [
  ("rules.trigger_order", "active_player_first active_player_last"),
  ("rules.below_zero", answers_to_below_zero),
  ("rules.empty_deck", "draw_what_is_left cancel_effect end_game"),
  ("rules.lost_target", "cancel_effect choose_again"),
  ("rules.cost_triggers", "trigger_effects trigger_nothing"),
  ("counters[0].below_zero", answers_to_below_zero),
  ("counters[1].below_zero", answers_to_below_zero),
]

const typos: List<Str> = ["", "yes", "stop", "nonesuch", "Cancel_effect", "end_game "]

// A design that has this word in the field with this path.
fn design_with(field: Str, word: Str) -> Text {
  draft = match field.cut('.') {
    ("rules", some(issue)) => skirmish().with_rule(issue, word)
    ("counters[0]", _) => skirmish().with_own_rule("life", word)
    _ => skirmish().with_own_rule("gold", word)
  }

  draft.json()
}

// A design whose `rules` are this JSON, for what a Draft can't say.
fn design_with_raw_rules(rules: Str) -> Text {
  duel.replace(`"phases"`, `"rules":` + rules + `,"phases"`)
}

// Expects a 400 for this field, whose message names these answers and no others.
fn expect_advice(reply: Reply, field: Str, answers: Str) {
  expect reply.status() == 400 and reply.text_at("field") == field
  named = Remedy.all.map(it => it.name).filter(name => reply.text_at("message").contains(name))
  expect named.sorted() == answers.words().list().sorted()
}

test "a design can be revised by its designer alone, and survives a crash" with scenarios {
  with_server(() => {
    (dee, bo) = (sign_up("dee"), sign_up("bo"))
    path = "/designs/" + dee.post("/designs", duel).text_at("id")
    expect dee.put(path, duel.replace("Duel", "Duel 2")).status() == 200
    expect bo.put(path, duel).status() == 404 and bo.get(path).status() == 404
    expect dee.put(path, duel.replace(`"plays":1`, `"plays":0`)).status() == 400

    kill()
    start([])
    expect dee.get(path).text_at("phases.0.name") == "main"
    expect dee.get("/designs").text_at("items.0.name") == "Duel 2"
    expect bo.get("/designs").int_at("items.size") == 0
  })
}

test "revising a design doesn't change a playtest that has begun" with scenarios {
  with_server(() => {
    class = enroll()
    path = class.start("", "")
    expect class.dee.put("/designs/{class.design}", duel).status() == 200
    expect class.bo.get("{path}/design").text_at("name") == "Test"
  })
}

test "a design that can't be played is refused, with the field at fault" with scenarios {
  with_server(() => {
    reply = sign_up("dee").post("/designs", `{"name":"Duel","phases":[{"name":"main"}]}`)
    expect reply.status() == 400 and reply.text_at("field") == "phases"
  })
}

test "any word for any rule is either accepted, or told just the words that are" with scenarios {
  (field, answers) = each(places_for_answers)
  with_server(() => {
    dee = sign_up("dee")
    path = "/designs/" + dee.post("/designs", duel).text_at("id")
    for word in Remedy.all.map(it => it.name) + typos {
      design = design_with(field, word)
      (saved, revised) = (dee.post("/designs", design), dee.put(path, design))
      if answers.words().has(word) {
        expect saved.status() == 201 and revised.status() == 200
      } else {
        for reply in [saved, revised] { expect_advice(reply, field, answers) }
      }
    }
  })
}

test "a rule that isn't a word is told its own answers too, and null is no rule" with scenarios {
  with_server(() => {
    dee = sign_up("dee")
    for rules in [`{"empty_deck":5}`, `{"empty_deck":true}`] {
      reply = dee.post("/designs", design_with_raw_rules(rules))
      expect reply.status() == 400
      expect reply.text_at("message")
        == "rules.empty_deck: must be draw_what_is_left, cancel_effect or end_game"
    }

    for rules in [`{"empty_deck":null}`, `{}`] {
      expect dee.post("/designs", design_with_raw_rules(rules)).status() == 201
    }
  })
}

test "a rule's answer in an effect's place is told the words for an effect" with scenarios {
  with_server(() => {
    design = Draft { cards: "Coin" }.json().replace(`"do":"gain"`, `"do":"cancel_effect"`)
    reply = sign_up("dee").post("/designs", design)
    expect reply.status() == 400
    expect reply.text_at("message")
      == "cards[0].effects[0].do: must be gain, lose, draw, discard, destroy or cancel"
  })
}

test "a rule that's given twice, or that a design can't have, is told so" with scenarios {
  with_server(() => {
    dee = sign_up("dee")
    twice = design_with_raw_rules(`{"empty_deck":"end_game","empty_deck":"end_game"}`)
    expect dee.post("/designs", twice).text_at("message") == "rules.empty_deck: appears twice"
    expect dee.post("/designs", design_with("rules.repeat", "end_game")).text_at("message")
      == "rules.repeat: isn't a known field"
  })
}

test "a bad cost is refused, with the field at fault" with scenarios {
  with_server(() => {
    dee = sign_up("dee")
    bolt = `"Bolt","cost":[{"counter":"mana"}]`
    for (good, bad, field) in [
      (bolt, `"Bolt","cost":[{"counter":"gold"}]`, "cards[0].cost[0].counter"),
      (bolt, `"Bolt","cost":[{"counter":"mana"},{"counter":"mana"}]`, "cards[0].cost[1].counter"),
      (bolt, `"Bolt","discard_cost":-1`, "cards[0].discard_cost"),
      (`"mana","plus":-1`, `"gold","plus":-1`, "cards[4].cost_changes[0].counter"),
      (`"cards":`, `"rules":{"cost_triggers":"cancel_effect"},"cards":`, "rules.cost_triggers"),
    ] {
      reply = dee.post("/designs", mana_duel().json().replace(good, bad))
      expect reply.status() == 400 and reply.text_at("field") == field
    }
  })
}
