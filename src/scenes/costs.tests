// Prices, payments and what paying triggers.
import server/scenarios { kill, start }
import /src/drafts { chain_duel, mana_duel }
import ./client { answer, choose, enroll_for, logged, options, with_server }

const vetoes = "Veto Veto Veto Veto"

test "a card is paid for before anyone responds, and isn't offered without its price"
    with scenarios {
  design = each(mana_duel(), mana_duel().with_own_rule("mana", "go_below_zero"))
  with_server(() => {
    class = enroll_for(design)
    path = class.start("Bolt Fireball Bolt Bolt", vetoes)
    first = class.ann.get(path)
    expect options(first) == ["Pass", "Play Bolt (1 mana)", "Play Fireball (4 mana)"]
    expect not first.contains("cannot_pay")

    paid = choose(class.ann, path, "Bolt")
    expect paid.json_at("waiting_for") == `{"player":"bo","kind":"respond"}`
    expect paid.int_at("players.0.counters.mana") == 3
    expect logged(class.bo, path, "paid") == ["ann pays 1 mana"]

    _ = class.choose_unopposed(class.bo, path, "Pass")
    next = class.ann.get(path)
    expect options(next) == ["Pass", "Play Bolt (1 mana)"]
    expect next.json_at("prompt.cannot_pay") == `["Fireball (4 mana)"]`
    expect class.ann.post("{path}/answers", answer(next.int_at("prompt.number"), 2)).status() == 400
  })
}

test "a response has its price too, and a canceled card isn't refunded" with scenarios {
  with_server(() => {
    class = enroll_for(mana_duel())
    path = class.start("Fireball Veto Veto Veto", vetoes)
    _ = choose(class.ann, path, "Fireball")

    // Ann holds Veto, but has no mana left for it.
    asked = choose(class.bo, path, "Play Veto (2 mana)")
    expect asked.json_at("waiting_for") == `{"player":"bo","kind":"respond"}`

    seen = choose(class.bo, path, "Pass")
    expect logged(class.bo, path, "canceled")
      == ["#1 (Fireball) is canceled: #2 (Veto) canceled it"]
    expect seen.json_at("players.0.counters") == `{"life":5,"mana":0}`
    expect seen.json_at("players.1.counters") == `{"life":5,"mana":2}`
    expect class.ivy.get("{path}/trace").int_at("items.size") == 0
  })
}

test "a card's discards are picked before anyone responds, even across a restart" with scenarios {
  with_server(() => {
    class = enroll_for(mana_duel())
    path = class.start("Shield Pact Pact Bolt", vetoes)
    _ = choose(class.ann, path, "Shield")
    asked = choose(class.ann, path, "Play Pact (2 life, 1 card)")
    expect asked.int_at("players.0.counters.life") == 3
    expect options(asked) == ["Discard Pact", "Discard Bolt"]

    kill()
    start([])
    expect class.ann.get(path).body == asked.body
    expect choose(class.ann, path, "Bolt").json_at("waiting_for")
      == `{"player":"bo","kind":"respond"}`

    _ = class.choose_unopposed(class.bo, path, "Pass")
    seen = class.ann.get(path)
    expect seen.json_at("players.0.counters") == `{"life":3,"mana":7}`
    expect options(seen) == ["Pass"]
    expect seen.json_at("prompt.cannot_pay") == `["Pact (2 life, 1 card)"]`
  })
}

test "a playtest can be stopped while a discard is owed, and nothing is refunded" with scenarios {
  with_server(() => {
    class = enroll_for(chain_duel())
    path = class.play_out("Mend Oath")
    _ = choose(class.ann, path, "Discard Blank")

    stopped = class.dee.post("{path}/stop", "")
    expect stopped.status() == 200
    expect stopped.json_at("players.0.counters") == `{"life":3,"mana":0}`
    expect stopped.int_at("players.0.hand_size") == 11
    expect stopped.json_at("players.0.discards") == `["Oath","Blank"]`
    expect logged(class.ann, path, "canceled") == ["#1 (Oath) is canceled: the game is over"]
    expect class.ivy.get("{path}/trace").int_at("items.size") == 0
  })
}

test "a card isn't offered if paying for it would end the game" with scenarios {
  with_server(() => {
    class = enroll_for(mana_duel().with_start("life", 2))
    seen = class.ann.get(class.start("Shield Pact Pact Bolt", vetoes))
    expect seen.json_at("prompt.cannot_pay") == `["Pact (2 life, 1 card)"]`
  })
}

test "each copy of a card in play lowers its owner's prices, but not its own" with scenarios {
  with_server(() => {
    class = enroll_for(mana_duel())
    path = class.start("Lens Lens Fireball Bolt", vetoes)
    expect options(choose(class.ann, path, "Play Lens (1 mana)")).has("Play Lens")
    seen = choose(class.ann, path, "Play Lens")
    expect logged(class.bo, path, "paid") == ["ann pays 1 mana"]
    expect seen.int_at("players.0.counters.mana") == 3
    expect options(seen) == ["Pass", "Play Fireball (2 mana)", "Play Bolt"]
  })
}

test "a card in play can raise opponents' prices, even for a free card" with scenarios {
  with_server(() => {
    class = enroll_for(mana_duel())
    path = class.start("Tax Tax Tax Tax", "Lens Shield Fireball Fireball")
    for words in ["Tax", "Tax", "Pass"] { _ = choose(class.ann, path, words) }
    expect logged(class.bo, path, "paid") == []

    seen = class.bo.get(path)
    expect options(seen) == ["Pass", "Play Lens (3 mana)", "Play Shield (2 mana)"]
    expect seen.json_at("prompt.cannot_pay") == `["Fireball (6 mana)"]`
    expect options(choose(class.bo, path, "Lens")) == ["Pass", "Play Shield (1 mana)"]
  })
}

test "the designer says whether paying triggers effects, if it could" with scenarios {
  (ruling, life) = each(("Paying triggers effects", 7), ("Paying triggers nothing", 5))
  with_server(() => {
    class = enroll_for(mana_duel())
    path = class.start("Siphon Siphon Siphon Siphon", "Pact Bolt Bolt Bolt")
    for words in ["Siphon", "Pass"] { _ = choose(class.ann, path, words) }
    for words in ["Pact", "Bolt"] { _ = choose(class.bo, path, words) }

    kill()
    start([])
    expect options(class.dee.get(path)) == ["Paying triggers effects", "Paying triggers nothing"]
    seen = class.choose_unopposed(class.dee, path, ruling)
    expect seen.int_at("players.0.counters.life") == life
    expect seen.json_at("players.1.counters") == `{"life":3,"mana":7}`

    traced = class.ivy.get("{path}/trace")
    expect traced.int_at("items.size") == 1 and traced.text_at("items.0.issue") == "cost_triggers"
    expect traced.text_at("items.0.question")
      == "bo paid for Pact (2 life, 1 card). Does paying trigger effects?"
    expect traced.text_at("items.0.decision.text") == ruling
  })
}

test "a payment that no trigger is about needs no ruling" with scenarios {
  with_server(() => {
    class = enroll_for(mana_duel())
    path = class.start("Siphon Siphon Siphon Siphon", "Pact Bolt Bolt Bolt")
    for words in ["Siphon", "Pass"] { _ = choose(class.ann, path, words) }
    expect class.choose_unopposed(class.bo, path, "Bolt").int_at("players.0.counters.life") == 4
    expect class.ivy.get("{path}/trace").int_at("items.size") == 0
  })
}

test "what a payment triggers is ordered together with what the play triggered" with scenarios {
  with_server(() => {
    class = enroll_for(mana_duel().with_rule("cost_triggers", "trigger_effects"))
    path = class.start("Siphon Spy Spy Spy", "Pact Bolt Bolt Bolt")
    for words in ["Siphon", "Spy", "Pass"] { _ = choose(class.ann, path, words) }
    for words in ["Pact", "Bolt"] { _ = choose(class.bo, path, words) }
    seen = class.ann.get(path)
    expect seen.text_at("waiting_for.kind") == "order"
    expect options(seen)
      == ["ann's #2 (Spy): ann gains 1 mana", "ann's #3 (Siphon): ann gains 2 life"]
    expect class.ivy.get("{path}/trace").int_at("items.size") == 0
  })
}

test "a card doesn't trigger on its own cost, but another copy of it does" with scenarios {
  with_server(() => {
    class = enroll_for(mana_duel().with_rule("cost_triggers", "trigger_effects"))
    path = class.start("Scar Scar Scar Scar", vetoes)
    _ = class.choose_unopposed(class.ann, path, "Scar")
    seen = class.choose_unopposed(class.ann, path, "Scar")
    expect seen.json_at("players.0.counters") == `{"life":3,"mana":5}`
    expect class.ivy.get("{path}/trace").int_at("items.size") == 0
  })
}
